// The whole kiln. Other modules can't write its fields, so these methods are all that can happen
// to it.
import server/store
import ./clay { Piece }
import ./program { Program }
import ./refusal { Refusal }

const max_pieces = 500

pub type Kiln { pub readonly pieces: List<Piece> = [] }

pub Kiln is store.Row

pub fn Kiln.new() -> Kiln { Kiln {} }

pub fn Kiln.add_piece(edit self, piece: Piece) {
  if @pieces.size >= max_pieces { fail Refusal.full }
  @pieces.push(piece)
}

// Fails unless the program may be used on this load.
pub fn Kiln.check_program(self, program: Program) {
  claim succeeds == (@pieces.size > 0 and program.suits(@pieces))

  if @pieces.is_empty() { fail Refusal.empty }
  if program.find_too_fast(@pieces) is some(fault) { fail Refusal.too_fast(fault) }
}
