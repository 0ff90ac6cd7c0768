// The whole kiln. Other modules can't write its fields, so these methods are all that can happen
// to it.
import server/store
import ./clay { Piece }
import ./refusal { Refusal }

const max_pieces = 500

pub type Kiln { pub readonly pieces: List<Piece> = [] }

pub Kiln is store.Row

pub fn Kiln.new() -> Kiln { Kiln {} }

pub fn Kiln.add_piece(edit self, piece: Piece) {
  if @pieces.size >= max_pieces { fail Refusal.full }
  @pieces.push(piece)
}
