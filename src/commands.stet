// Carries out requests, and returns their replies. Nothing here waits.
import ./clay
import ./kiln { Kiln }
import ./protocol { Command, Query }
import ./status
import ./units { Minutes, room }

pub fn run(edit kiln: Kiln, command: Command) -> Text {
  // Only a correction changes a piece that's in the kiln, and then just the one that it names.
  claim every index in 0..min(kiln.pieces.size, old kiln.pieces.size) {
    if succeeds and command is :correct_piece(number, piece) and number == index + 1 {
      kiln.pieces[index] == piece
    } else {
      kiln.pieces[index] == (old kiln.pieces)[index]
    }
  }

  claim if command is :correct_piece(_, _) { kiln.pieces.size == old kiln.pieces.size }

  match command {
    :add_piece(piece) => {
      kiln.add_piece(piece)
      "OK {describe_load(kiln)}"
    }
    :correct_piece(number, piece) => {
      kiln.correct_piece(number, piece)
      "OK {describe_load(kiln)}"
    }
    :fire(program) => {
      expected = kiln.fire(program)
      "OK {status.outlook(kiln, expected)}"
    }
    :stop => {
      kiln.stop()
      "OK"
    }
    :open => {
      kiln.open()
      "OK"
    }
    :set_strength(zone, strength) => {
      kiln.set_strength(zone, strength)
      "OK"
    }
    :cut_power => {
      kiln.cut_power()
      "OK"
    }
    :restore_power => {
      decision = kiln.restore_power() else return "OK"
      "OK decision={decision.name}"
    }
    :advance(minutes) => {
      kiln.advance(minutes)
      "OK minute={kiln.minute}"
    }
  }
}

fn describe_load(kiln: Kiln) -> Text {
  drying_limit = clay.limit_at(kiln.pieces, room) else panic("a piece was just entered")
  limit = clay.dry_limit(kiln.pieces) else panic("a piece was just entered")
  "pieces={kiln.pieces.size} drying_limit={drying_limit} limit={limit}"
}

pub fn answer(kiln: Kiln, query: Query, behind: Minutes) -> Text {
  match query {
    :status => "OK {status.describe(kiln, behind)}"
    :check(program) => "OK {status.outlook(kiln, kiln.check_program(program))}"
  }
}
