// Parses a line into a request. README.md describes the protocol.
import ./clay { Millimeters, Moisture, Piece }
import ./refusal { Refusal }
import ./units { Rate }

pub type Command = add_piece(Piece)

pub fn parse(line: [u8]) -> Command fails Refusal {
  text = line.utf8() else fail Refusal.unknown_command
  words = text.words().list()
  verb = words.first() else fail Refusal.unknown_command
  arguments = words[1..]
  command: Command? = match verb {
    "PIECE" => parse_piece(arguments).map(piece => :add_piece(piece))
    else => fail Refusal.unknown_command
  }

  command else fail Refusal.bad_arguments
}

fn parse_piece(arguments: [Str]) -> Piece? {
  stated_limit: Rate? = match arguments {
    [_, _] => none
    [_, _, limit] => try Rate.of(try limit.parse_digits(10))
    else => return none
  }

  Piece {
    thickness: try Millimeters.of(try arguments[0].parse_digits(10)),
    moisture: try Moisture.from_name(arguments[1]),
    stated_limit,
  }
}
