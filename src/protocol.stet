// Parses a line into a request. README.md describes the protocol.
import ./chamber { Strength, Zone }
import ./clay { Millimeters, Moisture, Piece }
import ./kiln { PieceNumber }
import ./program { Celsius, HoldMinutes, Program, Segment }
import ./refusal { Refusal }
import ./units { Rate }

// The longest program fires and cools in about 140 days.
type AdvanceMinutes = Int where 1 <= it <= 1_000_000

pub type Request = command(Command) | query(Query)

// A command may change the kiln, and a query only reads it.
pub type Command =
  | add_piece(Piece)
  | correct_piece(PieceNumber, Piece)
  | fire(Program)
  | stop
  | open
  | set_strength(Zone, Strength)
  | cut_power
  | restore_power
  | advance(AdvanceMinutes)

pub type Query = check(Program) | status

pub fn parse(line: [u8]) -> Request fails Refusal {
  text = line.utf8() else fail Refusal.unknown_command
  words = text.words().list()
  verb = words.first() else fail Refusal.unknown_command
  arguments = words[1..]
  request: Request? = match verb {
    "PIECE" => parse_piece(arguments).map(piece => :command(:add_piece(piece)))
    "CORRECT" => parse_correction(arguments)
    "CHECK" => parse_program(arguments).map(program => :query(:check(program)))
    "FIRE" => parse_program(arguments).map(program => :command(:fire(program)))
    "STOP" => bare(arguments, :command(:stop))
    "OPEN" => bare(arguments, :command(:open))
    "STATUS" => bare(arguments, :query(:status))
    "CUT" => bare(arguments, :command(:cut_power))
    "RESTORE" => bare(arguments, :command(:restore_power))
    "ELEMENT" => parse_element(arguments)
    "ADVANCE" => parse_advance(arguments)
    else => fail Refusal.unknown_command
  }

  request else fail Refusal.bad_arguments
}

fn bare(arguments: [Str], request: Request) -> Request? {
  if arguments.is_empty() { request } else { none }
}

fn parse_element(arguments: [Str]) -> Request? {
  [zone, strength] = arguments else return none
  :command(:set_strength(try Zone.from_name(zone), try Strength.of(try strength.parse_digits(10))))
}

fn parse_advance(arguments: [Str]) -> Request? {
  [minutes] = arguments else return none
  :command(:advance(try AdvanceMinutes.of(try minutes.parse_digits(10))))
}

fn parse_correction(arguments: [Str]) -> Request? {
  digits = try arguments.first()
  number = try PieceNumber.of(try digits.parse_digits(10))
  :command(:correct_piece(number, try parse_piece(arguments[1..])))
}

fn parse_piece(arguments: [Str]) -> Piece? {
  stated_limit: Rate? = match arguments {
    [_, _] => none
    [_, _, limit] => try Rate.of(try limit.parse_digits(10))
    else => return none
  }

  Piece {
    thickness: try Millimeters.of(try arguments[0].parse_digits(10)),
    moisture: try Moisture.from_name(arguments[1]),
    stated_limit,
  }
}

fn parse_program(arguments: [Str]) -> Program? {
  var segments = List<Segment>()
  for argument in arguments { segments.push(try parse_segment(argument)) }
  Program.from_segments(segments)
}

fn parse_segment(argument: Str) -> Segment? {
  [rate, celsius, hold] = argument.split(':').list() else return none
  Segment {
    rate: try Rate.of(try rate.parse_digits(10)),
    celsius: try Celsius.of(try celsius.parse_digits(10)),
    hold: try HoldMinutes.of(try hold.parse_digits(10)),
  }
}
