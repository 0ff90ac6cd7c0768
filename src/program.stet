// A firing program, and the check that it suits a load.
import server/store
import ./clay { Piece, brittle_from }
import ./units { Rate, Temperature, degree, max_celsius, room, room_celsius }

const max_segments = 32

pub type Celsius = Int where room_celsius < it <= max_celsius
pub type HoldMinutes = Int where 0 <= it <= 24 * 60

// A ramp to a temperature, and then a hold there.
pub data Segment { rate: Rate, celsius: Celsius, hold: HoldMinutes }

pub fn Segment.target(self) -> Temperature { @celsius * degree }

// Each segment ends hotter than the one before, so the last one's hold is at the peak.
pub type HeatingSegments = List<Segment>
  where 1 <= it.size <= max_segments and every i in 1..it.size { it[i - 1].celsius < it[i].celsius }

// Each segment ends cooler than the one before.
pub type CoolingSegments = List<Segment>
  where every i in 1..it.size { it[i - 1].celsius > it[i].celsius }

pub data Program { heating: HeatingSegments, cooling: CoolingSegments = [] }
  where cooling.size <= max_segments - heating.size
    and (cooling.is_empty() or cooling[0].celsius < heating[heating.size - 1].celsius)

pub Program is store.Row { heating as "segments" }

// Divides the segments after the hottest, or gives none unless they rise to it and then fall.
pub fn Program.from_segments(segments: [Segment]) -> Program? {
  peak = try segments.find_max_by(segment => segment.celsius)
  if segments.size > max_segments { return none }
  heating = try HeatingSegments.of(copy segments[..peak + 1])
  cooling = try CoolingSegments.of(copy segments[peak + 1..])
  if cooling.first()?.celsius == segments[peak].celsius { return none }
  Program { heating, cooling }
}

pub fn Program.segment_count(self) -> Size { @heating.size + @cooling.size }

pub fn Program.final_hold(self) -> HoldMinutes { @heating[@heating.size - 1].hold }

// Where a heating segment's ramp begins.
pub fn Program.start_of(self, index: Size) -> Temperature {
  require index < @heating.size

  if index == 0 { room } else { @heating[index - 1].target() }
}

// How fast the program climbs through this temperature, or none if it goes no higher.
pub fn Program.rate_at(self, temperature: Temperature) -> Rate? {
  index = try @heating.find_where(segment => temperature < segment.target())
  @heating[index].rate
}

// The index counts all of the segments.
pub data TooFast { index: Size, limit: Rate }

// Finds the first segment that's too fast for one of the pieces.
pub fn Program.find_too_fast(self, pieces: [Piece]) -> TooFast? {
  claim (result is none) == @suits(pieces)

  // There's a temperature at which the program really would climb faster than a piece may.
  claim if result is some(fault) and fault.index < @heating.size {
    @rate_at(@start_of(fault.index)) is some(rate)
      and any piece in pieces { rate > piece.limit_at(@start_of(fault.index)) }
  }

  // Or else the segment that it names cools too fast.
  claim if result is some(fault) and fault.index >= @heating.size {
    not @cooling[fault.index - @heating.size].cools_gently(pieces)
  }

  if @find_too_fast_heating(pieces, from: room) is some(fault) { return fault }

  limit = try clay.dry_limit(pieces)
  index =
    try @cooling.find_where(segment => segment.target() < brittle_from and segment.rate > limit)
  TooFast { index: @heating.size + index, limit }
}

// Finds the first heating segment that's too fast for one of the pieces, at `from` or above.
pub fn Program.find_too_fast_heating(self, pieces: [Piece], from: Temperature) -> TooFast? {
  claim (result is none) == @heats_gently(pieces, from)

  // There's a temperature at which the program really would climb faster than a piece may.
  claim if result is some(fault) {
    fault.index < @heating.size
      and @rate_at(max(@start_of(fault.index), from)) is some(rate)
      and any piece in pieces { rate > piece.limit_at(max(@start_of(fault.index), from)) }
  }

  for index, segment in @heating {
    invariant every done in 0..index { @ramps_gently(done, pieces, from) }

    if segment.target() <= from { continue }
    start = max(@start_of(index), from)
    if clay.limit_at(pieces, start) is some(limit) and segment.rate > limit {
      return TooFast { index, limit }
    }
  }

  none
}

// ## The rules that claims judge by
// These say what "too fast" means, and the functions above are proved to agree with them. They
// spell out 650 and 120 on purpose. If they shared the code or its constants, one slip would change
// both sides, and the proofs would still pass.

pub spec fn Program.suits(self, pieces: [Piece]) -> Bool {
  @heats_gently(pieces, from: room) and @cools_gently(pieces)
}

// This leaves out whatever is below `from`.
pub spec fn Program.heats_gently(self, pieces: [Piece], from: Temperature) -> Bool {
  every index in 0..@heating.size { @ramps_gently(index, pieces, from) }
}

// A limit never falls as the clay gets hotter, so a ramp is only compared with it at its start.
spec fn Program.ramps_gently(self, index: Size, pieces: [Piece], from: Temperature) -> Bool {
  require index < @heating.size

  @heating[index].target() <= from
    or pieces.all(piece => @heating[index].rate <= piece.limit_at(max(@start_of(index), from)))
}

pub spec fn Program.cools_gently(self, pieces: [Piece]) -> Bool {
  @cooling.all(segment => segment.cools_gently(pieces))
}

// A segment that ends below 650 degrees is no faster than any piece's limit once it's dry.
spec fn Segment.cools_gently(self, pieces: [Piece]) -> Bool {
  @celsius >= 650 or pieces.all(piece => @rate <= piece.limit_at(120 * degree))
}

// A program that heats a load gently is within every piece's limit at every temperature from there.
pub proof fn gentle_throughout(
  program: Program,
  pieces: [Piece],
  from: Temperature,
  temperature: Temperature,
) {
  require program.heats_gently(pieces, from), from <= temperature

  claim if program.rate_at(temperature) is some(rate) {
    every piece in pieces { rate <= piece.limit_at(temperature) }
  }
}
