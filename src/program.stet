// A firing program, and the check that it suits a load.
import server/store
import ./clay { Piece }
import ./units { Rate, Temperature, degree, max_celsius, room, room_celsius }

const max_segments = 32

pub type Celsius = Int where room_celsius < it <= max_celsius
pub type HoldMinutes = Int where 0 <= it <= 24 * 60

// A ramp up to a temperature, and then a hold there.
pub data Segment { rate: Rate, celsius: Celsius, hold: HoldMinutes }

pub fn Segment.target(self) -> Temperature { @celsius * degree }

// Each segment ends hotter than the one before, so the last one's hold is at the peak.
pub type HeatingSegments = List<Segment>
  where 1 <= it.size <= max_segments and every i in 1..it.size { it[i - 1].celsius < it[i].celsius }

pub data Program { heating: HeatingSegments }

pub Program is store.Row { heating as "segments" }

pub fn Program.final_hold(self) -> HoldMinutes { @heating[@heating.size - 1].hold }

// Where a segment's ramp begins.
pub fn Program.start_of(self, index: Size) -> Temperature {
  require index < @heating.size

  if index == 0 { room } else { @heating[index - 1].target() }
}

// How fast the program climbs through this temperature, or none if it goes no higher.
pub fn Program.rate_at(self, temperature: Temperature) -> Rate? {
  index = try @heating.find_where(segment => temperature < segment.target())
  @heating[index].rate
}

// A limit never falls as the clay gets hotter, so a ramp is only compared with it at its start.
pub fn Program.suits(self, pieces: [Piece]) -> Bool {
  every index in 0..@heating.size {
    pieces.all(piece => @heating[index].rate <= piece.limit_at(@start_of(index)))
  }
}

// A program that suits a load is within every piece's limit at every temperature.
pub proof fn suits_throughout(program: Program, pieces: [Piece], temperature: Temperature) {
  require program.suits(pieces)

  claim if program.rate_at(temperature) is some(rate) {
    every piece in pieces { rate <= piece.limit_at(temperature) }
  }
}

pub data TooFast { index: Size, limit: Rate }

// Finds the first segment that's too fast for one of the pieces.
pub fn Program.find_too_fast(self, pieces: [Piece]) -> TooFast? {
  claim (result is none) == @suits(pieces)

  // There's a temperature at which the program really would climb faster than a piece may.
  claim if result is some(fault) {
    @rate_at(@start_of(fault.index)) is some(rate)
      and any piece in pieces { rate > piece.limit_at(@start_of(fault.index)) }
  }

  for index, segment in @heating {
    if clay.limit_at(pieces, @start_of(index)) is some(limit) and segment.rate > limit {
      return TooFast { index, limit }
    }
  }

  none
}
