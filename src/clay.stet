// The pieces in a load, and how fast each may be heated or cooled.
import ./units { Rate, Temperature, degree }

// Damp clay holds water until this temperature, and bursts if that boils too fast.
pub const dry_from = 120 * degree

// Cooling clay may crack if it falls too fast between these temperatures.
pub const brittle_from = 650 * degree
pub const brittle_until = 200 * degree

const thin_clay_limit = 300
const one_millimeter_limit = 1_500
const damp_slowdown = 4

pub type Millimeters = Int where 1 <= it <= 100
pub type Moisture = dry | damp
pub data Piece { thickness: Millimeters, moisture: Moisture, stated_limit: Rate? = none }

// The fastest that the piece may be heated while it's at this temperature.
pub fn Piece.limit_at(self, temperature: Temperature) -> Rate {
  // A caller's own limit is never exceeded, and can't excuse thick or damp clay.
  claim if @stated_limit is some(stated) { result <= stated }
  claim result <= 300 and result * @thickness <= 1_500
  claim if @moisture is :damp and temperature < 120 * degree { result * @thickness <= 375 }

  // It's no lower than those make it, so no program is refused for nothing.
  claim result == @stated_limit
    or if @moisture is :damp and temperature < 120 * degree {
      result == 75 or (result + 1) * @thickness > 375
    } else {
      result == 300 or (result + 1) * @thickness > 1_500
    }

  when_dry = min(one_millimeter_limit / @thickness, thin_clay_limit)
  is_wet = @moisture is :damp and temperature < dry_from
  limit = if is_wet { when_dry / damp_slowdown } else { when_dry }
  if @stated_limit is some(stated) { min(limit, stated) } else { limit }
}

// The limit of the most delicate piece, or none if there are no pieces.
pub fn limit_at(pieces: [Piece], temperature: Temperature) -> Rate? {
  delicate = try pieces.min_by(piece => piece.limit_at(temperature))
  delicate.limit_at(temperature)
}

// The load's limit once it's dry, which is also how fast it may cool while it's brittle.
pub fn dry_limit(pieces: [Piece]) -> Rate? {
  claim (result is none) == pieces.is_empty()
  claim if result is some(limit) {
    (every piece in pieces { limit <= piece.limit_at(120 * degree) })
      and any piece in pieces { limit == piece.limit_at(120 * degree) }
  }

  limit_at(pieces, dry_from)
}
