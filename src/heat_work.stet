// Heat work is the combined effect of time and temperature on clay. It comes twice as fast for
// every 20 degrees, which is roughly how pyrometric cones behave.
import ./program { Program }
import ./units { Temperature, degree, room }

const doubling_degrees = 20

// 1,000 × 2^(n / 20), for each degree of one doubling.
const curve: [u16; 20] = [
  1000, 1035, 1072, 1110, 1149, 1189, 1231, 1275, 1320, 1366,
  1414, 1464, 1516, 1569, 1625, 1682, 1741, 1803, 1866, 1932,
]

// There are 64 doublings between the room and the highest peak, so an Int is too small.
pub type Work = i128 where it >= 0

// The work of one minute at this temperature. It's zero in a cold kiln.
pub fn per_minute(temperature: Temperature) -> Work {
  claim (result > 0) == (temperature >= room + degree)
  claim result <= 1 << 76

  degrees = (temperature - room) / degree
  (i128(curve[degrees % doubling_degrees]) << (degrees / doubling_degrees)) - curve[0]
}

// What a program would do in a kiln that followed it perfectly from room temperature.
pub data Ideal { work: Work, minutes: Int } where work > 0

pub fn ideal_for(program: Program) -> Ideal {
  claim never panics
  claim terminates

  var temperature: Temperature = room, work: Work = 0, minutes = 0
  for index, segment in program.heating {
    invariant 0 <= minutes <= temperature + index * 1_440 and work <= minutes * (1 << 76)
    invariant work > 0 or (index == 0 and temperature == room)

    while temperature < segment.target() {
      invariant 0 <= minutes <= temperature + index * 1_440 and work <= minutes * (1 << 76)
      invariant work > 0 or temperature < room + degree

      temperature = min(temperature + segment.rate, segment.target())
      work += per_minute(temperature)
      minutes += 1
    }

    work += per_minute(temperature) * segment.hold
    minutes += segment.hold
  }

  Ideal { work, minutes }
}
