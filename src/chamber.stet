// The physical kiln: three zones that lose heat to the room, each with an element to heat it.
import ./units { Temperature, degree, room }

// A new element would raise its zone by this many degrees an hour, if no heat were lost.
const full_power = 400
const cool_enough = 50 * degree
const weak_below = 80

// Each minute, a zone loses one part in `insulation` of its heat. The lid and the floor leak most.
pub table Zone | insulation: Int {
  top          | 280
  middle       | 320
  bottom       | 300
}

// An element's power, as a percentage of a new one's.
pub type Strength = Int where 0 <= it <= 100

// These have an item for each zone, in the order of Zone.
pub type Temperatures = [Temperature; 3]
pub type Strengths = [Strength; 3]

pub const elements_off: Temperatures = [room; 3]

pub data Chamber { temperatures: Temperatures = [room; 3], strengths: Strengths = [100; 3] }

pub fn Chamber.coldest(self) -> Temperature {
  min(@temperatures[0], min(@temperatures[1], @temperatures[2]))
}

pub fn Chamber.hottest(self) -> Temperature {
  max(@temperatures[0], max(@temperatures[1], @temperatures[2]))
}

pub fn Chamber.is_cool(self) -> Bool { @hottest() <= cool_enough }

pub fn Chamber.is_at_room_temperature(self) -> Bool { @hottest() == room }

pub spec fn Chamber.is_no_hotter_than(self, other: Chamber) -> Bool {
  every zone in 0..3 { @temperatures[zone] <= other.temperatures[zone] }
}

pub fn Chamber.weak_zones(self) -> List<Zone> {
  Zone.all.filter(zone => @strengths[Int(zone)] < weak_below)
}

// Each element runs until its zone is at its setpoint, or for the whole minute if that's too far.
pub fn Chamber.pass_minute(edit self, setpoints: Temperatures) {
  @temperatures = [
    @next_temperature(:top, setpoints[0]),
    @next_temperature(:middle, setpoints[1]),
    @next_temperature(:bottom, setpoints[2]),
  ]
}

pub fn Chamber.next_temperature(self, zone: Zone, setpoint: Temperature) -> Temperature {
  // A zone only gets hotter if it's asked to, and no hotter than it's asked.
  claim result <= max(@temperatures[Int(zone)], setpoint)

  temperature = @temperatures[Int(zone)]
  unheated = temperature - (temperature - room).ceil_div(zone.insulation)
  at_full_power = unheated + full_power * @strengths[Int(zone)] / 100
  max(unheated, min(setpoint, at_full_power))
}
