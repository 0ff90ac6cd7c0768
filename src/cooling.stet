// The cooling segments of a firing. An element only ever slows its zone's fall in them.
import ./chamber { Chamber, Zone }
import ./clay { brittle_from }
import ./heat_work { Work }
import ./program { Program, Segment }
import ./units { Minutes, Temperature, degree, room }

// A zone that's further below a hold than this has missed it.
const max_shortfall = 15 * degree

pub data Cooling {
  index: Size = 0,    // of the current segment, among the cooling ones
  held: Minutes = 0,  // in the current segment's hold
  is_over: Bool = false,
}

pub fn begin(program: Program) -> Cooling? {
  if program.cooling.is_empty() { none } else { Cooling {} }
}

// Whether this is a later state of the same cooling, with nothing repeated.
pub fn follows(later: Cooling?, earlier: Cooling?) -> Bool {
  before = earlier else return true
  after = later else return false
  (after.index, after.held) >= (before.index, before.held)
}

// What one element would do in a minute, and the heat work that its zone would gain by that.
pub data Brake { setpoint: Temperature, work: Work, is_withheld: Bool = false }

pub fn Brake.new(segment: Segment, chamber: Chamber, zone: Zone) -> Brake {
  temperature = chamber.temperatures[Int(zone)]
  setpoint: Temperature = max(temperature - segment.rate, min(temperature, segment.target()))
  slowed = chamber.next_temperature(zone, setpoint)
  does_work = is_braked(chamber, zone, slowed) and slowed > brittle_from
  Brake { setpoint, work: if does_work { heat_work.per_minute(slowed) } else { 0 } }
}

// The heat work that a Brake leaves out, since its zone ended the minute at 650 degrees or below.
pub fn uncounted_work(before: Chamber, after: Chamber, zone: Zone) -> Work {
  temperature = after.temperatures[Int(zone)]
  does_work = temperature <= brittle_from and is_braked(before, zone, temperature)
  if does_work { heat_work.per_minute(temperature) } else { 0 }
}

// Whether an element slowed its zone's fall, if the zone ends the minute at this temperature.
fn is_braked(before: Chamber, zone: Zone, temperature: Temperature) -> Bool {
  temperature > before.next_temperature(zone, room)
}

// Counts a minute with power, and ends the current segment if it's time to.
pub fn Cooling.count_minute(edit self, segments: [Segment], before: Chamber, after: Chamber) {
  require @index < segments.size

  segment = segments[@index]
  if has_reached(segment, before) and not has_missed(segment, before) { @held += 1 }

  is_complete =
    has_reached(segment, after) and (@held >= segment.hold or has_missed(segment, after))
  if not is_complete { return }
  if @index == segments.size - 1 {
    @is_over = true
  } else {
    @index += 1
    @held = 0
  }
}

fn has_reached(segment: Segment, chamber: Chamber) -> Bool { chamber.hottest() <= segment.target() }

fn has_missed(segment: Segment, chamber: Chamber) -> Bool {
  chamber.coldest() < segment.target() - max_shortfall
}
