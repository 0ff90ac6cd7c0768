// The controller for one firing. It follows the program, and stops heating on heat work and not on
// time.
import server/store
import ./chamber { Chamber, Temperatures, Zone, elements_off }
import ./cooling { Brake, Cooling }
import ./heat_work { Ideal, Work }
import ./model
import ./program { Program, Segment }
import ./units { Minutes, Temperature, degree, max_celsius, room }

// No zone is heated to more than this above the coldest, so that a weak zone isn't left behind.
const max_lead = 15 * degree

// Twice the heat work is about one cone too much.
const overfired_factor = 2

const max_minutes_stuck = 12 * 60

// Clay that has begun to fuse may crack if it's heated through the quartz inversion again.
const fusing = 800 * degree
const quartz_inversion = 573 * degree

// How the heating ended, which is the firing's outcome.
pub type Ending =
  | matured    // Every zone has had the program's heat work.
  | overfired  // A zone has had twice that.
  | stalled    // The kiln has been stuck for too long.
  | chilled    // The clay began to fuse, and then cooled too far to be reheated.
  | abandoned  // When the power came back, the elements couldn't have finished the load.
  | stopped    // A caller ended it.

pub type Firing {
  pub readonly program: Program,
  pub readonly ideal: Ideal,
  pub readonly index: Size = 0,  // of the current heating segment, or the last that was begun
  pub readonly held: Minutes = 0,  // in that segment's hold
  pub readonly work: [Work; 3] = [0; 3],  // for each zone
  pub readonly ending: Ending? = none,
  pub readonly minutes_stuck: Minutes = 0,
  pub readonly peak: Temperature = room,  // the hottest that any zone has been
  pub readonly cooling: Cooling? = none,  // from when the cooling segments begin
}
  where index < program.heating.size
    and if cooling is some(begun) { begun.index < program.cooling.size }
  // The cooling segments begin as soon as the heating ends, unless it was stopped.
  claim (@cooling is not none)
    == (@ending is some(ending) and ending is not :stopped and @program.cooling.size > 0)

  // A matured load has had its heat work in every zone, and not twice that in any.
  claim if @ending is some(:matured) {
    every work in @work { @ideal.work <= work and work / 2 < @ideal.work }
  }

  // The heating doesn't go on once every zone has had enough, or any has had twice that.
  claim if @ending is none {
    @work.any(work => work < @ideal.work) and @work.all(work => work / 2 < @ideal.work)
  }

  claim every method { @follows(old self) }

  // Only a minute with power uses up any of the program.
  claim every method except [heat] { @index == (old self).index and @held == (old self).held }
  claim every method except [cool] {
    @cooling_progress().index == (old self).cooling_progress().index
      and @cooling_progress().held == (old self).cooling_progress().held
  }

pub Firing is store.Row

pub fn Firing.new(program: Program) -> Firing {
  claim result.program == program and result.is_unstarted()

  Firing { program, ideal: heat_work.ideal_for(program) }
}

pub spec fn Firing.is_unstarted(self) -> Bool {
  @ending is none
    and @index == 0
    and @held == 0
    and @minutes_stuck == 0
    and @peak == room
    and every work in @work { work == 0 }
}

// Whether this is a later state of the same firing, with nothing lost, repeated or restarted.
pub fn Firing.follows(self, earlier: Firing) -> Bool {
  @program == earlier.program
    and @ideal == earlier.ideal
    and (every zone in 0..3 { @work[zone] >= earlier.work[zone] })
    and (@index > earlier.index or (@index == earlier.index and @held >= earlier.held))
    and @peak >= earlier.peak
    and (earlier.is_heating() or @keeps_result_of(earlier))
    and cooling.follows(@cooling, earlier.cooling)
    and (earlier.is_running() or self == earlier)
}

// What the heating came to stands, and no zone has since been brought to twice its heat work.
fn Firing.keeps_result_of(self, earlier: Firing) -> Bool {
  (@ending, @index, @held) == (earlier.ending, earlier.index, earlier.held) and every zone in 0..3 {
    @work[zone] == earlier.work[zone] or @work[zone] / 2 < @ideal.work
  }
}

pub fn Firing.is_heating(self) -> Bool { @ending is none }

pub fn Firing.is_cooling(self) -> Bool { @cooling is some(cooling) and not cooling.is_over }

pub fn Firing.is_running(self) -> Bool { @is_heating() or @is_cooling() }

pub spec fn Firing.cooling_progress(self) -> Cooling { @cooling else Cooling {} }

// Either no zone has been to 800 degrees, or every zone is still at 573 or above.
pub spec fn Firing.is_unchilled_in(self, chamber: Chamber) -> Bool {
  if @peak < 800 * degree {
    every temperature in chamber.temperatures { temperature < 800 * degree }
  } else {
    every temperature in chamber.temperatures { temperature >= 573 * degree }
  }
}

// The coldest that a zone could still be heated from, since a cut can send it back any distance.
pub fn Firing.coldest_start(self) -> Temperature {
  if @peak >= fusing { quartz_inversion } else { room }
}

fn Firing.segment(self) -> Segment { @program.heating[@index] }

pub fn Firing.is_on_final_segment(self) -> Bool { @index == @program.heating.size - 1 }

pub fn Firing.is_at_temperature(self, chamber: Chamber) -> Bool {
  target = @segment().target()
  chamber.hottest() >= target and chamber.coldest() >= target - max_lead
}

// Where a zone should be in a minute. The rate goes by the zone's own temperature, and not by the
// segment, so a zone that has fallen behind never hurries to catch up.
fn Firing.setpoint(self, temperature: Temperature, coldest: Temperature) -> Temperature {
  claim result == model.progress_of(self).setpoint(temperature, coldest)

  ceiling = min(@segment().target(), coldest + max_lead)
  rate = @program.rate_at(temperature) else return ceiling
  min(temperature + rate, ceiling)
}

// One zone has reached the segment's temperature, and the others are within 15 degrees of it.
pub spec fn is_at(segment: Segment, chamber: Chamber) -> Bool {
  (any temperature in chamber.temperatures { temperature >= segment.celsius * degree })
    and every temperature in chamber.temperatures { temperature >= (segment.celsius - 15) * degree }
}

// Runs the elements for one minute of the heating.
pub fn Firing.heat(edit self, edit chamber: Chamber) {
  require @is_heating()

  claim model.of(self, chamber) == model.of(old self, old chamber).next(has_power: true)

  // No zone climbs faster than the program does at that zone's temperature.
  claim every zone in 0..3 {
    chamber.temperatures[zone] - (old chamber).temperatures[zone]
      <= (@program.rate_at((old chamber).temperatures[zone]) else 0)
  }

  // No hold is cut short. A minute counts once at most, and only if it began at temperature.
  // A segment is left only for the next, with all of its hold served.
  spec segment = old @program.heating[@index]
  spec served = old @held + if is_at(segment, old chamber) { 1 } else { 0 }
  claim if @index == old @index {
    @held == served
  } else {
    @index == old @index + 1 and @held == 0 and served >= segment.hold and is_at(segment, chamber)
  }

  claim if @is_heating() { @is_unchilled_in(chamber) }

  // Each minute brings the end nearer.
  claim @minutes_stuck >= old @minutes_stuck and (not @is_heating() or @minutes_stuck < 12 * 60)
  claim @minutes_stuck > old @minutes_stuck
    or @work[0] > old @work[0]
    or chamber.coldest() > (old chamber).coldest()

  if @is_at_temperature(chamber) { @held += 1 }
  [top, middle, bottom] = chamber.temperatures
  coldest = chamber.coldest()
  setpoints: Temperatures = [
    @setpoint(top, coldest),
    @setpoint(middle, coldest),
    @setpoint(bottom, coldest),
  ]
  chamber.pass_minute(setpoints)

  // A kiln that's slow but still climbing isn't stuck.
  fell_short = any zone in 0..3 { chamber.temperatures[zone] < setpoints[zone] }
  if fell_short and chamber.coldest() <= coldest { @minutes_stuck += 1 }

  is_complete = @is_at_temperature(chamber) and @held >= @segment().hold
  if is_complete and not @is_on_final_segment() {
    @index += 1
    @held = 0
  }

  @measure(chamber)
}

// Lets one minute of the heating pass without power.
pub fn Firing.coast(edit self, edit chamber: Chamber) {
  require @is_heating()

  claim model.of(self, chamber) == model.of(old self, old chamber).next(has_power: false)

  // A minute without power doesn't use up any of the program.
  claim @index == old @index and @held == old @held

  chamber.pass_minute(elements_off)
  @measure(chamber)
}

// Runs the elements for one minute of a cooling segment. Returns whether one had to stay off to
// prevent overfiring.
pub fn Firing.cool(edit self, edit chamber: Chamber) -> Bool {
  require @is_cooling()

  claim model.of(self, chamber) == model.of(old self, old chamber).next(has_power: true)
  claim result == model.of(old self, old chamber).withholds()

  // Cooling never makes a zone hotter, brings it to twice its heat work or changes the outcome.
  claim chamber.is_no_hotter_than(old chamber) and @ending == old @ending
  claim every zone in 0..3 {
    @work[zone] == old @work[zone] or @work[zone] < 2 * @ideal.work
  }

  // No zone falls faster than the segment's rate, unless it would even at full power, or its
  // element is off to prevent overfiring.
  spec segment = old @program.cooling[@cooling_progress().index]
  claim every zone: Zone {
    slowest = (old chamber).temperatures[Int(zone)] - segment.rate
    chamber.temperatures[Int(zone)] >= slowest
      or (old chamber).next_temperature(zone, max_celsius * degree) < slowest
      or model.progress_of(old self).would_overfire(segment, old chamber, zone)
  }

  // Each minute brings the end nearer.
  claim not @is_cooling()
    or @cooling_progress().index > (old self).cooling_progress().index
    or chamber.hottest() < (old chamber).hottest()
    or (old self).cooling_progress().held < @cooling_progress().held < segment.hold

  top = @brake(chamber, :top)
  middle = @brake(chamber, :middle)
  bottom = @brake(chamber, :bottom)
  before = chamber
  chamber.pass_minute([top.setpoint, middle.setpoint, bottom.setpoint])
  @work = [@work[0] + top.work, @work[1] + middle.work, @work[2] + bottom.work]

  edit progress = @cooling else panic("the firing is cooling")
  progress.count_minute(@program.cooling, before, chamber)
  top.is_withheld or middle.is_withheld or bottom.is_withheld
}

// An element slows its zone's fall, unless the heat work from that would overfire the zone.
fn Firing.brake(self, chamber: Chamber, zone: Zone) -> Brake {
  require @is_cooling()

  spec segment = @program.cooling[@cooling_progress().index]
  claim result.is_withheld == model.progress_of(self).would_overfire(segment, chamber, zone)
  claim result.setpoint == model.progress_of(self).cooling_setpoint(segment, chamber, zone)

  progress = @cooling else panic("the firing is cooling")
  brake = Brake(@program.cooling[progress.index], chamber, zone)
  overfires = brake.work > 0 and @is_overfired_by(zone, brake.work)
  if overfires { Brake { setpoint: room, work: 0, is_withheld: true } } else { brake }
}

// Whether this much more heat work would leave the zone with twice the target or more.
pub fn Firing.is_overfired_by(self, zone: Zone, extra: Work) -> Bool {
  (@work[Int(zone)] + extra) / overfired_factor >= @ideal.work
}

pub fn Firing.stop(edit self) {
  require @is_running()

  if edit @cooling is some(cooling) { cooling.is_over = true } else { @ending = :stopped }
}

pub fn Firing.abandon(edit self) {
  require @is_heating()

  @ending = :abandoned
  @cooling = cooling.begin(@program)
}

// Adds a minute's heat work, and ends the heating if it's time to.
fn Firing.measure(edit self, chamber: Chamber) {
  require @is_heating()

  claim model.of(self, chamber) == model.progress_of(old self).measured(chamber)

  for zone in 0..3 {
    @work[zone] += heat_work.per_minute(chamber.temperatures[zone])
  }

  @peak = max(@peak, chamber.hottest())
  @ending = if @work.any(work => work / overfired_factor >= @ideal.work) {
    :overfired
  } else if @work.all(work => work >= @ideal.work) {
    :matured
  } else if @peak >= fusing and chamber.coldest() < quartz_inversion {
    :chilled
  } else if @minutes_stuck >= max_minutes_stuck {
    :stalled
  } else {
    none
  }

  if @ending is not none { @cooling = cooling.begin(@program) }
}
