// The rules of a firing: what happens to the kiln in a minute, as README.md and NOTES.md give it.
// Claims judge the controller by this, so it mustn't use the controller's functions or limits, or
// one slip would change both.
//
// It does share four things with the controller, so a slip in one of them isn't caught here:
// - the physics (Chamber.pass_minute)
// - the heat work curve (heat_work.per_minute)
// - the heat work that the firing has as its target (heat_work.ideal_for)
// - a piece's limit (Piece.limit_at)
// The last has claims of its own, and tests compare the others with plain_kiln.tests.
part model_lemmas

import ./chamber { Chamber, Temperatures, Zone }
import ./clay { Piece }
import ./firing { Ending, Firing }
import ./heat_work
import ./program { Program, Segment, gentle_throughout }
import ./units { Temperature, degree, room }

// ## The state of a firing

pub spec data CoolingProgress { index: Int, held: Int, is_over: Bool }

pub spec data Progress {
  program: Program,
  needed: Int,  // the heat work that matures a zone
  index: Int,
  held: Int,
  work: [Int; 3],
  minutes_stuck: Int,
  peak: Int,
  ending: Ending?,
  cooling: CoolingProgress?,
}
  where 0 <= index < program.heating.size
    and if cooling is some(begun) { 0 <= begun.index < program.cooling.size }

pub spec data Model { progress: Progress?, chamber: Chamber }

pub spec fn progress_of(firing: Firing) -> Progress {
  Progress {
    program: firing.program,
    needed: firing.ideal.work,
    index: firing.index,
    held: firing.held,
    work: [firing.work[0], firing.work[1], firing.work[2]],
    minutes_stuck: firing.minutes_stuck,
    peak: firing.peak,
    ending: firing.ending,
    cooling: if firing.cooling is some(begun) {
      CoolingProgress { index: begun.index, held: begun.held, is_over: begun.is_over }
    } else {
      none
    },
  }
}

pub spec fn of(firing: Firing?, chamber: Chamber) -> Model {
  Model { progress: if firing is some(fired) { progress_of(fired) } else { none }, chamber }
}

pub spec fn Model.is_heating(self) -> Bool {
  @progress is some(progress) and progress.ending is none
}

// The cooling segment that's running, if one is.
pub spec fn Model.cooling_segment(self) -> Segment? {
  progress = try @progress
  cooling = try progress.cooling
  if progress.ending is none or cooling.is_over { return none }
  progress.program.cooling[cooling.index]
}

pub spec fn Model.is_cooling(self) -> Bool { @cooling_segment() is not none }

pub spec fn Model.is_firing(self) -> Bool { @is_heating() or @is_cooling() }

pub spec fn Model.is_latched(self) -> Bool { @is_firing() or highest(@chamber) > 50 * degree }

pub spec fn Model.ending(self) -> Ending? { @progress?.ending }

// The minutes that the hottest segment has been held for, which is 0 until it's reached.
pub spec fn Model.final_hold(self) -> Int {
  progress = @progress else return 0
  if progress.index == progress.program.heating.size - 1 { progress.held } else { 0 }
}

pub spec fn Model.ended_as(self, ending: Ending) -> Model {
  progress = @progress else return self
  Model { ..self, progress: progress.ended_as(ending) }
}

// When the heating ends with any outcome but `stopped`, the first cooling segment begins at once.
spec fn Progress.ended_as(self, ending: Ending) -> Progress {
  if ending is :stopped or @program.cooling.size == 0 { return Progress { ..self, ending } }
  Progress { ..self, ending, cooling: CoolingProgress { index: 0, held: 0, is_over: false } }
}

// A stop during the cooling segments keeps the outcome.
pub spec fn Model.stopped(self) -> Model {
  progress = @progress else return self
  cooling = progress.cooling else return @ended_as(:stopped)
  Model {
    ..self,
    progress: Progress { ..progress, cooling: CoolingProgress { ..cooling, is_over: true } },
  }
}

// ## Time passing

pub spec fn Model.next(self, has_power: Bool) -> Model {
  opaque
  unheated = driven(@chamber, [room; 3])
  progress = @progress else return Model { progress: none, chamber: unheated }
  if @is_cooling() and has_power and progress.cooling is some(cooling) {
    return progress.after_cooling_minute(cooling, @chamber)
  }

  if progress.ending is not none { return Model { progress, chamber: unheated } }
  if has_power { progress.after_heating_minute(@chamber) } else { progress.measured(unheated) }
}

pub spec fn Model.after(self, minutes: Int, has_power: Bool) -> Model {
  if minutes <= 0 { self } else { @after(minutes - 1, has_power).next(has_power) }
}

// ## A minute of the heating

spec fn Progress.after_heating_minute(self, before: Chamber) -> Model {
  [top, middle, bottom] = before.temperatures
  setpoints: Temperatures = [
    @setpoint(top, lowest(before)),
    @setpoint(middle, lowest(before)),
    @setpoint(bottom, lowest(before)),
  ]
  after = driven(before, setpoints)

  fell_short = any zone in 0..3 { after.temperatures[zone] < setpoints[zone] }
  is_stuck = fell_short and lowest(after) <= lowest(before)
  is_final = @index == @program.heating.size - 1
  held = @held + if @is_reached_in(before) { 1 } else { 0 }
  moves_on = not is_final and held >= @program.heating[@index].hold and @is_reached_in(after)

  Progress {
    ..self,
    index: if moves_on { @index + 1 } else { @index },
    held: if moves_on { 0 } else { held },
    minutes_stuck: @minutes_stuck + if is_stuck { 1 } else { 0 },
  }.measured(after)
}

// A zone climbs at the program's rate for its own temperature, but not past the current segment's,
// nor to more than 15 degrees above the coldest zone.
pub spec fn Progress.setpoint(self, temperature: Temperature, coldest: Int) -> Int {
  min(temperature + @climb_from(temperature), min(@target(), coldest + 15 * degree))
}

// The rate of the first segment that ends above this temperature, or 0 if none does.
spec fn Progress.climb_from(self, temperature: Temperature) -> Int {
  ramp = @program.heating.find_where(segment => temperature < segment.celsius * degree)
  if ramp is some(index) { @program.heating[index].rate } else { 0 }
}

spec fn Progress.target(self) -> Int { @program.heating[@index].celsius * degree }

spec fn Progress.is_reached_in(self, chamber: Chamber) -> Bool {
  highest(chamber) >= @target() and lowest(chamber) >= @target() - 15 * degree
}

// Each zone gets the heat work of its own temperature, and then the heating may end.
pub spec fn Progress.measured(self, chamber: Chamber) -> Model {
  top = @work[0] + heat_work.per_minute(chamber.temperatures[0])
  middle = @work[1] + heat_work.per_minute(chamber.temperatures[1])
  bottom = @work[2] + heat_work.per_minute(chamber.temperatures[2])
  peak = max(@peak, highest(chamber))
  ending: Ending? = if max(top, max(middle, bottom)) >= 2 * @needed {
    :overfired
  } else if min(top, min(middle, bottom)) >= @needed {
    :matured
  } else if peak >= 800 * degree and lowest(chamber) < 573 * degree {
    :chilled
  } else if @minutes_stuck >= 12 * 60 {
    :stalled
  } else {
    none
  }

  measured = Progress { ..self, work: [top, middle, bottom], peak }
  Model {
    progress: if ending is some(outcome) { measured.ended_as(outcome) } else { measured },
    chamber,
  }
}

// ## A minute of a cooling segment

spec fn Progress.after_cooling_minute(self, cooling: CoolingProgress, before: Chamber) -> Model {
  require 0 <= cooling.index < @program.cooling.size

  segment = @program.cooling[cooling.index]
  after = driven(before, [
    @cooling_setpoint(segment, before, :top),
    @cooling_setpoint(segment, before, :middle),
    @cooling_setpoint(segment, before, :bottom),
  ])
  top = @work[0] + cooling_work(before, after, :top)
  middle = @work[1] + cooling_work(before, after, :middle)
  bottom = @work[2] + cooling_work(before, after, :bottom)

  target = segment.celsius * degree
  counts = highest(before) <= target and lowest(before) >= target - 15 * degree
  held = cooling.held + if counts { 1 } else { 0 }
  ends = highest(after) <= target and (held >= segment.hold or lowest(after) < target - 15 * degree)
  later = if ends and cooling.index + 1 < @program.cooling.size {
    CoolingProgress { index: cooling.index + 1, held: 0, is_over: false }
  } else {
    CoolingProgress { index: cooling.index, held, is_over: ends }
  }

  Model {
    progress: Progress { ..self, work: [top, middle, bottom], cooling: later },
    chamber: after,
  }
}

// A zone falls no faster than the segment's rate, nor below its temperature. One that's already
// below is kept where it is.
spec fn slowed_setpoint(segment: Segment, temperature: Temperature) -> Temperature {
  target = segment.celsius * degree
  if temperature <= target { temperature } else { max(temperature - segment.rate, target) }
}

// A zone gains heat work if its element slows its fall and leaves it above 650 degrees.
spec fn cooling_work(before: Chamber, after: Chamber, zone: Zone) -> Int {
  temperature = after.temperatures[Int(zone)]
  counts = is_slowed(before, after, zone) and temperature > 650 * degree
  if counts { heat_work.per_minute(temperature) } else { 0 }
}

spec fn is_slowed(before: Chamber, after: Chamber, zone: Zone) -> Bool {
  after.temperatures[Int(zone)] > driven(before, [room; 3]).temperatures[Int(zone)]
}

// Slowing this zone's fall would add to its heat work, and leave that at twice the target or more.
pub spec fn Progress.would_overfire(self, segment: Segment, before: Chamber, zone: Zone) -> Bool {
  setpoint = slowed_setpoint(segment, before.temperatures[Int(zone)])
  gain = cooling_work(before, driven(before, [setpoint; 3]), zone)
  gain > 0 and @work[Int(zone)] + gain >= 2 * @needed
}

pub spec fn Progress.cooling_setpoint(
  self,
  segment: Segment,
  before: Chamber,
  zone: Zone,
) -> Temperature {
  if @would_overfire(segment, before, zone) { return room }
  slowed_setpoint(segment, before.temperatures[Int(zone)])
}

// In the next minute with power, an element stays off to prevent overfiring.
pub spec fn Model.withholds(self) -> Bool {
  progress = @progress else return false
  segment = @cooling_segment() else return false
  any zone: Zone { progress.would_overfire(segment, @chamber, zone) }
}

// ## What will happen

// Some number of minutes from now.
spec data Elapsed { minutes: Int }

// Given power from now on, and the same elements, the heating will end in this way.
pub spec fn Model.will_end_as(self, ending: Ending) -> Bool {
  any elapsed: Elapsed { @after(elapsed.minutes, has_power: true).ending() == ending }
}

// Given the same, the load can be finished.
pub spec fn Model.will_mature(self) -> Bool { @will_end_as(:matured) }

// Given the same, an element will have to stay off in the cooling to prevent overfiring.
pub spec fn Model.will_withhold(self) -> Bool {
  any elapsed: Elapsed { @after(elapsed.minutes, has_power: true).withholds() }
}

pub spec fn Model.withholds_within(self, minutes: Int) -> Bool {
  any minute in 0..minutes { @after(minute, has_power: true).withholds() }
}

// Given the same, a zone will get twice its heat work, counting the cooling at every temperature.
pub spec fn Model.will_overfire(self) -> Bool {
  any elapsed: Elapsed { @overfires_within(elapsed.minutes) }
}

pub spec fn Model.overfires_within(self, minutes: Int) -> Bool {
  progress = @progress else return false
  any zone: Zone { @full_work(zone, minutes) >= 2 * progress.needed }
}

// A zone's heat work after these minutes with power. It's that of every minute of the heating, and
// of every later one in which the zone's element slows its fall, however cool that leaves it.
pub spec fn Model.full_work(self, zone: Zone, minutes: Int) -> Int {
  if minutes <= 0 {
    return if @progress is some(progress) { progress.work[Int(zone)] } else { 0 }
  }

  before = @after(minutes - 1, has_power: true)
  after = @after(minutes, has_power: true).chamber
  counts = before.is_heating() or is_slowed(before.chamber, after, zone)
  @full_work(zone, minutes - 1)
    + if counts { heat_work.per_minute(after.temperatures[Int(zone)]) } else { 0 }
}

// ## Harm to the load

// No piece rises by more than its limit between these, whichever zone it's in.
pub spec fn is_gentle(pieces: [Piece], before: Chamber, after: Chamber) -> Bool {
  every zone in 0..3 {
    every piece in pieces {
      after.temperatures[zone] - before.temperatures[zone]
        <= piece.limit_at(before.temperatures[zone])
    }
  }
}

// Between these, a zone falls faster than a dry piece's limit, from above 200 degrees and at or
// below 650.
pub spec fn is_risky(pieces: [Piece], zone: Zone, before: Chamber, after: Chamber) -> Bool {
  temperature = before.temperatures[Int(zone)]
  fall = temperature - after.temperatures[Int(zone)]
  200 * degree < temperature <= 650 * degree
    and any piece in pieces { fall > piece.limit_at(120 * degree) }
}

// One of the next minutes puts this zone at risk.
pub spec fn Model.risks(self, pieces: [Piece], zone: Zone, minutes: Int, has_power: Bool) -> Bool {
  if minutes <= 0 { return false }
  @risks(pieces, zone, minutes - 1, has_power)
    or is_risky(
      pieces,
      zone,
      @after(minutes - 1, has_power).chamber,
      @after(minutes, has_power).chamber,
    )
}

// Once a zone has been to 800 degrees, nothing is reheated from below 573.
spec fn Progress.coldest_start(self) -> Temperature {
  if @peak >= 800 * degree { 573 * degree } else { room }
}

// The heating hasn't ended, and is too fast for the piece somewhere that a zone could climb from.
pub spec fn Model.may_rush(self, piece: Piece) -> Bool {
  progress = @progress else return false
  @is_heating() and any temperature: Temperature {
    temperature >= progress.coldest_start()
      and progress.climb_from(temperature) > piece.limit_at(temperature)
  }
}

// ## The chamber

spec fn driven(chamber: Chamber, setpoints: Temperatures) -> Chamber {
  var later = chamber
  later.pass_minute(setpoints)
  later
}

spec fn lowest(chamber: Chamber) -> Int {
  [top, middle, bottom] = chamber.temperatures
  min(top, min(middle, bottom))
}

spec fn highest(chamber: Chamber) -> Int {
  [top, middle, bottom] = chamber.temperatures
  max(top, max(middle, bottom))
}
