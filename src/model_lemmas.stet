// Facts about the model that the controller's proofs use. They follow from the rules in model.stet
// and add none, so skip this file unless you're mending a proof.
part of model

// Whatever heating is left is within the limits, wherever the zones are or can get to.
pub spec fn Model.heats_gently_from_here(self, pieces: [Piece]) -> Bool {
  progress = @progress else return true
  if not @is_heating() { return true }
  lowest(@chamber) >= progress.coldest_start()
    and progress.program.heats_gently(pieces, progress.coldest_start())
}

proof fn next_is_gentle(now: Model, has_power: Bool, pieces: [Piece]) {
  require now.heats_gently_from_here(pieces)

  claim now.next(has_power).heats_gently_from_here(pieces)
  claim is_gentle(pieces, now.chamber, now.next(has_power).chamber)

  // Each zone climbs no faster than the program, which is within the limits wherever the zone is.
  if now.is_heating() and now.progress is some(progress) {
    from = progress.coldest_start()
    gentle_throughout(progress.program, pieces, from, now.chamber.temperatures[0])
    gentle_throughout(progress.program, pieces, from, now.chamber.temperatures[1])
    gentle_throughout(progress.program, pieces, from, now.chamber.temperatures[2])
  }
}

// Such heating is within the load's limits in every minute, however many are played.
pub proof fn stays_gentle(start: Model, has_power: Bool, pieces: [Piece], minutes: Int) {
  require start.heats_gently_from_here(pieces), minutes >= 0

  claim start.after(minutes, has_power).heats_gently_from_here(pieces)
  claim every minute in 0..minutes {
    is_gentle(
      pieces,
      start.after(minute, has_power).chamber,
      start.after(minute + 1, has_power).chamber,
    )
  }

  if minutes > 0 {
    stays_gentle(start, has_power, pieces, minutes - 1)
    next_is_gentle(start.after(minutes - 1, has_power), has_power, pieces)
  }
}

proof fn stays_ended(start: Model, from: Int, until: Int) {
  require from <= until, not start.after(from, true).is_heating()
  decreases until - from

  claim not start.after(until, true).is_heating()
  claim start.after(until, true).ending() == start.after(from, true).ending()
  claim if not start.after(from, true).is_firing() { not start.after(until, true).is_firing() }

  if from < until { stays_ended(start, from, until - 1) }
}

// The heating ends only once, so any ending that it reaches says whether it will mature.
pub proof fn ending_decides(start: Model, minutes: Int) {
  require not start.after(minutes, true).is_heating()

  claim start.will_mature() == (start.after(minutes, true).ending() == :matured)

  prove every elapsed: Elapsed {
    if start.after(elapsed.minutes, true).ending() == :matured {
      start.after(minutes, true).ending() == :matured
    }
  } by {
    if elapsed.minutes <= minutes {
      stays_ended(start, elapsed.minutes, minutes)
    } else {
      stays_ended(start, minutes, elapsed.minutes)
    }
  }
}

// No element is kept off after the firing has ended.
pub proof fn end_decides_withholding(start: Model, minutes: Int) {
  require minutes >= 0, not start.after(minutes, true).is_firing()

  claim start.will_withhold() == start.withholds_within(minutes)

  prove every elapsed: Elapsed {
    if start.after(elapsed.minutes, true).withholds() { start.withholds_within(minutes) }
  } by {
    if elapsed.minutes >= minutes { stays_ended(start, minutes, elapsed.minutes) }
  }
}

// Heat work never falls, and none is added once the firing has ended.
proof fn work_builds_up(start: Model, from: Int, until: Int) {
  require 0 <= from <= until
  decreases until - from

  claim every zone: Zone { start.full_work(zone, from) <= start.full_work(zone, until) }
  claim if not start.after(from, true).is_firing() {
    every zone: Zone { start.full_work(zone, from) == start.full_work(zone, until) }
  }

  if from < until {
    work_builds_up(start, from, until - 1)
    if not start.after(from, true).is_firing() { stays_ended(start, from, until - 1) }
  }
}

pub proof fn end_decides_overfiring(start: Model, minutes: Int) {
  require minutes >= 0, not start.after(minutes, true).is_firing()

  claim start.will_overfire() == start.overfires_within(minutes)

  prove every elapsed: Elapsed {
    if start.overfires_within(elapsed.minutes) { start.overfires_within(minutes) }
  } by {
    if elapsed.minutes <= minutes {
      // What a zone had before the end, it still has at the end.
      work_builds_up(start, max(elapsed.minutes, 0), minutes)
    } else {
      work_builds_up(start, minutes, elapsed.minutes)
    }
  }
}

// Once a minute has left the kiln cold and unheated, nothing more happens in it.
pub proof fn stays_idle(start: Model, has_power: Bool, pieces: [Piece], from: Int, until: Int) {
  require 1 <= from <= until
  require not (start.after(from, has_power).is_firing() and has_power)
  require start.after(from, has_power).chamber.is_at_room_temperature()

  claim start.after(until, has_power) == start.after(from, has_power)
  claim every zone: Zone {
    start.risks(pieces, zone, until, has_power) == start.risks(pieces, zone, from, has_power)
  }

  if from < until { stays_idle(start, has_power, pieces, from, until - 1) }
}
