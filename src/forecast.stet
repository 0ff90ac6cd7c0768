// Looks ahead by playing the rest of a firing on a copy, with the power on and the elements as
// they are now.
import ./chamber { Chamber, Zone, elements_off }
import ./clay { Piece }
import ./cooling { uncounted_work }
import ./crack_risk { AtRisk, no_risk }
import ./firing { Ending, Firing }
import ./heat_work { Work }
import ./model { Model, end_decides_overfiring, end_decides_withholding, ending_decides }
import ./units { Minutes, degree, max_celsius }

pub data Forecast {
  ending: Ending,
  final_hold: Minutes,
  ends_in: Minutes,
  opens_in: Minutes,
  at_risk: AtRisk,
}

// With the power on, the firing is held and ends, and the lid unlatches, just as this says, to the
// minute. Until then, just these zones are put at risk.
pub spec fn Forecast.comes_true_of(self, start: Model, pieces: [Piece]) -> Bool {
  is_firing_until(start, @ends_in)
    and start.after(@ends_in, true).ending() == @ending
    and start.after(@ends_in, true).final_hold() == @final_hold
    and is_latched_until(start, @opens_in)
    and not start.after(@opens_in, true).is_latched()
    and are_risked(@at_risk, start, pieces, @opens_in)
}

spec fn are_risked(at_risk: AtRisk, start: Model, pieces: [Piece], minutes: Int) -> Bool {
  every zone: Zone {
    at_risk[Int(zone)] == start.risks(pieces, zone, minutes, true)
  }
}

spec fn is_firing_until(start: Model, minutes: Int) -> Bool {
  every minute in 0..minutes { start.after(minute, true).is_firing() }
}

spec fn is_latched_until(start: Model, minutes: Int) -> Bool {
  every minute in 0..minutes { start.after(minute, true).is_latched() }
}

pub fn of(firing_now: Firing, chamber_now: Chamber, pieces: [Piece]) -> Forecast {
  spec start = model.of(firing_now, chamber_now)
  claim (result.ending is :matured) == start.will_mature()
  claim result.comes_true_of(start, pieces)

  // Every firing ends and every kiln cools, so no request can hang the server here.
  claim terminates

  limit = clay.dry_limit(pieces)
  var firing = copy firing_now, chamber = chamber_now, at_risk = no_risk

  // In each minute the kiln is stuck, it does heat work or its coldest zone climbs. All have
  // limits.
  var ends_in = 0
  while firing.is_heating() {
    invariant ends_in >= 0 and model.of(firing, chamber) == start.after(ends_in, true)
    invariant is_firing_until(start, ends_in) and are_risked(at_risk, start, pieces, ends_in)
    decreases (
      if firing.is_heating() { 1 } else { 0 },
      max(12 * 60 - firing.minutes_stuck, 0),
      max(2 * firing.ideal.work - firing.work[0], 0),
      max_celsius * degree - chamber.coldest(),
    )

    before = chamber
    firing.heat(edit chamber)
    crack_risk.watch(edit at_risk, limit, before, chamber)
    ends_in += 1
  }

  // In each minute of a cooling segment, the hottest zone falls or the hold is counted.
  while firing.is_cooling() {
    invariant ends_in >= 0 and model.of(firing, chamber) == start.after(ends_in, true)
    invariant is_firing_until(start, ends_in) and are_risked(at_risk, start, pieces, ends_in)
    decreases (
      if firing.is_cooling() { 1 } else { 0 },
      firing.program.cooling.size - firing.cooling_progress().index,
      chamber.hottest(),
      max(24 * 60 - firing.cooling_progress().held, 0),
    )

    before = chamber
    _ = firing.cool(edit chamber)
    crack_risk.watch(edit at_risk, limit, before, chamber)
    ends_in += 1
  }

  proof ending_decides(start, ends_in)
  var opens_in = ends_in
  while not chamber.is_cool() {
    invariant opens_in >= ends_in and model.of(firing, chamber) == start.after(opens_in, true)
    invariant are_risked(at_risk, start, pieces, opens_in)
    decreases chamber.hottest()

    before = chamber
    chamber.pass_minute(elements_off)
    crack_risk.watch(edit at_risk, limit, before, chamber)
    opens_in += 1
  }

  Forecast {
    ending: firing.ending else panic("the firing was played to its end"),
    final_hold: if firing.is_on_final_segment() { firing.held } else { 0 },
    ends_in,
    opens_in,
    at_risk,
  }
}

// Returns the outcome for which a firing shouldn't be started, if there is one. That's the
// heating's own unless it matures, and then `overfired` if the cooling is too much for the load.
// This is kept out of a Forecast, since a status has no use for it.
pub fn bad_outcome(firing_now: Firing, chamber_now: Chamber) -> Ending? {
  spec start = model.of(firing_now, chamber_now)
  require firing_now.is_heating()

  claim (result is none)
    == (start.will_mature() and not start.will_withhold() and not start.will_overfire())
  claim if result is some(outcome) {
    if start.will_mature() { outcome is :overfired } else { start.will_end_as(outcome) }
  }

  var firing = copy firing_now, chamber = chamber_now
  spec var minutes = 0
  while firing.is_heating() {
    invariant minutes >= 0 and model.of(firing, chamber) == start.after(minutes, true)
    invariant not start.withholds_within(minutes)
    invariant every zone: Zone { firing.work[Int(zone)] == start.full_work(zone, minutes) }

    firing.heat(edit chamber)
    spec minutes += 1
  }

  proof ending_decides(start, minutes)
  if firing.ending != :matured { return firing.ending }

  var uncounted: [Work; 3] = [0; 3]
  while firing.is_cooling() {
    invariant minutes >= 0 and model.of(firing, chamber) == start.after(minutes, true)
    invariant every zone: Zone {
      firing.work[Int(zone)] + uncounted[Int(zone)] == start.full_work(zone, minutes)
    }

    // Above 650 degrees, the controller keeps an element off rather than overfire its zone. So the
    // heat work never shows that the program asked for too much there, and only this does.
    before = chamber
    is_withheld = firing.cool(edit chamber)
    if is_withheld { return :overfired }

    // From there down, it neither counts heat work nor keeps an element off, so it's added up here.
    uncounted[0] += uncounted_work(before, chamber, :top)
    uncounted[1] += uncounted_work(before, chamber, :middle)
    uncounted[2] += uncounted_work(before, chamber, :bottom)
    spec minutes += 1
  }

  proof end_decides_withholding(start, minutes)
  proof end_decides_overfiring(start, minutes)
  overfires = Zone.all.any(zone => firing.is_overfired_by(zone, uncounted[Int(zone)]))
  if overfires { :overfired } else { none }
}
