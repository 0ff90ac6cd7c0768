// Looks ahead by playing the rest of a firing on a copy, with the power on and the elements as
// they are now.
import ./chamber { Chamber, Zone, elements_off }
import ./clay { Piece }
import ./cooling { uncounted_work }
import ./crack_risk { AtRisk, no_risk }
import ./firing { Ending, Firing }
import ./heat_work { Work }
import ./model { Model, end_decides_overfiring, end_decides_withholding, ending_decides }
import ./units { Minutes, degree, max_celsius }

pub data Forecast {
  ending: Ending,
  final_hold: Minutes,
  ends_in: Minutes,
  opens_in: Minutes,
  at_risk: AtRisk,
  withholds: Bool,  // An element will stay off in the cooling to prevent overfiring.
}

// With the power on, the firing is held and ends, and the lid unlatches, just as this says, to the
// minute. Until then, just these zones are put at risk.
pub spec fn Forecast.comes_true_of(self, start: Model, pieces: [Piece]) -> Bool {
  is_firing_until(start, @ends_in)
    and start.after(@ends_in, true).ending() == @ending
    and start.after(@ends_in, true).final_hold() == @final_hold
    and is_latched_until(start, @opens_in)
    and not start.after(@opens_in, true).is_latched()
    and are_risked(@at_risk, start, pieces, @opens_in)
}

spec fn are_risked(at_risk: AtRisk, start: Model, pieces: [Piece], minutes: Int) -> Bool {
  every zone: Zone {
    at_risk[Int(zone)] == start.risks(pieces, zone, minutes, true)
  }
}

spec fn is_firing_until(start: Model, minutes: Int) -> Bool {
  every minute in 0..minutes { start.after(minute, true).is_firing() }
}

spec fn is_latched_until(start: Model, minutes: Int) -> Bool {
  every minute in 0..minutes { start.after(minute, true).is_latched() }
}

pub fn of(firing_now: Firing, chamber_now: Chamber, pieces: [Piece]) -> Forecast {
  spec start = model.of(firing_now, chamber_now)
  claim (result.ending is :matured) == start.will_mature()
  claim result.withholds == start.will_withhold()
  claim result.comes_true_of(start, pieces)

  // Every firing ends and every kiln cools, so no request can hang the server here.
  claim terminates

  limit = clay.dry_limit(pieces)
  var firing = copy firing_now, chamber = chamber_now, at_risk = no_risk

  // In each minute the kiln is stuck, it does heat work or its coldest zone climbs. All have
  // limits.
  var ends_in = 0
  while firing.is_heating() {
    invariant ends_in >= 0 and model.of(firing, chamber) == start.after(ends_in, true)
    invariant is_firing_until(start, ends_in) and are_risked(at_risk, start, pieces, ends_in)
    decreases (
      if firing.is_heating() { 1 } else { 0 },
      max(12 * 60 - firing.minutes_stuck, 0),
      max(2 * firing.ideal.work - firing.work[0], 0),
      max_celsius * degree - chamber.coldest(),
    )

    before = chamber
    firing.heat(edit chamber)
    crack_risk.watch(edit at_risk, limit, before, chamber)
    ends_in += 1
  }

  // In each minute of a cooling segment, the hottest zone falls or the hold is counted.
  var withholds = false
  while firing.is_cooling() {
    invariant ends_in >= 0 and model.of(firing, chamber) == start.after(ends_in, true)
    invariant is_firing_until(start, ends_in) and are_risked(at_risk, start, pieces, ends_in)
    invariant not firing.is_heating() and withholds == start.withholds_within(ends_in)
    decreases (
      if firing.is_cooling() { 1 } else { 0 },
      firing.program.cooling.size - firing.cooled().index,
      chamber.hottest(),
      max(24 * 60 - firing.cooled().held, 0),
    )

    before = chamber
    if firing.cool(edit chamber) { withholds = true }
    crack_risk.watch(edit at_risk, limit, before, chamber)
    ends_in += 1
  }

  proof ending_decides(start, ends_in)
  proof end_decides_withholding(start, ends_in)
  var opens_in = ends_in
  while not chamber.is_cool() {
    invariant opens_in >= ends_in and model.of(firing, chamber) == start.after(opens_in, true)
    invariant are_risked(at_risk, start, pieces, opens_in)
    decreases chamber.hottest()

    before = chamber
    chamber.pass_minute(elements_off)
    crack_risk.watch(edit at_risk, limit, before, chamber)
    opens_in += 1
  }

  Forecast {
    ending: firing.ending else panic("the firing was played to its end"),
    final_hold: if firing.is_on_final_segment() { firing.held } else { 0 },
    ends_in,
    opens_in,
    at_risk,
    withholds,
  }
}

// Whether a zone will get twice its heat work, if the cooling counts at every temperature. This is
// kept out of a Forecast, since a status has no use for it.
pub fn overfires(firing_now: Firing, chamber_now: Chamber) -> Bool {
  spec start = model.of(firing_now, chamber_now)
  claim result == start.will_overfire()

  var firing = copy firing_now, chamber = chamber_now, uncounted: [Work; 3] = [0; 3]
  spec var minutes = 0
  while firing.is_running() {
    invariant minutes >= 0 and model.of(firing, chamber) == start.after(minutes, true)
    invariant every zone: Zone {
      firing.work[Int(zone)] + uncounted[Int(zone)] == start.full_work(zone, minutes)
    }

    if firing.is_heating() {
      firing.heat(edit chamber)
    } else {
      before = chamber
      _ = firing.cool(edit chamber)
      uncounted[0] += uncounted_work(before, chamber, :top)
      uncounted[1] += uncounted_work(before, chamber, :middle)
      uncounted[2] += uncounted_work(before, chamber, :bottom)
    }

    spec minutes += 1
  }

  proof end_decides_overfiring(start, minutes)
  Zone.all.any(zone => firing.is_overfired_by(zone, uncounted[Int(zone)]))
}
