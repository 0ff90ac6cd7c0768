// Looks ahead by playing the rest of a firing on a copy, with the power on and the elements as
// they are now.
import ./chamber { Chamber, elements_off }
import ./firing { Ending, Firing }
import ./units { Minutes }

pub data Forecast { ending: Ending, final_hold: Minutes, ends_in: Minutes, opens_in: Minutes }

pub fn of(firing_now: Firing, chamber_now: Chamber) -> Forecast {
  var firing = copy firing_now, chamber = chamber_now

  // In each minute the coldest zone climbs, a hold goes on or the kiln is stuck. All have limits.
  var ends_in = 0
  while firing.is_running() {
    firing.heat(edit chamber)
    ends_in += 1
  }

  var opens_in = ends_in
  while not chamber.is_cool() {
    chamber.pass_minute(elements_off)
    opens_in += 1
  }

  Forecast {
    ending: firing.ending else panic("the firing was played to its end"),
    final_hold: if firing.is_on_final_segment() { firing.held } else { 0 },
    ends_in,
    opens_in,
  }
}
