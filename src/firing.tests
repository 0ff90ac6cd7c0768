import ./chamber { Strengths }
import ./samples { glaze, program_of }

data Fired { firing: Firing, minutes: Int }

fn fire(program: Program, strengths: Strengths = [100; 3]) -> Fired {
  var firing = Firing(program), chamber = Chamber { strengths }, minutes = 0
  while firing.is_running() {
    firing.heat(edit chamber)
    minutes += 1
  }

  Fired { firing, minutes }
}

test "a sound kiln follows the program to the minute" {
  Fired { firing, minutes } = fire(glaze())
  expect firing.ending == :matured and minutes == 670 and firing.held == 40
  expect firing.work == [firing.ideal.work; 3]
}

test "the final hold is extended for a zone that lags" {
  firing = fire(glaze(), [100, 100, 68]).firing
  expect firing.ending == :matured and firing.held > 40
}

test "the final hold is shortened after a much slower climb" {
  firing = fire(glaze(), [100, 100, 63]).firing
  expect firing.ending == :matured and 0 < firing.held < 40
}

test "a load can mature in an earlier segment, if the kiln lingers just short of it" {
  firing = fire(program_of([(150, 1220, 0), (150, 1225, 0)]), [100, 100, 60]).firing
  expect firing.ending == :matured and firing.index == 0
}

test "a dead element stalls the firing after twelve hours" {
  Fired { firing, minutes } = fire(glaze(), [100, 0, 100])
  expect firing.ending == :stalled and minutes == 720
}

test "the heating stops if one zone gets twice its heat work before another has had enough" {
  var firing = Firing(program_of([(60, 1000, 0)]))
  var chamber = Chamber { temperatures: [1100 * degree, 900 * degree, 900 * degree] }
  while firing.is_running() { firing.heat(edit chamber) }
  expect firing.ending == :overfired and firing.work[1] < firing.ideal.work
}

test "a sound kiln matures any load, even if it can't keep up" (first: Segment, second: Segment) {
  segments: List<Segment> = if first.celsius < second.celsius { [first, second] } else { [first] }
  expect fire(Program { heating: segments }).firing.ending == :matured
}

test "a drying hold stops counting once a zone is more than 15 degrees short" {
  var firing = Firing(program_of([(60, 120, 600), (60, 1000, 0)]))
  var chamber = Chamber { temperatures: [120 * degree; 3], strengths: [100, 100, 0] }
  for _ in 0..200 { firing.heat(edit chamber) }

  // Without its element, the bottom zone loses 18 to 20 degrees an hour.
  expect firing.index == 0 and 45 <= firing.held <= 50
}

test "a final hold that an older version saved with its reheating keeps those minutes" {
  var firing = Firing { ..Firing(glaze()), index: 2, held: 110, peak: 1220 * degree }
  var chamber = Chamber { temperatures: [900 * degree; 3] }
  while not firing.is_at_temperature(chamber) { firing.heat(edit chamber) }
  expect firing.held == 110
  firing.heat(edit chamber)
  expect firing.held == 111
}

test "clay is chilled only if it has been to 800 degrees and is now below 573" {
  // In one minute, 803 degrees falls to 800.2, and 575 to 573.1.
  for (hottest, coldest, expected) in [(803, 574, true), (803, 575, false), (802, 574, false)] {
    var firing = Firing(glaze())
    var chamber = Chamber { temperatures: [hottest * degree, 700 * degree, coldest * degree] }
    firing.coast(edit chamber)
    expect (firing.ending == :chilled) == expected
  }
}

// ## Cooling

// The heating is abandoned before it begins, so these segments start with no heat work.
fn cooling_by(segments: List<(Int, Int, Int)>, peak: Int = 1300) -> Firing {
  var firing = Firing(program_of([(60, peak, 0)] + segments))
  firing.abandon()
  firing
}

fn chamber_at(celsius: [Int; 3]) -> Chamber {
  Chamber { temperatures: [celsius[0] * degree, celsius[1] * degree, celsius[2] * degree] }
}

test "the cooling begins when the heating ends, from whichever segment, unless it was stopped" {
  program = program_of([(150, 1220, 0), (150, 1225, 0), (75, 300, 0)])
  var firing = Firing(program), chamber = Chamber { strengths: [100, 100, 60] }
  var stopped = copy firing
  stopped.stop()
  expect not stopped.is_running() and stopped.cooling is none

  while firing.is_heating() { firing.heat(edit chamber) }
  expect firing.index == 0 and firing.cooling == Cooling {} and firing.is_running()
  firing.stop()
  expect not firing.is_running() and firing.ending == :matured
}

test "each zone falls at the rate, stops at the temperature, or is kept where it is" {
  var firing = cooling_by([(120, 800, 0)]), chamber = chamber_at([900, 801, 500])
  _ = firing.cool(edit chamber)
  expect chamber == chamber_at([898, 800, 500])
}

test "a zone gains heat work only if its fall is slowed and it's left above 650 degrees" {
  // Left alone, these zones would fall at 136, 119 and 127 degrees an hour.
  var firing = cooling_by([(120, 100, 0)]), chamber = chamber_at([653, 653, 652])
  _ = firing.cool(edit chamber)
  expect chamber.temperatures == [651 * degree, 651 * degree + 1, 650 * degree]
  expect firing.work == [heat_work.per_minute(651 * degree), 0, 0]
}

test "an element stays off for a minute that would give its zone twice its heat work" {
  fresh = cooling_by([(60, 700, 0)], peak: 1000)
  last_straw = 2 * fresh.ideal.work - heat_work.per_minute(899 * degree)
  var firing = Firing { ..fresh, work: [last_straw, last_straw - 1, 0] }
  var chamber = chamber_at([900; 3]), unheated = chamber_at([900; 3])
  unheated.pass_minute(elements_off)
  expect firing.cool(edit chamber)
  expect chamber.temperatures == [unheated.temperatures[0], 899 * degree, 899 * degree]
  expect firing.work[..2] == [last_straw, 2 * fresh.ideal.work - 1]
}

test "an overfired zone falls freely to 650 degrees, and is slowed from there" {
  fresh = cooling_by([(60, 100, 0)], peak: 1000)
  var firing = Firing { ..fresh, ending: :overfired, work: [2 * fresh.ideal.work; 3] }
  var chamber = chamber_at([652, 651, 650])
  expect firing.cool(edit chamber)
  expect chamber.temperatures == [652 * degree - 136, 650 * degree, 649 * degree]
  expect not firing.cool(edit chamber)
}

test "a cooling hold is served up to 15 degrees below, and given up beyond that" {
  for (zones, expected) in [
    ([800, 800, 785], Cooling { held: 1 }),
    ([800, 800, 784], Cooling { index: 1 }),
    ([801, 800, 800], Cooling {}),
    ([802, 800, 700], Cooling {}),
  ] {
    var firing = cooling_by([(60, 800, 2), (60, 700, 0)]), chamber = chamber_at(zones)
    _ = firing.cool(edit chamber)
    expect firing.cooling == expected
  }
}

test "a cold kiln gives up one cooling segment a minute" {
  var firing = cooling_by([(60, 800, 30), (60, 700, 30)]), chamber = Chamber {}
  for expected in [Cooling { index: 1 }, Cooling { index: 1, is_over: true }] {
    _ = firing.cool(edit chamber)
    expect firing.cooling == expected
  }
}
