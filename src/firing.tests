import ./chamber { Strengths }
import ./samples { glaze, program_of }

data Fired { firing: Firing, minutes: Int }

fn fire(program: Program, strengths: Strengths = [100; 3]) -> Fired {
  var firing = Firing(program), chamber = Chamber { strengths }, minutes = 0
  while firing.is_running() {
    firing.heat(edit chamber)
    minutes += 1
  }

  Fired { firing, minutes }
}

test "a sound kiln follows the program to the minute" {
  Fired { firing, minutes } = fire(glaze())
  expect firing.ending == :matured and minutes == 670 and firing.held == 40
  expect firing.work == [firing.ideal.work; 3]
}

test "the final hold is extended for a zone that lags" {
  firing = fire(glaze(), [100, 100, 68]).firing
  expect firing.ending == :matured and firing.held > 40
}

test "the final hold is shortened after a much slower climb" {
  firing = fire(glaze(), [100, 100, 63]).firing
  expect firing.ending == :matured and 0 < firing.held < 40
}

test "a load can mature in an earlier segment, if the kiln lingers just short of it" {
  firing = fire(program_of([(150, 1220, 0), (150, 1225, 0)]), [100, 100, 60]).firing
  expect firing.ending == :matured and firing.index == 0
}

test "a dead element stalls the firing after twelve hours" {
  Fired { firing, minutes } = fire(glaze(), [100, 0, 100])
  expect firing.ending == :stalled and minutes == 720
}

test "the heating stops if one zone gets twice its heat work before another has had enough" {
  var firing = Firing(program_of([(60, 1000, 0)]))
  var chamber = Chamber { temperatures: [1100 * degree, 900 * degree, 900 * degree] }
  while firing.is_running() { firing.heat(edit chamber) }
  expect firing.ending == :overfired and firing.work[1] < firing.ideal.work
}

test "a sound kiln matures any load, even if it can't keep up" (first: Segment, second: Segment) {
  segments: List<Segment> = if first.celsius < second.celsius { [first, second] } else { [first] }
  expect fire(Program { heating: segments }).firing.ending == :matured
}

test "a drying hold stops counting once a zone is more than 15 degrees short" {
  var firing = Firing(program_of([(60, 120, 600), (60, 1000, 0)]))
  var chamber = Chamber { temperatures: [120 * degree; 3], strengths: [100, 100, 0] }
  for _ in 0..200 { firing.heat(edit chamber) }

  // Without its element, the bottom zone loses 18 to 20 degrees an hour.
  expect firing.index == 0 and 45 <= firing.held <= 50
}

test "a final hold that an older version saved with its reheating keeps those minutes" {
  var firing = Firing { ..Firing(glaze()), index: 2, held: 110, peak: 1220 * degree }
  var chamber = Chamber { temperatures: [900 * degree; 3] }
  while not firing.is_at_temperature(chamber) { firing.heat(edit chamber) }
  expect firing.held == 110
  firing.heat(edit chamber)
  expect firing.held == 111
}

test "clay is chilled only if it has been to 800 degrees and is now below 573" {
  // In one minute, 803 degrees falls to 800.2, and 575 to 573.1.
  for (hottest, coldest, expected) in [(803, 574, true), (803, 575, false), (802, 574, false)] {
    var firing = Firing(glaze())
    var chamber = Chamber { temperatures: [hottest * degree, 700 * degree, coldest * degree] }
    firing.coast(edit chamber)
    expect (firing.ending == :chilled) == expected
  }
}
