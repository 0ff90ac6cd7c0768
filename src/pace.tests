const start = Moment.from_seconds(1_800_000_000)

fn after(elapsed: Duration, set_back: Duration = 0s) -> Reading {
  Reading { steady: start + elapsed, set_back }
}

test "part of a minute is carried over" {
  var pace = Pace { speed: 2, played_until: start }
  expect [29s, 45s, 60s, 60s, 1h].map(elapsed => pace.take_due(after(elapsed))) == [0, 1, 1, 0, 118]
}

test "the kiln goes on after the real clock is set back, and so does its next start" {
  var pace = Pace { speed: 1, played_until: start }
  expect pace.needs_update(after(0s, set_back: 1h))
  expect pace.take_due(after(0s, set_back: 1h)) == 0
  expect pace.take_due(after(2m, set_back: 1h)) == 2
  expect pace.restart(after(-55m)) == 3
}

test "the kiln goes on after the real clock was set back while the server was down" {
  var pace = Pace { speed: 1, played_until: start }
  expect pace.restart(after(-1h)) == 0
  expect pace.take_due(after(-58m)) == 2
}

test "a reading that was overtaken by a later one changes nothing" {
  var pace = Pace { speed: 1, played_until: start }
  expect pace.take_due(after(5m, set_back: 1h)) == 5
  expect not pace.needs_update(after(3m))
}

test "at speed 0, no time is ever due" { expect not Pace {}.needs_update(after(0s, set_back: 1h)) }
