const start = Moment.from_seconds(1_800_000_000)

test "part of a minute is carried over" {
  var pace = Pace { speed: 2, played_until: start }
  expect [29s, 45s, 60s, 60s, 1h].map(elapsed => pace.take_due(start + elapsed))
    == [0, 1, 1, 0, 118]
}

test "the kiln goes on after the real clock is set back" {
  var pace = Pace { speed: 1, played_until: start }
  expect pace.needs_update(start - 1h)
  expect pace.take_due(start - 1h) == 0
  expect pace.take_due(start - 58m) == 2
}

test "at speed 0, no time is ever due" { expect not Pace {}.needs_update(start) }
