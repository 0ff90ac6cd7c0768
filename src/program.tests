import ./samples { glaze, program_of }

const damp_mug = Piece { thickness: 6, moisture: :damp }  // 62 while it's wet, and then 250

test "a ramp at the limit is accepted, and one just over it isn't" {
  expect program_of([(62, 120, 0), (250, 1000, 0)]).find_too_fast([damp_mug]) is none
  expect program_of([(63, 120, 0), (250, 1000, 0)]).find_too_fast([damp_mug])
    == TooFast { index: 0, limit: 62 }
  expect program_of([(62, 120, 0), (251, 1000, 0)]).find_too_fast([damp_mug])
    == TooFast { index: 1, limit: 250 }
}

test "a ramp that starts while the clay is wet has the drying limit, however long the hold was" {
  expect program_of([(60, 119, 600), (100, 1000, 0)]).find_too_fast([damp_mug])
    == TooFast { index: 1, limit: 62 }
}

test "one thick piece anywhere in the load is enough to refuse a program" {
  var pieces = [damp_mug, damp_mug, damp_mug]
  pieces[each(0..3)] = Piece { thickness: 20, moisture: :dry }
  expect glaze().find_too_fast(pieces) == TooFast { index: 1, limit: 75 }
}

test "each temperature has the rate of the ramp that leaves it" {
  expect [20, 119, 120, 1119, 1120, 1220].map(celsius => glaze().rate_at(celsius * degree) else 0)
    == [60, 60, 150, 150, 60, 0]
}

test "a cooling segment has the load's dry limit if it ends below 650 degrees, and otherwise none" {
  heating: List<(Int, Int, Int)> = [(62, 120, 0), (250, 1000, 0)]
  expect program_of(heating + [(9_999, 650, 0), (250, 21, 0)]).find_too_fast([damp_mug]) is none
  expect program_of(heating + [(9_999, 700, 0), (251, 649, 0)]).find_too_fast([damp_mug])
    == TooFast { index: 3, limit: 250 }
}

test "a heating segment that's too fast is named before a cooling one" {
  expect program_of([(63, 1000, 0), (251, 300, 0)]).find_too_fast([damp_mug])
    == TooFast { index: 0, limit: 62 }
}

test "segments make a program only if they rise to the hottest and then fall" {
  temperatures = [each(1..=4), each(1..=4), each(1..=4), each(1..=4)][..each(0..=4)]
  segments = temperatures.map(n => Segment { rate: 60, celsius: 100 * n, hold: 0 })
  slopes =
    List.filled_by(max(segments.size - 1, 0), i => (temperatures[i + 1] - temperatures[i]).sign())
  is_in_order = not segments.is_empty() and not slopes.has(0) and slopes.reversed().is_sorted()

  divided = Program.from_segments(segments)
  expect (divided is not none) == is_in_order
  if divided is some(program) {
    expect program.heating + program.cooling == segments
    expect program.cooling.size == slopes.count(slope => slope < 0)
  }
}
