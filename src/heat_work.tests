import ./samples { glaze, program_of }

test "the curve doubles every 20 degrees" {
  for celsius in 20..=1300 {
    exact = F64(2).pow(F64(celsius - 20) / 20.0) * 1000.0
    expect (F64(per_minute(celsius * degree) + 1000) / exact - 1.0).abs() < 0.0005
  }
}

test "a cold kiln does no work, and each degree does more than the last" {
  expect per_minute(room) == 0
  for celsius in 20..1300 {
    expect per_minute(celsius * degree) < per_minute((celsius + 1) * degree)
  }
}

test "a program's time is its ramps and its holds" { expect ideal_for(glaze()).minutes == 670 }

test "a slower ramp or a hold makes up for a lower peak" {
  usual = ideal_for(program_of([(60, 1220, 0)])).work
  slower = ideal_for(program_of([(30, 1200, 0)])).work
  held = ideal_for(program_of([(60, 1200, 29)])).work
  for work in [slower, held] { expect 97 <= work * 100 / usual <= 103 }
}
