test "an element stops at its setpoint, and a weak one falls short" {
  var chamber = Chamber { strengths: [100, 100, 50] }
  chamber.pass_minute([room + 60, room + 999, room + 999])
  expect chamber.temperatures == [room + 60, room + 400, room + 200]
}

test "a hot kiln takes most of a day to cool, and the middle is last" {
  var chamber = Chamber { temperatures: [1220 * degree; 3] }, minutes = 0
  while not chamber.is_cool() {
    chamber.pass_minute(elements_off)
    minutes += 1
  }

  // By Newton's law of cooling it's 320 × ln(1200 / 30), or 1,180. Losses are rounded up.
  expect 1_080 <= minutes <= 1_180
  expect chamber.hottest() == chamber.temperatures[Int(Zone.middle)]
}

test "one zone above 50 degrees keeps the kiln from being cool" {
  var chamber = Chamber { temperatures: [50 * degree; 3] }
  expect chamber.is_cool()
  chamber.temperatures[each(0..3)] += 1
  expect not chamber.is_cool()
}

test "an element is weak below 80 percent" {
  expect Chamber { strengths: [79, 80, 0] }.weak_zones() == [:top, :bottom]
}
