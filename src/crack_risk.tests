import ./units { degree }

test "a fall is a risk if it's over the limit, and begins above 200 degrees and at or below 650" {
  zone = each(0..3)
  for (temperature, fall, expected) in [
    (650 * degree + 1, 76, false),
    (650 * degree, 76, true),
    (650 * degree, 75, false),
    (200 * degree + 1, 76, true),
    (200 * degree, 76, false),
  ] {
    before = Chamber { temperatures: [temperature; 3] }
    var after = copy before, at_risk = no_risk
    after.temperatures[zone] -= fall
    watch(edit at_risk, 75, before, after)
    for other in 0..3 { expect at_risk[other] == (expected and other == zone) }
  }
}
