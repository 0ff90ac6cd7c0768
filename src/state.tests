import ./clay { Piece }
import ./samples { glaze, program_of }

fn loaded_with(thicknesses: [Int]) -> Kiln {
  var kiln = Kiln()
  for thickness in thicknesses { kiln.add_piece(Piece { thickness, moisture: :dry }) }
  kiln
}

fn kiln_after(minutes: Int, thicknesses: [Int] = [5], fired_at: Int = 0) -> Kiln {
  var kiln = loaded_with(thicknesses)
  kiln.advance(fired_at)
  _ = kiln.fire(glaze())
  kiln.advance(minutes)
  kiln
}

test "a change can't set a firing back, or unload a hot kiln" {
  expect keeps_firing(kiln_after(600), kiln_after(601))
  expect not keeps_firing(kiln_after(601), kiln_after(600))
  expect not keeps_firing(kiln_after(700), Kiln())
  expect keeps_firing(kiln_after(5_000), Kiln())
}

test "a change can't swap, add or drop a piece once it's been fired" {
  minutes = each(600, 5_000)
  before = kiln_after(minutes, [5, 6])
  expect keeps_pieces(before, kiln_after(minutes + 1, [5, 6]))
  expect not keeps_pieces(before, kiln_after(minutes + 1, [5]))
  expect not keeps_pieces(before, kiln_after(minutes + 1, [5, 7]))
  expect not keeps_pieces(before, kiln_after(minutes + 1, [5, 6, 7]))
  expect not keeps_pieces(before, loaded_with([5, 6]))
  expect keeps_pieces(before, Kiln()) == (minutes == 5_000)
}

test "before a firing, a change can add pieces or take them all out, but can't forget one" {
  before = loaded_with([5, 20])
  expect keeps_pieces(before, loaded_with([5, 20, 6])) and keeps_pieces(before, Kiln())
  expect not keeps_pieces(before, loaded_with([5]))
  expect not keeps_pieces(before, loaded_with([5, 6, 20]))
}

test "a change can correct one piece, but not two, nor add one or pass time as it does" {
  before = loaded_with([5, 20, 6])
  expect keeps_pieces(before, loaded_with([each(4, 7), 20, 6]))
  expect keeps_pieces(before, loaded_with([5, 20, 7]))
  expect not keeps_pieces(before, loaded_with([6, 20, 5]))
  expect not keeps_pieces(before, loaded_with([5, 2, 6, 6]))

  var later = loaded_with([5, 2, 6])
  later.advance(1)
  expect not keeps_pieces(before, later)
}

test "a change can't forget that a zone was at risk, except by unloading the kiln" {
  safe = kiln_after(5_000)
  var at_risk = loaded_with([20])
  _ = at_risk.fire(program_of([(60, 700, 0)]))
  at_risk.advance(5_000)
  expect keeps_risk(safe, at_risk) and keeps_risk(at_risk, at_risk) and keeps_risk(at_risk, Kiln())
  expect not keeps_risk(at_risk, safe)
}

test "a change can't set the clock back, or cool the kiln while the clock stands still" {
  expect keeps_time(kiln_after(700), kiln_after(each(700, 701)))
  expect not keeps_time(kiln_after(701), kiln_after(700))

  // Both clocks are at 5,000 and both firings are over, but only one kiln has had time to cool.
  hot = kiln_after(700, fired_at: 4_300)
  expect keeps_firing(hot, kiln_after(5_000)) and not keeps_time(hot, kiln_after(5_000))
}

test "a change can't heat or cool the kiln by more minutes than it adds to the clock" {
  minutes = each(300, 700)
  before = kiln_after(minutes, fired_at: 1)
  fair = kiln_after(minutes + 1, fired_at: 1)
  hurried = kiln_after(minutes + 2)
  expect hurried.minute == fair.minute
  claim is_played(before, fair, has_power: true)
  claim not is_played(before, hurried, has_power: true)
  claim not is_played(before, hurried, has_power: false)
}
