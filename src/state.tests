import ./clay { Piece }
import ./samples { glaze }

fn kiln_after(minutes: Int) -> Kiln {
  var kiln = Kiln()
  kiln.add_piece(Piece { thickness: 5, moisture: :dry })
  _ = kiln.fire(glaze())
  kiln.advance(minutes)
  kiln
}

test "a change can't set a firing back, or unload a hot kiln" {
  expect keeps_firing(kiln_after(600), kiln_after(601))
  expect not keeps_firing(kiln_after(601), kiln_after(600))
  expect not keeps_firing(kiln_after(700), Kiln())
  expect keeps_firing(kiln_after(5_000), Kiln())
}
