test "a piece may have a limit of its own" {
  expect parse("PIECE 8 dry") == :add_piece(Piece { thickness: 8, moisture: :dry })
  expect parse(" PIECE  100 damp 40")
    == :add_piece(Piece { thickness: 100, moisture: :damp, stated_limit: 40 })
}

test "a piece needs a thickness in range, and has to say whether it's damp" {
  arguments = each("", "8", "0 dry", "101 dry", "-8 dry", "8 wet", "8 dry 0", "8 dry 40 1")
  expect parse("PIECE {arguments}") fails :bad_arguments
}

test "anything else isn't a command" {
  expect parse(each("", " ", "piece 8 dry", "HELLO")) fails :unknown_command
  expect parse([0xff]) fails :unknown_command
}
