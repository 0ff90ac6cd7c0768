import ./samples { glaze, program_of }

test "a piece may have a limit of its own" {
  expect parse("PIECE 8 dry") == :command(:add_piece(Piece { thickness: 8, moisture: :dry }))
  expect parse(" PIECE  100 damp 40")
    == :command(:add_piece(Piece { thickness: 100, moisture: :damp, stated_limit: 40 }))
}

test "a piece needs a thickness in range, and has to say whether it's damp" {
  arguments = each("", "8", "0 dry", "101 dry", "-8 dry", "8 wet", "8 dry 0", "8 dry 40 1")
  expect parse("PIECE {arguments}") fails :bad_arguments
  expect parse("CORRECT 1 {arguments}") fails :bad_arguments
}

test "a correction has a number from 1 to 500, and then a piece" {
  expect parse("CORRECT 500 100 damp 40")
    == :command(:correct_piece(500, Piece { thickness: 100, moisture: :damp, stated_limit: 40 }))
  expect parse(
    "CORRECT {each("", "8 dry", "0 8 dry", "501 8 dry", "+1 8 dry", "one 8 dry")}"
  ) fails :bad_arguments
}

test "anything else isn't a command" {
  expect parse(each("", " ", "piece 8 dry", "HELLO")) fails :unknown_command
  expect parse([0xff]) fails :unknown_command
}

test "a program is a list of segments" {
  expect parse("CHECK 60:120:30 150:1120:0 60:1220:40") == :query(:check(glaze()))
}

test "a segment has three numbers in range" {
  segment =
    each("", "60:120", "6:120:0:0", "0:120:0", "60:20:0", "60:1301:0", "6:120:1441", "6:99:")
  expect parse("CHECK {segment}") fails :bad_arguments
}

test "a program has to rise, and may then only fall" {
  expect parse("CHECK 60:600:0 60:599:0")
    == :query(:check(program_of([(60, 600, 0), (60, 599, 0)])))
  rest = each("60:600:0", "60:500:0 60:500:0", "60:500:0 60:501:0", "60:500:0 60:700:0")
  expect parse("CHECK 60:600:0 {rest}") fails :bad_arguments
}

test "a program has at most 32 segments" {
  hottest = each(0, 16, 31, 32)
  segments = List.filled_by(33, i => "60:{200 - (i - hottest).abs()}:0")
  expect parse("CHECK {segments[..32].join(" ")}") is :query(_)
  expect parse("CHECK {segments.join(" ")}") fails :bad_arguments
}

test "the other commands check their arguments" {
  line = each(
    "STATUS now",
    "ADVANCE",
    "ADVANCE 0",
    "ADVANCE 1000001",
    "ELEMENT side 50",
    "ELEMENT top 101",
  )
  expect parse(line) fails :bad_arguments
}
