// These tests send lines to a kiln, with no server around it.
import ./protocol

// As in the server, a refused command's edits are discarded.
fn Kiln.send(edit self, line: Str) -> Text {
  var draft = copy self
  reply = match protocol.parse(line) {
    :query(query) => answer(self, query) catch refusal { return "ERR {refusal.words()}" }
    :command(command) => run(edit draft, command) catch refusal { return "ERR {refusal.words()}" }
  }

  self = draft
  reply
}

const glaze = "60:120:30 150:1120:0 60:1220:40"

fn loaded_kiln() -> Kiln {
  var kiln = Kiln()
  expect kiln.send("PIECE 6 damp") == "OK pieces=1 drying_limit=62 limit=250"
  kiln
}

test "a program is checked against the pieces that have been entered" {
  var kiln = Kiln()
  expect kiln.send("CHECK {glaze}") == "ERR empty"
  kiln = loaded_kiln()
  expect kiln.send("CHECK {glaze}") == "OK"
  _ = kiln.send("PIECE 20 dry")
  expect kiln.send("CHECK {glaze}") == "ERR too_fast segment=2 limit=75"
}

test "the kiln holds 500 pieces" {
  var kiln = Kiln()
  for _ in 0..500 { expect kiln.send("PIECE 5 dry").starts_with("OK") }
  expect kiln.send("PIECE 5 dry") == "ERR full"
}
