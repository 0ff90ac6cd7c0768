// These tests send lines to a kiln, with no server around it.
import ./protocol

// As in the server, a refused command's edits are discarded.
fn Kiln.send(edit self, line: Str) -> Text {
  var draft = copy self
  reply = match protocol.parse(line) {
    :query(query) => answer(self, query) catch refusal { return "ERR {refusal.words()}" }
    :command(command) => run(edit draft, command) catch refusal { return "ERR {refusal.words()}" }
  }

  self = draft
  reply
}

const glaze = "60:120:30 150:1120:0 60:1220:40"

fn loaded_kiln() -> Kiln {
  var kiln = Kiln()
  expect kiln.send("PIECE 6 damp") == "OK pieces=1 drying_limit=62 limit=250"
  kiln
}

fn Kiln.send_all(edit self, lines: [Str]) {
  for line in lines { expect @send(line).starts_with("OK") }
}

// Returns the named fields of the status, in the status's own order.
fn Kiln.show(edit self, names: [Str]) -> Text {
  @send("STATUS").words().filter(field => names.has(field.cut('=').0)).join(" ")
}

fn kiln_firing_for(minutes: Int) -> Kiln {
  var kiln = loaded_kiln()
  kiln.send_all(["FIRE {glaze}", "ADVANCE {minutes}"])
  kiln
}

test "a program is checked against the pieces that have been entered" {
  var kiln = Kiln()
  expect kiln.send("CHECK {glaze}") == "ERR empty"
  kiln = loaded_kiln()
  expect kiln.send("CHECK {glaze}") == "OK ends_at=670 opens_at=1823"
  _ = kiln.send("PIECE 20 dry")
  expect kiln.send("CHECK {glaze}") == "ERR too_fast segment=2 limit=75"
}

test "the kiln holds 500 pieces" {
  var kiln = Kiln()
  for _ in 0..500 { expect kiln.send("PIECE 5 dry").starts_with("OK") }
  expect kiln.send("PIECE 5 dry") == "ERR full"
}

test "a program that's too fast isn't fired" {
  var kiln = loaded_kiln()
  expect kiln.send("FIRE 100:1000:0") == "ERR too_fast segment=1 limit=62"
  kiln.send_all(["ADVANCE 60"])
  expect kiln.show(["state", "zones"]) == "state=loading zones=20.0,20.0,20.0"
}

test "a firing ramps, holds and cools" {
  var kiln = loaded_kiln()
  kiln.send_all(["FIRE {glaze}"])
  for (minutes, expected) in [
    (50, "state=ramping zones=70.0,70.0,70.0 segment=1/3 held=0 work=0,0,0"),
    (60, "state=holding zones=120.0,120.0,120.0 segment=1/3 held=10 work=0,0,0"),
    (21, "state=ramping zones=122.5,122.5,122.5 segment=2/3 held=0 work=0,0,0"),
    (519, "state=holding zones=1220.0,1220.0,1220.0 segment=3/3 held=20 work=70,70,70"),
    (20, "state=cooling zones=1220.0,1220.0,1220.0 segment=3/3 held=40 work=100,100,100"),
    (1_000_000, "state=cooled zones=20.0,20.0,20.0 segment=3/3 held=40 work=100,100,100"),
  ] {
    kiln.send_all(["ADVANCE {minutes}"])
    expect kiln.show(["state", "zones", "segment", "held", "work"]) == expected
  }
}

test "a load that's been fired can't be added to or fired again" {
  var kiln = kiln_firing_for(each(1, 700, 5_000))
  expect kiln.send(each("PIECE 50 damp", "FIRE 60:600:0", "CHECK 60:600:0")) == "ERR in_use"
}

test "weak elements are reported" {
  var kiln = kiln_firing_for(10)
  expect kiln.show(["elements", "weak"]) == "elements=100,100,100 weak=none"
  kiln.send_all(["ELEMENT top 79", "ELEMENT middle 80", "ELEMENT bottom 5"])
  expect kiln.show(["elements", "weak"]) == "elements=79,80,5 weak=top,bottom"
}

test "the lid is latched from the start of a firing, while the kiln is still cold" {
  var kiln = kiln_firing_for(1)
  expect kiln.send("OPEN") == "ERR latched"
  kiln.send_all(["STOP", "OPEN"])
}

test "the lid stays latched until the last zone is cool" {
  var kiln = kiln_firing_for(1_700)
  expect kiln.chamber.coldest() < 50 * 60
  while kiln.chamber.temperatures.any(temperature => temperature > 50 * 60) {
    expect kiln.send("OPEN") == "ERR latched"
    expect kiln.show(["state", "lid"]) == "state=cooling lid=latched"
    kiln.send_all(["ADVANCE 1"])
  }

  expect kiln.show(["state", "lid"]) == "state=cooled lid=unlatched"
  kiln.send_all(["OPEN"])
  expect kiln.show(["state", "pieces", "work"]) == "state=loading pieces=0"
}

test "stopping turns the elements off, and leaves a hot kiln latched" {
  var kiln = kiln_firing_for(650)
  kiln.send_all(["STOP", "ADVANCE 1"])
  expect kiln.show(["state", "lid", "zones", "work"])
    == "state=cooling lid=latched zones=1215.7,1216.3,1216.0 work=70,70,70"
  expect kiln.send("STOP") == "ERR not_firing"
}

test "opening the kiln before a firing takes the pieces out" {
  var kiln = loaded_kiln()
  expect kiln.send("STOP") == "ERR not_firing"
  kiln.send_all(["OPEN"])
  expect kiln.send("FIRE {glaze}") == "ERR empty"
}

test "the lid unlatches at the minute that was forecast" {
  var kiln = loaded_kiln()
  kiln.send_all(["ADVANCE 100"])
  expect kiln.send("FIRE {glaze}") == "OK ends_at=770 opens_at=1923"
  kiln.send_all(["ADVANCE 1822"])
  expect kiln.show(["minute", "lid", "ends_at", "opens_at"])
    == "minute=1922 lid=latched opens_at=1923"
  kiln.send_all(["ADVANCE 1", "OPEN"])
}

test "the forecast follows an element as it weakens and is repaired" {
  var kiln = kiln_firing_for(10)
  for (strength, expected) in [
    (72, "outcome=matured final_hold=53/40"),
    (63, "outcome=matured final_hold=23/40"),
    (40, "outcome=stalled final_hold=0/40"),
    (100, "outcome=matured final_hold=40/40"),
  ] {
    kiln.send_all(["ELEMENT bottom {strength}"])
    expect kiln.show(["outcome", "final_hold"]) == expected
  }
}

test "a firing that the elements couldn't finish isn't started" {
  var kiln = loaded_kiln()
  kiln.send_all(["ELEMENT top 40"])
  expect kiln.send("{each("CHECK", "FIRE")} {glaze}") == "ERR cannot_finish outcome=stalled"
  kiln.send_all(["FIRE 60:600:10"])
}
