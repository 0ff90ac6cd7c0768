// These tests send lines to a kiln, with no server around it.
import ./requests { glaze, opening, pick, reply_to, slow_cooling, slow_heating }

fn Kiln.send(edit self, line: Str) -> Text { reply_to(edit self, line) }

fn Kiln.send_all(edit self, lines: [Str]) {
  for line in lines { expect @send(line).starts_with("OK") }
}

fn Kiln.show(edit self, names: [Str]) -> Text { pick(names, @send("STATUS")) }

fn kiln_loaded_with(piece: Str) -> Kiln {
  var kiln = Kiln()
  kiln.send_all(["PIECE {piece}"])
  kiln
}

// A kiln that was fired this many minutes ago.
fn kiln_after(minutes: Int, piece: Str = "6 damp", program: Str = glaze) -> Kiln {
  var kiln = Kiln()
  kiln.send_all(opening(minutes, piece, program))
  kiln
}

test "a program is checked against the pieces that have been entered" {
  var kiln = Kiln()
  expect kiln.send("CHECK {glaze}") == "ERR empty"
  kiln = kiln_loaded_with("6 damp")
  expect kiln.send("CHECK {glaze}") == "OK ends_at=670 opens_at=1823"
  _ = kiln.send("PIECE 20 dry")
  expect kiln.send("CHECK {glaze}") == "ERR too_fast segment=2 limit=75"
}

test "the kiln holds 500 pieces" {
  var kiln = Kiln()
  for _ in 0..500 { expect kiln.send("PIECE 5 dry").starts_with("OK") }
  expect kiln.send("PIECE 5 dry") == "ERR full"
}

test "a program that's too fast isn't fired" {
  var kiln = kiln_loaded_with("6 damp")
  expect kiln.send("FIRE 100:1000:0") == "ERR too_fast segment=1 limit=62"
  kiln.send_all(["ADVANCE 60"])
  expect kiln.show(["state", "zones"]) == "state=loading zones=20.0,20.0,20.0"
}

test "a firing ramps, holds and cools" {
  var kiln = kiln_loaded_with("6 damp")
  kiln.send_all(["FIRE {glaze}"])
  for (minutes, expected) in [
    (50, "state=ramping zones=70.0,70.0,70.0 segment=1/3 held=0 work=0,0,0"),
    (60, "state=holding zones=120.0,120.0,120.0 segment=1/3 held=10 work=0,0,0"),
    (21, "state=ramping zones=122.5,122.5,122.5 segment=2/3 held=0 work=0,0,0"),
    (519, "state=holding zones=1220.0,1220.0,1220.0 segment=3/3 held=20 work=70,70,70"),
    (20, "state=cooling zones=1220.0,1220.0,1220.0 segment=3/3 held=40 work=100,100,100"),
    (1_000_000, "state=cooled zones=20.0,20.0,20.0 segment=3/3 held=40 work=100,100,100"),
  ] {
    kiln.send_all(["ADVANCE {minutes}"])
    expect kiln.show(["state", "zones", "segment", "held", "work"]) == expected
  }
}

test "a load that's been fired can't be added to or fired again" {
  var kiln = kiln_after(each(1, 700, 5_000))
  expect kiln.send(each("PIECE 50 damp", "FIRE 60:600:0", "CHECK 60:600:0")) == "ERR in_use"
}

test "weak elements are reported" {
  var kiln = kiln_after(10)
  expect kiln.show(["elements", "weak"]) == "elements=100,100,100 weak=none"
  kiln.send_all(["ELEMENT top 79", "ELEMENT middle 80", "ELEMENT bottom 5"])
  expect kiln.show(["elements", "weak"]) == "elements=79,80,5 weak=top,bottom"
}

test "the lid is latched from the start of a firing, while the kiln is still cold" {
  var kiln = kiln_after(1)
  expect kiln.send("OPEN") == "ERR latched"
  kiln.send_all(["STOP", "OPEN"])
}

test "the lid stays latched until the last zone is cool" {
  var kiln = kiln_after(1_700)
  expect kiln.chamber.coldest() < 50 * 60
  while kiln.chamber.temperatures.any(temperature => temperature > 50 * 60) {
    expect kiln.send("OPEN") == "ERR latched"
    expect kiln.show(["state", "lid"]) == "state=cooling lid=latched"
    kiln.send_all(["ADVANCE 1"])
  }

  expect kiln.show(["state", "lid"]) == "state=cooled lid=unlatched"
  kiln.send_all(["OPEN"])
  expect kiln.show(["state", "pieces", "work"]) == "state=loading pieces=0"
}

test "stopping turns the elements off, and leaves a hot kiln latched" {
  var kiln = kiln_after(650)
  kiln.send_all(["STOP", "ADVANCE 1"])
  expect kiln.show(["state", "lid", "zones", "work"])
    == "state=cooling lid=latched zones=1215.7,1216.3,1216.0 work=70,70,70"
  expect kiln.send("STOP") == "ERR not_firing"
}

test "opening the kiln before a firing takes the pieces out" {
  var kiln = kiln_loaded_with("6 damp")
  expect kiln.send("STOP") == "ERR not_firing"
  kiln.send_all(["OPEN"])
  expect kiln.send("FIRE {glaze}") == "ERR empty"
}

test "a second load is fired from the warmth that the first left" {
  var kiln = kiln_after(1_823)
  kiln.send_all(["ELEMENT top 90", "OPEN"])
  expect kiln.show(["state", "zones", "elements"])
    == "state=loading zones=37.2,50.0,43.2 elements=90,100,100"
  kiln.send_all(["PIECE 6 damp"])
  expect kiln.send("FIRE {glaze}") == "OK ends_at=2468 opens_at=3621"
  kiln.send_all(["ADVANCE 5"])
  expect kiln.show(["zones", "work", "final_hold"])
    == "zones=42.2,55.0,48.2 work=0,0,0 final_hold=45/40"
}

test "the lid unlatches at the minute that was forecast" {
  var kiln = kiln_loaded_with("6 damp")
  kiln.send_all(["ADVANCE 100"])
  expect kiln.send("FIRE {glaze}") == "OK ends_at=770 opens_at=1923"
  kiln.send_all(["ADVANCE 1822"])
  expect kiln.show(["minute", "lid", "ends_at", "opens_at"])
    == "minute=1922 lid=latched opens_at=1923"
  kiln.send_all(["ADVANCE 1", "OPEN"])
}

test "the forecast follows an element as it weakens and is repaired" {
  var kiln = kiln_after(10)
  for (strength, expected) in [
    (72, "outcome=matured final_hold=53/40"),
    (63, "outcome=matured final_hold=23/40"),
    (40, "outcome=stalled final_hold=0/40"),
    (100, "outcome=matured final_hold=40/40"),
  ] {
    kiln.send_all(["ELEMENT bottom {strength}"])
    expect kiln.show(["outcome", "final_hold"]) == expected
  }
}

test "a firing that the elements couldn't finish isn't started" {
  var kiln = kiln_loaded_with("6 damp")
  kiln.send_all(["ELEMENT top 40"])
  expect kiln.send("{each("CHECK", "FIRE")} {glaze}") == "ERR cannot_finish outcome=stalled"
  kiln.send_all(["FIRE 60:600:10"])
}

// ## Power cuts

fn kiln_without_power(cut_at: Int, minutes: Int) -> Kiln {
  var kiln = kiln_after(cut_at)
  kiln.send_all(["CUT", "ADVANCE {minutes}"])
  kiln
}

test "after a short cut in the final hold, the load is reheated and finished" {
  var kiln = kiln_without_power(cut_at: 650, minutes: 10)
  expect kiln.show(["state", "power", "lid", "segment", "held"])
    == "state=paused power=off lid=latched segment=3/3 held=20"
  expect kiln.send("RESTORE") == "OK decision=resumed"

  // It ends 25 minutes late, and has its heat work before it's back at the peak.
  expect kiln.show(["ends_at"]) == "ends_at=695"
  kiln.send_all(["ADVANCE 500"])
  expect kiln.show(["state", "outcome", "last_cut", "decision"])
    == "state=cooling outcome=matured last_cut=10 decision=resumed"
  expect kiln.firing is some(firing) and firing.held == 20
}

test "a cut just before the peak adds heat work, so the final hold is shorter" {
  var kiln = kiln_without_power(cut_at: 629, minutes: 30)
  kiln.send_all(["RESTORE", "ADVANCE 500"])
  expect kiln.firing is some(firing) and firing.ending == :matured and 0 < firing.held < 15
}

test "a load that matures while the power is off isn't heated again" {
  var kiln = kiln_without_power(cut_at: 668, minutes: 600)
  expect kiln.send("RESTORE") == "OK decision=finished"
  expect kiln.show(["state", "outcome"]) == "state=cooling outcome=matured"
}

test "fused clay that has cooled below 573 degrees isn't reheated, and its heat work is kept" {
  var kiln = kiln_without_power(cut_at: 650, minutes: 215)
  expect kiln.chamber.coldest() >= 573 * 60
  var sooner = copy kiln
  expect sooner.send("RESTORE") == "OK decision=resumed"

  kiln.send_all(["ADVANCE 1"])
  expect kiln.send("RESTORE") == "OK decision=abandoned"
  expect kiln.show(["state", "lid", "outcome"]) == "state=cooling lid=latched outcome=chilled"
  expect kiln.show(["work"]) == sooner.show(["work"])
}

test "a cold kiln climbs back at each temperature's own rate, and doesn't repeat a hold" {
  var kiln = kiln_without_power(cut_at: 300, minutes: 1_000_000)
  expect kiln.send("OPEN") == "ERR latched"
  expect kiln.send("RESTORE") == "OK decision=resumed"
  kiln.send_all(["ADVANCE 100"])
  expect kiln.show(["zones", "segment"]) == "zones=120.0,120.0,120.0 segment=2/3"
  kiln.send_all(["ADVANCE 2"])
  expect kiln.show(["zones", "segment"]) == "zones=125.0,125.0,125.0 segment=2/3"
}

test "an interrupted drying hold gets the rest of its minutes at temperature" {
  var kiln = kiln_without_power(cut_at: 110, minutes: 1_000_000)
  kiln.send_all(["RESTORE", "ADVANCE 119"])
  expect kiln.show(["segment", "held"]) == "segment=1/3 held=29"
  kiln.send_all(["ADVANCE 1"])
  expect kiln.show(["segment", "held"]) == "segment=2/3 held=0"
}

test "a load isn't resumed if an element can no longer finish it" {
  var kiln = kiln_without_power(cut_at: 400, minutes: 5)
  kiln.send_all(["ELEMENT middle 30"])
  expected = kiln.show(["outcome", "opens_at"])
  expect expected.starts_with("outcome=abandoned ")
  expect kiln.send("RESTORE") == "OK decision=abandoned"
  expect kiln.show(["outcome", "opens_at"]) == expected
}

test "a firing that's stopped during a cut is decided as abandoned, and stays stopped" {
  var kiln = kiln_without_power(cut_at: 300, minutes: 10)
  expect kiln.send("STOP") == "OK"
  kiln.send_all(["ADVANCE 5"])
  expect kiln.send("RESTORE") == "OK decision=abandoned"
  expect kiln.send("STATUS")
    == "OK minute=315 state=cooling power=on lid=latched pieces=1 zones=517.5,520.8,519.3 "
      + "elements=100,100,100 weak=none segment=2/3 held=0 work=0,0,0 outcome=stopped "
      + "final_hold=0/40 opens_at=1190 last_cut=15 decision=abandoned"
}

test "a second CUT or RESTORE changes nothing" {
  var kiln = kiln_without_power(cut_at: 400, minutes: 5)
  kiln.send_all(["CUT", "ADVANCE 5", "RESTORE"])
  expect kiln.send("RESTORE") == "OK"
  expect kiln.show(["last_cut"]) == "last_cut=10"
}

test "a cut outside a firing needs no decision, but a firing can't start during one" {
  var kiln = kiln_without_power(cut_at: 700, minutes: 5_000)
  expect kiln.send("RESTORE") == "OK"
  kiln.send_all(["CUT", "OPEN", "PIECE 5 dry"])
  expect kiln.send("FIRE {glaze}") == "ERR no_power"
}

test "a load that was chilled and taken out during a cut leaves nothing to decide" {
  var kiln = kiln_without_power(cut_at: 650, minutes: 5_000)
  kiln.send_all(["OPEN", "PIECE 5 dry"])
  expect kiln.send("RESTORE") == "OK"
  expect kiln.show(["state", "power", "decision"]) == "state=loading power=on"
}

// ## The final hold

test "reheating after a cut isn't shown or counted as the final hold" {
  var kiln = kiln_without_power(cut_at: 640, minutes: 180)
  expect kiln.show(["state", "held", "final_hold"]) == "state=paused held=10 final_hold=10/40"
  kiln.send_all(["RESTORE"])
  expect kiln.send("STATUS")
    == "OK minute=820 state=ramping power=on lid=latched pieces=1 zones=649.2,702.1,676.8 "
      + "elements=100,100,100 weak=none segment=3/3 held=10 work=65,66,66 outcome=matured "
      + "final_hold=10/40 ends_at=1103 opens_at=2256 last_cut=180 decision=resumed"
  kiln.send_all(["ADVANCE 100"])
  expect kiln.show(["state", "held"]) == "state=ramping held=10"
  kiln.send_all(["ADVANCE 183"])
  expect kiln.show(["state", "held", "work", "final_hold"])
    == "state=cooling held=10 work=100,108,108 final_hold=10/40"
}

test "a kiln that has gone cold in its final hold isn't holding" {
  var kiln = kiln_loaded_with("6 damp")
  kiln.send_all(["FIRE 60:500:60", "ADVANCE 490", "CUT", "ADVANCE 1600", "RESTORE"])
  expect kiln.show(["state", "zones", "held", "final_hold", "ends_at"])
    == "state=ramping zones=20.0,20.4,20.0 held=10 final_hold=14/60 ends_at=2574"
}

test "the final hold stops counting while a weak element lets a zone fall behind" {
  var kiln = kiln_after(640)
  kiln.send_all(["ELEMENT bottom 40", "ADVANCE 30"])
  expect kiln.show(["state", "held", "outcome", "final_hold"])
    == "state=ramping held=22 outcome=stalled final_hold=22/40"
  kiln.send_all(["ELEMENT bottom 100", "ADVANCE 200"])
  expect kiln.show(["state", "held", "work", "outcome", "final_hold"])
    == "state=cooling held=28 work=124,124,100 outcome=matured final_hold=28/40"
}

test "an undisturbed night gets the final hold that was programmed" {
  var kiln = kiln_after(640)
  expect kiln.show(["state", "held", "final_hold"]) == "state=holding held=10 final_hold=40/40"
  kiln.send_all(["ADVANCE 30"])
  expect kiln.show(["state", "held"]) == "state=cooling held=40"
}

test "the night in README.md goes as it's shown" {
  var kiln = Kiln()
  expect kiln.send("PIECE 6 damp") == "OK pieces=1 drying_limit=62 limit=250"
  expect kiln.send("FIRE 150:1220:40") == "ERR too_fast segment=1 limit=62"
  expect kiln.send("FIRE {glaze}") == "OK ends_at=670 opens_at=1823"
  expect kiln.send("ELEMENT bottom 75") == "OK"
  expect kiln.send("ADVANCE 700") == "OK minute=700"
  expect kiln.send("CUT") == "OK"
  expect kiln.send("ADVANCE 20") == "OK minute=720"
  expect kiln.send("RESTORE") == "OK decision=resumed"
  expect kiln.send("STATUS")
    == "OK minute=720 state=ramping power=on lid=latched pieces=1 zones=1137.0,1147.1,1142.4 "
      + "elements=100,100,75 weak=bottom segment=3/3 held=30 work=94,95,81 outcome=matured "
      + "final_hold=30/40 ends_at=778 opens_at=1927 last_cut=20 decision=resumed"
  expect kiln.send("OPEN") == "ERR latched"
  expect kiln.send("ADVANCE 1207") == "OK minute=1927"
  expect kiln.send("OPEN") == "OK"
}

test "the thick piece in README.md goes as it's shown" {
  var kiln = Kiln()
  expect kiln.send("PIECE 20 dry") == "OK pieces=1 drying_limit=75 limit=75"
  expect kiln.send("CHECK {slow_heating}")
    == "OK ends_at=1220 opens_at=2373 crack_risk=top,middle,bottom"
  expect kiln.send("FIRE {slow_cooling}") == "OK ends_at=1907 opens_at=2597"
}

// ## The warning

test "a thick load that's left to cool by itself is fired with a warning, until it's taken out" {
  var kiln = kiln_loaded_with("20 dry")
  for verb in ["CHECK", "FIRE"] {
    expect kiln.send("{verb} {slow_heating}")
      == "OK ends_at=1220 opens_at=2373 crack_risk=top,middle,bottom"
  }

  for minutes in [1, 1_500, 1_000_000] {
    kiln.send_all(["ADVANCE {minutes}"])
    expect kiln.send("STATUS")
      .ends_with(" opens_at={max(kiln.minute, 2373)} crack_risk=top,middle,bottom")
  }

  kiln.send_all(["OPEN", "PIECE 6 damp"])
  expect kiln.show(["crack_risk"]) == ""
  expect not kiln.send("FIRE {glaze}").contains("crack_risk")
}

test "the warning goes by the most delicate piece's limit, and not its drying limit" {
  var kiln = kiln_loaded_with("6 damp")
  for (limit, warning) in [(135, ""), (134, " crack_risk=top"), (125, " crack_risk=top,bottom")] {
    kiln.send_all(["PIECE 6 dry {limit}"])
    expect kiln.send("CHECK {slow_heating}") == "OK ends_at=1220 opens_at=2373{warning}"
  }
}

test "a cut during the heating puts a thick load at risk" {
  var kiln = kiln_loaded_with("20 dry")
  kiln.send_all(["FIRE 60:600:0", "ADVANCE 500", "CUT"])
  expect kiln.at_risk == [false; 3]
  kiln.send_all(["ADVANCE 1", "RESTORE"])
  expect kiln.at_risk == [true; 3]
  expect kiln.send("STATUS").ends_with(" crack_risk=top,middle,bottom last_cut=1 decision=resumed")
}

// ## Cooling

test "cooling segments are checked for their order, their rate and overfiring" {
  (cooling, expected) = each(
    ("9999:650:0 75:380:0", "OK ends_at=1644 opens_at=2414 crack_risk=top"),
    ("76:649:0", "ERR too_fast segment=3 limit=75"),
    ("75:700:0 75:800:0", "ERR bad_arguments"),
    ("75:1220:0", "ERR bad_arguments"),
    ("9999:1210:120", "ERR cannot_finish outcome=overfired"),
    ("9999:1210:120 76:649:0", "ERR too_fast segment=4 limit=75"),
  )
  var kiln = kiln_loaded_with("20 dry")
  expect kiln.send("{each("CHECK", "FIRE")} {slow_heating} {cooling}") == expected
}

test "heating that would stall is refused as that, even if the cooling would overfire" {
  var kiln = kiln_loaded_with("20 dry")
  kiln.send_all(["ELEMENT top 40"])
  expect kiln.send("CHECK {slow_heating} 9999:1210:120") == "ERR cannot_finish outcome=stalled"
}

test "cooling at 650 degrees or below is refused if it would overfire the load" {
  var kiln = kiln_loaded_with("6 dry")
  program = each("100:700:0 9999:650:1440", "100:700:0 9999:650:100", "100:600:0 30:300:0")
  expect kiln.send("{each("CHECK", "FIRE")} {program}") == "ERR cannot_finish outcome=overfired"
  expect kiln.send("CHECK 100:1220:20 9999:650:1440") == "OK ends_at=2386 opens_at=3334"
}

test "a program is refused as too fast before overfiring, and for overfiring before no power" {
  var kiln = kiln_loaded_with("6 dry")
  kiln.send_all(["CUT"])
  expect kiln.send("CHECK 100:700:0 9999:650:95") == "OK ends_at=528 opens_at=1476"
  expect kiln.send("FIRE 100:700:0 9999:650:95") == "ERR no_power"
  expect kiln.send("FIRE 100:700:0 9999:650:96") == "ERR cannot_finish outcome=overfired"
  expect kiln.send("FIRE 251:700:0 9999:650:96") == "ERR too_fast segment=1 limit=250"
}

test "low cooling that stops short of overfiring is taken, and isn't shown as heat work" {
  var kiln = kiln_loaded_with("6 dry")
  expect kiln.send("FIRE 100:700:0 9999:650:90") == "OK ends_at=523 opens_at=1471"
  kiln.send_all(["ADVANCE 4000"])
  expect kiln.show(["state", "work", "outcome"]) == "state=cooled work=100,100,100 outcome=matured"

  kiln = kiln_loaded_with("20 dry")
  expect kiln.send("CHECK 60:600:10 75:300:0") == "OK ends_at=848 opens_at=1538"
}

test "a thick load is held and cooled slowly after it matures" {
  var kiln = kiln_after(1_250, "20 dry", slow_cooling)
  expect kiln.send("STATUS")
    == "OK minute=1250 state=slow_cooling power=on lid=latched pieces=1 "
      + "zones=1160.0,1160.0,1160.0 elements=100,100,100 weak=none segment=3/6 held=13 "
      + "work=104,103,103 outcome=matured final_hold=20/20 ends_at=1907 opens_at=2597"
  kiln.send_all(["ADVANCE 700"])
  expect kiln.show(["state", "zones", "segment", "work", "ends_at", "opens_at"])
    == "state=cooling zones=259.8,264.4,262.3 segment=6/6 work=113,112,113 opens_at=2597"
}

test "a cooling hold that's missed in a cut is given up, and nothing is reheated" {
  var kiln = kiln_after(1_250, "20 dry", slow_cooling)
  kiln.send_all(["CUT", "ADVANCE 20"])
  expect kiln.show(["state", "zones", "segment", "held"])
    == "state=paused zones=1081.2,1090.7,1086.3 segment=3/6 held=13"
  expect kiln.send("RESTORE") == "OK decision=cooling"
  kiln.send_all(["ADVANCE 1"])
  expect kiln.show(["state", "zones", "segment", "held", "crack_risk"])
    == "state=slow_cooling zones=1081.2,1090.7,1086.3 segment=4/6 held=0"
  expect kiln.send("STATUS").ends_with(" ends_at=1861 opens_at=2551 last_cut=20 decision=cooling")
}

test "a risk that was only forecast goes away, and a stop in the cooling keeps the outcome" {
  var kiln = kiln_after(1_650, "20 dry", slow_cooling)
  kiln.send_all(["ELEMENT bottom 5"])
  expect kiln.show(["crack_risk"]) == "crack_risk=bottom"
  kiln.send_all(["ELEMENT bottom 100"])
  expect kiln.show(["crack_risk"]) == ""

  expect kiln.send("STOP") == "OK"
  expect kiln.show(["state", "segment", "outcome"]) == "state=cooling segment=6/6 outcome=matured"
  expect kiln.send("STATUS")
    .ends_with(" final_hold=20/20 opens_at=2571 crack_risk=top,middle,bottom")
  expect kiln.send("STOP") == "ERR not_firing"
}

test "a risk that has been run is still named once its cause is mended" {
  (minute, cause, mend, named) = each(
    (1_650, "ELEMENT bottom 5", "ELEMENT bottom 100", "crack_risk=bottom"),
    (500, "CUT", "RESTORE", "crack_risk=top,middle,bottom"),
  )
  var kiln = kiln_after(minute, "20 dry", slow_cooling)
  kiln.send_all([cause, "ADVANCE 1", mend])
  expect kiln.show(["crack_risk"]) == named
  kiln.send_all(["ADVANCE 1000000"])
  expect kiln.show(["crack_risk"]) == named
}

test "an abandoned load is still cooled gently" {
  var kiln = kiln_after(900, "20 dry", slow_cooling)
  kiln.send_all(["ELEMENT top 30", "CUT", "ADVANCE 5"])
  expect kiln.send("RESTORE") == "OK decision=abandoned"
  expect kiln.show([
    "state", "segment", "outcome", "final_hold", "ends_at", "opens_at", "crack_risk",
  ])
    == "state=slow_cooling segment=3/6 outcome=abandoned final_hold=0/20 ends_at=1362 opens_at=2052"
  kiln.send_all(["ADVANCE 300"])
  expect kiln.show(["zones", "segment"]) == "zones=472.0,473.8,473.8 segment=6/6"
}

test "cooling stops short of overfiring" {
  var kiln = kiln_loaded_with("20 dry")
  kiln.send_all(["FIRE {slow_heating} 75:300:0"])
  var sound = copy kiln
  kiln.send_all(["ELEMENT top 69"])
  expect kiln.show(["ends_at", "opens_at"]) == "ends_at=2044 opens_at=2734"

  // That forecast would have refused the program, but it's no reason to abandon the load.
  var restarted = copy kiln
  restarted.send_all(["CUT"])
  expect restarted.send("RESTORE") == "OK decision=resumed"

  kiln.send_all(["ADVANCE 3000"])
  expect kiln.show(["state", "work", "outcome", "final_hold", "crack_risk"])
    == "state=cooled work=133,199,199 outcome=matured final_hold=16/20"
  sound.send_all(["ADVANCE 3000"])
  expect sound.show(["work"]) == "work=145,145,145"
}

test "a usual glaze firing gains heat work as it's cooled slowly" {
  var kiln = kiln_loaded_with("6 dry")
  expect kiln.send("FIRE 80:120:0 180:1100:0 60:1222:10 83:760:0") == "OK ends_at=868 opens_at=1867"
  kiln.send_all(["ADVANCE 900"])
  expect kiln.show(["state", "zones", "segment", "work", "outcome", "final_hold"])
    == "state=cooling zones=679.7,689.3,684.8 segment=4/4 work=153,151,151 outcome=matured "
      + "final_hold=11/10"
}

test "a cut that begins in the heating is decided by the heating, though the cooling begins in it" {
  (cut_at, outcome, decision) = each((1_219, "matured", "finished"), (900, "chilled", "abandoned"))
  var kiln = kiln_after(cut_at, "20 dry", slow_cooling)
  kiln.send_all(["CUT", "ADVANCE 200", "CUT"])
  expect kiln.show(["state", "segment", "held", "outcome"])
    == "state=paused segment=3/6 held=0 outcome={outcome}"
  expect kiln.send("RESTORE") == "OK decision={decision}"
  expect kiln.show(["state"]) == "state=slow_cooling"
}

test "a stop in the heating leaves out the cooling segments" {
  var kiln = kiln_after(1_210, "20 dry", slow_cooling)
  kiln.send_all(["STOP", "ADVANCE 1"])
  expect kiln.show(["state", "segment", "held", "outcome", "ends_at"])
    == "state=cooling segment=2/6 held=10 outcome=stopped"
}

test "a cut that begins in the cooling is decided as that even after a stop" {
  var kiln = kiln_after(1_250, "20 dry", slow_cooling)
  kiln.send_all(["CUT", "STOP"])
  expect kiln.send("RESTORE") == "OK decision=cooling"
  expect kiln.show(["state", "segment", "held"]) == "state=cooling segment=3/6 held=13"
}

test "the lid is latched through a cooling hold in a cool kiln, whose minutes are then kept" {
  var kiln = kiln_loaded_with("20 dry")

  // It climbs for 25 minutes and holds for 60, and the middle takes 12 to lose a degree.
  expect kiln.send("FIRE 60:45:60 60:44:30") == "OK ends_at=127 opens_at=127"
  kiln.send_all(["ADVANCE 126"])
  expect kiln.send("OPEN") == "ERR latched"
  kiln.send_all(["ADVANCE 100"])
  expect kiln.show(["state", "segment", "held"]) == "state=cooled segment=2/2 held=30"
}

// ## Corrections

test "a piece that was entered wrongly is corrected, and programs are checked against that" {
  var kiln = Kiln()
  kiln.send_all(["PIECE 6 dry", "PIECE 60 dry", "PIECE 10 dry"])
  expect kiln.send("CHECK 100:1000:10") == "ERR too_fast segment=1 limit=25"
  expect kiln.send("CORRECT 2 6 dry") == "OK pieces=3 drying_limit=150 limit=150"
  expect kiln.send("CHECK 100:1000:10") == "OK ends_at=598 opens_at=1686"
  expect kiln.send("CORRECT 1 6 damp") == "OK pieces=3 drying_limit=62 limit=150"
}

test "a correction replaces all of a piece's details, and can be sent again" {
  var kiln = kiln_loaded_with("6 dry 40")
  expect kiln.send("CORRECT 1 6 dry") == "OK pieces=1 drying_limit=250 limit=250"
  for _ in 0..2 {
    expect kiln.send("CORRECT 1 6 damp 100") == "OK pieces=1 drying_limit=62 limit=100"
  }
}

test "a correction needs the right form, and then a piece that has its number" {
  var kiln = Kiln()
  expect kiln.send("CORRECT 1 6 dry") == "ERR no_piece"
  kiln.send_all(["PIECE 6 dry"])
  for number in [2, 500] { expect kiln.send("CORRECT {number} 6 dry") == "ERR no_piece" }
  for arguments in ["0 6 dry", "501 6 dry", "2 101 dry", "1 6", "1 6 dry 0"] {
    expect kiln.send("CORRECT {arguments}") == "ERR bad_arguments"
  }

  kiln.send_all(["OPEN"])
  expect kiln.send("CORRECT 1 6 dry") == "ERR no_piece"
}

test "a correction during a firing takes away a warning that was only forecast" {
  var kiln = kiln_after(300, "20 dry", slow_heating)
  expect kiln.send("STATUS").ends_with(" crack_risk=top,middle,bottom")
  expect kiln.send("CORRECT 1 8 dry") == "OK pieces=1 drying_limit=187 limit=187"
  expect kiln.send("STATUS")
    == "OK minute=300 state=ramping power=on lid=latched pieces=1 zones=320.0,320.0,320.0 "
      + "elements=100,100,100 weak=none segment=1/2 held=0 work=0,0,0 outcome=matured "
      + "final_hold=20/20 ends_at=1220 opens_at=2373"
  expect kiln.send("PIECE 8 dry") == "ERR in_use"
  kiln.send_all(["ADVANCE 3000"])
  expect kiln.show(["state", "outcome", "crack_risk"]) == "state=cooled outcome=matured"
}

test "a correction doesn't judge the minutes that have passed again" {
  (entered, corrected, limit, warning) =
    each((20, 8, 187, " crack_risk=top,middle,bottom"), (8, 100, 15, ""))
  var kiln = kiln_after(3_000, "{entered} dry", slow_heating)
  expect kiln.send("CORRECT 1 {corrected} dry") == "OK pieces=1 drying_limit={limit} limit={limit}"
  expect kiln.show(["state"]) == "state=cooled"
  expect kiln.send("STATUS").ends_with(" opens_at=3000{warning}")
}

test "a correction that the heating is too fast for is refused until the heating ends" {
  var kiln = kiln_after(each(1, 300, 1_219), "8 dry", slow_heating)
  if each(false, true) { kiln.send_all(["CUT"]) }
  before = copy kiln
  expect kiln.send("CORRECT 1 60 dry") == "ERR too_fast segment=1 limit=25"
  expect kiln.send("CORRECT 1 8 dry 59") == "ERR too_fast segment=1 limit=59"
  expect kiln.send("CORRECT 2 60 dry") == "ERR no_piece"
  expect kiln == before

  expect kiln.send("CORRECT 1 25 dry") == "OK pieces=1 drying_limit=60 limit=60"
  kiln.send_all(each(["STOP"], ["RESTORE"]) + ["ADVANCE 1220"])
  expect kiln.send("CORRECT 1 60 dry") == "OK pieces=1 drying_limit=25 limit=25"
}

// With the first of these programs, the top zone is just short of 800 degrees at minute 335.
test "a finished segment refuses a correction only while a cut could send a zone back through it" {
  (first, minutes, reply) = each(
    ("300:573:0", 335, "ERR too_fast segment=1 limit=75"),
    ("300:573:0", 336, "OK pieces=1 drying_limit=75 limit=75"),
    ("300:574:0", 500, "ERR too_fast segment=1 limit=75"),
  )
  var kiln = kiln_after(minutes, "5 dry", "{first} 60:1220:20")
  expect kiln.show(["segment"]) == "segment=2/2"
  expect kiln.send("CORRECT 1 20 dry") == reply
}

test "a piece can be called damp once it can never be heated from below 120 degrees again" {
  (minutes, reply) =
    each((779, "ERR too_fast segment=1 limit=46"), (780, "OK pieces=1 drying_limit=46 limit=187"))
  var kiln = kiln_after(minutes, "8 dry", slow_heating)
  expect kiln.send("CORRECT 1 8 damp") == reply
}

test "a correction that only a cooling segment is too fast for is taken, with a warning" {
  var kiln = kiln_after(each(300, 1_250, 1_650), "20 dry", slow_cooling)
  var uncorrected = copy kiln
  expect kiln.send("CORRECT 1 21 dry") == "OK pieces=1 drying_limit=71 limit=71"
  for minutes in [1, 200, 3_000] {
    expect kiln.send("STATUS") == "{uncorrected.send("STATUS")} crack_risk=top,middle,bottom"
    kiln.send_all(["ADVANCE {minutes}"])
    uncorrected.send_all(["ADVANCE {minutes}"])
  }

  expect kiln.at_risk == [true; 3]
}
