// These tests run the real main on a simulated network, disk and clock.
import tasks
import server/scenarios {
  kill, move_clock, power_loss, run_command, send_sigterm, set_disk_fault, start, wait, write_bytes,
}
import ./kiln { Kiln }
import ./pace { Speed }
import ./requests { glaze, opening, pick, reply_to, slow_cooling, slow_heating, sum_of }

with scenarios

// ## Helpers

fn with_server_at(speed: Int, scene: fn()) {
  scenarios.run(main, settings: ["--listen", "127.0.0.1:8090", "--speed", "{speed}"], scene)
}

fn with_server(scene: fn()) { with_server_at(0, scene) }

// Sends a request on the named connection, which stays open. The reply is empty if none came.
fn send(request: Str, connection: Str = "therapist") -> Text {
  write_bytes(connection, "{request}\n", 10s).bytes().utf8_lossy().trim_end()
}

fn send_all(requests: [Str]) {
  for request in requests { expect send(request).starts_with("OK") }
}

fn show(names: [Str], connection: Str = "monitor") -> Text {
  pick(names, send("STATUS", connection))
}

fn fire_for(minutes: Int, piece: Str = "6 damp", program: Str = glaze) {
  send_all(opening(minutes, piece, program))
}

// Sends the requests both to the server and to a kiln that it's compared with, and returns that.
fn mirror(requests: [Str], connection: Str = "therapist") -> Kiln {
  var kiln = Kiln()
  for request in requests {
    expect send(request, connection) == reply_to(edit kiln, request)
  }

  kiln
}

fn start_at(speed: Int) { start(["--listen", "127.0.0.1:8090", "--speed", "{speed}"]) }

fn wait_until(moment: Moment) { wait(moment - Clock.now()) }

// ## What generated tests draw from

type Span = Int where 0 <= it <= 300
type Seconds = Int where 0 <= it <= 20

table Step     | line: Str {
  add_piece    | "PIECE 6 damp"
  make_thicker | "CORRECT 1 20 damp"
  make_thinner | "CORRECT 1 5 dry"
  fire         | "FIRE {glaze}"
  wait_briefly | "ADVANCE 20"
  wait_hours   | "ADVANCE 320"
  wait_days    | "ADVANCE 3000"
  cut          | "CUT"
  restore      | "RESTORE"
  weaken       | "ELEMENT bottom 40"
  repair       | "ELEMENT bottom 100"
  stop         | "STOP"
  open         | "OPEN"
}

table Saving | fault: scenarios.DiskFault {
  works      | :ok
  refused    | :full
  errs       | :error
  hangs      | :slow(40s)
}

// ## Connections

test "a line that isn't a command closes the connection, and the lines after it aren't run" {
  with_server(() => {
    reply = write_bytes("stranger", "PIECE 0 dry\r\nHELLO\nPIECE 50 dry\n", 1s)
    expect reply.bytes() == "ERR bad_arguments\nERR unknown_command\n" and reply.is_closed()
    expect send("x".repeat(2_000), "long") == "ERR line_too_long"
    expect send("PIECE 5 dry") == "OK pieces=1 drying_limit=300 limit=300"
  })
}

test "a FIRE still runs after a PIECE that was sent with it is refused" {
  with_server(() => {
    expect send("PIECE 6 dry\nPIECE 60 Damp\nFIRE 150:1220:20").lines() == [
      "OK pieces=1 drying_limit=250 limit=250",
      "ERR bad_arguments",
      "OK ends_at=501 opens_at=1654",
    ]
    expect send("PIECE 60 damp") == "ERR in_use"
    for request in ["STOP", "OPEN"] { expect send(request) == "OK" }
  })
}

test "a line may have 1,024 bytes before its ending" {
  ending = each("", "\r")
  with_server(() => {
    expect send("PIECE 6 dry".pad_end(1_024) + ending) == "OK pieces=1 drying_limit=250 limit=250"
    expect send("PIECE 6 dry".pad_end(1_025) + ending) == "ERR line_too_long"
    expect show(["pieces"]) == "pieces=1"
  })
}

test "a status isn't held back while the command that was sent with it is being saved" {
  with_server_at(600, () => {
    set_disk_fault(:slow(40s))
    expect send("STATUS\nCUT").starts_with("OK minute=0 ")
  })
}

// ## Callers who act at once

test "pieces that are added at once are all counted" {
  with_server(() => {
    replies = simulate(only: [], () => tasks.map_index(3, i => send("PIECE 5 dry", "client-{i}")))
    expect replies.sorted() == [1, 2, 3].map(n => "OK pieces={n} drying_limit=300 limit=300")
  })
}

test "a piece that races a FIRE is either checked or left out" {
  with_server(() => {
    expect send("PIECE 6 damp").starts_with("OK")
    replies = simulate(
      only: [],
      () => tasks.map(["FIRE {glaze}", "PIECE 40 damp"], line => send(line, line)),
    )
    expect replies == ["OK ends_at=670 opens_at=1823", "ERR in_use"]
      or replies == ["ERR too_fast segment=1 limit=9", "OK pieces=2 drying_limit=9 limit=37"]
  })
}

test "an OPEN that races a FIRE never opens a firing kiln" {
  with_server(() => {
    expect send("PIECE 6 damp").starts_with("OK")
    replies =
      simulate(only: [], () => tasks.map(["FIRE {glaze}", "OPEN"], line => send(line, line)))
    expect replies == ["OK ends_at=670 opens_at=1823", "ERR latched"]
      or replies == ["ERR empty", "OK"]
  })
}

test "of two callers who stop the cooling at once, one is refused, and the outcome is kept" {
  with_server(() => {
    fire_for(1_250, "20 dry", slow_cooling)
    replies = simulate(only: [], () => tasks.map(["a", "b"], caller => send("STOP", caller)))
    expect replies.sorted() == ["ERR not_firing", "OK"]
    expect show(["state", "outcome"]) == "state=cooling outcome=matured"
  })
}

test "corrections and a new piece that are sent at once all take effect" {
  with_server(() => {
    for _ in 0..2 { expect send("PIECE 60 dry").starts_with("OK") }
    lines = ["CORRECT 1 6 damp", "CORRECT 2 10 dry", "PIECE 5 dry"]
    replies = simulate(only: [], () => tasks.map(lines, line => send(line, line)))
    expect replies.all(reply => reply.starts_with("OK"))
    expect send("PIECE 5 dry") == "OK pieces=4 drying_limit=62 limit=150"
  })
}

test "of a FIRE and a correction that it's too fast for, whichever comes second is refused" {
  with_server(() => {
    expect send("PIECE 6 damp").starts_with("OK")
    lines = ["FIRE {glaze}", "CORRECT 1 40 damp"]
    replies = simulate(only: [], () => tasks.map(lines, line => send(line, line)))
    expect replies == ["OK ends_at=670 opens_at=1823", "ERR too_fast segment=1 limit=9"]
      or replies == ["ERR too_fast segment=1 limit=9", "OK pieces=1 drying_limit=9 limit=37"]
  })
}

test "callers who catch the clock up at once play each minute once" {
  with_server_at(1, () => {
    move_clock(10m)
    replies = simulate(only: [], () => tasks.map_index(3, i => send("ADVANCE 1", "client-{i}")))
    expect replies.sorted() == [11, 12, 13].map(minute => "OK minute={minute}")
  })
}

// ## Crashes and a failing disk

test "the load's limits are those of its most delicate pieces, and outlast a crash" {
  with_server(() => {
    expect send("PIECE 6 damp") == "OK pieces=1 drying_limit=62 limit=250"
    power_loss()
    start([])
    expect send("PIECE 15 dry", "later") == "OK pieces=2 drying_limit=62 limit=100"
    expect send("PIECE 4 dry 50", "later") == "OK pieces=3 drying_limit=50 limit=50"
  })
}

test "a command that can't be saved has no effect" {
  with_server(() => {
    set_disk_fault(:full)
    expect send("PIECE 50 dry") == "ERR not_saved"
    set_disk_fault(:ok)
    expect send("PIECE 5 dry") == "OK pieces=1 drying_limit=300 limit=300"
  })
}

test "whatever fails, confirmed heat work is kept, and the load is finished" {
  with_server(() => {
    fire_for(650)
    reply = simulate(() => send("ADVANCE 10"))

    progress = show(["minute", "segment", "held", "work"])
    was_saved = progress == "minute=660 segment=3/3 held=30 work=85,85,85"
    was_dropped = progress == "minute=650 segment=3/3 held=20 work=70,70,70"
    expect was_saved or (was_dropped and reply != "OK minute=660")
    expect not was_saved or reply != "ERR not_saved"

    expect send("ADVANCE 20", "later").starts_with("OK")
    expect show(["state", "held", "work"]) == "state=cooling held=40 work=100,100,100"
  })
}

test "whatever fails, a correction that was confirmed is kept, and one that wasn't saved isn't" {
  with_server(() => {
    fire_for(300, "8 dry", slow_heating)
    reply = simulate(() => send("CORRECT 1 20 dry"))

    power_loss()
    start([])
    shown = show(["pieces", "crack_risk"])
    was_saved = shown == "pieces=1 crack_risk=top,middle,bottom"
    expect was_saved or (shown == "pieces=1" and not reply.starts_with("OK"))
    expect not was_saved or reply != "ERR not_saved"
  })
}

test "a correction that's made during a cut outlasts a crash" {
  with_server(() => {
    fire_for(300, "8 dry", slow_heating)
    expect send("CUT") == "OK"
    expect send("CORRECT 1 20 dry") == "OK pieces=1 drying_limit=75 limit=75"
    if each(true, false) { power_loss() } else { kill() }
    start([])
    expect send("RESTORE", "later") == "OK decision=resumed"
    expect send("STATUS", "later").ends_with(
      " ends_at=1220 opens_at=2373 crack_risk=top,middle,bottom last_cut=0 decision=resumed"
    )
  })
}

test "a kiln whose program no longer suits its corrected load is read back" {
  (minute, piece) = each((900, "20 damp"), (1_250, "100 damp"), (5_000, "100 damp"))
  with_server(() => {
    fire_for(minute, "20 dry", slow_cooling)
    expect send("CORRECT 1 {piece}").starts_with("OK")
    fields = ["state", "pieces", "segment", "opens_at", "crack_risk"]
    shown = show(fields)
    power_loss()
    start([])
    expect show(fields, "later") == shown
  })
}

test "a cut where the clay is brittle is warned of, through a restart, until the load is out" {
  with_server(() => {
    fire_for(1_650, "20 dry", slow_cooling)
    send_all(["CUT", "ADVANCE 10", "RESTORE"])
    expect show(["zones", "outcome"]) == "zones=578.4,580.9,579.7 outcome=matured"
    expect send("STATUS").ends_with(
      " ends_at=1902 opens_at=2592 crack_risk=top,middle,bottom last_cut=10 decision=cooling"
    )

    expect send("ADVANCE 2000").starts_with("OK")
    if each(true, false) { power_loss() } else { send_sigterm() }
    start([])
    expect show(["state", "crack_risk"], "later") == "state=cooled crack_risk=top,middle,bottom"
    expect send("OPEN", "later") == "OK"
    expect show(["state", "crack_risk"], "later") == "state=loading"
  })
}

test "a monitor isn't shown progress that a crash could take back" {
  with_server(() => {
    fire_for(650)
    set_disk_fault(:slow(5s))
    expect write_bytes("therapist", "ADVANCE 10\n", 1s).bytes().is_empty()
    shown = show(["minute", "work"])
    expect shown == "minute=650 work=70,70,70"

    power_loss()
    set_disk_fault(:ok)
    start([])
    expect [shown, "minute=660 work=85,85,85"].has(show(["minute", "work"], "later"))
  })
}

type Crash = survived | killed | lost_power

fn play_with_crashes(first_requests: [Str], steps: [(Step, Crash)]) {
  with_server(() => {
    var kiln = mirror(first_requests, "0"), connection = 0
    for (step, crash) in steps {
      expect send(step.line, "{connection}") == reply_to(edit kiln, step.line)
      if crash is :survived { continue }
      if crash is :killed { kill() } else { power_loss() }
      start([])
      connection += 1
      expect send("STATUS", "{connection}") == reply_to(edit kiln, "STATUS")
    }
  })
}

// These restarts take no kiln time, so the kiln that they're compared with knows nothing of them.
test "whatever was confirmed is still true after any crash" (steps: [(Step, Crash); 8]) {
  set_time_limit(120s)
  play_with_crashes(opening(320), steps)
}

test "the same goes for a thick load that's about to be cooled" (steps: [(Step, Crash); 8]) {
  set_time_limit(120s)
  play_with_crashes(opening(1_210, "20 dry", slow_cooling), steps)
}

// ## Keeping time

test "the kiln keeps time by itself" {
  with_server_at(2, () => {
    fire_for(10)
    wait(5m)
    expect show(["minute", "zones"]) == "minute=20 zones=40.0,40.0,40.0"
  })
}

test "minutes that couldn't be saved are played once there's room" {
  with_server_at(2, () => {
    fire_for(10)
    set_disk_fault(:full)
    wait(2m)
    expect show(["minute"]) == "minute=10"
    set_disk_fault(:ok)
    wait(5s)
    expect show(["minute", "zones"]) == "minute=14 zones=34.0,34.0,34.0"
  })
}

test "whatever fails, the kiln's clock neither loses a minute nor plays one twice" {
  with_server_at(1, () => {
    started = Clock.now()
    wait(58s)
    simulate(() => wait(4s))

    // This looks halfway through a minute, so the time that the server took to start can't matter.
    minutes = (Clock.now() - started).seconds() / 60 + 1
    wait(started + 1m * minutes + 30s - Clock.now())
    expect show(["minute"]) == "minute={minutes}"
  })
}

test "a cut that the clock hasn't caught up with still chills the load" {
  with_server_at(1, () => {
    fire_for(650)
    expect send("CUT") == "OK"

    // This is how it looks to a server whose machine has slept.
    move_clock(5h)
    expect send("RESTORE") == "OK decision=abandoned"
    expect show(["outcome", "last_cut"]) == "outcome=chilled last_cut=300"
  })
}

test "the minutes that the clock hasn't caught up with are judged by the old details" {
  (entered, corrected, warning) = each((20, 8, "crack_risk=top,middle,bottom"), (8, 100, ""))
  with_server_at(1, () => {
    fire_for(300, "{entered} dry", slow_heating)
    move_clock(48h)
    expect send("CORRECT 1 {corrected} dry").starts_with("OK")
    expect show(["crack_risk"]) == warning
  })
}

test "a command is refused if the minutes before it can't be saved" {
  with_server_at(1, () => {
    fire_for(650)
    set_disk_fault(:full)
    move_clock(30m)
    expect send("STOP") == "ERR not_saved"
    set_disk_fault(:ok)
    expect send("STOP") == "ERR not_firing"
    expect show(["outcome"]) == "outcome=matured"
  })
}

// What the timekeeper has made of a span by the time that the next thing happens.
type Lag = caught_up | not_yet_woken | could_not_save

type Happening = command(Step) | restart

fn pass(minutes: Span, lag: Lag) {
  if lag is :could_not_save { set_disk_fault(:full) }
  move_clock(1m * minutes)
  if lag is not :not_yet_woken { wait(2s) }
  set_disk_fault(:ok)
}

// The scene itself takes less than a minute, so only the spans move the kiln's clock.
test "everything happens at its own minute, however far behind the timekeeper is" (
  events: [(Span, Lag, Happening); 6],
) {
  set_time_limit(120s)
  with_server_at(1, () => {
    var kiln = mirror(opening(320), "0"), connection = 0
    for (minutes, lag, happening) in events {
      pass(minutes, lag)
      kiln.advance(minutes)
      match happening {
        :command(step) => expect send(step.line, "{connection}") == reply_to(edit kiln, step.line)
        :restart => {
          start([])
          connection += 1
        }
      }

      expect send("STATUS", "{connection}") == reply_to(edit kiln, "STATUS")
    }
  })
}

// ## Setting the real clock back

test "a cut still chills the load if the real clock is set back during it" {
  with_server_at(600, () => {
    fire_for(600)
    expect send("CUT") == "OK"
    wait(2s)
    move_clock(-1s * each(30, 1, 5, 59, 120, 3_600))
    wait(28s)
    expect send("RESTORE") == "OK decision=abandoned"
    expect show(["outcome"]) == "outcome=chilled"
    expect 279 <= sum_of(["last_cut"], send("STATUS")) <= 305
  })
}

// In each event the machine runs, and may sleep, before its clock is set back.
test "a step back costs at most a minute and two seconds, however saves are going" (
  events: [(Saving, Seconds, Span, Span); 2],
  is_restarted: Bool,
) {
  set_time_limit(120s)
  (speed, unit) = each((600, 1s), (600, 1m), (6, 200ms))
  with_server_at(speed, () => {
    started = Clock.monotonic()
    var unseen = 0s
    for (saving, running, sleeping, step) in events {
      set_disk_fault(saving.fault, optional: true)
      move_clock(1s * sleeping)
      unseen += 1s * sleeping
      wait(2s + 1s * running)
      move_clock(unit * -step)
      wait(2s)
    }

    set_disk_fault(:ok)
    wait(42s)
    if is_restarted {
      power_loss()
      move_clock(10m)
      unseen += 10m
      start([])
    }

    expect send("CUT") == "OK"
    passed = (Clock.monotonic() - started + unseen).ms() * speed / 60_000
    allowed = events.size * (1 + speed * 2 / 60)
    expect passed - allowed <= sum_of(["minute"], send("STATUS")) <= passed + 1
  })
}

// ## Falling behind the real clock

test "ten minutes of polling a sound server give no warning" {
  with_server_at(1, () => {
    fire_for(1)
    for _ in 0..600 {
      expect show(["power", "behind"]) == "power=on"
      wait(0.9s)
    }
  })
}

test "the ordinary wait for the next save gives no warning, even after an earlier failure" {
  with_server_at(3_600, () => {
    fire_for(10)
    if each(false, true) {
      set_disk_fault(:full)
      wait(3s)
      set_disk_fault(:ok)
      move_clock(each(0s, -1h))
      wait(1.5s)
    }

    for _ in 0..30 { expect show(["power", "behind"]) == "power=on" }
  })
}

test "a command that can't be saved gives no warning if no minute is due" {
  (speed, later) = each((0, 1h), (1, 30s))
  with_server_at(speed, () => {
    set_disk_fault(:full)
    expect send("ADVANCE 10") == "ERR not_saved"
    move_clock(later)
    wait(2s)
    expect show(["minute", "behind"]) == "minute=0"
  })
}

test "a status says how far behind it is until its minutes are saved" {
  with_server_at(600, () => {
    // A minute takes only 100 ms, so these are sent together.
    started = Clock.now()
    expect send("PIECE 6 damp\nFIRE {glaze}").ends_with("OK ends_at=670 opens_at=1823")
    wait_until(started + 2.5s)
    last_saved = send("STATUS")
    expect show(["minute", "zones", "behind"]) == "minute=20 zones=40.0,40.0,40.0"

    set_disk_fault(each(:full, :error))
    wait_until(started + 11s)
    expect send("STATUS") == "{last_saved} behind=90"
    wait_until(started + 11.5s)
    expect send("STATUS") == "{last_saved} behind=95"

    // By the time of this status, five more minutes are waiting for the next save.
    set_disk_fault(:ok)
    wait_until(started + 13.5s)
    expect show(["minute", "power", "last_cut", "behind"]) == "minute=130 power=on"
  })
}

test "a status says how far behind it is while a save hangs" {
  with_server_at(600, () => {
    fire_for(600)
    expect send("CUT") == "OK"
    set_disk_fault(:slow(40s))
    wait(30s)
    expect 295 <= sum_of(["behind"], send("STATUS")) <= 305
    expect send("STATUS").words().last()?.starts_with("behind=") == true

    set_disk_fault(:ok)
    wait(15s)
    expect show(["outcome", "behind"]) == "outcome=chilled"
  })
}

test "the first status after a pause accounts for it, and the kiln had power" {
  with_server_at(3_600, () => {
    fire_for(500)
    if each(true, false) {
      move_clock(6s)
    } else {
      scenarios.main_host().pause(6s)
      wait(5.9s)
    }

    expect sum_of(["minute", "behind"], send("STATUS")) >= 860
    wait(2s)
    expect show(["outcome", "last_cut", "behind"]) == "outcome=matured"
  })
}

test "an empty kiln's status gives the warning too" {
  with_server_at(600, () => {
    started = Clock.now()
    wait(1.5s)
    set_disk_fault(:full)
    wait_until(started + 4s)
    expect send("STATUS")
      == "OK minute=10 state=loading power=on lid=unlatched pieces=0 zones=20.0,20.0,20.0 "
        + "elements=100,100,100 weak=none behind=30"
  })
}

test "only a status gives the warning, and it does so as soon as a command has met the failure" {
  with_server_at(1, () => {
    expect send("PIECE 6 damp").starts_with("OK")
    set_disk_fault(:full)
    move_clock(5m)
    expect send("FIRE {glaze}") == "ERR not_saved"
    expect show(["minute", "behind"]) == "minute=0 behind=5"
    expect send("CHECK {glaze}") == "OK ends_at=670 opens_at=1823"
  })
}

fn restore_and_poll_at_once() -> List<Text> {
  simulate(only: [], () => tasks.map(["a", "b", "c"], caller => {
    "{send("RESTORE", caller)}, {show(["minute", "behind"], caller)}"
  }))
}

test "callers who all meet a failure, or the recovery, each see the right warning" {
  with_server_at(1, () => {
    set_disk_fault(:full)
    move_clock(10m)
    expect restore_and_poll_at_once() == List.filled(3, "ERR not_saved, minute=0 behind=10")
    set_disk_fault(:ok)
    expect restore_and_poll_at_once() == List.filled(3, "OK, minute=10")
  })
}

// Each span ends with a try at saving it, by a tick of the clock or by a command.
test "a status lacks just the minutes that it says, however the disk comes and goes" (
  events: [(Span, Bool, Step?); 8],
) {
  set_time_limit(120s)
  with_server_at(1, () => {
    var saved = mirror(opening(320)), unsaved = 0
    for (minutes, has_room, command) in events {
      set_disk_fault(if has_room { :ok } else { :full })
      move_clock(1m * minutes)
      unsaved += minutes
      if has_room { saved.advance(replace(edit unsaved, 0)) }

      if command is some(step) and (has_room or unsaved > 0) {
        expect send(step.line)
          == if has_room { reply_to(edit saved, step.line) } else { "ERR not_saved" }
      } else {
        wait(2s)
      }

      warning = if unsaved > 0 { " behind={unsaved}" } else { "" }
      expect send("STATUS") == "{reply_to(edit saved, "STATUS")}{warning}"
    }
  })
}

type Delay = running | sleeping | paused | set_back

// A minute is 100 ms here. The test's own clock may be out by one, which the bounds allow for.
test "whatever delays the kiln, a status that's five seconds overdue says by how much" (
  events: [(Saving, Delay, Seconds); 5],
) {
  set_time_limit(120s)
  with_server_at(600, () => {
    started = Clock.monotonic()
    var unseen = 0s, has_failed = false
    for (saving, delay, seconds) in events {
      set_disk_fault(saving.fault, optional: true)
      if saving is :refused | :errs { has_failed = true }
      span = 1s * seconds
      match delay {
        :running => wait(span)
        :sleeping => {
          move_clock(span)
          unseen += span
        }
        :paused => {
          scenarios.main_host().pause(span)
          wait(span)
        }
        :set_back => move_clock(-span)
      }

      // A hung disk can hold up the status itself. This returns 100 ms after it comes.
      status = write_bytes("monitor", "STATUS\n", 10m).bytes().utf8_lossy()
      passed = (Clock.monotonic() - 100ms - started + unseen) / 100ms
      missing = passed - sum_of(["minute"], status)
      if sum_of(["behind"], status) > 0 {
        expect (missing - sum_of(["behind"], status)).abs() <= 1 and (missing >= 50 or has_failed)
      } else {
        expect missing <= 51
      }
    }
  })
}

// ## Downtime

test "the time that the server is down counts as a power cut" {
  (down, decision) = each((10, "resumed"), (300, "abandoned"))
  with_server_at(1, () => {
    fire_for(650)
    if each(true, false) { power_loss() } else { send_sigterm() }
    wait(1m * down)
    start([])
    expect show(["minute", "power", "segment", "held", "last_cut", "decision"])
      == "minute={650 + down} power=on segment=3/3 held=20 last_cut={down} decision={decision}"
  })
}

test "the cooling goes on after a restart, and the downtime can put the load at risk" {
  (minute, warning) = each((1_300, ""), (1_650, " crack_risk=top,middle,bottom"))
  with_server_at(1, () => {
    fire_for(minute, "20 dry", slow_cooling)
    power_loss()
    wait(10m)
    start([])
    expect show(["state", "crack_risk", "last_cut", "decision"])
      == "state=slow_cooling{warning} last_cut=10 decision=cooling"
  })
}

test "a restart doesn't end a cut that a caller began" {
  with_server_at(1, () => {
    fire_for(650)
    expect send("CUT") == "OK"
    power_loss()
    wait(10m)
    start([])
    expect show(["state", "power", "decision"]) == "state=paused power=off"
    expect send("RESTORE", "later") == "OK decision=resumed"
    expect show(["last_cut"]) == "last_cut=10"
  })
}

test "a restart that takes no kiln time keeps the night's cut, and abandons nothing" {
  with_server(() => {
    fire_for(300)
    send_all(["CUT", "ADVANCE 200", "RESTORE", "ELEMENT top 0"])
    if each(true, false) { power_loss() } else { send_sigterm() }
    start([])
    expect send("ELEMENT top 100", "later") == "OK"
    expect send("STATUS", "later")
      == "OK minute=500 state=ramping power=on lid=latched pieces=1 zones=275.5,299.6,288.1 "
        + "elements=100,100,100 weak=none segment=2/3 held=0 work=0,0,0 outcome=matured "
        + "final_hold=45/40 ends_at=978 opens_at=2131 last_cut=200 decision=resumed"
  })
}

test "a restart that takes no kiln time isn't a cut, but a CUT and a RESTORE in one minute are" {
  with_server(() => {
    fire_for(300)
    start([])
    expect show(["minute", "last_cut", "decision"]) == "minute=300"
    for request in ["ELEMENT top 0", "CUT"] { expect send(request, "later") == "OK" }
    expect send("RESTORE", "later") == "OK decision=abandoned"
    expect show(["last_cut"]) == "last_cut=0"
  })
}

test "a brief restart is a cut just if a kiln minute ends in it" {
  (killed_at, expected) = each(
    (59s, "minute=301 zones=543.2,543.4,543.3 ends_at=672 last_cut=1 decision=resumed"),
    (20s, "minute=300 zones=545.0,545.0,545.0 ends_at=670"),
  )
  with_server_at(1, () => {
    started = Clock.now()
    fire_for(300)
    wait_until(started + killed_at)
    kill()
    wait(2s)
    start([])
    expect show(["minute", "zones", "ends_at", "last_cut", "decision"]) == expected
  })
}

test "restarts that are less than a minute apart don't stop the kiln's clock" {
  with_server_at(1, () => {
    for _ in 0..5 {
      power_loss()
      wait(40s)
      start([])
    }

    expect show(["minute"]) == "minute=3"
  })
}

test "downtime is played at the old speed, and the new one starts from the restart" {
  (speed, played) = each((0, 0), (1, 10))
  with_server_at(speed, () => {
    power_loss()
    wait(10m + 30s)
    start(["--listen", "127.0.0.1:8090", "--speed", "6"])
    wait(25s)
    expect show(["minute"]) == "minute={played + 2}"
  })
}

test "a server that was left mid-firing at top speed starts promptly a year later" {
  with_server_at(3_600, () => {
    fire_for(100)
    power_loss()
    move_clock(24h * 365)
    start([])
    expect show(["state", "segment", "decision"]) == "state=ramping segment=1/3 decision=resumed"
  })
}

test "callers who connect during a slow start wait until the downtime has been played" {
  with_server_at(1, () => {
    fire_for(650)
    power_loss()
    move_clock(5h)
    set_disk_fault(:slow(1s))
    tasks.all(
      () => start([]),
      () => {
        var reply = ""
        while reply.is_empty() {
          wait(100ms)
          reply = show(["minute", "decision"])
        }

        expect reply == "minute=950 decision=abandoned"
      },
    )
  })
}

// ## Starts that fail

// Stops the server, and gives its port to one that has another kiln.
fn hand_over_port() {
  start(["--listen", "127.0.0.1:8090", "--data", "other", "--speed", "0"])
}

fn fail_to_start_at(speed: Int) {
  failed = run_command("--listen 127.0.0.1:8090 --speed {speed}")
  expect failed.exit_code == 1 and failed.stderr.contains("can't listen")
}

test "a start that can't listen doesn't set the speed of the downtime" {
  with_server_at(0, () => {
    fire_for(650)
    hand_over_port()
    fail_to_start_at(3_600)
    wait(5s)
    start_at(0)
    expect show(["minute", "last_cut", "decision"]) == "minute=650"
  })
}

test "a downtime is one cut at the old speed, whatever starts fail during it" (
  attempts: [(Span, Speed); 2],
  last_span: Span,
) {
  set_time_limit(120s)
  old_speed = each(0, 1)
  with_server_at(old_speed, () => {
    var kiln = mirror(opening(650))
    hand_over_port()
    if old_speed * (attempts.sum(attempt => attempt.0) + last_span) > 0 { kiln.cut_power() }
    for (span, speed) in attempts {
      move_clock(1m * span)
      kiln.advance(span * old_speed)
      fail_to_start_at(speed)
    }

    move_clock(1m * last_span)
    kiln.advance(last_span * old_speed)
    start_at(0)
    _ = kiln.restore_power()
    expect send("STATUS", "later") == reply_to(edit kiln, "STATUS")
  })
}

test "a start that can't save its downtime serves nobody" {
  with_server_at(1, () => {
    fire_for(650)
    send_sigterm()
    move_clock(10m)
    set_disk_fault(:full)
    failed = run_command("--listen 127.0.0.1:8090")
    expect failed.exit_code == 1 and failed.stdout.is_empty()
    expect failed.stderr.contains("can't save the kiln's restart")
    set_disk_fault(:ok)
    start([])
    expect show(["minute", "last_cut"]) == "minute=660 last_cut=10"
  })
}

// ## Shutting down

// Returns the exit code, and whether the server warned of a power cut.
fn shut_down() -> (Int, Bool) {
  since = scenarios.checkpoint()
  send_sigterm()
  [code] = since.exit_codes() else panic("one server was running")
  (code, since.was_logged("power cut"))
}

test "the minutes before a shutdown aren't counted as downtime" {
  with_server_at(1, () => {
    fire_for(100)
    move_clock(10m)
    send_sigterm()
    start([])
    expect show(["minute", "held", "last_cut"]) == "minute=110 held=10"
  })
}

test "a shutdown that loses minutes says so and fails, unless the disk is mended first" {
  (is_mended, ending, outcome) = each((false, (1, true), "chilled"), (true, (0, false), "matured"))
  with_server_at(3_600, () => {
    fire_for(600)
    set_disk_fault(each(:full, :error))
    wait(5s)
    expect sum_of(["behind"], send("STATUS")) >= 300
    if is_mended { set_disk_fault(:ok) }
    expect shut_down() == ending

    set_disk_fault(:ok)
    start([])
    expect show(["outcome"], "later") == "outcome={outcome}"
  })
}

test "a shutdown with a failing disk succeeds if it has no minutes to save" {
  with_server_at(each(0, 1), () => {
    fire_for(600)
    set_disk_fault(each(:full, :error))
    expect send("ADVANCE 1").starts_with("ERR")
    move_clock(each(0s, -1h))
    expect shut_down() == (0, false)
  })
}

// The scene itself takes less than a minute, so only the spans move the kiln's clock.
test "a shutdown succeeds just when it leaves no minute to be played as a cut" (
  earlier: (Span, Saving),
  last: (Span, Saving),
  is_woken: Bool,
) {
  set_time_limit(120s)
  with_server_at(1, () => {
    fire_for(320)
    var unsaved = 0, has_hung = false
    for index, (minutes, saving) in [earlier, last] {
      set_disk_fault(saving.fault, optional: true)
      move_clock(1m * minutes)
      if index == 0 or is_woken { wait(2s) }
      unsaved = if saving is :works { 0 } else { unsaved + minutes }
      if saving is :hangs { has_hung = true }
    }

    (code, has_warned) = shut_down()
    set_disk_fault(:ok)
    start([])
    cut = sum_of(["last_cut"], send("STATUS", "later"))
    expect code == if has_warned { 1 } else { 0 }
    expect has_warned or cut == 0

    // A save that hung may have reached the disk all the same.
    if not has_hung { expect has_warned == (unsaved > 0) and cut <= unsaved }
    if last.1 is :hangs and last.0 > 0 { expect has_warned }
  })
}
