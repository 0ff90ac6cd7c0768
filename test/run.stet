// Runs the built server, for what a simulation can't show: real sockets, real time, a real kill,
// and the largest load and program. The test runner sets PROGRAM and PORT.
import exec
import net
import settings
import tasks

fn start_server(port: net.Port, speed: Int) -> exec.Child {
  program = Env.get("PROGRAM") else panic("PROGRAM isn't set")
  command = exec.any_program(program, ["--listen", "127.0.0.1:{port}", "--speed", "{speed}"])
  :started(server) = exec.start(command, exec.Start { output: :pipe, error: :inherit })
    else panic("the server didn't start")
  if Exec.stream(server, :output)?.next() is none { panic("the server didn't start") }
  server
}

fn read_reply(client: net.Conn) -> Text {
  var reply = List<u8>()
  while not reply.ends_with("\n") { reply.extend(client.next() else panic("no reply")) }
  reply.utf8_lossy().trim_end()
}

fn expect_reply(client: net.Conn, request: Str, part: Str) {
  client.add("{request}\n".bytes)
  reply = read_reply(client)
  if not reply.contains(part) { panic("{request} gave {reply}") }
}

// Sends the request on 100 connections at once, and returns the different replies.
fn crowd(port: net.Port, request: Str) -> Set<Text> {
  var clients = List<net.Conn>(), replies = Set<Text>()
  for _ in 0..100 { clients.push(net.connect("127.0.0.1", port)) }
  for client in clients { client.add("{request}\n".bytes) }
  for client in clients { replies.add(read_reply(client)) }
  replies
}

fn fill(port: net.Port) {
  for round in 0..5 {
    expected = List.filled_by(100, i => "OK pieces={round * 100 + i + 1} drying_limit=3 limit=15")
    if crowd(port, "PIECE 100 damp") != Set.of(expected) { panic("a piece was miscounted") }
  }
}

// Fills the kiln, and fires the longest heating that there can be.
fn fire_largest(port: net.Port) {
  fill(port)
  client = net.connect("127.0.0.1", port)
  expect_reply(client, "PIECE 100 damp", "ERR full")
  segments = List.filled_by(32, i => "1:{1269 + i}:1440")
  expect_reply(client, "FIRE {segments.join(" ")}", "OK ends_at=122880 ")
  if crowd(port, "STATUS").size != 1 { panic("monitors saw different kilns") }
  expect_reply(client, "ADVANCE 122160", "OK minute=122160")
  if crowd(port, "CORRECT 500 100 damp 2") != Set.of(["OK pieces=500 drying_limit=2 limit=2"]) {
    panic("a correction went wrong")
  }
}

fn finish_largest(port: net.Port) {
  client = net.connect("127.0.0.1", port)
  expect_reply(client, "STATUS", "segment=32/32 held=720 work=97,97,97")
  expect_reply(client, "CORRECT 1 6 dry", "OK pieces=500 drying_limit=2 limit=2")
  expect_reply(client, "CORRECT 500 6 dry", "OK pieces=500 drying_limit=3 limit=15")
  expect_reply(client, "OPEN", "ERR latched")
  expect_reply(client, "ADVANCE 1000000", "OK")
  expect_reply(client, "STATUS", "work=100,100,100 outcome=matured final_hold=1440/1440")
  expect_reply(client, "OPEN", "OK")
}

// Fills the kiln again, and fires a program that's as slow on the way down as on the way up.
// Its ramps take 76,800 and 76,740 minutes, and its holds 46,080.
fn cool_largest(port: net.Port) {
  fill(port)
  client = net.connect("127.0.0.1", port)
  cooling = List.filled_by(31, i => "1:{51 - i}:1440")
  expect_reply(
    client,
    "FIRE 1:1300:1440 {cooling.join(" ")}",
    "OK ends_at=1321780 opens_at=1321780",
  )
  if crowd(port, "STATUS").size != 1 { panic("monitors saw different kilns") }
  expect_reply(client, "ADVANCE 199619", "OK")
  expect_reply(client, "STATUS", "state=slow_cooling")
  expect_reply(client, "OPEN", "ERR latched")
  expect_reply(client, "ADVANCE 1", "OK")
  expect_reply(client, "STATUS", "segment=32/32 held=1440")
  expect_reply(client, "OPEN", "OK")
}

// A caller who closes its sending side gets every reply, and its unfinished line isn't run.
fn send_and_hang_up(port: net.Port) {
  client = net.connect("127.0.0.1", port)
  client.add("PIECE 6 dry\nSTATUS\nSTATUS\nPIECE 20 dry\nPIECE 50 dry".bytes)
  _ = Net.shutdown(client)
  var received = List<u8>()
  while client.next() is some(bytes) { received.extend(bytes) }
  replies = received.utf8_lossy()
  if replies.lines().size != 4
      or not replies.ends_with("\nOK pieces=2 drying_limit=75 limit=75\n") {
    panic("the batch gave {replies}")
  }

  monitor = net.connect("127.0.0.1", port)
  expect_reply(monitor, "STATUS", " pieces=2 ")
  expect_reply(monitor, "OPEN", "OK")
}

// At top speed, this firing and its cooling take about six seconds.
fn fire_in_real_time(port: net.Port) {
  client = net.connect("127.0.0.1", port)
  expect_reply(client, "PIECE 5 dry", "OK")
  expect_reply(client, "FIRE 300:100:10", "OK")
  _ = tasks.sleep(10s)
  expect_reply(client, "STATUS", "state=cooled power=on lid=unlatched")
}

fn stop(take server: exec.Child) {
  if exec.stop(server, :term, 10s) is not :exited(0) { panic("the server didn't stop cleanly") }
}

fn main() {
  port = settings.port("PORT") else panic("PORT isn't set")
  first = start_server(port, speed: 0)
  fire_largest(port)
  _ = exec.stop(first, :kill, 10s)

  second = start_server(port, speed: 0)
  finish_largest(port)
  cool_largest(port)
  send_and_hang_up(port)
  stop(second)

  third = start_server(port, speed: 3_600)
  fire_in_real_time(port)
  stop(third)
}
