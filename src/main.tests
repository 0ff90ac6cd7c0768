// These tests run the real main on a simulated network, disk and clock.
import tasks
import server/scenarios { power_loss, set_disk_fault, start, write_bytes }

with scenarios

fn with_server(scene: fn()) {
  scenarios.run(main, settings: ["--listen", "127.0.0.1:8090"], scene)
}

// Sends a request on the named connection, which stays open. The reply is empty if none came.
fn send(request: Str, connection: Str = "therapist") -> Text {
  write_bytes(connection, "{request}\n", 10s).bytes().utf8_lossy().trim_end()
}

test "the load's limits are those of its most delicate pieces, and outlast a crash" {
  with_server(() => {
    expect send("PIECE 6 damp") == "OK pieces=1 drying_limit=62 limit=250"
    power_loss()
    start([])
    expect send("PIECE 15 dry", "later") == "OK pieces=2 drying_limit=62 limit=100"
    expect send("PIECE 4 dry 50", "later") == "OK pieces=3 drying_limit=50 limit=50"
  })
}

test "pieces that are added at once are all counted" {
  with_server(() => {
    replies = simulate(only: [], () => tasks.map_index(3, i => send("PIECE 5 dry", "client-{i}")))
    expect replies.sorted() == [1, 2, 3].map(n => "OK pieces={n} drying_limit=300 limit=300")
  })
}

test "a line that isn't a command closes the connection, and the lines after it aren't run" {
  with_server(() => {
    reply = write_bytes("stranger", "PIECE 0 dry\r\nHELLO\nPIECE 50 dry\n", 1s)
    expect reply.bytes() == "ERR bad_arguments\nERR unknown_command\n" and reply.is_closed()
    expect send("x".repeat(2_000), "long") == "ERR line_too_long"
    expect send("PIECE 5 dry") == "OK pieces=1 drying_limit=300 limit=300"
  })
}

test "a command that can't be saved has no effect" {
  with_server(() => {
    set_disk_fault(:full)
    expect send("PIECE 50 dry") == "ERR not_saved"
    set_disk_fault(:ok)
    expect send("PIECE 5 dry") == "OK pieces=1 drying_limit=300 limit=300"
  })
}
