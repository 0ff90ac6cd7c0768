// Requests and replies, for the tests that send lines to a kiln, with or without a server.
import ./commands
import ./kiln { Kiln }
import ./protocol

// The program of samples.glaze(). It ends at minute 670.
pub const glaze = "60:120:30 150:1120:0 60:1220:40"

// This is slow enough for a 20 mm piece, and ends at minute 1,220.
pub const slow_heating = "60:1100:0 60:1220:20"

// The same, with cooling segments that keep that piece from cracking. It ends at minute 1,907.
pub const slow_cooling = "{slow_heating} 9999:1160:30 83:760:0 9999:650:0 75:300:0"

// The requests that load one piece, fire it and let some minutes pass.
pub fn opening(minutes: Int, piece: Str = "6 damp", program: Str = glaze) -> List<Text> {
  ["PIECE {piece}", "FIRE {program}", "ADVANCE {minutes}"]
}

// What the server should reply, from a kiln that's never saved or read back.
pub fn reply_to(edit kiln: Kiln, line: Str) -> Text {
  before = copy kiln
  {
    match protocol.parse(line) {
      :query(query) => commands.answer(kiln, query, behind: 0)
      :command(command) => commands.run(edit kiln, command)
    }
  } catch refusal {
    // The server would discard a refused command's edits, but there shouldn't be any.
    expect kiln == before
    "ERR {refusal.words()}"
  }
}

// Returns the named fields of a status, in the status's own order.
pub fn pick(names: [Str], status: Str) -> Text {
  status.words().filter(field => names.has(field.cut('=').0)).join(" ")
}

// Adds up those of the named fields that the status has.
pub fn sum_of(names: [Str], status: Str) -> Int {
  fields = pick(names, status)
  fields.words().list().sum(field => field.cut('=').1?.to_int() else panic("it's a number"))
}
