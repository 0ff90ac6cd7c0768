// Handles one connection. A command gets its reply only once its effect is on disk, and a
// query sees only what is on disk.
import error
import net
import server/listener
import server/rules
import ./commands
import ./protocol
import ./refusal { Refusal }
import ./state { database }
import ./timekeeper

const max_line_size = 1_024

// A monitor may poll only every few minutes.
pub const options: listener.Options = listener.Options {
  idle_timeout: 15m,
  request_read_timeout: 30s,
  shutdown_timeout: 4s,
}

// A reply is normally held while more requests are waiting, so that a batch is answered together.
type Delivery =
  | batched
  | at_once     // It would go out of date if it were held.
  | then_close  // The client may be speaking another protocol, so its later lines mustn't be run.

data Reply { text: Text, delivery: Delivery }

pub fn handle_connection(edit connection: listener.Connection) {
  loop {
    connection.mark_idle()
    reply = reply_to(connection.read_line(max_line_size))
    connection.send("{reply.text}\n")
    match reply.delivery {
      :batched => {}
      :at_once => connection.flush()
      :then_close => return
    }
  }
}

fn reply_to(line: [u8]) -> Reply {
  request = protocol.parse(line) catch refusal {
    delivery: Delivery = if refusal is :unknown_command { :then_close } else { :batched }
    return Reply { text: refused(refusal), delivery }
  }

  text = respond(request) catch e {
    match e {
      Refusal(refusal) => refused(refusal)
      error.Error(failure) => report_failed_save(failure)
    }
  }

  Reply { text, delivery: if request is :query(:status) { :at_once } else { :batched } }
}

fn refused(refusal: Refusal) -> Text { "ERR {refusal.words()}" }

// Logs the cause, and returns what the caller is told.
fn report_failed_save(failure: error.Error) -> Text {
  Log.line("can't save a command: {failure}")
  if failure.had_no_effect() { "ERR not_saved" } else { "ERR maybe_saved" }
}

fn respond(request: protocol.Request) -> Text {
  match request {
    :query(query) => {
      saved = database.state()
      commands.answer(saved.kiln, query, timekeeper.minutes_behind(saved.pace))
    }
    :command(command) => {
      // The minutes that have already passed belong to the kiln as it was before the command.
      timekeeper.catch_up()
      database.change(rules.no_caller(), (state, _) => commands.run(edit state.kiln, command))
    }
  }
}

pub fn send_goodbye(socket: net.Conn, reason: listener.EndReason) {
  match reason {
    :full => _ = Net.write(socket, "ERR too_many_connections\n")
    :too_long => _ = Net.write(socket, "ERR line_too_long\n")
    :draining | :idle | :stopped(_) | :closed | :aborted => {}
  }
}
