// Handles one connection. A command gets its reply only once its effect is on disk, and a
// query sees only what is on disk.
import error
import net
import server/listener
import server/rules
import ./commands
import ./protocol
import ./refusal { Refusal }
import ./state { database }
import ./timekeeper

const max_line_size = 1_024

// A monitor may poll only every few minutes.
pub const options: listener.Options = listener.Options {
  idle_timeout: 15m,
  request_read_timeout: 30s,
  shutdown_timeout: 4s,
}

pub fn handle_connection(edit connection: listener.Connection) {
  loop {
    connection.mark_idle()
    line = connection.read_line(max_line_size)
    var is_status = false
    reply = {
      request = protocol.parse(line)
      is_status = request is :query(:status)
      respond(request)
    } catch e {
      match e {
        // The client may be speaking another protocol, so its later lines mustn't be run.
        Refusal(:unknown_command) => return connection.send("ERR unknown_command\n")
        Refusal(refusal) => "ERR {refusal.words()}"
        error.Error(failure) => {
          Log.line("can't save a command: {failure}")
          if failure.had_no_effect() { "ERR not_saved" } else { "ERR maybe_saved" }
        }
      }
    }

    connection.send("{reply}\n")

    // Replies are held while more requests are waiting, but a status would go out of date.
    if is_status { connection.flush() }
  }
}

fn respond(request: protocol.Request) -> Text {
  match request {
    :query(query) => {
      saved = database.state()
      commands.answer(saved.kiln, query, timekeeper.minutes_behind(saved.pace))
    }
    :command(command) => {
      // The minutes that have already passed belong to the kiln as it was before the command.
      timekeeper.catch_up()
      database.change(rules.no_caller(), (state, _) => commands.run(edit state.kiln, command))
    }
  }
}

pub fn send_goodbye(socket: net.Conn, reason: listener.EndReason) {
  match reason {
    :full => _ = Net.write(socket, "ERR too_many_connections\n")
    :too_long => _ = Net.write(socket, "ERR line_too_long\n")
    :draining | :idle | :stopped(_) | :closed | :aborted => {}
  }
}
