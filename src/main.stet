// kiln --listen HOST:PORT [--data DIR] [--speed N]
//
// Plays a pottery kiln and its controller over TCP. README.md lists the commands.
import cli
import net
import system
import tasks
import server/listener
import server/saved_state
import ./pace { Speed }
import ./real_clock { ClockWatch, RealClock }
import ./state { database }
import ./talk
import ./timekeeper { FailedSaves, LastFailure }

data Options is cli.Cli {
  listen: net.Address,  // where clients connect
  data: cli.File?,      // the folder where the kiln is saved (data by default)
  speed: Speed = 1,     // kiln minutes for each real minute, or 0 to move only by ADVANCE
}

// The power is back only once the server has its port, so a start that fails leaves the kiln alone.
// No caller is let in until this returns.
fn begin(options: Options, port: Int) {
  timekeeper.resume(options.speed) catch e {
    Log.line("can't save the kiln's restart: {e}")
    tasks.quit(1)
  }

  Console.line("listening on {options.listen.line_with_port(port)}")
}

// Runs beside the listener, and fails the shutdown if that leaves minutes unsaved.
fn run_timekeeper() {
  unsaved = timekeeper.keep_time()
  if unsaved > 0 {
    Log.line("the kiln minutes that weren't saved ({unsaved}) will count as a power cut")
    tasks.quit(1)
  }
}

fn serve(options: Options) {
  has_listened = listener.serve(
    options.listen.host,
    options.listen.port,
    talk.options,
    port => begin(options, port),
    connection => talk.handle_connection(edit connection),
    talk.send_goodbye,
    background: run_timekeeper,
  )
  if not has_listened { tasks.quit(1) }
}

fn main() {
  system.private_file_modes()
  options = cli.read<Options>("kiln")
  folder: Path = options.data?.path() else "data"
  with saved_state.Store = database.open_in(folder),
      FailedSaves = LastFailure {},
      RealClock = ClockWatch {} {
    database.upkeep().run(() => serve(options))
  }
}
