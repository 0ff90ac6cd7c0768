// Moves the kiln on as real time passes, whether or not anyone is connected.
import tasks
import server/rules
import ./pace { Pace, Speed }
import ./state { database }

// The time for which the server was down is played as a power cut, at the speed that it had then.
pub fn resume(speed: Speed) {
  database.change(rules.no_caller(), (state, tx) => {
    had_power = state.kiln.has_power()
    state.kiln.cut_power()
    state.kiln.advance(state.pace.take_due(tx.now))
    if had_power { _ = state.kiln.restore_power() }
    state.pace = Pace { speed, played_until: tx.now }
  })
}

// The pace is saved with the kiln, so after a failed save no minute is lost or played twice.
pub fn keep_time() {
  while tasks.sleep(1s) is :woke {
    if not database.state().pace.needs_update(Clock.now()) { continue }
    database.change(rules.no_caller(), (state, tx) => {
      state.kiln.advance(state.pace.take_due(tx.now))
    }) catch e {
      Log.line("can't save the kiln's progress: {e}")
    }
  }
}
