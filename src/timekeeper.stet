// Moves the kiln on as real time passes, whether or not anyone is connected.
import tasks
import server/rules
import ./kiln { Kiln }
import ./pace { Pace, Speed }
import ./real_clock
import ./state { database }
import ./units { Minutes }

// This is kept in memory, since it's needed just when nothing can be saved.
pub shared port FailedSaves = LastFailure { note, stuck_pace }

// The pace that was on disk when the minutes that were due last failed to save. Saving them moves
// the pace on, so nothing has to clear this.
pub data LastFailure { stuck_at: Pace? = none }

pub fn LastFailure.note(edit self, saved: Pace) { @stuck_at = saved }

pub fn LastFailure.stuck_pace(self) -> Pace? { @stuck_at }

// The number that a status gives as `behind`, if it describes the kiln that was saved at this pace.
pub fn minutes_behind(saved: Pace) -> Minutes {
  saved.minutes_behind(real_clock.read(), stuck_at: FailedSaves.stuck_pace())
}

// The time for which the server was down is played as a power cut, at the speed that it had then.
pub fn resume(speed: Speed) {
  now = real_clock.read()
  database.change(rules.no_caller(), (state, _) => {
    play_downtime(edit state.kiln, state.pace.restart(now))

    // Part of a minute is carried over, or frequent restarts would stop the kiln's clock.
    if speed != state.pace.speed { state.pace = Pace { speed, played_until: now.steady } }
  })
}

fn play_downtime(edit kiln: Kiln, minutes: Minutes) {
  // Each minute passes without power, and a cut that a caller began isn't ended.
  spec unpowered = (old kiln).model().after(minutes, has_power: false)
  claim kiln.minute == old kiln.minute + minutes and kiln.has_power() == (old kiln).has_power()

  // A restart that takes no kiln time changes nothing.
  claim if minutes == 0 { identical(kiln, old kiln) }

  // If the power is back after a longer one, the heating goes on exactly when it can still mature.
  spec is_decided = minutes > 0 and (old kiln).has_power() and unpowered.is_heating()
  claim kiln.model()
    == if is_decided and not unpowered.will_mature() {
      unpowered.ended_as(:abandoned)
    } else {
      unpowered
    }

  if minutes == 0 { return }
  had_power = kiln.has_power()
  kiln.cut_power()
  kiln.advance(minutes)
  if had_power { _ = kiln.restore_power() }
}

// Plays the minutes that are due. The pace is saved with the kiln, so after a failed save no minute
// is lost or played twice.
pub fn catch_up() {
  // Whoever asked for the save, its failure is noted.
  claim fails == (FailedSaves.note called)

  // A change's own time won't do, since it stands still through a small step back.
  now = real_clock.read()
  if not database.state().pace.needs_update(now) { return }
  database.change(rules.no_caller(), (state, _) => {
    state.kiln.advance(state.pace.take_due(now))
  }) catch e {
    FailedSaves.note(database.state().pace)
    fail e
  }
}

// Runs until the server shuts down, and then returns the minutes that it couldn't save.
pub fn keep_time() -> Minutes {
  // The clock is read even while a save hangs, or a step forward could hide a step back.
  tasks.all(
    () => {
      while tasks.sleep(1s) is :woke { _ = tick() }
    },
    () => {
      while tasks.sleep(1s) is :woke { _ = real_clock.read() }
    },
  )

  if as_cleanup(() => tick()) { 0 } else { database.state().pace.due(real_clock.read()) }
}

// Returns whether it caught up.
fn tick() -> Bool {
  catch_up() catch e {
    Log.line("can't save the kiln's progress: {e}")
    return false
  }

  true
}
