// Reads the real clock, and makes up for the times that it's set back while the server runs.

// The two clocks can't be read at the same instant, so a smaller difference isn't taken for a step.
const min_step = 100ms

// `steady` is what the real clock would say if it hadn't been set back since the server started,
// and `set_back` is how much less it does say.
pub data Reading { steady: Moment, set_back: Duration = 0s }

pub shared port RealClock = ClockWatch { note }

// The last reading, and what the monotonic clock said at the time.
pub data ClockWatch { last: (Reading, MonotonicTime)? = none }

pub fn read() -> Reading { RealClock.note(Clock.now(), Clock.monotonic()) }

// The monotonic clock shows a step back, but can't keep the time, since it stops while the machine
// sleeps.
pub fn ClockWatch.note(edit self, now: Moment, running: MonotonicTime) -> Reading {
  var set_back = 0s
  if @last is some((earlier, running_then)) {
    set_back = earlier.set_back
    step = (running - running_then) - (now + set_back - earlier.steady)
    if step >= min_step { set_back += step }
  }

  reading = Reading { steady: now + set_back, set_back }
  @last = (reading, running)
  reading
}
