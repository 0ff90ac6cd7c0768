// Ties the kiln's clock to the real one.
import ./units { Minutes }

// Kiln minutes for each real minute. At 0, only ADVANCE moves the kiln's clock.
pub type Speed = Int where 0 <= it <= 3_600

pub data Pace { speed: Speed = 0, played_until: Moment = Moment.epoch() }

// Returns the whole kiln minutes that have passed, and counts them as played.
pub fn Pace.take_due(edit self, now: Moment) -> Minutes {
  claim @speed == old @speed and (@speed > 0 or result == 0)

  // No minute is played early, twice or not at all: less than one is left over for next time.
  claim if @speed > 0 {
    length = 60_000_000 / @speed
    @played_until.micros() == min(old @played_until, now).micros() + result * length
      and 0 <= now.micros() - @played_until.micros() < length
  }

  if @speed == 0 { return 0 }

  // If the real clock is set back, the kiln goes on from there and doesn't wait for it.
  if now < @played_until { @played_until = now }

  kiln_minute = 1m / @speed
  due = (now - @played_until).micros() / kiln_minute.micros()
  @played_until += kiln_minute * due
  due
}

// Returns what take_due would, and leaves the minutes unplayed.
pub fn Pace.due(self, now: Moment) -> Minutes {
  spec elapsed = max(now.micros() - @played_until.micros(), 0)
  claim result == if @speed == 0 { 0 } else { elapsed / (60_000_000 / @speed) }

  var updated = self
  updated.take_due(now)
}

pub fn Pace.needs_update(self, now: Moment) -> Bool {
  var updated = self
  _ = updated.take_due(now)
  updated != self
}
