// Ties the kiln's clock to the real one.
import server/store
import ./real_clock { Reading }
import ./units { Minutes }

const overdue_after = 5s

// Kiln minutes for each real minute. At 0, only ADVANCE moves the kiln's clock.
pub type Speed = Int where 0 <= it <= 3_600

pub data Pace {
  speed: Speed = 0,
  played_until: Moment = Moment.epoch(),  // This is a Reading's steady time.

  // How far that steady time runs ahead of the real clock, which has been set back by this much.
  // It's saved for the next start, which has only the real clock to measure its downtime by.
  steady_lead: Duration = 0s,
}

pub Pace is store.Row { steady_lead as "set_back" }

// Returns the whole kiln minutes for which the server was down, and counts them as played. A new
// server's steady time starts from the real clock, so the old one's lead is dropped.
pub fn Pace.restart(edit self, now: Reading) -> Minutes {
  claim @speed == old @speed and (@speed > 0 or result == 0)
  claim if now.set_back == 0s { @steady_lead == 0s }

  // Downtime runs from the real clock's time at the last minute that was played. If the clock has
  // been set back to before that, the kiln goes on from now and doesn't wait for it.
  spec down_since = min(old (@played_until - @steady_lead), now.steady)
  claim if @speed > 0 {
    length = 60_000_000 / @speed
    @played_until.micros() == down_since.micros() + result * length
      and 0 <= now.steady.micros() - @played_until.micros() < length
  }

  @played_until = min(@played_until - @steady_lead, now.steady)
  @steady_lead = 0s
  @take_due(now)
}

// Returns the whole kiln minutes that have passed, and counts them as played.
pub fn Pace.take_due(edit self, now: Reading) -> Minutes {
  claim @speed == old @speed and (@speed > 0 or result == 0)

  // No minute is played early, twice or not at all: less than one is left over for next time.
  claim if @speed > 0 {
    length = 60_000_000 / @speed
    @played_until.micros() == (old @played_until).micros() + result * length
      and now.steady.micros() - @played_until.micros() < length
      and (result == 0 or @played_until <= now.steady)
  }

  if @speed == 0 { return 0 }

  @steady_lead = max(@steady_lead, now.set_back)
  kiln_minute = 1m / @speed
  due = max(now.steady - @played_until, 0s).micros() / kiln_minute.micros()
  @played_until += kiln_minute * due
  due
}

// Returns what take_due would, and leaves the minutes unplayed.
pub fn Pace.due(self, now: Reading) -> Minutes {
  spec elapsed = max(now.steady.micros() - @played_until.micros(), 0)
  claim result == if @speed == 0 { 0 } else { elapsed / (60_000_000 / @speed) }

  var updated = self
  updated.take_due(now)
}

pub fn Pace.needs_update(self, now: Reading) -> Bool {
  var updated = self
  _ = updated.take_due(now)
  updated != self
}

// How far a kiln that was saved at this pace is behind the real clock, or 0 if it's only waiting
// for the next save. `stuck_at` is the pace that was on disk when minutes last failed to save.
pub fn Pace.minutes_behind(self, now: Reading, stuck_at: Pace?) -> Minutes {
  // It warns just when a save has failed, or the first minute that's missing is five seconds late.
  spec waited = now.steady.micros() - @played_until.micros()
  spec is_overdue = @speed > 0 and waited >= 60_000_000 / @speed + 5_000_000
  claim result == if is_overdue or stuck_at == self { @due(now) } else { 0 }

  // A pause or a hung save makes a minute late, though nothing has failed.
  is_late = @due(Reading { ..now, steady: now.steady - overdue_after }) > 0
  if is_late or stuck_at == self { @due(now) } else { 0 }
}
