// What's saved on disk.
import server/saved_state
import server/store
import ./kiln { Kiln }
import ./pace { Pace }

pub type State { pub kiln: Kiln = Kiln(), pub pace: Pace = Pace {} }

pub State is store.Tables

pub const database = saved_state.Database<State>.new()

pub State is saved_state.Stored {
  // Kiln's methods are proved to keep these rules, but a change could also replace the whole Kiln,
  // or call them in any order. So the rules are proved of every change, including any added later.
  fn rules(before: State, after: State, edit tx: saved_state.Tx) {
    kept_firing =
      tx.keeps_rule("a firing is kept until it's unloaded", keeps_firing(before.kiln, after.kiln))
    proved require kept_firing

    kept_pieces =
      tx.keeps_rule("a piece is kept until it's unloaded", keeps_pieces(before.kiln, after.kiln))
    proved require kept_pieces

    kept_risk =
      tx.keeps_rule("a risk is kept until it's unloaded", keeps_risk(before.kiln, after.kiln))
    proved require kept_risk

    kept_time =
      tx.keeps_rule("only time changes a temperature", keeps_time(before.kiln, after.kiln))
    proved require kept_time

    // This would play every minute a second time, so it's proved but not run. A restart plays its
    // minutes without power, whether or not the kiln had any.
    if not tx.skips_proof {
      proved require is_played(before.kiln, after.kiln, before.kiln.has_power())
        or is_played(before.kiln, after.kiln, has_power: false)
    }
  }
}

fn keeps_firing(before: Kiln, after: Kiln) -> Bool {
  earlier = before.firing else return true
  later = after.firing else return not before.is_latched()
  later.follows(earlier)
}

// Pieces are added only before a firing, and come out only all together, through an unlatched lid.
// In between, only a correction changes one.
fn keeps_pieces(before: Kiln, after: Kiln) -> Bool {
  if after.pieces.is_empty() and after.firing is none { return not before.is_latched() }
  if after.pieces != before.pieces and is_correction(before, after) { return true }
  if before.firing is not none {
    return after.firing is not none and after.pieces == before.pieces
  }

  after.pieces.size >= before.pieces.size and after.pieces[..before.pieces.size] == before.pieces
}

// At most one piece differs, and the clock and the firing are as they were.
fn is_correction(before: Kiln, after: Kiln) -> Bool {
  if after.minute != before.minute or after.firing != before.firing { return false }
  after.pieces.size == before.pieces.size and every index in 0..before.pieces.size {
    after.pieces[index] == before.pieces[index]
      or after.pieces[index + 1..] == before.pieces[index + 1..]
  }
}

fn keeps_risk(before: Kiln, after: Kiln) -> Bool {
  after.firing is none or every zone in 0..3 { after.at_risk[zone] or not before.at_risk[zone] }
}

fn keeps_time(before: Kiln, after: Kiln) -> Bool {
  after.minute > before.minute
    or (after.minute == before.minute and after.chamber.temperatures == before.chamber.temperatures)
}

// The temperatures and the firing are just what the minutes on the clock have made of them, except
// that a firing may have been started, ended or unloaded.
spec fn is_played(before: Kiln, after: Kiln, has_power: Bool) -> Bool {
  played = before.model().after(after.minute - before.minute, has_power)
  if after.chamber.temperatures != played.chamber.temperatures { return false }
  firing = after.firing else return true
  if before.firing is none { return firing.is_unstarted() and after.model().will_mature() }

  progress = after.model().progress
  if progress == played.progress {
    is_resumed = not has_power and after.has_power() and firing.is_heating()
    not is_resumed or after.model().will_mature()
  } else {
    played.is_firing()
      and (progress == played.stopped().progress
        or (progress == played.ended_as(:abandoned).progress
          and played.is_heating()
          and not has_power
          and not played.will_mature()))
  }
}
