// What's saved on disk.
import server/saved_state
import server/store
import ./kiln { Kiln }
import ./pace { Pace }

pub type State { pub kiln: Kiln = Kiln(), pub pace: Pace = Pace {} }

pub State is store.Tables

pub const database = saved_state.Database<State>.new()

pub State is saved_state.Stored {
  fn rules(before: State, after: State, edit tx: saved_state.Tx) {
    tx.guard_rule("a firing is kept until it's unloaded", keeps_firing(before.kiln, after.kiln))
  }
}

// Kiln's methods are proved to keep this rule, but a change could also replace the whole Kiln.
fn keeps_firing(before: Kiln, after: Kiln) -> Bool {
  earlier = before.firing else return true
  later = after.firing else return not before.is_latched()
  later.follows(earlier)
}
