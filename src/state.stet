// What's saved on disk.
import server/saved_state
import server/store
import ./kiln { Kiln }

pub type State { pub kiln: Kiln = Kiln() }

pub State is store.Tables

pub const database = saved_state.Database<State>.new()

pub State is saved_state.Stored {
  fn rules(_before: State, _after: State, edit _tx: saved_state.Tx) {}
}
