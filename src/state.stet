// The saved data: what the kitchen has run out of.
import server/saved_state
import server/store
import ./name { Name }

pub data Shortage { since: Moment }

pub type State {
  pub readonly shortages: store.Table<Text, Shortage> = store.Table(),
  pub readonly revision: Int = 0,  // This goes up whenever the shortages change.
}

pub State is store.Tables

pub State is saved_state.Stored {
  fn rules(_before: State, _after: State, edit _tx: saved_state.Tx) {}
}

pub const database = saved_state.Database<State>.new()

// A name that's already out keeps its first report.
pub fn State.run_out(edit self, names: [Name], shortage: Shortage) {
  for name in names {
    if @shortages.has(name) { continue }
    @shortages.insert(name, shortage)
    @revision += 1
  }
}

pub fn State.bring_back(edit self, names: [Name]) {
  for name in names {
    if not @shortages.has(name) { continue }
    @shortages.remove(name)
    @revision += 1
  }
}
