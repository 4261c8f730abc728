// The saved data.
import server/saved_state
import server/store
import ./draft { Draft }

pub type State {
  pub readonly revision: Int = 0,  // how many times the draft has changed
  // Only the current revision is kept. It's in a table so that other changes don't write it again.
  drafts: store.Table<Int, Frozen<Draft>> = store.Table(),
}

pub State is store.Tables

pub const database = saved_state.Database<State>.new()

pub State is saved_state.Stored {
  fn rules(_before: State, _after: State, edit _tx: saved_state.Tx) {}
}

pub fn State.draft(self) -> Frozen<Draft> {
  if @revision == 0 { return Frozen.of(Draft.empty()) }
  @drafts.get(@revision) else panic("the current revision is kept")
}
