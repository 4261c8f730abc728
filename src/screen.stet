// Tracks what one client has been sent. Updates come from comparing that with the saved state, so a
// slow client skips ahead, and nothing queues up for it.
import ./protocol { DraftUpdate, Update }
import ./state { State }

pub type Screen { revision: Int? = none }

pub fn Screen.new() -> Screen { Screen {} }

pub fn Screen.is_behind(self, state: State) -> Bool { @revision != state.revision }

// Returns the lines that bring the client up to date.
pub fn Screen.catch_up(edit self, state: State) -> Text {
  if not @is_behind(state) { return "" }
  @revision = state.revision
  draft_update(state).line()
}

fn draft_update(state: State) -> Update {
  draft = state.draft()
  :draft(DraftUpdate {
    revision: state.revision,
    fingerprint: draft.fingerprint,
    clauses: draft.clauses,
  })
}
