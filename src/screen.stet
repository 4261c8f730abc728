// Tracks what one client has been sent. Updates come from comparing that with the saved state, so a
// slow client skips ahead, and nothing queues up for it.
import ./protocol { DraftUpdate, NeedsRework, ProposalList, Ready, Update }
import ./state { State }

pub type Screen { saves: Int? = none, revision: Int? = none }

pub fn Screen.new() -> Screen { Screen {} }

pub fn Screen.is_behind(self, state: State) -> Bool { @saves != state.saves }

// Returns the lines that bring the client up to date.
pub fn Screen.catch_up(edit self, state: State) -> Text {
  if not @is_behind(state) { return "" }
  var lines = ""
  if @revision != state.revision { lines.add(draft_update(state).line()) }
  lines.add(proposal_list(state).line())
  @saves = state.saves
  @revision = state.revision
  lines
}

fn draft_update(state: State) -> Update {
  draft = state.draft()
  :draft(DraftUpdate {
    revision: state.revision,
    fingerprint: draft.fingerprint,
    clauses: draft.clauses,
  })
}

fn proposal_list(state: State) -> Update {
  (draft, collisions) = (state.draft(), state.proposals.collisions())
  var list = ProposalList {}
  for (id, proposal) in state.proposals.open() {
    (author, title) = (proposal.author, proposal.title)
    if proposal.status is :needs_rework(reason) {
      list.need_rework.push(NeedsRework { proposal: id, author, title, reason })
    } else {
      clauses = proposal.clauses.filter_map(clause => draft.number_of(clause))
      list.ready.push(Ready { proposal: id, author, title, clauses, collides_with: collisions[id] })
    }
  }

  :proposals(list)
}
