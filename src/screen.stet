// Tracks what one client has been sent. Updates come from comparing that with the saved state, so a
// slow client skips ahead, and nothing queues up for it.
import format
import ./protocol { DraftUpdate, NeedsRework, Preview, ProposalList, Ready, RedlineUpdate, Update }
import ./proposals { ProposalId, Rework }
import ./refusal { Refusal }
import ./state { State }

// All that a preview depends on, besides the draft. It's only made again when one of them changes.
type Ingredients = versions(List<(ProposalId, Int)>) | refused(Refusal)

pub type Screen {
  selection: List<ProposalId> = [],
  wants_redline: Bool = false,  // in place of the preview
  // The rest are as of the last update.
  saves: Int? = none,
  revision: Int? = none,
  ingredients: Ingredients? = none,
}

pub fn Screen.new() -> Screen { Screen {} }

// If the selection is refused, the earlier one stays. An empty one turns the preview off.
pub fn Screen.select(edit self, state: State, selection: [ProposalId], wants_redline: Bool) {
  _ = state.proposals.plan(selection)
  @selection = selection
  @wants_redline = wants_redline
  @ingredients = none
}

pub fn Screen.is_behind(self, state: State) -> Bool {
  @saves != state.saves or @ingredients is none
}

// Returns the lines that bring the client up to date, after the Screen that it will then have.
pub fn Screen.catch_up(self, state: State) -> (Screen, Text) {
  ingredients = ingredients_of(state, @selection)
  is_new_draft = @revision != state.revision
  var lines = ""
  if is_new_draft { lines.add(draft_update(state).line()) }
  if @saves != state.saves { lines.add(proposal_list(state).line()) }
  if not @selection.is_empty() and (is_new_draft or @ingredients != ingredients) {
    if @wants_redline {
      lines.add(redline_update(state, @selection).line())
    } else {
      lines.add(preview_update(state, @selection).line())
    }
  }

  (Screen { ..self, saves: state.saves, revision: state.revision, ingredients }, lines)
}

fn draft_update(state: State) -> Update {
  draft = state.draft()
  :draft(DraftUpdate {
    revision: state.revision,
    fingerprint: draft.fingerprint,
    clauses: draft.clauses,
  })
}

fn proposal_list(state: State) -> Update {
  (draft, collisions) = (state.draft(), state.proposals.collisions())
  var list = ProposalList {}
  for (id, proposal) in state.proposals.open() {
    (author, title) = (proposal.author, proposal.title)
    if proposal.status is :needs_rework(Rework { reason, because_of }) {
      list.need_rework.push(NeedsRework { proposal: id, author, title, reason, because_of })
    } else {
      clauses = proposal.clauses.filter_map(clause => draft.number_of(clause))
      list.ready.push(Ready {
        proposal: id,
        author,
        title,
        version: proposal.version,
        builds_on: proposal.builds_on,
        clauses,
        collides_with: collisions[id],
      })
    }
  }

  :proposals(list)
}

fn ingredients_of(state: State, selection: [ProposalId]) -> Ingredients {
  versions = state.proposals.plan(selection)
      .map(id => (id, state.proposals.get(id).version)) catch refusal {
    return :refused(refusal)
  }

  :versions(versions)
}

fn preview_update(state: State, selection: [ProposalId]) -> Update {
  (plan, draft) = (state.proposals.plan(selection), state.preview(selection)) catch refusal {
    return :no_preview(refusal)
  }

  :preview(Preview { proposals: plan, fingerprint: draft.fingerprint, clauses: draft.clauses })
}

fn redline_update(state: State, selection: [ProposalId]) -> Update {
  (plan, (preview, redline)) = (state.proposals.plan(selection), state.redline(selection)) catch e {
    return :no_preview(e)
  }

  :redline(RedlineUpdate {
    proposals: plan,
    fingerprint: preview.fingerprint,
    against: state.draft().fingerprint,
    lists: format.Flat { value: redline },
  })
}
