// Tracks what one client has been sent. Updates come from comparing that with the saved state, so a
// slow client skips ahead, and nothing queues up for it.
import format
import ./excerpt { Excerpt }
import ./fingerprints { Amendment }
import ./protocol {
  DraftUpdate, NeedsRework, PreviewUpdate, ProposalList, Ready, RedlineUpdate, Select, Update,
}
import ./proposals { ProposalId, Rework }
import ./refusal { Refusal }
import ./state { State }
import ./tokens { ClauseId }

// All that a preview depends on, besides the draft. It's only made again when one of them changes.
type Ingredients = versions(List<(ProposalId, Int)>) | refused(Refusal)

// How a selection is shown. A part is kept by its clause's id, since numbers change.
type Form = whole | within(ClauseId) | redline

pub type Screen {
  selection: List<ProposalId> = [],
  form: Form = :whole,
  // The rest are as of the last update.
  saves: Int? = none,
  revision: Int? = none,
  ingredients: Ingredients? = none,
}

pub fn Screen.new() -> Screen { Screen {} }

// If the selection is refused, the earlier one stays. An empty one turns the preview off.
pub fn Screen.select(edit self, state: State, request: Select) {
  claim if fails { identical(self, old self) }

  // **The chosen clause.** It's the one that has that number in the draft.
  claim if succeeds and not request.proposals.is_empty() and request.within is some(number) {
    @form is :within(id) and any it in state.draft().clauses { it.id == id and it.number == number }
  }

  _ = state.proposals.plan(request.proposals)
  @form = form_of(state, request)
  @selection = request.proposals
  @ingredients = none
}

fn form_of(state: State, request: Select) -> Form {
  if request.proposals.is_empty() { return :whole }  // Nothing is shown, so any number will do.
  if request.redline { return :redline }
  number = request.within else return :whole
  draft = state.draft()
  clause = draft.clauses.first_where(it => it.number == number)
    else fail Refusal(:unknown_clause, "there's no clause {number}")

  :within(clause.id)
}

pub fn Screen.is_behind(self, state: State) -> Bool {
  @saves != state.saves or @ingredients is none
}

// Returns the lines that bring the client up to date, after the Screen that it will then have.
pub fn Screen.catch_up(self, state: State) -> (Screen, Text) {
  claim result.0.form == @form and result.0.selection == @selection

  ingredients = ingredients_of(state, @selection)
  is_new_draft = @revision != state.revision
  var lines = ""
  if is_new_draft { lines.add(draft_update(state).line()) }
  if @saves != state.saves { lines.add(proposal_list(state).line()) }
  if not @selection.is_empty() and (is_new_draft or @ingredients != ingredients) {
    lines.add(selection_update(state, @selection, @form).line())
  }

  (Screen { ..self, saves: state.saves, revision: state.revision, ingredients }, lines)
}

fn draft_update(state: State) -> Update {
  draft = state.draft()
  :draft(DraftUpdate {
    revision: state.revision,
    fingerprint: fingerprints.of_draft(draft.value),
    clauses: draft.clauses,
  })
}

fn proposal_list(state: State) -> Update {
  (draft, collisions) = (state.draft(), state.proposals.collisions())
  var list = ProposalList {}
  for (id, proposal) in state.proposals.open() {
    (author, title) = (proposal.author, proposal.title)
    if proposal.status is :needs_rework(Rework { reason, because_of }) {
      list.need_rework.push(NeedsRework { proposal: id, author, title, reason, because_of })
    } else {
      clauses = proposal.clauses.filter_map(clause => draft.number_of(clause))
      list.ready.push(Ready {
        proposal: id,
        author,
        title,
        version: proposal.version,
        builds_on: proposal.builds_on,
        clauses,
        collides_with: collisions[id],
      })
    }
  }

  :proposals(list)
}

fn ingredients_of(state: State, selection: [ProposalId]) -> Ingredients {
  versions = state.proposals.plan(selection)
      .map(id => (id, state.proposals.get(id).version)) catch refusal {
    return :refused(refusal)
  }

  :versions(versions)
}

fn selection_update(state: State, selection: [ProposalId], form: Form) -> Update {
  // **Parts.** A screen is sent the part of the selection's current preview.
  claim if form is :within(clause)
      and state.amendment(selection) returns current
      and Excerpt(current, clause) returns it {
    result is :preview(sent)
      and sent.fingerprint == it.fingerprint
      and sent.within == it.within
      and sent.clauses == it.clauses
  }

  // **Redlines.** A selection that has a preview has one, which compares the draft with that.
  claim if form is :redline and state.preview(selection) returns preview {
    result is :redline(sent)
      and if state.draft().shows_its_tokens() {
        sent.lists.value.is_faithful(state.draft().value, preview.value)
      }
  }

  amendment = state.amendment(selection) catch refusal { return :no_preview(refusal) }
  proposals = amendment.proposals
  match form {
    :whole => :preview(PreviewUpdate {
      proposals,
      fingerprint: fingerprints.of_amendment(amendment),
      clauses: amendment.preview.clauses,
    })
    :within(clause) => {
      Excerpt { fingerprint, within, clauses } = Excerpt(amendment, clause)
      :preview(PreviewUpdate { proposals, fingerprint, within, clauses })
    }
    :redline => :redline(RedlineUpdate {
      proposals,
      fingerprint: fingerprints.of_amendment(amendment),
      against: fingerprints.of_draft(amendment.draft.value),
      lists: format.Flat { value: state.redline(amendment) },
    })
  }
}
