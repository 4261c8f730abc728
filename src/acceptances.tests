// Tries every update that a meeting has ever shown on every request that takes a fingerprint. The
// draft has two clauses that each read "A" or "B", so different histories often give the same text.
import json
import random
import ./draft { Clause }
import ./helpers { chair, clause, insert, meeting, rewrite, submission_of }
import ./proposals { ProposalId, Submission }
import ./protocol { Select, Update }
import ./refusal { Refusal }
import ./screen { Screen }
import ./state { State }

const proposal_count = 3

// What an update told its reader, with the fingerprint that came with it.
data Sight {
  fingerprint: Text,
  proposals: List<ProposalId>,
  draft: List<Clause>,
  text: List<Clause>,
}

test "an update's fingerprint vouches for just what the update showed" (seed: u64) {
  var rng = random.new(seed), sights = Set<Sight>()
  var state = meeting(insert("0", [clause("A"), clause("A")]))
  for _ in 0..proposal_count { _ = state.propose(chair, make_up(state, none, edit rng)) }
  for _ in 0..8 {
    sights.extend(look_around(state))
    take_step(edit state, edit rng)
    for sight in sights {
      for id in with_status(state, "ready") { check_acceptance(state, id, sight) }
      check_changes(state, rng.choice(with_status(state, "ready")), sight)
    }
  }
}

fn check_acceptance(state: State, id: ProposalId, sight: Sight) {
  var after = copy state
  after.accept(chair, id, look(state, Select { proposals: [id] })[0].fingerprint)
  accepted = with_status(after, "accepted").filter(it => with_status(state, "ready").has(it))
  is_as_shown = accepted == sight.proposals
    and state.draft().clauses == sight.draft
    and after.draft().clauses == sight.text

  var trial = copy state
  if is_as_shown {
    expect trial.accept(chair, id, sight.fingerprint) succeeds
  } else {
    expect trial.accept(chair, id, sight.fingerprint) fails Refusal { code: :outdated, .. }
  }
}

// The other requests only ask which text their changes were written against.
fn check_changes(state: State, base: ProposalId?, sight: Sight) {
  seen = sight.fingerprint
  submission = Submission { title: "T", builds_on: base, seen, changes: [rewrite("1", "C")] }
  var trial = copy state
  if state.preview(submission.bases()).clauses == sight.text {
    expect trial.revise(chair, trial.propose(chair, submission), submission) succeeds
  } else {
    expect trial.propose(chair, submission) fails Refusal { code: :outdated, .. }
  }

  if state.draft().clauses == sight.text {
    expect trial.edit_draft(chair, seen, submission.changes) succeeds
  } else {
    expect trial.edit_draft(chair, seen, submission.changes) fails Refusal { code: :outdated, .. }
  }
}

fn with_status(state: State, status: Str) -> List<ProposalId> {
  List
    .filled_by(proposal_count, i => i + 1)
    .filter(id => state.proposals.get(id).status.word() == status)
}

// ## What screens are shown

fn look_around(state: State) -> List<Sight> {
  draft = state.draft()
  var sights: List<Sight> = [
    Sight { fingerprint: draft.hash, proposals: [], draft: draft.clauses, text: draft.clauses },
  ]
  selections: List<List<ProposalId>> = [[1], [2], [3], [1, 2], [3, 1], [3, 2], [2, 3, 1]]
  for proposals in selections {
    sights += look(state, Select { proposals })
    sights += look(state, Select { proposals, redline: true })
    for within in ["1", "2"] { sights += look(state, Select { proposals, within }) }
  }

  sights
}

// There's nothing to vouch for if the selection is refused, or if a part leaves changes out.
fn look(state: State, request: Select) -> List<Sight> {
  var screen = Screen()
  screen.select(state, request) catch _ { return [] }
  lines = screen.catch_up(state).1
  (fingerprint, proposals) = match json.decode<Update>(lines.lines()[2]) {
    :preview(it) => (it.fingerprint, it.proposals)
    :redline(it) => (it.fingerprint, it.proposals)
    else => panic("a selection that's taken is shown")
  }

  if fingerprint.starts_with("partial-") { return [] }
  text = state.preview(request.proposals).clauses
  [Sight { fingerprint, proposals: proposals.sorted(), draft: state.draft().clauses, text }]
}

// ## Steps

fn take_step(edit state: State, edit rng: random.Rng) {
  ready = with_status(state, "ready")
  match rng.below(8) {
    0 | 1 => {
      submission = make_up(state, none, edit rng)
      state.edit_draft(chair, submission.seen, submission.changes)
    }
    2 => {
      id = rng.choice(ready) else return
      state.accept(chair, id, look(state, Select { proposals: [id] })[0].fingerprint)
    }
    else => {
      id = rng.choice(ready + with_status(state, "needs_rework")) else return
      bases = ready.filter(it => not state.proposals.plan([it]).has(id))
      base: ProposalId? = if rng.below(2) == 0 { rng.choice(bases) } else { none }
      state.revise(chair, id, make_up(state, base, edit rng))
    }
  }
}

fn make_up(state: State, base: ProposalId?, edit rng: random.Rng) -> Submission {
  numbers = ["1", "2", "1 2"][rng.below(3)]
  changes = numbers.split(' ').map(number => rewrite(number, ["A", "B"][rng.below(2)]))
  submission_of(state, changes, builds_on: base)
}
