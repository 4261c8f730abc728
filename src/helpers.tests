// Short ways for tests to write changes, hold a meeting on a State, and read what it shows.
import ./changes { Change, Insert, Move, NewClause, Remove, Reword }
import ./draft { Clause, Draft }
import ./fingerprints
import ./model { Line }
import ./proposals { ProposalId, Submission }
import ./redline { Redline }
import ./state { Member, State }

// ## Changes

pub fn clause(text: Str, clauses: [NewClause] = []) -> NewClause { NewClause { text, clauses } }

pub fn insert(after: Str, clauses: [NewClause]) -> Change { :insert(Insert { after, clauses }) }

pub fn remove(number: Str) -> Change { :remove(Remove { clause: number }) }

pub fn move(number: Str, after: Str) -> Change { :move(Move { clause: number, after }) }

pub fn reword(number: Str, strike: Str, text: Str) -> Change {
  :reword(Reword { clause: number, strike, text })
}

pub fn rewrite(number: Str, text: Str) -> Change { :reword(Reword { clause: number, text }) }

pub fn reword_plainly(number: Str, strike: Str, text: Str) -> Change {
  :reword(Reword { clause: number, strike, text, plain: some(some(true)) })
}

// ## Drafts

pub const sample_text = "1 Scope | 2 Retries | 2.1 A peer may retry twice. | 3 See [[2.1]]."

// Turns an empty draft into `sample_text`.
pub fn sample() -> Change {
  rule = NewClause { text: "A peer may retry twice.", label: "rule" }
  insert("0", [clause("Scope"), clause("Retries", [rule]), clause("See [[rule]].")])
}

// 1    Scope
// 2    A peer may retry within 5 seconds.
// 2.1  Log it.
// 3    See [[2]] and [[2.1]].
// 4    Annex
pub fn redline_sample() -> Change {
  log = NewClause { text: "Log it.", label: "log" }
  retry = NewClause { text: "A peer may retry within 5 seconds.", label: "retry", clauses: [log] }
  insert("0", [clause("Scope"), retry, clause("See [[retry]] and [[log]]."), clause("Annex")])
}

// 1    Scope
// 2    A peer may retry.
// 2.1  Log it, as [[1]] says.
// 3    See [[2]].
// 4    Annex
pub fn sample_with_annex() -> Change {
  scope = NewClause { text: "Scope", label: "scope" }
  log = clause("Log it, as [[scope]] says.")
  retry = NewClause { text: "A peer may retry.", label: "retry", clauses: [log] }
  insert("0", [scope, retry, clause("See [[retry]]."), clause("Annex")])
}

// ## Meetings

pub const ann = Member { name: "ann", is_chair: false }
pub const chair = Member { name: "cat", is_chair: true }

pub fn meeting(draft: Change = sample()) -> State {
  var state = State()
  edit_now(edit state, [draft])
  state
}

// These three send the fingerprint of the text as it is now.
pub fn edit_now(edit state: State, changes: [Change]) {
  state.edit_draft(chair, state.draft().hash, changes)
}

pub fn accept_now(edit state: State, id: ProposalId) {
  state.accept(chair, id, fingerprint_of(state, [id]))
}

pub fn submit(
  edit state: State,
  changes: [Change],
  member: Member = ann,
  builds_on: ProposalId? = none,
) -> ProposalId {
  state.propose(member, submission_of(state, changes, builds_on))
}

// It's written against the draft as it is now, or else against its base's preview.
pub fn submission_of(state: State, changes: [Change], builds_on: ProposalId? = none) -> Submission {
  var submission = Submission { title: "T", builds_on, seen: "", changes }
  submission.seen = state.preview(submission.bases()).hash
  submission
}

// ## What's shown

// Returns the fingerprint that a screen gets with the selection's preview.
pub fn fingerprint_of(state: State, selection: [ProposalId]) -> Text {
  fingerprints.of_amendment(state.amendment(selection))
}

pub fn redline_of(state: State, selection: [ProposalId]) -> Redline {
  state.redline(state.amendment(selection))
}

pub fn text_of(draft: Draft) -> Text {
  draft.clauses.map(it => "{it.number} {it.text}").join(" | ")
}

pub fn lines_of(clauses: [Clause]) -> List<Line> {
  clauses.map(it => (it.number, it.text, it.references))
}
