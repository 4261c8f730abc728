// Holds random meetings on the real State and on the model, and compares them after every step.
import format
import random
import ./bundles { Author, write_bundle }
import ./excerpt { Excerpt }
import ./helpers { accept_now, chair, fingerprint_of, lines_of, redline_of }
import ./model { Blame, Meeting, Motion, Name }
import ./model_redline { expected_lines }
import ./proposals { Submission }
import ./protocol { Accept, EditDraft, ProposalNumber, Request, Revise }
import ./redline { describe, expect_to_lead }
import ./refusal { Refusal }
import ./state { Member, State }

pub type Trial {
  rng: random.Rng,
  author: Author,
  pub readonly state: State = State(),
  pub readonly model: Meeting = Meeting {},
}

pub fn Trial.new(seed: u64) -> Trial { Trial { rng: random.new(seed), author: Author(~seed) } }

test "a meeting goes as the model says" (seed: u64) {
  var trial = Trial(seed)
  for _ in 0..6 { _ = trial.edit_draft(only_inserts: true) }
  for _ in 0..40 {
    _ = trial.take_step()
    trial.compare()
    trial.compare_selection()
  }
}

fn Trial.compare(self) {
  draft = @state.draft()
  expect lines_of(draft.clauses) == @model.document.lines()
  expect Set.of(draft.tokens.map(token => token.id)).size == draft.tokens.size
  for id, motion in @model.motions {
    status = @state.proposals.get(id).status
    expect status.word() == motion.standing.name
    if status is :needs_rework(rework) {
      expect motion.blame == Blame { reason: rework.reason.name, because_of: rework.because_of }
    }
  }

  ready = @model.with_standing(:ready)
  expect @state.proposals.collisions()
    == Map.of(ready, a => (a, ready.filter(b => @model.collide(a, b))))
}

// Previews a compatible set, whole and in part, and redlines it. Then accepts it in another order
// on a copy of the State.
fn Trial.compare_selection(edit self) {
  var ready = @model.with_standing(:ready), selection = List<Int>()
  @rng.shuffle(edit ready)
  for id in ready.first_items(5) {
    if selection.any(other => @model.collide(id, other)) {
      expect @state.preview(selection + [id]) fails Refusal { code: :collision, .. }
    } else {
      selection.push(id)
    }
  }

  preview = @state.preview(selection)
  expect lines_of(preview.clauses) == @model.preview(selection).lines()

  @compare_some_part(selection)
  @compare_some_part(selection.first_items(1))  // This one often shows all that changes.

  lists = redline_of(@state, selection)
  expect describe(lists) == expected_lines(@model, selection)
  expect_to_lead(lists, @state.draft().clauses, preview.clauses)

  var later = copy @state
  @rng.shuffle(edit selection)
  expect redline_of(@state, selection) == lists
  for id in selection {
    if later.proposals.get(id).status is not :accepted {
      (before, shown) = (later.draft(), later.amendment([id]))
      own = later.redline(shown)
      expect shown.preview.hash == later.preview([id]).hash
      accept_now(edit later, id)
      expect_to_lead(own, before.clauses, later.draft().clauses)
    }
  }

  expect later.draft().clauses == preview.clauses
}

fn Trial.compare_some_part(edit self, selection: [Int]) {
  draft = @state.draft()
  if draft.clauses.is_empty() { return }
  at = @rng.below(draft.clauses.size)
  excerpt = Excerpt(@state.amendment(selection), draft.clauses[at].id)
  @compare_part(excerpt, selection, @model.document.sections[at].name)
}

pub fn Trial.compare_part(self, shown: Excerpt, selection: [Int], chosen: Name) {
  (whole, expected) = (@state.preview(selection), @model.preview(selection))
  expect shown.within == expected.number(chosen)
  expect lines_of(shown.clauses) == expected.lines_within(chosen)
  expect shown.clauses.all(it => whole.clauses.has(it))
  expect (shown.fingerprint == fingerprint_of(@state, selection))
    == expected.changes_only_within(chosen, @model.document)
}

// ## Steps

// Ann and Bob take turns to propose.
pub fn author_of(id: Int) -> Member {
  Member { name: if id % 2 == 1 { "ann" } else { "bob" }, is_chair: false }
}

// Returns the request that would have a server take the same step.
pub fn Trial.take_step(edit self) -> Request? {
  ready = @model.with_standing(:ready)
  open = ready + @model.with_standing(:needs_rework)
  bases = if @rng.below(8) == 0 { @model.with_standing(:accepted) } else { ready }
  base: Int? = if @rng.below(2) == 0 { @rng.choice(bases) } else { none }
  match @rng.below(12) {
    0 => @edit_draft(only_inserts: false)
    1 | 2 => @accept(try @rng.choice(ready))
    3 => @drop(try @rng.choice(open))
    4 | 5 => @revise(try @rng.choice(open.filter(it => not @model.chain(base).has(it))), base)
    else => @propose(base)
  }
}

pub fn Trial.edit_draft(edit self, only_inserts: Bool) -> Request {
  (motion, submission) = @make_up(none, only_inserts)
  @state.edit_draft(chair, submission.seen, submission.changes)
  @model.edit_draft(motion)
  :edit_draft(EditDraft { seen: submission.seen, changes: submission.changes })
}

fn Trial.accept(edit self, id: Int) -> Request {
  seen = fingerprint_of(@state, [id])
  @state.accept(chair, id, seen)
  @model.accept(id)
  :accept(Accept { proposal: id, seen })
}

fn Trial.drop(edit self, id: Int) -> Request {
  if @rng.below(2) == 0 {
    @state.withdraw(author_of(id), id)
    @model.drop(id, :withdrawn)
    :withdraw(ProposalNumber { proposal: id })
  } else {
    @state.reject(chair, id)
    @model.drop(id, :rejected)
    :reject(ProposalNumber { proposal: id })
  }
}

fn Trial.revise(edit self, id: Int, base: Int?) -> Request {
  (motion, submission) = @make_up(base)
  @state.revise(author_of(id), id, submission)
  @model.revise(id, motion)
  :revise(Revise { proposal: id, submission: format.Flat { value: submission } })
}

fn Trial.propose(edit self, base: Int?) -> Request {
  (motion, submission) = @make_up(base)
  id = @model.motions.size + 1
  expect @state.propose(author_of(id), submission) == id
  @model.motions[id] = motion
  :propose(submission)
}

// Returns the same bundle in the model's terms and in the protocol's. Any change that the model
// won't allow in it is left out, once the State has refused it too.
fn Trial.make_up(edit self, base: Int?, only_inserts: Bool = false) -> (Motion, Submission) {
  chain = @model.chain(base)
  (document, seen) = (@model.preview(chain), fingerprint_of(@state, chain))
  (actions, misfits) = @author.make_up_bundle(document, only_inserts)
  submission = Submission {
    title: "Title {@rng.below(1000)}",
    builds_on: base,
    seen,
    changes: write_bundle(document, actions),
  }

  for misfit in misfits {
    var trial = copy @state
    expect trial.propose(chair, Submission {
      ..submission,
      changes: write_bundle(document, misfit),
    }) fails Refusal { code: :bad_change, message: "the changes overlap each other" }
  }

  (
    Motion {
      base,
      actions,
      parts: document.parts_taken(actions),
      named: document.named_by(actions),
    },
    submission,
  )
}
