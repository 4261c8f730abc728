// Holds random meetings on the real State and on the model, and compares them after every step.
import random
import ./bundles { Author, write_bundle }
import ./helpers { lines_of }
import ./model { Blame, Meeting, Motion }
import ./proposals { Submission }
import ./refusal { Refusal }
import ./state { Member, State }

const chair = Member { name: "cat", is_chair: true }

type Trial { rng: random.Rng, author: Author, state: State = State(), model: Meeting = Meeting {} }

test "a meeting goes as the model says" (seed: u64) {
  var trial = Trial { rng: random.new(seed), author: Author(~seed) }
  for _ in 0..6 { trial.edit_draft(only_inserts: true) }
  for _ in 0..40 {
    trial.take_step()
    trial.compare()
    trial.compare_selection()
  }
}

fn Trial.compare(self) {
  draft = @state.draft()
  expect lines_of(draft.clauses) == @model.document.lines()
  expect Set.of(draft.tokens.map(token => token.id)).size == draft.tokens.size
  for id, motion in @model.motions {
    status = @state.proposals.get(id).status
    expect status.word() == motion.standing.name
    if status is :needs_rework(rework) {
      expect motion.blame == Blame { reason: rework.reason.name, because_of: rework.because_of }
    }
  }

  ready = @model.with_standing(:ready)
  expect @state.proposals.collisions()
    == Map.of(ready, a => (a, ready.filter(b => @model.collide(a, b))))
}

// Previews a compatible set, and then accepts it in another order on a copy of the State.
fn Trial.compare_selection(edit self) {
  var ready = @model.with_standing(:ready), selection = List<Int>()
  @rng.shuffle(edit ready)
  for id in ready.first_items(5) {
    if selection.any(other => @model.collide(id, other)) {
      expect @state.preview(selection + [id]) fails Refusal { code: :collision, .. }
    } else {
      selection.push(id)
    }
  }

  preview = @state.preview(selection)
  expect lines_of(preview.clauses) == @model.preview(selection).lines()

  var later = copy @state
  @rng.shuffle(edit selection)
  for id in selection {
    if later.proposals.get(id).status is not :accepted {
      later.accept(chair, id, later.preview([id]).fingerprint)
    }
  }

  expect later.draft().clauses == preview.clauses
}

// ## Steps

fn Trial.take_step(edit self) {
  ready = @model.with_standing(:ready)
  open = ready + @model.with_standing(:needs_rework)
  base: Int? = if @rng.below(2) == 0 { @rng.choice(ready) } else { none }
  match @rng.below(12) {
    0 => @edit_draft(only_inserts: false)
    1 | 2 => {
      id = @rng.choice(ready) else return
      @state.accept(chair, id, @state.preview([id]).fingerprint)
      @model.accept(id)
    }
    3 => {
      id = @rng.choice(open) else return
      if @rng.below(2) == 0 {
        @state.withdraw(chair, id)
        @model.drop(id, :withdrawn)
      } else {
        @state.reject(chair, id)
        @model.drop(id, :rejected)
      }
    }
    4 | 5 => {
      candidates = open.filter(it => not @model.chain(base).has(it))
      id = @rng.choice(candidates) else return
      (motion, submission) = @make_up(base)
      @state.revise(chair, id, submission)
      @model.revise(id, motion)
    }
    else => {
      (motion, submission) = @make_up(base)
      id = @state.propose(chair, submission)
      @model.motions[id] = motion
    }
  }
}

fn Trial.edit_draft(edit self, only_inserts: Bool) {
  (motion, submission) = @make_up(none, only_inserts)
  @state.edit_draft(chair, submission.seen, submission.changes)
  @model.edit_draft(motion)
}

// Returns the same bundle in the model's terms and in the protocol's. Any change that the model
// won't allow in it is left out, once the State has refused it too.
fn Trial.make_up(edit self, base: Int?, only_inserts: Bool = false) -> (Motion, Submission) {
  chain = @model.chain(base)
  (document, seen) = (@model.preview(chain), @state.preview(chain).fingerprint)
  (actions, misfits) = @author.make_up_bundle(document, only_inserts)
  submission = Submission {
    title: "T",
    builds_on: base,
    seen,
    changes: write_bundle(document, actions),
  }

  for misfit in misfits {
    var trial = copy @state
    expect trial.propose(chair, Submission {
      ..submission,
      changes: write_bundle(document, misfit),
    }) fails Refusal { code: :bad_change, message: "the changes overlap each other" }
  }

  (Motion { base, actions, parts: document.parts_taken(actions) }, submission)
}
