// Holds random meetings on the real State and on the model, and compares them after every step.
import random
import ./changes { Change }
import ./helpers { clause, insert, move, remove, reword, rewrite, text_of }
import ./model { Action, Blame, Document, Meeting, Motion, Name, Place, Word }
import ./proposals { Submission }
import ./refusal { Refusal }
import ./state { Member, State }

const chair = Member { name: "cat", is_chair: true }

type Trial { rng: random.Rng, state: State = State(), model: Meeting = Meeting {}, names: Int = 0 }

test "a meeting goes as the model says" (seed: u64) {
  var trial = Trial { rng: random.new(seed) }
  for _ in 0..6 { trial.edit_draft(only_inserts: true) }
  for _ in 0..40 {
    trial.take_step()
    trial.compare()
    trial.compare_selection()
  }
}

fn Trial.compare(self) {
  draft = @state.draft()
  expect text_of(draft) == @model.document.text()
  expect Set.of(draft.tokens.map(token => token.id)).size == draft.tokens.size
  for id, motion in @model.motions {
    status = @state.proposals.get(id).status
    expect status.word() == motion.standing.name
    if status is :needs_rework(rework) {
      expect motion.blame == Blame { reason: rework.reason.name, because_of: rework.because_of }
    }
  }

  ready = @model.with_standing(:ready)
  expect @state.proposals.collisions()
    == Map.of(ready, a => (a, ready.filter(b => @model.collide(a, b))))
}

// Previews a compatible set, and then accepts it in another order on a copy of the State.
fn Trial.compare_selection(edit self) {
  var ready = @model.with_standing(:ready), selection = List<Int>()
  @rng.shuffle(edit ready)
  for id in ready.first_items(5) {
    if selection.any(other => @model.collide(id, other)) {
      expect @state.preview(selection + [id]) fails Refusal { code: :collision, .. }
    } else {
      selection.push(id)
    }
  }

  preview = @state.preview(selection)
  expect text_of(preview) == @model.preview(selection).text()

  var later = copy @state
  @rng.shuffle(edit selection)
  for id in selection {
    if later.proposals.get(id).status is not :accepted {
      later.accept(chair, id, later.preview([id]).fingerprint)
    }
  }

  expect later.draft().clauses == preview.clauses
}

// ## Steps

fn Trial.take_step(edit self) {
  ready = @model.with_standing(:ready)
  open = ready + @model.with_standing(:needs_rework)
  base: Int? = if @rng.below(2) == 0 { @rng.choice(ready) } else { none }
  match @rng.below(12) {
    0 => @edit_draft(only_inserts: false)
    1 | 2 => {
      id = @rng.choice(ready) else return
      @state.accept(chair, id, @state.preview([id]).fingerprint)
      @model.accept(id)
    }
    3 => {
      id = @rng.choice(open) else return
      if @rng.below(2) == 0 {
        @state.withdraw(chair, id)
        @model.drop(id, :withdrawn)
      } else {
        @state.reject(chair, id)
        @model.drop(id, :rejected)
      }
    }
    4 | 5 => {
      candidates = open.filter(it => not @model.chain(base).has(it))
      id = @rng.choice(candidates) else return
      (motion, submission) = @make_up(base)
      @state.revise(chair, id, submission)
      @model.revise(id, motion)
    }
    else => {
      (motion, submission) = @make_up(base)
      id = @state.propose(chair, submission)
      @model.motions[id] = motion
    }
  }
}

fn Trial.edit_draft(edit self, only_inserts: Bool) {
  (motion, submission) = @make_up(none, only_inserts)
  @state.edit_draft(chair, submission.seen, submission.changes)
  @model.edit_draft(motion)
}

// ## Making up changes

// Returns the same bundle in the model's terms and in the protocol's.
fn Trial.make_up(edit self, base: Int?, only_inserts: Bool = false) -> (Motion, Submission) {
  chain = @model.chain(base)
  document = @model.preview(chain)
  var motion = Motion { base, actions: [], parts: [] }
  for _ in 0..=@rng.below(3) {
    action = @make_up_action(document, only_inserts)
    parts = document.parts_taken(action)
    if parts.any(part => motion.parts.has(part)) { continue }
    motion.actions.push(action)
    motion.parts.extend(parts)
  }

  changes = motion.actions.map(action => write_change(document, action))
  seen = @state.preview(chain).fingerprint
  (motion, Submission { title: "T", builds_on: base, seen, changes })
}

fn Trial.make_up_action(edit self, document: Document, only_inserts: Bool) -> Action {
  (place, words) = (@pick_place(document), @make_up_words(document))
  insertion = Action.insert(place, @new_name(), words)
  if only_inserts { return insertion }
  section = @rng.choice(document.sections) else return insertion
  match @rng.below(8) {
    0 => :remove(section.name)
    1 | 2 => insertion
    3 => {
      is_inside = document.parts_taken(:remove(section.name)).has(:place(place))
      is_tall = document.family(section.name).any(it => it.depth - section.depth > 5)
      if is_inside or is_tall { insertion } else { :move(section.name, place) }
    }
    else => {
      struck = section.words[@rng.below(section.words.size)..].first_items(1 + @rng.below(2))
      :strike(section.name, struck, words)
    }
  }
}

// It picks shallow places, so that nothing gets near the limit on depth.
fn Trial.pick_place(edit self, document: Document) -> Place {
  shallow = document.sections.filter(it => it.depth <= 4)
  section = @rng.choice(shallow) else return :top
  match @rng.below(8) {
    0 => :top
    1..=3 => :first_under(section.name)
    else => :after(section.name)
  }
}

fn Trial.make_up_words(edit self, document: Document) -> List<Word> {
  var words = List<Word>()
  for _ in 0..=@rng.below(4) {
    name = @new_name()
    if @rng.below(3) == 0 and @rng.choice(document.sections) is some(target) {
      words.push(:reference(name, target.name))
    } else {
      words.push(:plain(name))
    }
  }

  words
}

fn Trial.new_name(edit self) -> Name {
  @names += 1
  @names
}

fn write_change(document: Document, action: Action) -> Change {
  match action {
    :strike(name, struck, added) if struck == document.family(name)[0].words =>
      rewrite(document.number(name), document.spell(added))
    :strike(name, struck, added) =>
      reword(document.number(name), document.spell(struck), document.spell(added))
    :insert(place, _, words) =>
      insert(write_place(document, place), [clause(document.spell(words))])
    :remove(name) => remove(document.number(name))
    :move(name, place) => move(document.number(name), write_place(document, place))
  }
}

fn write_place(document: Document, place: Place) -> Text {
  match place {
    :top => "0"
    :after(name) => document.number(name)
    :first_under(name) => "{document.number(name)}.0"
  }
}
