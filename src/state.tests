import ./helpers {
  accept_now, ann, chair, clause, edit_now, fingerprint_of, insert, meeting, move, redline_of,
  remove, reword, reword_plainly, rewrite, sample_text, submission_of, submit, text_of,
}
import ./proposals { Rework, Status }
import ./runs { markup }

fn State.open_statuses(self) -> List<Status> { @proposals.open().map(row => row.1.status) }

fn collide(first: Change, second: Change) -> Bool {
  var state = meeting()
  a = submit(edit state, [first])
  b = submit(edit state, [second])
  state.proposals.collisions()[a].has(b)
}

test "proposals collide if they take the same word, clause or gap" {
  expect collide(reword("2.1", "may retry", "stops"), reword("2.1", "retry twice", "wait"))
  expect collide(reword("2.1", "may", "shall"), rewrite("2.1", "Void."))
  expect collide(reword("2.1", "may", "shall"), remove("2"))
  expect collide(insert("1", [clause("X")]), insert("1", [clause("Y")]))
  expect collide(insert("2.1", [clause("X")]), remove("2"))
  expect collide(move("2", "0"), move("2", "3"))
}

test "proposals that are merely close don't collide" {
  expect not collide(reword("2.1", "may", "shall"), reword("2.1", "retry", "ask"))
  expect not collide(reword("2.1", "may", "shall"), move("2", "0"))
  expect not collide(rewrite("2", "Tries"), remove("2.1"))
  expect not collide(remove("1"), remove("2"))
  expect not collide(rewrite("1", "See [[3]]."), remove("3"))
}

test "a number or a contraction is one word" {
  var state = meeting()
  edit_now(edit state, [rewrite("1", "Wait 1.5 s, or 5 s. It can't fail, but it can stop.")])
  var trial = copy state
  expect submit(edit trial, [reword("1", "1", "2")]) fails Refusal { code: :bad_change, .. }

  for (strike, text) in [("1.5", "1.75"), ("5", "6"), ("can", "may"), ("1.5", "2.5")] {
    _ = submit(edit state, [reword("1", strike, text)])
  }

  expect state.proposals.collisions().values() == [[4], [], [], [1]]
  expect state.preview([1, 2, 3]).clauses[0].text
    == "Wait 1.75 s, or 6 s. It can't fail, but it may stop."
  expect redline_of(state, [1]).clauses.map(it => markup(it.runs))
    == ["(Wait )(-1 1.5)(+1 1.75)( s, or 5 s. It can't fail, but it can stop.)"]
}

test "one member can't use up the group's quota" {
  var state = meeting()
  change = [rewrite("1", "X")]
  expect submit(edit state, [rewrite("1", "x".repeat(2_000_000))]) fails Refusal {
    code: :too_large,
    ..,
  }

  state = meeting()
  for name in ["ann", "bob", "dan"] {
    member = Member { name, is_chair: false }
    for _ in 0..100 { _ = submit(edit state, change, member) }

    var trial = copy state
    expect submit(edit trial, change, member) fails Refusal { code: :too_large, .. }
  }

  expect submit(edit state, change, chair) fails Refusal { code: :too_large, .. }
}

test "the chair's edit sends back just the proposals that it overlaps" {
  var state = meeting()
  for change in [reword("2.1", "may retry", "stops"), reword("2.1", "retry", "ask"), remove("2")] {
    _ = submit(edit state, [change])
  }

  edit_now(edit state, [reword("2.1", "may", "may not")])
  sent_back = Status.needs_rework(Rework { reason: :overlaps_edit })
  expect state.open_statuses() == [sent_back, :ready, sent_back]
  expect state.proposals.collisions()[2] == []
}

test "any compatible set can be previewed, and the draft stays as it is" {
  var state = meeting()
  for change in [
    reword("2.1", "may", "shall"),
    reword("2.1", "twice", "once"),
    move("2", "0"),
    remove("2"),
  ] {
    _ = submit(edit state, [change])
  }

  expected = "1 Retries | 1.1 A peer shall retry once. | 2 Scope | 3 See [[1.1]]."
  expect text_of(state.preview([1, 2, 3])) == expected
  expect text_of(state.preview([3, 2, 1, 2])) == expected
  expect text_of(state.draft()) == sample_text
  expect state.preview([1, 4]) fails Refusal { code: :collision, .. }
  expect state.preview([5]) fails Refusal { code: :unknown_proposal, .. }
}

test "only the chair accepts, only once, and only the preview that's current" {
  var state = meeting()
  id = submit(edit state, [reword("2.1", "may", "shall")])
  other = submit(edit state, [rewrite("3", "X")])
  earlier = fingerprint_of(state, [id])
  edit_now(edit state, [remove("1")])
  for seen in [earlier, state.draft().hash, fingerprint_of(state, [id, other])] {
    expect state.accept(chair, id, seen) fails Refusal { code: :outdated, .. }
  }

  current = fingerprint_of(state, [id])
  expect state.accept(ann, id, current) fails Refusal { code: :not_allowed, .. }
  state.accept(chair, id, current)
  expect text_of(state.draft()) == "1 Retries | 1.1 A peer shall retry twice. | 2 See [[1.1]]."
  expect state.accept(chair, id, current) fails Refusal { code: :closed, .. }
}

test "a new reference to a clause that's removed is flagged in either order" {
  var state = meeting()
  _ = submit(edit state, [rewrite("1", "Unlike [[3]]")])
  _ = submit(edit state, [remove("3")])
  for id in each([1, 2], [2, 1]) { accept_now(edit state, id) }

  expect text_of(state.draft()) == "1 Unlike [[removed]] | 2 Retries | 2.1 A peer may retry twice."
}

test "a proposal keeps to its word when the same word is added before it" {
  var state = meeting()
  id = submit(edit state, [reword("2.1", "may", "shall")])
  edit_now(edit state, [reword("2.1", "peer", "peer may wait, and")])
  accept_now(edit state, id)
  expect state.draft().clauses[2].text == "A peer may wait, and shall retry twice."
}

// Proposal 1 adds a clause, 2 rewords it, and 3 refers to it. Each builds on the one before.
fn meeting_with_chain() -> State {
  var state = meeting()
  _ = submit(edit state, [insert("1", [clause("Old terms")])])
  _ = submit(edit state, [reword("2", "Old", "New")], builds_on: 1)
  _ = submit(edit state, [reword("4", "See", "See [[2]] and")], builds_on: 2)
  state
}

test "a chain gives the same text whether it's accepted at once or step by step" {
  var state = meeting_with_chain()
  for id in 1..=each(0..3) { accept_now(edit state, id) }

  accept_now(edit state, 3)
  expect text_of(state.draft())
    == "1 Scope | 2 New terms | 3 Retries | 3.1 A peer may retry twice. | 4 See [[2]] and [[3.1]]."
  expect state.open_statuses() == []
}

test "a proposal shares its base's collisions and its rework" {
  var state = meeting_with_chain()
  rival = submit(edit state, [insert("1", [clause("Symbols")])])
  sibling = submit(edit state, [remove("2")], builds_on: 1)
  expect state.proposals.collisions().values() == [[4], [4, 5], [4, 5], [1, 2, 3, 5], [2, 3, 4]]
  expect state.preview([3, sibling]) fails Refusal { code: :collision, .. }

  accept_now(edit state, rival)
  expect state.open_statuses() == [
    :needs_rework(Rework { reason: :overlaps_accepted, because_of: rival }),
    :needs_rework(Rework { reason: :base_needs_rework, because_of: 1 }),
    :needs_rework(Rework { reason: :base_needs_rework, because_of: 2 }),
    :needs_rework(Rework { reason: :base_needs_rework, because_of: 1 }),
  ]
  expect state.preview([3]) fails Refusal { code: :needs_rework, .. }
}

fn State.revision_on(self, base: ProposalId, change: Change) -> Submission {
  Submission { ..submission_of(self, [change], builds_on: base), title: "Again" }
}

test "a revision replaces a proposal, and sends back those that build on it" {
  var state = meeting_with_chain()
  seen = fingerprint_of(state, [2])
  revised = state.revision_on(1, reword("2", "terms", "words"))
  expect state.revise(chair, 2, revised) fails Refusal { code: :not_allowed, .. }

  state.revise(ann, 2, revised)
  expect state.open_statuses()
    == [:ready, :ready, :needs_rework(Rework { reason: :base_revised, because_of: 2 })]
  expect state.accept(chair, 2, seen) fails Refusal { code: :outdated, .. }

  state.revise(ann, 3, state.revision_on(2, reword("2", "Old", "Odd")))
  accept_now(edit state, 3)
  expect state.draft().clauses[1].text == "Odd words"
  expect state.revise(ann, 2, state.revision_on(1, remove("1"))) fails Refusal { code: :closed, .. }
}

test "a proposal can't come to build on itself" {
  var state = meeting_with_chain()
  revised = state.revision_on(each(1..4), remove("1"))
  expect state.revise(ann, 1, revised) fails Refusal { code: :bad_change, .. }
}

test "the author withdraws and the chair rejects" {
  var state = meeting_with_chain()
  expect state.withdraw(chair, 2) fails Refusal { code: :not_allowed, .. }
  expect state.reject(ann, 2) fails Refusal { code: :not_allowed, .. }

  if each(true, false) { state.withdraw(ann, 2) } else { state.reject(chair, 2) }
  expect state.open_statuses()
    == [:ready, :needs_rework(Rework { reason: :base_dropped, because_of: 2 })]
  expect accept_now(edit state, 2) fails Refusal { code: :closed, .. }

  accept_now(edit state, 1)
  expect state.withdraw(ann, 1) fails Refusal { code: :closed, .. }
}

test "a flagged reference can be struck and mended" {
  var state = meeting()
  edit_now(edit state, [remove("2.1")])
  edit_now(edit state, [reword("3", "[[removed]]", "[[2]]")])
  expect text_of(state.draft()) == "1 Scope | 2 Retries | 3 See [[2]]."
}

test "changes are refused unless they were written against the text that they'd apply to" {
  var state = meeting_with_chain()
  id = submit(edit state, [rewrite("1", "Purpose")])
  builds_on: ProposalId? = each(none, 1, 2)
  earlier = state.preview(if builds_on is some(base) { [base] } else { [] }).hash
  edit_now(edit state, [reword("2.1", "may", "shall")])

  texts = [state.draft(), state.preview([1]), state.preview([2])]
  current = texts[builds_on else 0].hash
  for seen in texts.map(text => text.hash) + [earlier, ""] {
    submission = Submission { title: "T", builds_on, seen, changes: [remove("2")] }
    var trial = copy state
    if seen == current {
      expect trial.propose(ann, submission) succeeds
      expect trial.revise(ann, id, submission) succeeds
    } else {
      expect trial.propose(ann, submission) fails Refusal { code: :outdated, .. }
      expect trial.revise(ann, id, submission) fails Refusal { code: :outdated, .. }
    }
  }
}

test "even an empty wording can be taken by only one proposal" {
  var state = meeting()
  edit_now(edit state, [each(rewrite("2.1", ""), reword("2.1", "A peer may retry twice.", ""))])
  filler = submit(edit state, [rewrite("2.1", "A peer may wait.")])
  rival = submit(edit state, [each(remove("2.1"), remove("2"), rewrite("2.1", "Void."))])
  expect state.proposals.collisions()[filler] == [rival]

  accept_now(edit state, filler)
  expect state.open_statuses()
    == [:needs_rework(Rework { reason: :overlaps_accepted, because_of: filler })]
}

test "the changes that are kept are those of a proposal's latest version" {
  var state = meeting_with_chain()
  revised = state.revision_on(1, reword("2", "terms", "words"))
  state.revise(ann, 2, revised)
  expect state.proposals.get(2).version == 2 and state.proposals.get(2).title == "Again"
  expect state.originals.get(2)?.changes == revised.changes

  state.reject(chair, 2)
  state.withdraw(ann, 3)
  expect state.originals.get(2)?.changes == revised.changes
  expect state.originals.get(3) is none
}

test "when a chain is accepted, each rival is told which step it overlapped" {
  var state = meeting_with_chain()
  _ = submit(edit state, [insert("1", [clause("Symbols")])])
  _ = submit(edit state, [remove("2")], builds_on: 1)
  _ = submit(edit state, [remove("3")])
  accept_now(edit state, 3)
  expect state.open_statuses() == [
    :needs_rework(Rework { reason: :overlaps_accepted, because_of: 1 }),
    :needs_rework(Rework { reason: :overlaps_accepted, because_of: 2 }),
    :needs_rework(Rework { reason: :overlaps_accepted, because_of: 3 }),
  ]
}

// One word of this many megabytes, less a little for the tokens around it.
fn long_word(megabytes: Int) -> Text { "x".repeat(megabytes * 1_000_000 - 1000) }

test "the quotas on size add up all open proposals, including those that need rework" {
  var state = meeting()
  change = [rewrite("1", long_word(1))]
  members = List.filled_by(8, i => Member { name: "member-{i}", is_chair: false })
  for _ in 0..2 { _ = submit(edit state, change, members[0]) }

  edit_now(edit state, [rewrite("1", "Purpose")])
  var trial = copy state
  expect submit(edit trial, change, members[0]) fails Refusal { code: :too_large, .. }

  for member in members[1..] { _ = submit(edit state, [rewrite("1", long_word(2))], member) }

  trial = copy state
  expect submit(edit trial, change, ann) fails Refusal { code: :too_large, .. }

  state.withdraw(members[0], 1)
  expect submit(edit state, change, ann) succeeds
}

test "proposals that fit by themselves can be too long together, until the draft is shortened" {
  var state = meeting()
  edit_now(edit state, [rewrite("1", long_word(7))])
  longer = ["2", "3"].map(number => submit(edit state, [rewrite(number, "x".repeat(600_000))]))
  shorter = submit(edit state, [rewrite("1", "Scope")])
  expect state.preview(longer) fails Refusal { code: :too_large, .. }

  accept_now(edit state, longer[0])
  var trial = copy state
  expect trial.accept(chair, longer[1], "") fails Refusal { code: :too_large, .. }

  for id in [shorter, longer[1]] { accept_now(edit state, id) }
  expect state.draft().clauses.map(it => it.text.size) == [5, 600_000, 23, 600_000]
}

// Two proposals have left clause 1 as "It may cite [[1]].", which is plain text.
fn meeting_with_false_reference() -> State {
  var state = meeting()
  edit_now(edit state, [rewrite("1", "It may cite [1].")])
  for id in [
    submit(edit state, [reword("1", "[", "[[")]),
    submit(edit state, [reword("1", "]", "]]")]),
  ] {
    accept_now(edit state, id)
  }

  expect state.draft().clauses[0].text == "It may cite [[1]]."
  expect state.draft().clauses[0].references == []
  state
}

test "a clause can still be reworded when plain text in it looks like a reference" {
  var state = meeting_with_false_reference()
  accept_now(edit state, submit(edit state, [reword("1", "may", "shall")]))
  expect state.draft().clauses[0].text == "It shall cite [[1]]."
}

test "plain text that looks like a reference can be struck, and made into one" {
  var state = meeting_with_false_reference()
  edit_now(edit state, [reword("1", "[[1]]", "[[1]]"), insert("0", [clause("Foreword")])])
  expect state.draft().clauses[1].text == "It may cite [[2]]."
}

fn State.numbers_in(self, id: ProposalId) -> List<Text> {
  mentions = @originals.get(id)?.mentions else panic("a new proposal has them")
  mentions.map(it => it.number)
}

test "a quotation names a clause only if it quotes a reference to one" {
  var state = meeting()
  edit_now(edit state, [rewrite("1", "It may cite [[3]]."), rewrite("2", "Unlike [[2.1]]")])
  edit_now(edit state, [reword_plainly("1", "cite", "cite [[2]] or"), remove("2.1")])
  expect text_of(state.draft())
    == "1 It may cite [[2]] or [[3]]. | 2 Unlike [[removed]] | 3 See [[removed]]."
  expect state.numbers_in(submit(edit state, [reword_plainly("1", "[[2]] or [[3]]", "")]))
    == ["1", "3"]
  expect state.numbers_in(submit(edit state, [reword("2", "[[removed]]", "")])) == ["2"]
  expect state.numbers_in(submit(edit state, [rewrite("1", "")])) == ["1"]
}
