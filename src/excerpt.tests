import ./changes { Change }
import ./helpers {
  chair, clause, edit_now, fingerprint_of, insert, meeting, move, remove, reword, rewrite,
  sample_with_annex, submit,
}
import ./proposals { Submission }
import ./refusal { Refusal }
import ./state { State }

fn with_proposal(changes: [Change]) -> State {
  var state = meeting(sample_with_annex())
  _ = submit(edit state, changes)
  state
}

fn excerpt_of(state: State, number: Str) -> Excerpt {
  chosen = state.draft().clauses.first_where(it => it.number == number) else panic("no such clause")
  Excerpt(state.amendment([1]), chosen.id)
}

fn shown(changes: [Change], number: Str) -> Text {
  excerpt = excerpt_of(with_proposal(changes), number)
  "{excerpt.within}: " + excerpt.clauses.map(it => "{it.number} {it.text}").join(" | ")
}

test "a part is a clause and its subclauses, with the selection applied" {
  changes = [reword("2", "may", "shall"), insert("2.1.0", [clause("Keep it.")])]
  expect shown(changes, "2")
    == "2: 2 A peer shall retry. | 2.1 Log it, as [[1]] says. | 2.1.1 Keep it."
  expect shown(changes, "2.1") == "2.1: 2.1 Log it, as [[1]] says. | 2.1.1 Keep it."
  expect shown(changes, "3") == "3: 3 See [[2]]."
}

test "a number that only begins with the same digits isn't a subclause's" {
  more = List.filled(9, clause("More"))
  expect shown([insert("4", more)], "1") == "1: 1 Scope"
  expect shown([insert("2.1", more)], "2.1") == "2.1: 2.1 Log it, as [[1]] says."
}

test "a part follows its clause when that's renumbered or moved" {
  expect shown([remove("1")], "2") == "1: 1 A peer may retry. | 1.1 Log it, as [[removed]] says."
  expect shown([move("2", "4.0")], "2")
    == "3.1: 3.1 A peer may retry. | 3.1.1 Log it, as [[1]] says."
}

test "a part gains and loses the subclauses that move" {
  expect shown([move("2.1", "4"), move("1", "2.0")], "2") == "1: 1 A peer may retry. | 1.1 Scope"
}

test "a removed clause's part is empty, though another clause has its number" {
  expect shown([remove("2")], each("2", "2.1")) == "removed: "
  expect shown([remove("4"), insert("4", [clause("Annex")])], "4") == "removed: "
}

// ## Fingerprints

fn can_accept_from(number: Str, changes: [Change]) -> Bool {
  var state = with_proposal(changes)
  state.accept(chair, 1, excerpt_of(state, number).fingerprint) catch refusal {
    expect refusal.code == :outdated and refusal.message.contains("outside the part")
    return false
  }

  true
}

test "the chair can accept from a part that shows all that changes" {
  expect can_accept_from("2", [reword("2", "may", "shall"), insert("2.0", [clause("First")])])
  expect can_accept_from("2", [remove("2.1")])
  expect can_accept_from("4", [remove("4")])
  expect can_accept_from("4", [move("4", "3.0")])
  expect can_accept_from("2", [move("4", "2.1")])
  expect can_accept_from("2", [reword("2", "may", "shall"), rewrite("4", "Annex")])
}

test "the chair can't accept from a part if anything outside it would read differently" {
  elsewhere = each(
    reword("4", "Annex", "Appendix"),
    reword("3", "[[2]]", "[[1]]"),
    insert("4", [clause("Index")]),
    remove("4"),
    move("4", "3.0"),
    move("2.1", "4"),
  )
  expect not can_accept_from("2", [reword("2", "may", "shall"), elsewhere])
}

test "nor if the part's own changes renumber or flag the rest" {
  expect not can_accept_from("3", [remove("3")])
  expect not can_accept_from("3", [move("3", "4")])

  var state = with_proposal([remove("4")])
  edit_now(edit state, [reword("3", "[[2]]", "[[4]]")])
  expect excerpt_of(state, "4").fingerprint != fingerprint_of(state, [1])
}

test "nobody can build on wording that their part left out" {
  var state = with_proposal([reword("2", "may", "shall"), reword("4", "Annex", "Appendix")])
  submission = Submission {
    title: "T",
    builds_on: 1,
    seen: excerpt_of(state, "2").fingerprint,
    changes: [rewrite("4", "Index")],
  }

  expect state.propose(chair, submission) fails Refusal { code: :outdated, .. }
}
