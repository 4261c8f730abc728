import ./changes { Change }
import ./helpers { clause, excerpt_sample, insert, move, remove, reword }
import ./proposals { Submission }
import ./state { Member, State }

const chair = Member { name: "cat", is_chair: true }

// Returns the sample draft, with these changes as proposal 1.
fn meeting(changes: [Change]) -> State {
  var state = State()
  state.edit_draft(chair, state.draft().fingerprint, [excerpt_sample()])
  _ = state.propose(chair, Submission { title: "T", seen: state.draft().fingerprint, changes })
  state
}

fn excerpt_of(state: State, number: Str) -> Excerpt {
  chosen = state.draft().clauses.first_where(it => it.number == number) else panic("no such clause")
  Excerpt(state.preview([1]).value, chosen.id)
}

fn shown(changes: [Change], number: Str) -> Text {
  excerpt = excerpt_of(meeting(changes), number)
  "{excerpt.within}: " + excerpt.clauses.map(it => "{it.number} {it.text}").join(" | ")
}

test "a part is a clause and its subclauses, with the selection applied" {
  changes = [reword("2", "may", "shall"), insert("2.1.0", [clause("Keep it.")])]
  expect shown(changes, "2")
    == "2: 2 A peer shall retry. | 2.1 Log it, as [[1]] says. | 2.1.1 Keep it."
  expect shown(changes, "2.1") == "2.1: 2.1 Log it, as [[1]] says. | 2.1.1 Keep it."
  expect shown(changes, "3") == "3: 3 See [[2]]."
}

test "a number that only begins with the same digits isn't a subclause's" {
  more = List.filled(9, clause("More"))
  expect shown([insert("4", more)], "1") == "1: 1 Scope"
  expect shown([insert("2.1", more)], "2.1") == "2.1: 2.1 Log it, as [[1]] says."
}

test "a part follows its clause when that's renumbered or moved" {
  expect shown([remove("1")], "2") == "1: 1 A peer may retry. | 1.1 Log it, as [[removed]] says."
  expect shown([move("2", "4.0")], "2")
    == "3.1: 3.1 A peer may retry. | 3.1.1 Log it, as [[1]] says."
}

test "a part gains and loses the subclauses that move" {
  expect shown([move("2.1", "4"), move("1", "2.0")], "2") == "1: 1 A peer may retry. | 1.1 Scope"
}

test "a removed clause's part is empty, though another clause has its number" {
  expect shown([remove("2")], each("2", "2.1")) == "removed: "
  expect shown([remove("4"), insert("4", [clause("Annex")])], "4") == "removed: "
}
