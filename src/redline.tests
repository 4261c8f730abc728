import ./helpers {
  accept_now, ann, clause, edit_now, insert, meeting, move, redline_of, redline_sample, remove,
  reword, rewrite, submission_of, submit,
}
import ./runs { Mark, markup }
import ./state { State }
import ./wording

fn State.lines(self, selection: [ProposalId]) -> List<Text> {
  describe(redline_of(self, selection))
}

// Writes a line for each entry of the three lists.
pub fn describe(redline: Redline) -> List<Text> {
  redline.clauses.map(marked_line)
    + redline.renumbered.map(it => "{it.was} becomes {it.number} [{it.references.join(" ")}]")
    + redline.flagged.map(number => "{number} is flagged")
}

fn marked_line(it: MarkedClause) -> Text {
  var line = "{it.was else "_"} to {it.number else "_"}"
  if it.added_by is some(by) { line.add(", added by {by}") }
  if it.removed_by is some(by) { line.add(", removed by {by}") }
  if it.moved_by is some(by) { line.add(", moved by {by}") }
  "{line}: {markup(it.runs)}"
}

// Checks a redline as a client could, from just the clauses of the two texts.
pub fn expect_to_lead(redline: Redline, from: [Clause], to: [Clause]) {
  for id in Set.of((from + to).map(it => it.id) + redline.clauses.map(it => it.id)) {
    (was, now) = (from.first_where(it => it.id == id), to.first_where(it => it.id == id))
    (before, after) = (without_numbers(was?.text else ""), now?.text else "")
    match (
      redline.clauses.filter(it => it.id == id),
      redline.renumbered.filter(it => it.id == id),
    ) {
      ([it], []) => {
        expect it.was == was?.number and it.number == now?.number
        expect join_all_but(it.runs, :struck) == after
        expect without_numbers(join_all_but(it.runs, :added)) == before
      }
      ([], [it]) => {
        expect was?.number == it.was and now?.number == it.number
        expect now?.references == it.references and without_numbers(after) == before
      }
      ([], []) => expect was == now
      else => panic("a clause is listed twice")
    }
  }
}

fn join_all_but(all: [Run], mark: Mark) -> Text {
  all.filter(run => run.mark != mark).map(run => run.text).join("")
}

fn without_numbers(text: Str) -> Text {
  wording.split(text).map(piece => if piece.starts_with("[[") { "[[]]" } else { piece }).join("")
}

test "a redline shows which proposal changes which words, in any order" {
  var state = meeting(redline_sample())
  _ = submit(edit state, [reword("2", "may", "shall")])
  _ = submit(edit state, [reword("2", "5 seconds", "5 whole seconds")])
  expect state.lines([1, 2])
    == ["2 to 2: (A peer )(-1 may)(+1 shall)( retry within 5 )(+2 whole )(seconds.)"]
  expect redline_of(state, [2, 1]) == redline_of(state, [1, 2])
}

test "rewording a whole clause marks only what differs" {
  var state = meeting(redline_sample())
  _ = submit(edit state, [rewrite("2", "A peer may retry within 50 seconds.")])
  _ = submit(edit state, [rewrite("3", "See [[2]] and [[2.1]].")])
  _ = submit(edit state, [remove("1")])
  expect state.lines([1]) == ["2 to 2: (A peer may retry within )(-1 5)(+1 50)( seconds.)"]
  expect state.lines([2]) == []
  expect state.lines([2, 3]) == state.lines([3])
}

test "struck references have the draft's numbers, and the others have the preview's" {
  var state = meeting(redline_sample())
  _ = submit(edit state, [insert("0", [clause("Terms")]), reword("3", " and [[2.1]]", "")])
  expect state.lines([1]) == [
    "_ to 1, added by 1: (+1 Terms)",
    "3 to 4: (See [[3]])(-1  and [[2.1]])(.)",
    "1 becomes 2 []",
    "2 becomes 3 []",
    "2.1 becomes 3.1 []",
    "4 becomes 5 []",
  ]
}

test "a removed clause is all struck, and those that refer to it are flagged" {
  var state = meeting(redline_sample())
  _ = submit(edit state, [remove("2")])
  expect state.lines([1]) == [
    "2 to _, removed by 1: (-1 A peer may retry within 5 seconds.)",
    "2.1 to _, removed by 1: (-1 Log it.)",
    "3 becomes 2 [removed removed]",
    "4 becomes 3 []",
    "2 is flagged",
  ]
}

test "a moved clause is listed with its subclauses" {
  var state = meeting(redline_sample())
  _ = submit(edit state, [move("2", "4")])
  _ = submit(edit state, [reword("2", "may", "shall")])
  expect state.lines([1, 2]) == [
    "2 to 4, moved by 1: (A peer )(-2 may)(+2 shall)( retry within 5 seconds.)",
    "2.1 to 4.1, moved by 1: (Log it.)",
    "3 becomes 2 [4 4.1]",
    "4 becomes 3 []",
  ]
}

test "what one proposal adds and the next takes out doesn't appear" {
  var state = meeting(redline_sample())
  _ = submit(edit state, [reword("2", "may", "should not"), insert("4", [clause("Note")])])
  _ = submit(edit state, [reword("2", "should", "shall"), remove("5")], builds_on: 1)
  expect state.lines([2])
    == ["2 to 2: (A peer )(-1 may)(+2 shall)(+1  not)( retry within 5 seconds.)"]

  accept_now(edit state, 1)
  expect state.lines([2]) == [
    "2 to 2: (A peer )(-2 should)(+2 shall)( not retry within 5 seconds.)",
    "5 to _, removed by 2: (-2 Note)",
  ]
}

test "a new reference is flagged once the draft loses its clause" {
  var state = meeting(redline_sample())
  _ = submit(edit state, [reword("4", "Annex", "Annex to [[1]]")])
  expect state.lines([1]) == ["4 to 4: (Annex)(+1  to [[1]])"]

  edit_now(edit state, [remove("1")])
  expect state.lines([1]) == ["3 to 3: (Annex)(+1  to [[removed]])", "3 is flagged"]
}

test "a flag is old news only for the same clause and the same target" {
  var state = meeting(redline_sample())
  _ = submit(edit state, [reword("3", "See", "Unlike [[2.1]], see")])
  _ = submit(edit state, [reword("4", "Annex", "[[2.1]]"), insert("4", [clause("[[2.1]]")])])
  edit_now(edit state, [remove("2.1")])
  _ = submit(edit state, [remove("2")])
  expect redline_of(state, [1]).flagged == []
  expect redline_of(state, [2]).flagged == ["4", "5"]
  expect redline_of(state, [3]).flagged == ["2"]
}

test "a move is marked even if the number stays, and names the last proposal to make it" {
  var state = meeting(redline_sample())
  _ = submit(edit state, [move("4", "0")])
  _ = submit(edit state, [move("1", "4")], builds_on: 1)
  expect state.lines([2]) == ["4 to 4, moved by 2: (Annex)"]
}

test "a proposal can build on one with a higher number" {
  var state = meeting(redline_sample())
  _ = submit(edit state, [remove("1")])
  _ = submit(edit state, [move("4", "0")])
  state.revise(ann, 1, submission_of(state, [move("1", "4")], builds_on: 2))
  expect state.lines([1, 2]) == ["4 to 4, moved by 1: (Annex)"]
}

test "each word of an added or removed clause names its own proposal" {
  var state = meeting(redline_sample())
  _ = submit(edit state, [insert("4", [clause("A note", [clause("")])])])
  _ = submit(edit state, [move("5", "4.0"), reword("5", "A", "One")], builds_on: 1)
  expect state.lines([2])
    == ["_ to 4.1, added by 1: (+2 One)(+1  note)", "_ to 4.1.1, added by 1: "]

  _ = submit(edit state, [move("2.1", "1.0"), reword("2.1", "it", "that")])
  _ = submit(edit state, [remove("1.1")], builds_on: 3)
  expect state.lines([4])[0] == "2.1 to _, removed by 4: (-4 Log )(-3 it)(-4 .)"
}

test "a word that two proposals have joined is compared whole" {
  var state = meeting(redline_sample())
  edit_now(edit state, [rewrite("1", "By e-mail")])
  _ = submit(edit state, [reword("1", "-", "")])
  _ = submit(edit state, [reword("1", "mail", "post")])
  expect state.lines([1, 2]) == ["1 to 1: (By e)(-1 -)(-2 mail)(+2 post)"]

  for id in [1, 2] { accept_now(edit state, id) }
  _ = submit(edit state, [rewrite("1", "By epost")])
  expect state.lines([3]) == []
}
