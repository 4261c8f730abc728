import ./model_words { Symbol, Symbols }
import ./patch { Patch, apply_all }
import ./tokens { ClauseId, Ids }

// The pieces are tokens, separated by "|". "@1" and "@2" are references to clauses that are gone.
fn contents(pieces: Str) -> List<Content> {
  pieces.split('|').filter(piece => piece != "").map(piece => match piece {
    "@1" => Content.reference(ClauseId(1))
    "@2" => Content.reference(ClauseId(2))
    else => Content.word(piece)
  })
}

// Each change is a proposal, which puts its pieces in place of the tokens from `start` up to `end`.
fn marked(pieces: Str, changes: [(Int, Int, Str)]) -> Text {
  var ids = Ids(), patches = List<(ProposalId, Frozen<Patch>)>()
  before = ids.new_tokens(contents(pieces))
  for at, (start, end, added) in changes {
    var patch = Patch {}
    for token in before[start..end] { patch.replacements[token.id] = [] }

    patch.replacements[before[start].id] = ids.new_tokens(contents(added))
    patches.push((at + 1, Frozen.of(patch)))
  }

  (after, credits) = (apply_all(before, patches.map(it => it.1)), Credits(before, patches))
  markup(write(compare(before, after, credits), Draft.empty(), Draft.empty(), credits))
}

// Writes runs as in "(A peer )(-1 may)(+1 shall)".
pub fn markup(runs: [Run]) -> Text {
  runs
    .map(run => match (run.mark, run.by) {
      (:kept, none) => "({run.text})"
      (:struck, some(by)) => "(-{by} {run.text})"
      (:added, some(by)) => "(+{by} {run.text})"
      else => panic("just the struck and added runs name a proposal")
    })
    .join("")
}

test "marks follow the words that each proposal took and wrote" {
  expect marked("", []) == ""
  expect marked("a| |b| |c", [(4, 5, ""), (0, 1, "x| |y")]) == "(-2 a)(+2 x y)( b )(-1 c)"
  expect marked("a| |b| |c", [(0, 5, "x| |b| |y")]) == "(-1 a b c)(+1 x b y)"
}

test "where marks touch, everything struck comes first" {
  expect marked("a| |b", [(0, 2, "x|,"), (2, 3, "y")]) == "(-1 a )(-2 b)(+1 x,)(+2 y)"
  expect marked("a| |b", [(0, 2, ""), (2, 3, "a| |b")]) == "(a b)"
}

test "what both sides begin with is kept, and then what both end with" {
  expect marked("a| |5|.", [(0, 4, "a| |50|.")]) == "(a )(-1 5)(+1 50)(.)"
  expect marked("a", [(0, 1, "a| |a")]) == "(a)(+1  a)"
  expect marked("a| |a", [(0, 3, "a")]) == "(a)(-1  a)"
}

test "a word that proposals have joined is kept or marked whole" {
  expect marked("e|mail| |a| |e|mail", [(0, 7, "email| |b| |email")])
    == "(email )(-1 a)(+1 b)( email)"
  expect marked("e|mail", [(0, 2, "e|-|mail")]) == "(-1 email)(+1 e-mail)"
  expect marked("e|-|mail", [(0, 2, "e"), (2, 3, "post")]) == "(-1 e-)(-2 mail)(+1 e)(+2 post)"
  expect marked("email|.", [(0, 1, "e"), (1, 2, "mail|!")]) == "(email)(-2 .)(+2 !)"
}

test "references match by their clauses, and not by how they look" {
  expect marked("@1", [(0, 1, "@1")]) == "([[removed]])"
  expect marked("@1", [(0, 1, "@2")]) == "(-1 [[removed]])(+1 [[removed]])"
  expect marked("[|[|removed|]|]", [(0, 5, "@1")]) == "(-1 [[removed]])(+1 [[removed]])"
}

// ## Any wording

// There are so few of these that the two sides often begin or end alike.
table Fragment | piece: Str {
  a            | "a"
  b            | "b"
  ab           | "ab"
  space        | " "
  stop         | "."
  reference    | "@1"
}

type Side = List<Fragment> where it.size <= 6

fn as_pieces(side: [Fragment]) -> Text { side.map(it => it.piece).join("|") }

fn as_shown(side: [Fragment]) -> List<Text> {
  wording.split(side.map(it => it.piece).join("").replace("@1", "[[removed]]"))
}

test "what's kept depends only on the text that's shown" (
  start: Side,
  x: Side,
  y: Side,
  end: Side,
) {
  (before, after) = (start + x + end, start + y + end)
  if before.is_empty() { return }  // A change takes at least one token.

  expect marked(as_pieces(before), [(0, before.size, as_pieces(after).replace("a|b", "ab"))])
    == expected_marks(as_shown(before), as_shown(after))
}

// The struck side has a token for each character, as a saved draft may have several to a word.
test "a mark never begins or ends inside a word" (
  start: Symbols,
  x: Symbol,
  y: Symbol,
  end: Symbols,
) {
  (before, after) = (start + [x] + end, start + [y] + end)
  (struck, added) = (model_words.pieces_of(before), model_words.pieces_of(after))
  written = each(added.join("|"), after.map(it => it.text).join("|"))
  expect marked(before.map(it => it.text).join("|"), [(0, before.size, written)])
    == expected_marks(struck, added)
}

fn expected_marks(struck: [Text], added: [Text]) -> Text {
  most = min(struck.size, added.size)
  var front = 0, back = 0
  for n in 0..=most {
    if struck[..n] == added[..n] { front = n }
  }

  for n in 0..=most - front {
    if struck.last_items(n) == added.last_items(n) { back = n }
  }

  (first, last) = (added[..front].join(""), added.last_items(back).join(""))
  (out, new) =
    (struck[front..struck.size - back].join(""), added[front..added.size - back].join(""))
  "({first})(-1 {out})(+1 {new})({last})"
    .replace("()", "")
    .replace("(-1 )", "")
    .replace("(+1 )", "")
}
