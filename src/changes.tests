import ./helpers { clause, insert, move, remove, reword, reword_plainly, rewrite, text_of }
import ./model_words { Symbols, is_edge }

// Applies the changes to a draft that has these clauses.
fn change_draft(clauses: [NewClause], changes: [Change]) -> Draft {
  var ids = Ids()
  empty = Draft.empty()
  draft = Draft(anchor([insert("0", clauses)], empty, edit ids).patch.apply(empty.tokens))
  Draft(anchor(changes, draft, edit ids).patch.apply(draft.tokens))
}

// Starts from "1 A | 2 B | 2.1 C | 3 D".
fn changed(changes: [Change]) -> Text {
  text_of(change_draft([clause("A"), clause("B", [clause("C")]), clause("D")], changes))
}

test "a clause can be inserted in any gap" {
  expect changed([insert("0", [clause("X")])]) == "1 X | 2 A | 3 B | 3.1 C | 4 D"
  expect changed([insert("2", [clause("X")])]) == "1 A | 2 B | 2.1 C | 3 X | 4 D"
  expect changed([insert("2.0", [clause("X")])]) == "1 A | 2 B | 2.1 X | 2.2 C | 3 D"
  expect changed([insert("3.0", [clause("X")])]) == "1 A | 2 B | 2.1 C | 3 D | 3.1 X"
}

test "a clause takes its subclauses with it" {
  expect changed([remove("2")]) == "1 A | 2 D"
  expect changed([move("2", "3.0")]) == "1 A | 2 D | 2.1 B | 2.1.1 C"
  expect changed([move("2.1", "0")]) == "1 C | 2 A | 3 B | 4 D"
}

test "a bundle uses the numbers from before any of its changes" {
  expect changed([remove("1"), remove("2")]) == "1 D"
  expect changed([insert("0", [clause("X")]), move("3", "0")]) == "1 X | 2 D | 3 A | 4 B | 4.1 C"
  expect changed([insert("2", [clause("X")]), remove("2")]) == "1 A | 2 X | 3 D"
  expect changed([move("1", "3"), move("3", "1")]) == "1 D | 2 B | 2.1 C | 3 A"
}

test "changes that make no sense are refused" {
  for change in [remove("4"), remove("0"), move("2.0", "3"), move("2", "2.1"), move("1", "9")] {
    expect changed([change]) fails Refusal { code: :bad_change, .. }
  }

  for change in [remove("2.1"), insert("2.1", [clause("X")]), move("2", "3")] {
    expect changed([change, remove("2")]) fails Refusal { code: :bad_change, .. }
  }
}

test "clauses nest twelve deep and no further" {
  var nested = clause("X")
  for _ in 1..12 { nested = clause("X", [nested]) }

  expect changed([insert("3", [nested])]).ends_with("4.1.1.1.1.1.1.1.1.1.1.1 X")
  expect changed([insert("3.0", [nested])]) fails Refusal { code: :too_large, .. }
  expect change_draft([clause("A"), nested], [move("2", "1.0")]) fails Refusal {
    code: :too_large,
    ..,
  }
}

fn reworded(text: Str, changes: [Change]) -> Text {
  change_draft([clause(text)], changes).clauses[0].text
}

test "a rewording replaces just what it quotes" {
  text = "A peer may retry, and may wait."
  expect reworded(text, [reword("1", "may wait", "shall wait"), reword("1", "A peer", "It")])
    == "It may retry, and shall wait."
  expect reworded(text, [reword("1", ", and may wait", "")]) == "A peer may retry."
  expect reworded(text, [rewrite("1", "Void.")]) == "Void."
  expect reworded("", [rewrite("1", "Scope")]) == "Scope"
}

test "a quotation has to pick out one passage that no other change takes" {
  text = "A peer may retry, and may wait."
  for strike in ["may", "must", "try"] {
    expect reworded(text, [reword("1", strike, "x")]) fails Refusal { code: :bad_change, .. }
  }

  for other in [reword("1", "peer may", "x"), rewrite("1", "x"), remove("1")] {
    expect reworded(text, [reword("1", "A peer", "x"), other]) fails Refusal {
      code: :bad_change,
      ..,
    }
  }
}

expect changed([move("2", "0"), rewrite("2.1", "X")]) == "1 B | 1.1 X | 2 A | 3 D"

// Starts from "1 A | 1.1 B | 2 See [[1.1]].".
fn with_reference(changes: [Change]) -> Draft {
  target = NewClause { text: "B", label: "b" }
  change_draft([clause("A", [target]), clause("See [[b]].")], changes)
}

test "a reference follows its clause" {
  expect text_of(with_reference([insert("0", [clause("X")])]))
    == "1 X | 2 A | 2.1 B | 3 See [[2.1]]."
  expect text_of(with_reference([move("1.1", "2"), rewrite("1.1", "Y")]))
    == "1 A | 2 See [[3]]. | 3 Y"
  expect text_of(with_reference([reword("2", "[[1.1]]", "[[2]]"), remove("1")])) == "1 See [[1]]."
}

test "a reference to a removed clause is flagged, even if another clause gets its number" {
  after = with_reference([remove("1.1"), insert("1.0", [clause("X")])])
  expect text_of(after) == "1 A | 1.1 X | 2 See [[removed]]."
  expect after.clauses[2].references == ["removed"]
}

test "a new reference has to name exactly one clause" {
  twin = NewClause { text: "X", label: "x" }
  expect changed([rewrite("1", "[[x]]"), insert("3", [twin])])
    == "1 [[4]] | 2 B | 2.1 C | 3 D | 4 X"
  expect changed([insert("0", [twin, twin])]) fails Refusal { code: :bad_change, .. }
  for text in ["[[9]]", "[[2.0]]", "[[x]]", "[[removed]]"] {
    expect changed([rewrite("1", text)]) fails Refusal { code: :bad_change, .. }
  }
}

test "a reference can't be pieced together from plain brackets" {
  expect reworded("See [1].", [reword("1", "1", "[1]")]) fails Refusal { code: :bad_change, .. }
  expect reworded("See [1].", [reword("1", "[1]", "[[1]]")]) == "See [[1]]."
}

test "a plain rewording may spell a reference, alone or with what's around it" {
  expect reworded("See it.", [reword_plainly("1", "it", "[[removed]]")]) == "See [[removed]]."
  expect reworded("[1]", [reword_plainly("1", "1", "[1]")]) == "[[1]]"
  expect reworded("[[1, 2]]", [reword_plainly("1", ", 2", "")]) == "[[1]]"
}

test "a plain rewording excuses no other change" {
  plain = reword_plainly("1", "See", "[[x]]")
  for other in [reword("1", "1", "[1]"), reword("1", ".", " [[x]]")] {
    expect reworded("See [1].", [plain, other]) fails Refusal { code: :bad_change, .. }
  }
}

// ## Any wording

// Separate proposals can leave any of these side by side, and so can make one word of two, or spell
// a reference in plain text.
type Fragment = open | close | digit | space | reference | false_reference
type Fragments = List<Fragment> where it.size <= 6

const only_clause = ClauseId(1)

fn Fragment.contents(self) -> List<Content> {
  match self {
    :open => [:word("[")]
    :close => [:word("]")]
    :digit => [:word("1")]
    :space => [:word(" ")]
    :reference => [:reference(only_clause)]
    :false_reference => ["[", "[", "1", "]", "]"].map(mark => Content.word(mark))
  }
}

fn reworded_fragments(fragments: [Fragment], changes: [Change]) -> Text {
  reworded_tokens(fragments.flat_map(it => it.contents()), changes)
}

fn reworded_tokens(words: [Content], changes: [Change]) -> Text {
  var ids = Ids(), contents: List<Content> = [:gap(1), :heading(only_clause, 1)]
  contents.push(:start(only_clause))
  contents.extend(words + [Content.gap(2), :gap(1)])
  draft = Draft(ids.new_tokens(contents))
  Draft(anchor(changes, draft, edit ids).patch.apply(draft.tokens)).clauses[0].text
}

fn count_references(text: Str) -> Int { wording.split(text).count(it => it.starts_with("[[")) }

test "what a rewording does depends only on the text that's shown" (fragments: Fragments) {
  shown = wording.split(reworded_fragments(fragments, []))
  for start in 0..shown.size {
    for end in start + 1..=shown.size {
      passage = shown[start..end]
      var times = 0
      for at in 0..shown.size {
        if shown[at..].first_items(passage.size) == passage { times += 1 }
      }

      for added in ["", "~", "[", "]", "1", "[[1]]"] {
        parts: List<Text> = [shown[..start].join(""), added, shown[end..].join("")]
        if times == 1 {
          expect reworded_fragments(fragments, [reword_plainly("1", passage.join(""), added)])
            == parts.join("")
        }

        changes = [reword("1", passage.join(""), added)]
        if times == 1 and count_references(parts.join("")) == parts.sum(count_references) {
          expect reworded_fragments(fragments, changes) == parts.join("")
        } else {
          expect reworded_fragments(fragments, changes) fails Refusal { code: :bad_change, .. }
        }
      }
    }
  }
}

// A saved draft, or one whose words have been joined, may have several tokens to a word.
test "a quotation takes whole words, however they're saved" (symbols: Symbols) {
  pieces = each(symbols.map(it => "{it.text}"), wording.split(model_words.text_of(symbols)))
  words = pieces.map(piece => Content.word(piece))
  for start in 0..symbols.size {
    for end in start + 1..=symbols.size {
      passage = symbols[start..end]
      places = List.filled_by(symbols.size, at => at).filter(at => {
        symbols[at..].first_items(passage.size) == passage
          and is_edge(symbols, at)
          and is_edge(symbols, at + passage.size)
      })

      changes = [reword("1", model_words.text_of(passage), "~")]
      if places is [at] {
        (front, back) = (symbols[..at], symbols[at + passage.size..])
        expect reworded_tokens(words, changes)
          == "{model_words.text_of(front)}~{model_words.text_of(back)}"
      } else {
        expect reworded_tokens(words, changes) fails Refusal { code: :bad_change, .. }
      }
    }
  }
}
