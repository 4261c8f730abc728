fn draft_of(contents: [Content]) -> Draft {
  Draft(List.filled_by(contents.size, i => Token { id: TokenId(i), content: contents[i] }))
}

test "numbers start again under each clause" {
  var contents = List<Content>()
  depths: List<Depth> = [1, 2, 3, 2, 1, 2]
  for i, depth in depths {
    contents.extend([:heading(ClauseId(i), depth), :start(ClauseId(i))])
  }

  expect draft_of(contents).clauses.map(it => it.number) == ["1", "1.1", "1.1.1", "1.2", "2", "2.1"]
}

test "a wording belongs to its clause wherever it is in the list" {
  (a, b) = (ClauseId(1), ClauseId(2))
  near = draft_of([:heading(a, 1), :start(a), :word("A"), :heading(b, 1), :start(b), :word("B")])
  far = draft_of([:start(b), :word("B"), :heading(a, 1), :heading(b, 1), :start(a), :word("A")])
  expect far.clauses.map(it => it.text) == ["A", "B"]
  expect far.hash == near.hash
  expect far.hash != Draft.empty().hash
}

test "the hash changes with anything that a screen is shown" {
  (a, b) = (ClauseId(1), ClauseId(2))
  drafts = [
    draft_of([:heading(a, 1), :heading(b, 1), :start(a), :start(b)]),
    draft_of([:heading(b, 1), :heading(a, 1), :start(a), :start(b)]),  // Only the ids differ.
    draft_of([:heading(a, 1), :heading(b, 2), :start(a), :start(b)]),  // only a number
    draft_of([:heading(a, 1), :heading(b, 1), :start(a), :start(b), :word("[[1]]")]),
    draft_of([:heading(a, 1), :heading(b, 1), :start(a), :start(b), :reference(a)]),
    draft_of([:heading(a, 1), :heading(b, 1), :start(a), :start(b), :word("[[2]]")]),
  ]

  expect Set.of(drafts.map(it => it.hash)).size == drafts.size
}
