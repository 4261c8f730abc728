import ./tokens { ClauseId, Ids }

fn text(word: Str) -> Frozen<Draft> {
  var ids = Ids()
  Frozen.of(Draft(ids.new_tokens([:heading(ClauseId(1), 1), :start(ClauseId(1)), :word(word)])))
}

// Returns what the sender of this fingerprint is told, for a change and for an acceptance.
fn answers(seen: Str, current: Amendment) -> (Text, Text) {
  var to_change = "ok", to_acceptance = "ok"
  check_text(seen, current.preview.value) catch refusal { to_change = refusal.message }
  check_amendment(seen, current) catch refusal { to_acceptance = refusal.message }
  (to_change, to_acceptance)
}

test "a refusal says what the fingerprint doesn't vouch for" {
  current = Amendment { draft: text("may"), preview: text("shall"), proposals: [1, 2] }
  expect answers(of_amendment(Amendment { ..current, proposals: [2, 1] }), current) == ("ok", "ok")

  for seen in [
    of_draft(current.preview.value),
    of_amendment(Amendment { ..current, draft: text("can") }),
    of_amendment(Amendment { ..current, proposals: [2] }),
  ] {
    expect answers(seen, current)
      == ("ok", "the draft or the proposals aren't the ones that you saw")
  }

  other_text = "the text isn't the one that you saw"
  for seen in ["", of_amendment(Amendment { ..current, preview: text("must") })] {
    expect answers(seen, current) == (other_text, other_text)
  }

  unseen = "there are changes outside the part that you saw, so select the whole text"
  expect answers(of_partial_view(current), current) == (unseen, unseen)
}
