// Marks up one clause's wording for a redline, as runs of text that's kept, struck or added.
import json { Json }
import ./credits { Credits }
import ./draft { Draft }
import ./proposals { ProposalId }
import ./tokens { Content, Token }
import ./wording

pub type Mark = kept | struck | added

pub data Run { mark: Mark, text: Text, by: ProposalId? = none }

pub Run is Json { mark as "type" }

// Neighboring tokens that have the same mark, though perhaps from several proposals.
pub data Passage { mark: Mark, words: [Token] }

// Lines up a clause's words in the draft with its words in the preview.
pub fn compare(before: [Token], after: [Token], credits: Credits) -> List<Passage> {
  var passages = List<Passage>(), i = 0, j = 0
  while i < before.size or j < after.size {
    kept = count_shared(before[i..], after[j..])
    passages.push(Passage { mark: :kept, words: after[j..j + kept] })
    i += kept
    j += kept

    struck = count_leading(before[i..], token => credits.taken_by.has(token.id))
    added = count_leading(after[j..], token => credits.written_by.has(token.id))
    if kept + struck + added == 0 { panic("only a proposal changes a wording") }
    passages.extend(narrow(before[i..i + struck], after[j..j + added]))
    i += struck
    j += added
  }

  passages
}

fn count_shared(a: [Token], b: [Token]) -> Int {
  var count = 0
  while count < a.size and count < b.size and a[count] == b[count] { count += 1 }

  count
}

fn count_leading(words: [Token], is_wanted: fn(Token) -> Bool) -> Int {
  words.find_where(token => not is_wanted(token)) else words.size
}

// Shows the pieces that both sides begin with as kept, and then those that both end with.
fn narrow(struck: [Token], added: [Token]) -> [Passage; 4] {
  (i, j) = end_of_same_start(struck, added)
  (m, n) = start_of_same_end(struck[i..], added[j..])
  [
    Passage { mark: :kept, words: added[..j] },
    Passage { mark: :struck, words: struck[i..i + m] },
    Passage { mark: :added, words: added[j..j + n] },
    Passage { mark: :kept, words: added[j + n..] },
  ]
}

// This and the next return a position on each side, since a word that proposals have joined is
// several tokens.
fn end_of_same_start(a: [Token], b: [Token]) -> (Int, Int) {
  var i = 0, j = 0
  while i < a.size and j < b.size {
    (m, n) = (end_of_piece(a, i), end_of_piece(b, j))
    if joined(a[i..m]) != joined(b[j..n]) { break }
    (i, j) = (m, n)
  }

  (i, j)
}

fn start_of_same_end(a: [Token], b: [Token]) -> (Int, Int) {
  var i = a.size, j = b.size
  while i > 0 and j > 0 {
    (m, n) = (start_of_piece(a, i), start_of_piece(b, j))
    if joined(a[m..i]) != joined(b[n..j]) { break }
    (i, j) = (m, n)
  }

  (i, j)
}

// A piece is a whole word, a space, a punctuation mark or a reference.
fn end_of_piece(words: [Token], start: Int) -> Int {
  var end = start + 1
  while end < words.size and is_word(words[end - 1]) and is_word(words[end]) { end += 1 }

  end
}

fn start_of_piece(words: [Token], end: Int) -> Int {
  var start = end - 1
  while start > 0 and is_word(words[start]) and is_word(words[start - 1]) { start -= 1 }

  start
}

fn is_word(token: Token) -> Bool { token.content is :word(word) and wording.is_word(word) }

fn joined(piece: [Token]) -> Content {
  if piece is [only] { return only.content }
  var whole = ""
  for token in piece {
    if token.content is :word(word) { whole.add(word) }
  }

  :word(whole)
}

// Struck references have the draft's numbers, and the others have the preview's.
pub fn write(passages: [Passage], draft: Draft, preview: Draft, credits: Credits) -> List<Run> {
  var runs = List<Run>()
  for passage in passages {
    for token in passage.words {
      (mark, id, content) = (passage.mark, token.id, token.content)
      append(edit runs, match mark {
        :kept => Run { mark, text: preview.spell(content) }
        :struck => Run { mark, text: draft.spell(content), by: credits.taken_by[id] }
        :added => Run { mark, text: preview.spell(content), by: credits.written_by[id] }
      })
    }
  }

  runs
}

fn append(edit runs: List<Run>, take run: Run) {
  if runs.last() is some(last) and last.mark == run.mark and last.by == run.by {
    runs[runs.size - 1].text.add(run.text)
  } else {
    runs.push(run)
  }
}
