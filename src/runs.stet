// Marks up one clause's wording for a redline, as runs of text that's kept, struck or added.
import json { Json }
import ./credits { Credits }
import ./draft { Draft, spelled, spelling }
import ./proposals { ProposalId }
import ./tokens { ClauseId, Content, Token }
import ./wording

pub type Mark = kept | struck | added

pub data Run { mark: Mark, text: Text, by: ProposalId? = none }

pub Run is Json { mark as "type" }

// Neighboring tokens that have the same mark, though perhaps from several proposals.
pub data Passage { mark: Mark, words: [Token] }

// Lines up a clause's words in the draft with its words in the preview.
pub fn compare(before: [Token], after: [Token], credits: Credits) -> List<Passage> {
  claim line_up(result, before, after)

  var passages = List<Passage>(), i = 0, j = 0
  while i < before.size or j < after.size {
    // The passages so far account for every word that has been passed on either side.
    invariant i <= before.size and j <= after.size and line_up(passages, before[..i], after[..j])

    kept = count_shared(before[i..], after[j..])
    shared = Passage { mark: :kept, words: after[j..j + kept] }
    proof passages_add_up(passages, [shared], before, after, i, j, kept, kept)
    passages.push(shared)
    i += kept
    j += kept

    struck = count_leading(before[i..], token => credits.taken_by.has(token.id))
    added = count_leading(after[j..], token => credits.written_by.has(token.id))
    if kept + struck + added == 0 { panic("only a proposal changes a wording") }
    marked = narrow(before[i..i + struck], after[j..j + added])
    proof passages_add_up(passages, marked, before, after, i, j, struck, added)
    passages.extend(marked)
    i += struck
    j += added
  }

  passages
}

fn count_shared(a: [Token], b: [Token]) -> Int {
  claim 0 <= result <= min(a.size, b.size) and a[..result] == b[..result]

  var count = 0
  while count < a.size and count < b.size and a[count] == b[count] { count += 1 }

  count
}

fn count_leading(words: [Token], is_wanted: fn(Token) -> Bool) -> Int {
  words.find_where(token => not is_wanted(token)) else words.size
}

// Shows the pieces that both sides begin with as kept, and then those that both end with.
fn narrow(struck: [Token], added: [Token]) -> [Passage; 4] {
  claim line_up(result, struck, added)

  (i, j) = end_of_same_start(struck, added)
  (m, n) = start_of_same_end(struck[i..], added[j..])
  [
    Passage { mark: :kept, words: added[..j] },
    Passage { mark: :struck, words: struck[i..i + m] },
    Passage { mark: :added, words: added[j..j + n] },
    Passage { mark: :kept, words: added[j + n..] },
  ]
}

// This and the next return a position on each side, since a word can be several tokens. Proposals
// may have joined it, or an older server may have saved it that way.
fn end_of_same_start(a: [Token], b: [Token]) -> (Int, Int) {
  claim 0 <= result.0 <= a.size and 0 <= result.1 <= b.size
  claim read_alike(a[..result.0], b[..result.1])

  var i = 0, j = 0
  while i < a.size and j < b.size {
    (m, n) = (end_of_piece(a, i), end_of_piece(b, j))
    if joined(a[i..m]) != joined(b[j..n]) { break }
    (i, j) = (m, n)
  }

  (i, j)
}

fn start_of_same_end(a: [Token], b: [Token]) -> (Int, Int) {
  claim 0 <= result.0 <= a.size and 0 <= result.1 <= b.size
  claim read_alike(a[result.0..], b[result.1..])

  var i = a.size, j = b.size
  while i > 0 and j > 0 {
    (m, n) = (start_of_piece(a, i), start_of_piece(b, j))
    if joined(a[m..i]) != joined(b[n..j]) { break }
    proof alike_parts_join(a[m..], b[n..], i - m, j - n)
    (i, j) = (m, n)
  }

  (i, j)
}

// A piece is a whole word, a space, a punctuation mark or a reference.
fn end_of_piece(words: [Token], start: Int) -> Int {
  require 0 <= start < words.size
  claim start < result <= words.size and is_piece(words[start..result])

  var end = start + 1
  while end < words.size and belongs_to_word(words, end - 1) and belongs_to_word(words, end) {
    end += 1
  }

  end
}

fn start_of_piece(words: [Token], end: Int) -> Int {
  require 0 < end <= words.size
  claim 0 <= result < end and is_piece(words[result..end])

  var start = end - 1
  while start > 0 and belongs_to_word(words, start) and belongs_to_word(words, start - 1) {
    start -= 1
  }

  start
}

// Whether the token is a word, or a mark that joins its neighbors into one, as in "1.5".
fn belongs_to_word(words: [Token], at: Int) -> Bool {
  words[at].content is :word(word)
    and (wording.is_word(word)
      or wording.joins(word_at(words, at - 1), word, word_at(words, at + 1)))
}

// Nothing is joined to a reference, or across either end.
fn word_at(words: [Token], at: Int) -> Str {
  if words.get(at) is some(token) and token.content is :word(word) { word } else { "" }
}

fn joined(piece: [Token]) -> Content {
  proved require is_piece(piece)
  claim every numbers: Map<ClauseId, Text> { spelling(result, numbers) == spelled(piece, numbers) }

  if piece is [only] { return only.content }
  var whole = ""
  for token in piece {
    if token.content is :word(word) { whole.add(word) }
  }

  :word(whole)
}

pub fn are_all_kept(passages: [Passage]) -> Bool {
  claim if result {
    words_without(passages, :added) == words_without(passages, :struck)
  }

  passages.all(it => it.mark is :kept or it.words.is_empty())
}

// Struck references have the draft's numbers, and the others have the preview's.
pub fn write(passages: [Passage], draft: Draft, preview: Draft, credits: Credits) -> List<Run> {
  claim every left_out: Mark {
    text_without(result, left_out) == shown_without(passages, left_out, draft, preview)
  }

  claim text_without(result, :struck)
      == spelled(words_without(passages, :struck), preview.numbering()) by {
    only_struck_words_are_old(passages, draft, preview)
  }

  var runs = List<Run>()
  for passage in passages {
    for token in passage.words {
      (mark, id, content) = (passage.mark, token.id, token.content)
      append(edit runs, match mark {
        :kept => Run { mark, text: preview.spell(content) }
        :struck => Run { mark, text: draft.spell(content), by: credits.taken_by[id] }
        :added => Run { mark, text: preview.spell(content), by: credits.written_by[id] }
      })
    }
  }

  runs
}

fn append(edit runs: List<Run>, take run: Run) {
  claim every left_out: Mark {
    text_without(runs, left_out) == text_without(old runs + [old run], left_out)
  }

  if runs.last() is some(last) and last.mark == run.mark and last.by == run.by {
    runs[runs.size - 1].text.add(run.text)
  } else {
    runs.push(run)
  }
}

// ## What's proved

// The kept and added runs spell `after`. The kept and struck ones spell `before`, except that kept
// references have the preview's numbers.
pub spec fn mark_up(
  runs: [Run],
  before: [Token],
  after: [Token],
  draft: Draft,
  preview: Draft,
) -> Bool {
  text_without(runs, :struck) == spelled(after, preview.numbering())
    and any passages: List<Passage> {
      line_up(passages, before, after)
        and text_without(runs, :added) == shown_without(passages, :added, draft, preview)
    }
}

// Whether they're the same words and references, so that no numbering could tell them apart.
pub spec fn read_alike(a: [Token], b: [Token]) -> Bool {
  every numbers: Map<ClauseId, Text> { spelled(a, numbers) == spelled(b, numbers) }
}

pub spec fn line_up(passages: [Passage], before: [Token], after: [Token]) -> Bool {
  read_alike(words_without(passages, :added), before)
    and read_alike(words_without(passages, :struck), after)
}

pub spec fn words_without(passages: [Passage], left_out: Mark) -> [Token] {
  passages.flat_map(it => if it.mark == left_out { [] } else { it.words })
}

pub spec fn text_without(runs: [Run], left_out: Mark) -> [u8] {
  runs.flat_map(it => if it.mark == left_out { [] } else { it.text.bytes })
}

pub spec fn shown_without(
  passages: [Passage],
  left_out: Mark,
  draft: Draft,
  preview: Draft,
) -> [u8] {
  passages.flat_map(it => if it.mark == left_out {
    []
  } else {
    spelled(it.words, if it.mark is :struck { draft.numbering() } else { preview.numbering() })
  })
}

spec fn is_piece(words: [Token]) -> Bool {
  words.size == 1 or every token in words { token.content is :word(_) }
}

proof fn alike_parts_join(a: [Token], b: [Token], i: Int, j: Int) {
  require 0 <= i <= a.size, 0 <= j <= b.size
  require read_alike(a[..i], b[..j]), read_alike(a[i..], b[j..])
  claim read_alike(a, b)
}

proof fn passages_add_up(
  front: [Passage],
  back: [Passage],
  before: [Token],
  after: [Token],
  i: Int,
  j: Int,
  m: Int,
  n: Int,
) {
  require 0 <= i <= i + m <= before.size, 0 <= j <= j + n <= after.size
  require line_up(front, before[..i], after[..j]), line_up(back, before[i..i + m], after[j..j + n])
  claim line_up(front + back, before[..i + m], after[..j + n])
}

proof fn only_struck_words_are_old(passages: [Passage], draft: Draft, preview: Draft) {
  claim shown_without(passages, :struck, draft, preview)
    == spelled(words_without(passages, :struck), preview.numbering())

  if passages.size > 0 {
    only_struck_words_are_old(passages[..passages.size - 1], draft, preview)
  }
}
