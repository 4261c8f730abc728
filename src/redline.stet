// Compares the draft with a preview, clause by clause, to show just what would change.
import json { Json }
import ./credits { Credits }
import ./draft { Clause, Draft, Wordings, spelled }
import ./proposals { ProposalId }
import ./runs { Passage, Run, line_up, mark_up, read_alike, text_without }
import ./tokens { ClauseId, Token }

pub data Redline is Json {
  clauses: List<MarkedClause> = [],
  renumbered: List<RenumberedClause> = [],
  flagged: List<Text> = [],  // by their numbers in the preview
}

// A clause that's added, removed, moved or reworded.
pub data MarkedClause {
  id: ClauseId,
  was: Text? = none,     // its number in the draft
  number: Text? = none,  // its number in the preview
  added_by: ProposalId? = none,
  removed_by: ProposalId? = none,
  moved_by: ProposalId? = none,
  runs: List<Run>,
}

// Any other clause whose number or references would differ.
pub data RenumberedClause { id: ClauseId, was: Text, number: Text, references: List<Text> }

type Comparison {
  draft: read Draft,
  preview: read Draft,
  before: read Wordings,  // the draft's
  after: read Wordings,   // the preview's
  credits: read Credits,
}
  claim @before.are_of(@draft.tokens), @after.are_of(@preview.tokens)

pub fn Redline.new(draft: Draft, preview: Draft, credits: Credits) -> Redline {
  spec are_texts = draft.shows_its_tokens() and preview.shows_its_tokens()

  claim if are_texts { result.is_faithful(draft, preview) }

  // Whoever reads past the struck runs reads exactly the text that the preview shows.
  claim every it in result.clauses {
    every clause in preview.clauses {
      if are_texts and clause.id == it.id { text_without(it.runs, :struck) == clause.text }
    }
  }

  (before, after) = (Wordings(draft.tokens), Wordings(preview.tokens))
  comparison = Comparison { draft, preview, before, after, credits }
  positions = positions_of(draft.clauses)
  var redline = Redline { flagged: comparison.flagged() }
  for done, clause in preview.clauses {
    invariant if are_texts { redline.is_true_of(draft, preview) }
    invariant if are_texts {
      redline.lists_all_that_differ(preview.clauses[..done], draft)
    }

    at = positions.get(clause.id) else {
      redline.clauses.push(comparison.added(clause.id))
      continue
    }

    was = draft.clauses[at]
    if comparison.changed(clause.id) is some(marked) {
      redline.clauses.push(marked)
    } else if was != clause {
      (id, number, references) = (clause.id, clause.number, clause.references)
      redline.renumbered.push(RenumberedClause { id, was: was.number, number, references })
    }
  }

  for done, clause in draft.clauses {
    invariant if are_texts { redline.is_true_of(draft, preview) }
    invariant if are_texts { redline.lists_all_that_differ(preview.clauses, draft) }
    invariant if are_texts { redline.lists_all_that_go(draft.clauses[..done], preview) }

    if not preview.has(clause.id) { redline.clauses.push(comparison.removed(clause.id)) }
  }

  redline
}

fn positions_of(clauses: [Clause]) -> Map<ClauseId, Int> {
  claim every id, at in result { 0 <= at < clauses.size and clauses[at].id == id }
  claim every clause in clauses { result.has(clause.id) }

  var positions = Map<ClauseId, Int>()
  for at, clause in clauses { positions[clause.id] = at }

  positions
}

fn Comparison.added(self, id: ClauseId) -> MarkedClause {
  claim result.id == id
  claim if @preview.has(id) and not @draft.has(id) { result.is_true_of(@draft, @preview) }

  passages = runs.compare([], @after.words_of(id), @credits)
  MarkedClause { ..@mark(id, passages), added_by: @credits.first_placed_by[id] }
}

fn Comparison.removed(self, id: ClauseId) -> MarkedClause {
  claim result.id == id
  claim if @draft.has(id) and not @preview.has(id) { result.is_true_of(@draft, @preview) }

  passages = runs.compare(@before.words_of(id), [], @credits)
  MarkedClause { ..@mark(id, passages), removed_by: @credits.last_displaced_by[id] }
}

// Returns none for a clause that isn't moved, and has no words struck or added.
fn Comparison.changed(self, id: ClauseId) -> MarkedClause? {
  claim if @draft.has(id) and @preview.has(id) {
    match result {
      some(it) => it.id == id and it.is_true_of(@draft, @preview)
      none => read_alike(@draft.words_of(id), @preview.words_of(id))
    }
  }

  moved_by = @credits.last_displaced_by.get(id)
  passages = runs.compare(@before.words_of(id), @after.words_of(id), @credits)
  if moved_by is none and runs.are_all_kept(passages) { return none }
  MarkedClause { ..@mark(id, passages), moved_by }
}

fn Comparison.mark(self, id: ClauseId, passages: [Passage]) -> MarkedClause {
  MarkedClause {
    id,
    was: @draft.number_of(id),
    number: @preview.number_of(id),
    runs: runs.write(passages, @draft, @preview, @credits),
  }
}

fn Comparison.flagged(self) -> List<Text> {
  claim if @preview.shows_its_tokens() { are_the_new_flags(result, @draft, @preview) }

  @preview.clauses.filter_map(it => if @is_newly_flagged(it.id) { it.number } else { none })
}

fn Comparison.is_newly_flagged(self, clause: ClauseId) -> Bool {
  claim if @preview.has(clause) { result == gains_a_flag(clause, @draft, @preview) }

  missing = missing_targets(@after.words_of(clause), @preview)
  if missing.is_empty() { return false }
  not (@draft.has(clause) and missing_targets(@before.words_of(clause), @draft).has_all(missing))
}

// Returns the clauses that the words refer to, and that the text lacks.
fn missing_targets(words: [Token], text: Draft) -> Set<ClauseId> {
  claim every to: ClauseId { result.has(to) == (refer_to(words, to) and not text.has(to)) }

  var missing = Set<ClauseId>()
  for token in words {
    if token.content is :reference(to) and not text.has(to) { missing.add(to) }
  }

  missing
}

// ## What's proved

// **Nothing hidden, nothing invented.** What it says of a clause is so, and one that it doesn't
// list is the same in both texts.
pub spec fn Redline.is_faithful(self, draft: Draft, preview: Draft) -> Bool {
  @is_true_of(draft, preview)
    and @lists_all_that_differ(preview.clauses, draft)
    and @lists_all_that_go(draft.clauses, preview)
    and are_the_new_flags(@flagged, draft, preview)
}

spec fn Redline.lists(self, id: ClauseId) -> Bool {
  (any it in @clauses { it.id == id }) or any it in @renumbered { it.id == id }
}

spec fn Redline.lists_all_that_differ(self, clauses: [Clause], draft: Draft) -> Bool {
  every clause in clauses { @lists(clause.id) or draft.clauses.has(clause) }
}

spec fn Redline.lists_all_that_go(self, clauses: [Clause], preview: Draft) -> Bool {
  every clause in clauses { @lists(clause.id) or preview.has(clause.id) }
}

spec fn Redline.is_true_of(self, draft: Draft, preview: Draft) -> Bool {
  (every it in @clauses { it.is_true_of(draft, preview) })
    and every it in @renumbered { it.is_true_of(draft, preview) }
}

spec fn MarkedClause.is_true_of(self, draft: Draft, preview: Draft) -> Bool {
  @was == draft.number_of(@id)
    and @number == preview.number_of(@id)
    and (draft.has(@id) or preview.has(@id))
    and mark_up(@runs, draft.words_of(@id), preview.words_of(@id), draft, preview)
}

spec fn RenumberedClause.is_true_of(self, draft: Draft, preview: Draft) -> Bool {
  draft.number_of(@id) == @was
    and read_alike(draft.words_of(@id), preview.words_of(@id))
    and any it in preview.clauses {
      it.id == @id and it.number == @number and it.references == @references
    }
}

spec fn are_the_new_flags(numbers: [Text], draft: Draft, preview: Draft) -> Bool {
  every number: Text {
    numbers.has(number) == any clause in preview.clauses {
      clause.number == number and gains_a_flag(clause.id, draft, preview)
    }
  }
}

spec fn gains_a_flag(clause: ClauseId, draft: Draft, preview: Draft) -> Bool {
  any to: ClauseId {
    is_flagged(clause, to, preview) and not is_flagged(clause, to, draft)
  }
}

spec fn is_flagged(clause: ClauseId, to: ClauseId, text: Draft) -> Bool {
  refer_to(text.words_of(clause), to) and not text.has(to)
}

spec fn refer_to(words: [Token], to: ClauseId) -> Bool {
  any token in words { token.content == :reference(to) }
}
