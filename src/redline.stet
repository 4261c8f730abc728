// Compares the draft with a preview, clause by clause, to show just what would change.
import json { Json }
import ./credits { Credits }
import ./draft { Clause, Draft, Wordings }
import ./proposals { ProposalId }
import ./runs { Passage, Run }
import ./tokens { ClauseId, Token }

pub data Redline is Json {
  clauses: List<MarkedClause> = [],
  renumbered: List<Renumbered> = [],
  flagged: List<Text> = [],  // by their numbers in the preview
}

// A clause that's added, removed, moved or reworded.
pub data MarkedClause {
  id: ClauseId,
  was: Text? = none,     // its number in the draft
  number: Text? = none,  // its number in the preview
  added_by: ProposalId? = none,
  removed_by: ProposalId? = none,
  moved_by: ProposalId? = none,
  runs: List<Run>,
}

// Any other clause whose number or references would differ.
pub data Renumbered { id: ClauseId, was: Text, number: Text, references: List<Text> }

type Comparison {
  draft: read Draft,
  preview: read Draft,
  before: read Wordings,  // the draft's
  after: read Wordings,   // the preview's
  credits: read Credits,
}

pub fn Redline.new(draft: Draft, preview: Draft, credits: Credits) -> Redline {
  (before, after) = (Wordings(draft.tokens), Wordings(preview.tokens))
  comparison = Comparison { draft, preview, before, after, credits }
  var positions = Map<ClauseId, Int>()
  for at, clause in draft.clauses { positions[clause.id] = at }

  var redline = Redline {}
  for clause in preview.clauses {
    if comparison.is_newly_flagged(clause.id) { redline.flagged.push(clause.number) }
    at = positions.get(clause.id) else {
      redline.clauses.push(comparison.added(clause))
      continue
    }

    was = draft.clauses[at]
    if comparison.changed(was, clause) is some(marked) {
      redline.clauses.push(marked)
    } else if was != clause {
      (id, number, references) = (clause.id, clause.number, clause.references)
      redline.renumbered.push(Renumbered { id, was: was.number, number, references })
    }
  }

  for clause in draft.clauses {
    if not preview.has(clause.id) { redline.clauses.push(comparison.removed(clause)) }
  }

  redline
}

fn Comparison.added(self, clause: Clause) -> MarkedClause {
  MarkedClause {
    id: clause.id,
    number: clause.number,
    added_by: @credits.first_placed_by[clause.id],
    runs: @write(runs.compare([], @after.words_of(clause.id), @credits)),
  }
}

fn Comparison.removed(self, clause: Clause) -> MarkedClause {
  MarkedClause {
    id: clause.id,
    was: clause.number,
    removed_by: @credits.last_displaced_by[clause.id],
    runs: @write(runs.compare(@before.words_of(clause.id), [], @credits)),
  }
}

// Returns none for a clause that isn't moved, and has no words struck or added.
fn Comparison.changed(self, was: Clause, clause: Clause) -> MarkedClause? {
  id = clause.id
  moved_by = @credits.last_displaced_by.get(id)
  passages = runs.compare(@before.words_of(id), @after.words_of(id), @credits)
  if moved_by is none and passages.all(it => it.mark is :kept or it.words.is_empty()) {
    return none
  }

  MarkedClause { id, was: was.number, number: clause.number, moved_by, runs: @write(passages) }
}

fn Comparison.write(self, passages: [Passage]) -> List<Run> {
  runs.write(passages, @draft, @preview, @credits)
}

fn Comparison.is_newly_flagged(self, clause: ClauseId) -> Bool {
  missing = missing_targets(@after.words_of(clause), @preview)
  if missing.is_empty() { return false }
  not (@draft.has(clause) and missing_targets(@before.words_of(clause), @draft).has_all(missing))
}

// Returns the clauses that the words refer to, and that the text lacks.
fn missing_targets(words: [Token], text: Draft) -> Set<ClauseId> {
  var missing = Set<ClauseId>()
  for token in words {
    if token.content is :reference(to) and not text.has(to) { missing.add(to) }
  }

  missing
}
