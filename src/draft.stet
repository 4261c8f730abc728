// One version of the standard, with its clauses numbered as a screen shows them.
import codec
import json { Json }
import sha256
import ./tokens { ClauseId, Content, Depth, Token, TokenId }
import ./wording

pub data Clause is Json {
  id: ClauseId,
  number: Text,
  text: Text = "",
  references: List<Text> = [],  // for each cross-reference in the text, a number or "removed"
}

// Everything else is worked out from the tokens, so only they are saved.
pub type Draft {
  pub readonly tokens: List<Token>,
  pub readonly clauses: List<Clause>,
  pub readonly fingerprint: Text,  // A client sends this back to say which text it has seen.
  numbers: Map<ClauseId, Text>,
}

pub Draft is StandIn {
  fn stand_in(self) -> List<Token> { @tokens }
  fn from_stand_in(take value: List<Token>) -> Draft? { Draft(value) }
}

pub fn Draft.new(take text: List<Token>) -> Draft {
  claim result.tokens == old text

  // **References.** A reference shows the number that its clause is shown with, or else is flagged.
  claim every clause in result.clauses { name_of(clause.id, result.numbers) == clause.number }
  claim every id: ClauseId {
    name_of(id, result.numbers) == "removed" or any clause in result.clauses { clause.id == id }
  }

  numbers = number_clauses(text)
  clauses = write_clauses(text, numbers)
  fingerprint = codec.hex(sha256.sha256(json.encode(clauses))[..16])
  Draft { tokens: text, clauses, fingerprint, numbers }
}

pub fn Draft.empty() -> Draft { Draft([Token { id: TokenId(0), content: :gap(1) }]) }

pub fn Draft.number_of(self, clause: ClauseId) -> Text? { @numbers.get(clause) }

pub fn Draft.spell(self, content: Content) -> Text { spell(content, @numbers) }

// Returns each clause's number, in reading order.
fn number_clauses(text: [Token]) -> Map<ClauseId, Text> {
  var numbers = Map<ClauseId, Text>(), counters = List<Int>()
  for token in text {
    if token.content is :heading(clause, depth) {
      numbers[clause] = next_number(edit counters, depth)
    }
  }

  numbers
}

fn next_number(edit counters: List<Int>, depth: Depth) -> Text {
  counters.truncate(depth)
  counters.grow_to(depth, 0)
  counters[depth - 1] += 1
  counters.map(counter => "{counter}").join(".")
}

fn write_clauses(text: [Token], numbers: Map<ClauseId, Text>) -> List<Clause> {
  wordings = Wordings(text)
  numbers.map((id, number) => write_clause(id, number, wordings.of(id), numbers))
}

fn write_clause(id: ClauseId, number: Str, words: [Token], numbers: Map<ClauseId, Text>) -> Clause {
  claim result.id == id and result.number == number

  var clause = Clause { id, number }
  for token in words {
    clause.text.add(spell(token.content, numbers))
    if token.content is :reference(to) { clause.references.push(name_of(to, numbers)) }
  }

  clause
}

fn spell(content: Content, numbers: Map<ClauseId, Text>) -> Text {
  match content {
    :word(word) => word
    :reference(to) => wording.reference(name_of(to, numbers))
    :heading(_, _) | :gap(_) | :start(_) => ""
  }
}

fn name_of(clause: ClauseId, numbers: Map<ClauseId, Text>) -> Text {
  numbers.get(clause) else wording.removed
}

// Where each clause's wording is in a text.
pub type Wordings { by_clause: Map<ClauseId, [Token]> }

pub fn Wordings.new(text: [Token]) -> Wordings {
  var by_clause = Map<ClauseId, [Token]>()
  for at, token in text {
    :start(clause) = token.content else continue
    var end = at + 1
    while end < text.size and text[end].content is :word(_) | :reference(_) { end += 1 }
    by_clause[clause] = text[at..end]
  }

  Wordings { by_clause }
}

// The first token is the wording's `start`, so even an empty wording has an anchor.
pub fn Wordings.of(self, clause: ClauseId) -> [Token] {
  @by_clause.get(clause) else panic("every clause has a wording")
}
