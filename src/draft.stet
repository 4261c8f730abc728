// One version of the standard, with its clauses numbered as a screen shows them.
import codec
import json { Json }
import sha256
import ./tokens { ClauseId, Content, Depth, Token, TokenId }
import ./wording

pub data Clause is Json {
  id: ClauseId,
  number: Text,
  text: Text = "",
  references: List<Text> = [],  // for each cross-reference in the text, a number or "removed"
}

// Everything else is worked out from the tokens, so only they are saved.
pub type Draft {
  pub readonly tokens: List<Token>,
  pub readonly clauses: List<Clause>,
  pub readonly hash: Text,  // of the clauses, so it says just how the text reads
  numbers: Map<ClauseId, Text>,
}

pub Draft is StandIn {
  fn stand_in(self) -> List<Token> { @tokens }
  fn from_stand_in(take value: List<Token>) -> Draft? { Draft(value) }
}

pub fn Draft.new(take text: List<Token>) -> Draft {
  claim result.tokens == old text
  claim result.shows_its_tokens(), result.has_bare_hash()

  // **References.** A reference shows the number that its clause is shown with, or else is flagged.
  claim every clause in result.clauses { name_of(clause.id, result.numbers) == clause.number }
  claim every id: ClauseId {
    name_of(id, result.numbers) == "removed" or any clause in result.clauses { clause.id == id }
  }

  // Those names are what each clause's text and list of references hold.
  claim every clause in result.clauses {
    is_written(clause, wording_in(old text, clause.id), result.clauses)
  }

  // The clauses that are shown are those that have headings.
  claim every id: ClauseId {
    has_heading(old text, id) == result.clauses.any(it => it.id == id)
  }

  // A name can mean only one thing, since no two clauses share a number or have the flag for one.
  claim every a in result.clauses {
    a.number != "removed" and every b in result.clauses { (a.number == b.number) == (a.id == b.id) }
  }

  numbers = number_clauses(text)
  clauses = write_clauses(text, numbers)
  prove every id: ClauseId { name_of(id, numbers) == shown_name(id, clauses) }
  prove every clause in clauses { clause.text == spelled(words_in(text, clause.id), numbers) } by {
    start_is_silent(clause, text, numbers)
  }

  hash = codec.hex(sha256.sha256(json.encode(clauses))[..16])
  Draft { tokens: text, clauses, hash, numbers }
}

pub fn Draft.empty() -> Draft { Draft([Token { id: TokenId(0), content: :gap(1) }]) }

pub fn Draft.has(self, clause: ClauseId) -> Bool { @numbers.has(clause) }

pub fn Draft.number_of(self, clause: ClauseId) -> Text? { @numbers.get(clause) }

pub fn Draft.spell(self, content: Content) -> Text {
  claim result == spelling(content, @numbers)

  spell(content, @numbers)
}

// Returns each clause's number, in reading order.
fn number_clauses(text: [Token]) -> Map<ClauseId, Text> {
  claim every id: ClauseId { result.has(id) == has_heading(text, id) }
  claim are_unambiguous(result)

  var numbers = Map<ClauseId, Text>(), counters = List<Int>()
  for token in text {
    invariant are_unambiguous(numbers)
    invariant every _, number in numbers { levels_of(number) <= counters }

    if token.content is :heading(clause, depth) {
      numbers[clause] = next_number(edit counters, depth)
    }
  }

  numbers
}

fn next_number(edit counters: List<Int>, depth: Depth) -> Text {
  claim old counters < counters
  claim levels_of(result) == counters and result != "removed"

  counters.truncate(depth)
  counters.grow_to(depth, 0)
  counters[depth - 1] += 1
  proof number_reads_as_its_levels(counters)
  counters.map(counter => "{counter}").join(".")
}

fn write_clauses(text: [Token], numbers: Map<ClauseId, Text>) -> List<Clause> {
  claim every clause in result { numbers.get(clause.id) == clause.number }
  claim every id, _ in numbers {
    any clause in result { clause.id == id }
  }

  claim every clause in result { is_spelled(clause, wording_in(text, clause.id), numbers) }

  wordings = Wordings(text)
  numbers.map((id, number) => write_clause(id, number, wordings.of(id), numbers))
}

fn write_clause(id: ClauseId, number: Str, words: [Token], numbers: Map<ClauseId, Text>) -> Clause {
  claim result.id == id and result.number == number
  claim is_spelled(result, words, numbers)

  var clause = Clause { id, number }
  for token in words {
    clause.text.add(spell(token.content, numbers))
    if token.content is :reference(to) { clause.references.push(name_of(to, numbers)) }
  }

  clause
}

fn spell(content: Content, numbers: Map<ClauseId, Text>) -> Text {
  match content {
    :word(word) => word
    :reference(to) => wording.reference(name_of(to, numbers))
    :heading(_, _) | :gap(_) | :start(_) => ""
  }
}

fn name_of(clause: ClauseId, numbers: Map<ClauseId, Text>) -> Text {
  numbers.get(clause) else wording.removed
}

// Where each clause's wording is in a text.
pub type Wordings { by_clause: Map<ClauseId, [Token]> }

pub fn Wordings.new(text: [Token]) -> Wordings {
  claim result.are_of(text)

  var by_clause = Map<ClauseId, [Token]>()
  for at, token in text {
    invariant every clause, words in by_clause {
      last_start(text, clause, at) is some(start)
        and words == text[start..end_of_words(text, start + 1)]
    }

    :start(clause) = token.content else continue
    var end = at + 1
    while end < text.size and text[end].content is :word(_) | :reference(_) {
      invariant end_of_words(text, end) == end_of_words(text, at + 1)

      end += 1
    }

    by_clause[clause] = text[at..end]
  }

  Wordings { by_clause }
}

// The first token is the wording's `start`, so even an empty wording has an anchor.
pub fn Wordings.of(self, clause: ClauseId) -> [Token] {
  @by_clause.get(clause) else panic("every clause has a wording")
}

pub fn Wordings.words_of(self, clause: ClauseId) -> [Token] { @of(clause)[1..] }

// ## What's proved

// Every Draft does, as only `Draft.new` makes one. A claim on the type would change the saved
// layout.
pub spec fn Draft.shows_its_tokens(self) -> Bool {
  (every clause in @clauses {
    @numbers.get(clause.id) == clause.number
      and clause.text == spelled(words_in(@tokens, clause.id), @numbers)
  })
    and every id, _ in @numbers {
      any clause in @clauses { clause.id == id }
    }
}

// Every Draft has, too. An update's fingerprint uses a dash to set its parts apart.
pub spec fn Draft.has_bare_hash(self) -> Bool { not @hash.bytes.has('-') }

// Whether a clause shows these words, with each reference named as its target is among `shown`.
spec fn is_written(clause: Clause, words: [Token], shown: [Clause]) -> Bool {
  clause.text == words.flat_map(token => match token.content {
    :word(word) => word.bytes
    :reference(to) => "[[".bytes + shown_name(to, shown) + "]]"
    else => []
  })
    and clause.references.size == targets(words).size
    and every i, to in targets(words) { clause.references[i] == shown_name(to, shown) }
}

spec fn shown_name(id: ClauseId, shown: [Clause]) -> [u8] {
  if shown.first_where(clause => clause.id == id) is some(target) {
    target.number
  } else {
    "removed"
  }
}

spec fn targets(words: [Token]) -> [ClauseId] {
  words.flat_map(token => if token.content is :reference(to) { [to] } else { [] })
}

spec fn has_heading(text: [Token], id: ClauseId) -> Bool {
  any token in text { token.content is :heading(clause, _) and clause == id }
}

// A clause's `start`, and the words that directly follow it.
spec fn wording_in(text: [Token], clause: ClauseId) -> [Token] {
  start = last_start(text, clause, text.size) else return []
  text[start..end_of_words(text, start + 1)]
}

spec fn words_in(text: [Token], clause: ClauseId) -> [Token] {
  all = wording_in(text, clause)
  if all.size == 0 { [] } else { all[1..] }
}

// A clause that the text lacks has no words.
pub spec fn Draft.words_of(self, clause: ClauseId) -> [Token] {
  if @numbers.has(clause) { words_in(@tokens, clause) } else { [] }
}

spec fn last_start(text: [Token], clause: ClauseId, before: Int) -> Int? {
  claim if result is some(at) { 0 <= at < before and at < text.size }
  claim if result is some(at) { text[at].content == :start(clause) }

  token = text.get(before - 1) else return none
  if token.content == :start(clause) { before - 1 } else { last_start(text, clause, before - 1) }
}

spec fn end_of_words(text: [Token], from: Int) -> Int {
  claim from <= result <= max(from, text.size)
  decreases text.size - from

  token = text.get(from) else return from
  if token.content is :word(_) | :reference(_) { end_of_words(text, from + 1) } else { from }
}

pub spec fn Wordings.are_of(self, text: [Token]) -> Bool {
  every clause, words in @by_clause { words == wording_in(text, clause) }
}

// The same as `is_written`, but by the table that the code looks names up in.
spec fn is_spelled(clause: Clause, words: [Token], numbers: Map<ClauseId, Text>) -> Bool {
  clause.text == spelled(words, numbers)
    and clause.references.size == targets(words).size
    and every i, to in targets(words) { clause.references[i] == (numbers.get(to) else "removed") }
}

pub spec fn Draft.numbering(self) -> Map<ClauseId, Text> { @numbers }

// How the words would read in a text whose clauses had these numbers.
pub spec fn spelled(words: [Token], numbers: Map<ClauseId, Text>) -> [u8] {
  words.flat_map(token => spelling(token.content, numbers))
}

pub spec fn spelling(content: Content, numbers: Map<ClauseId, Text>) -> [u8] {
  match content {
    :word(word) => word.bytes
    :reference(to) => "[[".bytes + (numbers.get(to) else "removed") + "]]"
    else => []
  }
}

proof fn start_is_silent(clause: Clause, text: [Token], numbers: Map<ClauseId, Text>) {
  require is_spelled(clause, wording_in(text, clause.id), numbers)
  claim clause.text == spelled(words_in(text, clause.id), numbers)

  all = wording_in(text, clause.id)
  if all.size > 0 {
    flat_map_join([all[0]], all[1..], token => spelling(token.content, numbers))
  }
}

spec fn are_unambiguous(numbers: Map<ClauseId, Text>) -> Bool {
  every a, number in numbers {
    number != "removed" and every b, other in numbers { a == b or number != other }
  }
}

// The levels of "4.2" are [4, 2].
spec fn levels_of(number: [u8]) -> [Int] { number.parts('.').map(part => parsed_int(part) else 0) }

proof fn number_reads_as_its_levels(levels: [Int]) {
  require levels.size > 0
  claim levels_of(levels.map(level => signed_decimal(level)).join(".")) == levels
}
