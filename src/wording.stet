// Splits a clause's wording into the pieces that proposals can be anchored to, and finds
// quotations.
import unicode

pub type Wording = Text where is_printable(it), "can't have control characters"

pub fn is_printable(text: Str) -> Bool {
  text.chars.all(c => c is '\n' | '\t' or not c.is_unsafe_to_print())
}

// Each word is a piece, and so is each cross-reference, space and punctuation mark.
pub fn split(text: Str) -> List<Text> { split_by(text, first_piece_size) }

// Here, what looks like a cross-reference is just brackets and words.
pub fn split_plain(text: Str) -> List<Text> { split_by(text, first_plain_piece_size) }

fn split_by(text: Str, first_size: fn(Str) -> Int) -> List<Text> {
  var pieces = List<Text>(), rest = text
  while not rest.is_empty() {
    size = first_size(rest)
    pieces.push(rest[..size])
    rest = rest[size..]
  }

  pieces
}

fn first_piece_size(text: Str) -> Int {
  name = leading_reference(text) else return first_plain_piece_size(text)
  reference(name).size
}

fn first_plain_piece_size(text: Str) -> Int {
  first = text.chars.first() else panic("a piece isn't empty")
  if is_word_character(first) { first_word_size(text) } else { first.utf8_size() }
}

fn first_word_size(text: Str) -> Int {
  var size = 0
  loop {
    size += unicode.split_prefix_where(text[size..], is_word_character).0.size
    mark = text[size..].chars.first() else return size
    end = size + mark.utf8_size()
    if not joins(text[..size], text[size..end], text[end..]) { return size }
    size = end
  }
}

// Whether a mark makes one word of the piece before it and what follows, as in "1.5" and "can't".
pub fn joins(before: Str, mark: Str, after: Str) -> Bool {
  match mark {
    "." | "," => before.bytes.last() is some('0'..='9') and after.bytes.first() is some('0'..='9')
    "'" | "’" => is_word(before) and is_word(after)
    else => false
  }
}

// Whether a piece would run together with a word that's put next to it.
pub fn is_word(piece: Str) -> Bool {
  piece.chars.first() is some(first) and is_word_character(first)
}

fn is_word_character(c: Char) -> Bool { not (c.is_space() or unicode.is_punctuation_or_symbol(c)) }

// ## Cross-references

// What a reference shows in place of a number once its clause is gone.
pub const removed = "removed"

const name_characters =
  ascii_set_where(c => c is 'a'..='z' | 'A'..='Z' | '0'..='9' | '.' | '-' | '_')

// Lets a bundle of changes refer to a clause that it adds, which has no number yet.
pub type Label = Text
  where is_label(it), "has to be a letter and then letters, digits, '.', '-' or '_'"

fn is_label(text: Str) -> Bool {
  text.get(0) is some(first)
    and first.is_letter()
    and text.bytes.skip(0, name_characters) == text.size
    and text != removed
}

pub fn reference(name: Str) -> Text { "[[{name}]]" }

// If the text begins with a cross-reference, returns the number or the label in it.
pub fn leading_reference(text: Str) -> Str? {
  inside = try text.strip_prefix("[[")
  end = inside.bytes.skip(0, name_characters)
  if end > 0 and inside[end..].starts_with("]]") { inside[..end] } else { none }
}

// ## Quotations

const boundary = "\u{0}"  // A Wording can't contain this.

// A wording with its word boundaries written out, so that a plain search finds only whole words.
pub type Searchable { marked: Text = "", starts: List<Int> = [] }

// The boundaries are those of the text that's shown. Once what stood between them has been struck
// out, several pieces can make one word, or look like one reference.
pub fn Searchable.new(pieces: [Text]) -> Searchable {
  shown = pieces.join("")
  var searchable = Searchable {}, at = 0, next_boundary = 0
  for piece in pieces {
    searchable.starts.push(searchable.marked.size)
    if at == next_boundary {
      searchable.marked.add(boundary)
      next_boundary += first_piece_size(shown[at..])
    }

    searchable.marked.add(piece)
    at += piece.size
  }

  searchable.marked.add(boundary)
  searchable
}

// `start..end` are the positions of the quoted pieces.
pub type Found = once(start: Int, end: Int) | nowhere | more_than_once

pub fn Searchable.find(self, quotation: Wording) -> Found {
  wanted = Searchable(split(quotation)).marked
  at = @marked.bytes.find_bytes(wanted) else return :nowhere
  if @marked.bytes[at + 1..].contains(wanted) { return :more_than_once }
  end = at + wanted.size - boundary.size
  :once(@starts.partition_point(it => it < at), @starts.partition_point(it => it < end))
}
