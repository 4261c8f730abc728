// Splits a clause's wording into the pieces that proposals can be anchored to.
import unicode

pub type Wording = Text where is_printable(it), "can't have control characters"

pub fn is_printable(text: Str) -> Bool {
  text.chars.all(c => c is '\n' | '\t' or not c.is_unsafe_to_print())
}

// Each word is a piece, and so is each space and punctuation mark.
pub fn split(text: Str) -> List<Str> {
  var pieces = List<Str>(), rest = text
  while rest.chars.first() is some(first) {
    size = if is_in_word(first) {
      unicode.split_prefix_where(rest, is_in_word).0.size
    } else {
      first.utf8_size()
    }

    pieces.push(rest[..size])
    rest = rest[size..]
  }

  pieces
}

fn is_in_word(c: Char) -> Bool { not (c.is_space() or unicode.is_punctuation_or_symbol(c)) }
