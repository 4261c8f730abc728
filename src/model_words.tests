// Says where words end, a character at a time. It shares no code with the server.

pub table Symbol | text: Str | is_alphanumeric: Bool {
  one            | "1"       | true
  letter         | "é"       | true
  stop           | "."       | false
  apostrophe     | "'"       | false
  zero           | "0"       | true
  comma          | ","       | false
  curly          | "’"       | false
  arabic_three   | "٣"       | true
  space          | " "       | false
}

pub type Symbols = List<Symbol> where it.size <= 10

pub fn text_of(symbols: [Symbol]) -> Text { symbols.map(it => it.text).join("") }

// Whether a quotation or a mark may begin or end before this position.
pub fn is_edge(symbols: [Symbol], at: Int) -> Bool {
  not (is_in_word(symbols, at - 1) and is_in_word(symbols, at))
}

fn is_in_word(symbols: [Symbol], at: Int) -> Bool {
  symbol = symbols.get(at) else return false
  sides = [symbols.get(at - 1) else :space, symbols.get(at + 1) else :space]
  match symbol {
    :stop | :comma => sides.all(it => it is :zero | :one)
    :apostrophe | :curly => sides.all(it => it.is_alphanumeric)
    else => symbol.is_alphanumeric
  }
}

pub fn pieces_of(symbols: [Symbol]) -> List<Text> {
  var pieces = List<Text>()
  for at, symbol in symbols {
    if is_edge(symbols, at) { pieces.push("") }
    pieces[pieces.size - 1].add(symbol.text)
  }

  pieces
}
