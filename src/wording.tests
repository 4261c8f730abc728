import ./model_words { Symbols }

expect split("Naïve peers wait 30 s.")
  == ["Naïve", " ", "peers", " ", "wait", " ", "30", " ", "s", "."]

expect split("5\u{a0}ms") == ["5", "\u{a0}", "ms"]
expect split("([[[2.1]]])") == ["(", "[", "[[2.1]]", "]", ")"]
expect split("[[1,2]]") == ["[", "[", "1,2", "]", "]"]
expect split("v1.2.3, 1. 2 a.b") == ["v1.2.3", ",", " ", "1", ".", " ", "2", " ", "a", ".", "b"]
expect split("'rock'n’roll' [[1]]'s") == ["'", "rock'n’roll", "'", " ", "[[1]]", "'", "s"]
expect is_label("retry-2") and not ["", "2", "a b", "removed"].any(is_label)
expect is_printable("one\n\ttwo")
expect not is_printable("\u{0}") and not is_printable("\u{1b}[2J") and not is_printable("\u{202e}")

test "splitting loses nothing" (text: Text) { expect split(text).join("") == text }

test "words end where the model says" (symbols: Symbols) {
  expect split(model_words.text_of(symbols)) == model_words.pieces_of(symbols)
}

test "a quotation matches whole words, and only once" {
  sentence = Searchable(split("a band, a ban, a a a"))
  expect sentence.find("ban") == :once(7, 8)
  expect sentence.find("a band,") == :once(0, 4)
  expect sentence.find("and") == :nowhere
  expect sentence.find("a a") == :more_than_once
  expect sentence.find("a a a") == :once(10, 15)
}

test "pieces that have been joined are one word" {
  joined = Searchable(["data", "base", "."])
  expect joined.find("database") == :once(0, 2)
  expect joined.find("data") == :nowhere
}
