expect split("Naïve peers wait 30 s.")
  == ["Naïve", " ", "peers", " ", "wait", " ", "30", " ", "s", "."]

expect split("5\u{a0}ms") == ["5", "\u{a0}", "ms"]
expect is_printable("one\n\ttwo")
expect not is_printable("\u{0}") and not is_printable("\u{1b}[2J") and not is_printable("\u{202e}")

test "splitting loses nothing" (text: Text) { expect split(text).join("") == text }
