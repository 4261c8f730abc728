// In these tests a token is a letter, whose id is its code.
fn text_of(letters: Str) -> List<Token> {
  letters.bytes.map(letter => Token { id: TokenId(Int(letter)), content: :word("{Char(letter)}") })
}

fn patch_of(letter: u8, added: Str) -> Patch {
  Patch { replacements: Map.of_pairs([(TokenId(Int(letter)), text_of(added))]) }
}

expect patch_of('b', "xy").apply(text_of("abc")) == text_of("axyc")
expect patch_of('b', "x").overlaps(patch_of('b', ""))
expect not patch_of('b', "x").overlaps(patch_of('c', "y"))

test "combined patches may build on each other" {
  patches = [patch_of('b', "xy"), patch_of('a', ""), patch_of('x', "pq"), patch_of('q', "r")]
  expect apply_all(text_of("abc"), patches.map(it => Frozen.of(it))) == text_of("pryc")
  expect apply_all(text_of("abc"), []) == text_of("abc")
}
