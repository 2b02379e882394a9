test "each character has a glyph of its own" {
  chars = List.filled_by(95, i => Char(u8(32 + i))) + "°±²³µ".char_list()
  glyphs = Set.of(chars.map(char => glyph_for(char)))
  expect glyphs.size == chars.size and not glyphs.has(empty_box)
}

test "any other character is an empty box" { expect glyph_for(each('\t', 'é', '雪')) == empty_box }
