import ./sketches { font_with, latin1_cells, sketch_glyph }

test "the line grows to hold the ink, and never shrinks" {
  source = font_with("Plain", ["FONT_ASCENT 3", "FONT_DESCENT 2"])
  high = with_glyphs(source, Map.of_pairs([('a', sketch_glyph("#", y: 5))]), FixedLine {})
  expect (high.number("FONT_ASCENT"), high.number("FONT_DESCENT")) == (6, 2)
  low = with_glyphs(source, Map.of_pairs([('a', sketch_glyph("#", y: -4))]), FixedLine {})
  expect (low.number("FONT_ASCENT"), low.number("FONT_DESCENT")) == (3, 4)
}

test "a side that's fixed is declared as it is, and the other grows" {
  source = font_with("Plain", ["FONT_ASCENT 3", "FONT_DESCENT 2"])
  low = Map.of_pairs([('a', sketch_glyph("#", y: -4))])
  rows = each(0, 9)
  font = with_glyphs(source, low, FixedLine { ascent: rows })
  expect (font.number("FONT_ASCENT"), font.number("FONT_DESCENT")) == (rows, 4)
}

test "the new font says that it's Unicode, and drops what's no longer true" {
  source =
    font_with(latin1_cells, [`_XFREE86_GLYPH_RANGES "0_255"`, "DEFAULT_CHAR 57344", `NOTICE "Hi"`])
  font = with_glyphs(source, source.glyphs, FixedLine {})
  expect font.name == "-Misc-Fixed-Medium-R-Normal--13-120-75-75-C-60-ISO10646-1"
  expect font.properties.map(property => "{property.name} {property.value}") == [
    `NOTICE "Hi"`,
    "FONT_ASCENT 1",
    "FONT_DESCENT 0",
    `CHARSET_REGISTRY "ISO10646"`,
    `CHARSET_ENCODING "1"`,
  ]
}

test "a font with a widened letter is no longer monospaced" {
  glyphs = Map.of_pairs([('a', sketch_glyph("#")), ('ā', sketch_glyph("###"))])
  font = with_glyphs(font_with(latin1_cells, [`SPACING "C"`]), glyphs, FixedLine {})
  expect font.property("SPACING") == "P" and font.name.contains("-75-P-60-")
}
