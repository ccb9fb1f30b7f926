import ./sketches { sketch_glyph }

fn glyphs_for(codes: Str) -> Map<Char, Glyph> {
  Map.of(codes.char_list(), code => (code, sketch_glyph("#")))
}

fn subset_of(font_codes: Str, text: Str) -> Subset {
  make(glyphs_for(font_codes), characters.split(text), Spacing { gap: 1 })
}

test "every spelling of a combination shares one private code" {
  made = subset_of("e\u{301}\u{323}", "ẹ\u{301}é\u{323}e\u{301}\u{323}e\u{323}\u{301}")
  expect made.codes.values() == List.filled(4, '\u{e000}')
  expect made.glyphs.keys() == ['\u{e000}'] and made.glyphs['\u{e000}'].name == "uniE000"
}

test "a built letter gets its own code if Unicode has one" {
  expect subset_of("e\u{323}", "e\u{323}").glyphs.keys() == ['ẹ']
}

test "a letter that the font has isn't built, however it's spelled" {
  made = subset_of("eé\u{301}", "e\u{301}")
  expect made.built.is_empty() and made.codes["e\u{301}"] == 'é' and made.glyphs.keys() == ['é']
}

test "two codes for one letter each keep their own glyph" {
  expect subset_of("\u{c5}\u{212b}", "\u{212b}\u{c5}").glyphs.size == 2
}

test "a private code that the font or the text uses isn't given away" {
  made = subset_of("n\u{304}\u{e000}", "n\u{304}\u{e001}")
  expect made.glyphs.keys() == ['\u{e002}', '\u{fffd}'] and made.missing.keys() == ["\u{e001}"]
}

test "private codes don't depend on the order of the text" {
  expect subset_of("mn\u{304}", "m\u{304}n\u{304}") == subset_of("mn\u{304}", "n\u{304}m\u{304}")
}

test "a combination that can't be built is listed, and its parts aren't kept" {
  made = subset_of("ae\u{338}", "e\u{338}")
  expect made.missing["e\u{338}"] == :cannot_stack('\u{338}')
  expect made.codes.values() == ['\u{fffd}'] and made.glyphs.keys() == ['\u{fffd}']
}

test "the source's U+FFFD is counted once, if the text uses it too" {
  made = subset_of("\u{fffd}", each("a\u{fffd}", "\u{fffd}\u{1f600}"))
  expect made.kept_count() == 1 and made.missing.size == 1
}

test "the hollow box isn't taken for a glyph of the source's" {
  made = subset_of("\u{301}", "a\u{fffd}\u{fffd}\u{301}")
  expect made.missing.size == 3 and made.kept_count() == 0 and made.built.is_empty()
}

test "a combination is listed when the private codes run out" {
  var text = "n\u{304}"
  var all = PrivateCodes.avoiding(Set())
  while all.take_next() is some(code) { text.push_char(code) }
  expect subset_of("n\u{304}", text).missing["n\u{304}"] == :no_free_code
}
