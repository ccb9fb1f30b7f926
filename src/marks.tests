import ./sketches { sketch_glyph }

test "the sides of the marks that Nigerian languages use, and of some others" {
  for mark in "\u{300}\u{301}\u{302}\u{303}\u{304}\u{307}\u{30c}\u{1dc4}".chars {
    expect side_of(mark) == :above
  }

  for mark in "\u{323}\u{329}\u{331}".chars { expect side_of(mark) == :below }
  for mark in "\u{327}\u{328}".chars { expect side_of(mark) == :attached }
  for mark in "a\u{31b}\u{334}\u{338}\u{345}\u{361}\u{20dd}".chars { expect side_of(mark) is none }
}

test "a mark's own glyph comes first, then its stand-ins, and never a blank one" {
  dot = sketch_glyph("#")
  var glyphs = Map.of_pairs([('.', dot), ('˙', dot), ('\u{323}', dot), ('\'', dot)])
  expect shape_of('\u{323}', glyphs) == '\u{323}'
  glyphs['\u{323}'] = sketch_glyph(".")
  expect shape_of('\u{323}', glyphs) == '˙'
  _ = glyphs.swap_remove('˙')
  expect shape_of('\u{323}', glyphs) == '.'
  expect shape_of('\u{301}', glyphs) is none
}
