import ./fixed_line { FixedLine }
import ./recipes { Index }
import ./sketches { sketch, sketch_glyph }

fn source() -> Map<Char, Glyph> {
  Map.of_pairs([
    ('e', sketch_glyph("###/##./###")),
    ('é', sketch_glyph("..#/.#./###/##./###")),
    ('i', Glyph { ..sketch_glyph("#/./#/#"), scalable_advance: Point { x: 200, y: 0 } }),
    ('o', sketch_glyph("###/#.#/###")),
    ('ó', sketch_glyph("...")),
    ('ạ', sketch_glyph(".##/###/.../.#.", y: -2)),
    ('a', sketch_glyph(".##/###")),
    ('x', sketch_glyph("...")),
    ('¸', sketch_glyph(".#./##.")),
    ('.', sketch_glyph("#")),
    ('\u{301}', sketch_glyph(".#/#.", x: -3, y: 7)),
    ('\u{304}', sketch_glyph("####", x: -4, y: 7)),
    ('\u{338}', sketch_glyph(".#/#.")),
  ])
}

fn built(character: Str, gap: Size = 1, line: FixedLine = FixedLine {}) -> Built {
  build(character, Index.of(source()).recipes(character), source(), Spacing { gap, line })
}

test "adds a dot to the font's own accented letter" {
  made = built("ẹ\u{301}")
  expect made.glyph == sketch_glyph("..#/.#./###/##./###/.../.#.", y: -2)
  expect made.ingredients
    == Ingredients { letter: 'é', lost_dot: false, shapes: ['.'], is_tightened: false }
}

test "goes on to the next recipe if the best one's letter is blank" {
  expect built("ọ\u{301}").ingredients.letter == 'o'
}

test "a cedilla hangs from the letter, and not from its dot" {
  expect built("ạ\u{327}").glyph.bitmap == sketch(".##/###/.#./##./.../.#.", y: -4)
}

test "an accent takes the place of an i's dot" {
  expect built("í").glyph.bitmap == sketch(".#/#./../#./#.") and built("í").ingredients.lost_dot
  expect built("ị").glyph.bitmap == sketch("#/./#/#/./#", y: -2)
}

test "both advances grow for a mark that's wider than its letter" {
  glyph = built("ī").glyph
  expect glyph.advance.x == 4 and glyph.scalable_advance?.x == 400
}

test "only the marks that were added move, and they stay in their columns" {
  expect built("ẹ\u{301}", 2, FixedLine { ascent: 5, descent: 2 }).glyph.bitmap
    == sketch("..#/.#./###/##./###/.../.#.", y: -2)
  expect built("ọ\u{301}", 2, FixedLine { ascent: 5 }).glyph.bitmap
    == sketch("..#/.#./###/#.#/###/.../.../.#.", y: -3)
}

test "the dot that an i loses takes no room" {
  expect built("í", line: FixedLine { ascent: 4 }).glyph.bitmap == sketch(".#/#./#./#.")
}

test "goes on to the next recipe if the best one can't be tightened to fit" {
  made = built("ạ\u{301}", line: FixedLine { descent: 1 })
  expect made.glyph.bitmap == sketch("..#/.#./.../.##/###/.#.", y: -1)
  expect made.ingredients.letter == 'a'
}

test "a letter that sticks out with no gaps isn't built" {
  line = each(FixedLine { ascent: 4 }, FixedLine { descent: 0 })
  expect built("ẹ\u{301}", line: line) fails :sticks_out
}

test "a stack that's too large for a font can be tightened to fit" {
  expect built("ọ", 32_767, FixedLine { descent: 2 }).glyph == built("ọ").glyph
}

test "a letter that fits stays as it is, though a better recipe could be tightened" {
  var glyphs = source()
  glyphs['ı'] = sketch_glyph("#/#")
  glyphs['ị'] = sketch_glyph("#/./#/#/./#", y: -2)
  options = Index.of(glyphs).recipes("ị\u{301}")
  expect options[0].letter == 'ı'

  spacing = Spacing { gap: 20_000, line: FixedLine { descent: 2 } }
  expect build("ị\u{301}", options, glyphs, spacing).ingredients.letter == 'ị'
}

fn why_not(character: Str) -> Text {
  _ = built(character) catch reason { return reason.message() }
  "built"
}

test why_not {
  "₦"        => "the font has no glyph for it"
  "ṣ"        => "the font has no glyph for the letter U+0073"
  "x\u{301}" => "the letter U+0078 has no ink or no width"
  "è"        => "the font has no shape for the mark U+0300"
  "e\u{338}" => "the mark U+0338 doesn't stack above or below"
}

expect why_not("e" + "\u{301}".repeat(11_000)) == "it would be too large for a font"
