import ./recipes { Index }
import ./sketches { sketch, sketch_glyph }

fn source() -> Map<Char, Glyph> {
  Map.of_pairs([
    ('e', sketch_glyph("###/##./###")),
    ('é', sketch_glyph("..#/.#./###/##./###")),
    ('i', Glyph { ..sketch_glyph("#/./#/#"), scalable_advance: Point { x: 200, y: 0 } }),
    ('o', sketch_glyph("###/#.#/###")),
    ('ó', sketch_glyph("...")),
    ('ạ', sketch_glyph(".##/###/.../.#.", y: -2)),
    ('a', sketch_glyph(".##/###")),
    ('x', sketch_glyph("...")),
    ('¸', sketch_glyph(".#./##.")),
    ('.', sketch_glyph("#")),
    ('\u{301}', sketch_glyph(".#/#.", x: -3, y: 7)),
    ('\u{304}', sketch_glyph("####", x: -4, y: 7)),
    ('\u{338}', sketch_glyph(".#/#.")),
  ])
}

fn built(character: Str) -> Built {
  build(character, Index.of(source()).recipes(character), source(), 1)
}

test "adds a dot to the font's own accented letter" {
  made = built("ẹ\u{301}")
  expect made.glyph == sketch_glyph("..#/.#./###/##./###/.../.#.", y: -2)
  expect made.ingredients == Ingredients { letter: 'é', lost_dot: false, shapes: ['.'] }
}

test "goes on to the next recipe if the best one's letter is blank" {
  expect built("ọ\u{301}").ingredients.letter == 'o'
}

test "a cedilla hangs from the letter, and not from its dot" {
  expect built("ạ\u{327}").glyph.bitmap == sketch(".##/###/.#./##./.../.#.", y: -4)
}

test "an accent takes the place of an i's dot" {
  expect built("í").glyph.bitmap == sketch(".#/#./../#./#.") and built("í").ingredients.lost_dot
  expect built("ị").glyph.bitmap == sketch("#/./#/#/./#", y: -2)
}

test "both advances grow for a mark that's wider than its letter" {
  glyph = built("ī").glyph
  expect glyph.advance.x == 4 and glyph.scalable_advance?.x == 400
}

fn why_not(character: Str) -> Text {
  _ = built(character) catch reason { return reason.message() }
  "built"
}

test why_not {
  "₦"        => "the font has no glyph for it"
  "ṣ"        => "the font has no glyph for the letter U+0073"
  "x\u{301}" => "the letter U+0078 has no ink or no width"
  "è"        => "the font has no shape for the mark U+0300"
  "e\u{338}" => "the mark U+0338 doesn't stack above or below"
}

expect why_not("e" + "\u{301}".repeat(11_000)) == "it would be too large for a font"
