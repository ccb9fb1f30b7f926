// Decides what the new font holds for each character that the app uses.
import ./characters { single_code }
import ./font { Glyph }

pub data Subset {
  glyphs: Map<Char, Glyph> = Map(),
  codes: Map<Text, Char> = Map(),  // the glyph that shows each character, as the text spells it
  missing: Set<Text> = Set(),
}

pub fn make(source: Map<Char, Glyph>, wanted: [Text]) -> Subset {
  // Whatever has one of the source's codes is the source's glyph, untouched.
  claim every code, glyph in result.glyphs { source.get(code) == glyph }

  // Each character has a glyph or is listed.
  claim every character in wanted { result.codes.has(character) or result.missing.has(character) }
  claim every _, code in result.codes { result.glyphs.has(code) }

  var subset = Subset {}
  for character in wanted {
    if single_code(character) is some(code) and source.get(code) is some(glyph) {
      subset.glyphs[code] = glyph
      subset.codes[character] = code
    } else {
      subset.missing.add(character)
    }
  }

  subset
}
