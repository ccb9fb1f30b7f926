// A placeholder is a blank glyph for a character that ought to be seen.
import unicode
import ./font { Font, Glyph }

const blank_braille = '\u{2800}'

// Letters, marks, numbers, punctuation and symbols do, unless they're meant to be invisible.
pub fn needs_ink(code: Char) -> Bool {
  unicode.category(code).label[0] is 'L' | 'M' | 'N' | 'P' | 'S'
    and code != blank_braille
    and not unicode.is_default_ignorable(code)
}

pub fn is_placeholder(code: Char, glyph: Glyph) -> Bool {
  glyph.bitmap.is_blank() and needs_ink(code)
}

pub fn without_placeholders(take font: Font) -> Font {
  // The placeholders go, and every other glyph stays as it was.
  claim every code, glyph in (old font).glyphs {
    is_placeholder(code, glyph) or result.glyphs.get(code) == glyph
  }

  claim every code, glyph in result.glyphs {
    (old font).glyphs.get(code) == glyph and not is_placeholder(code, glyph)
  }

  font.glyphs.retain((code, glyph) => not is_placeholder(code, glyph))
  font
}

test needs_ink {
  'é'        => true
  '\u{301}'  => true
  '½'        => true
  '"'        => true
  '₦'        => true
  '\u{fffd}' => true
  '\u{2801}' => true
  '\u{2800}' => false
  '\u{a0}'   => false
  '\u{7}'    => false
  '\u{200d}' => false
  '\u{3164}' => false
  '\u{fe0f}' => false
  '\u{e000}' => false
  '\u{ffff}' => false
}
