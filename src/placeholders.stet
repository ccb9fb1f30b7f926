// A placeholder is a blank glyph for a character that ought to be seen.
import unicode

const blank_braille = '\u{2800}'

// Whether it's a letter, a mark, a number, punctuation or a symbol, and isn't meant to be
// invisible.
pub fn needs_ink(code: Char) -> Bool {
  unicode.category(code).label[0] is 'L' | 'M' | 'N' | 'P' | 'S'
    and code != blank_braille
    and not unicode.is_default_ignorable(code)
}

test needs_ink {
  'é'        => true
  '\u{301}'  => true
  '½'        => true
  '"'        => true
  '₦'        => true
  '\u{fffd}' => true
  '\u{2801}' => true
  '\u{2800}' => false
  '\u{a0}'   => false
  '\u{7}'    => false
  '\u{200d}' => false
  '\u{3164}' => false
  '\u{fe0f}' => false
  '\u{e000}' => false
  '\u{ffff}' => false
}
