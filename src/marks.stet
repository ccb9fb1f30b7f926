// Where each combining mark goes, and which of a font's glyphs can give it a shape.
import unicode
import ./font { Glyph }
import ./stacking { Side }

const overlay = '\u{334}'
const acute = '\u{301}'
const dot_below = '\u{323}'
const cedilla = '\u{327}'

// Returns none for a mark that goes through, around or beside its letter.
pub fn side_of(mark: Char) -> Side? {
  // An overlay has the lowest combining class, so only marks that have a place sort after it.
  if not sorts_after(mark, overlay) { return none }
  if has_class_of(mark, acute) { return :above }
  if has_class_of(mark, dot_below) { return :below }
  if has_class_of(mark, cedilla) { return :attached }
  none
}

// Unicode's combining class says where a mark goes. The library doesn't give it, but NFD sorts
// marks by it, so it can be compared with that of a mark that we know.
fn has_class_of(mark: Char, known: Char) -> Bool {
  not sorts_after(mark, known) and not sorts_after(known, mark)
}

fn sorts_after(first: Char, second: Char) -> Bool {
  unicode.nfd("{first}{second}") != unicode.nfd("{first}") + unicode.nfd("{second}")
}

// Few small fonts have combining marks, but most have characters of the same shape. The best come
// first. An apostrophe is no stand-in for an acute, as a reader couldn't tell which tone it meant.
table stand_ins(mark: Char) -> Str {
  '\u{300}' => "\u{2cb}`"                      // grave
  '\u{301}' => "\u{2ca}\u{b4}"                 // acute
  '\u{302}' => "\u{2c6}^"                      // circumflex
  '\u{303}' => "\u{2dc}~"                      // tilde
  '\u{304}' => "\u{2c9}\u{af}-"                // macron
  '\u{306}' => "\u{2d8}"                       // breve
  '\u{307}' => "\u{2d9}\u{323}\u{b7}."         // dot above
  '\u{308}' => "\u{a8}"                        // diaeresis
  '\u{30a}' => "\u{2da}\u{b0}"                 // ring above
  '\u{30b}' => "\u{2dd}"                       // double acute
  '\u{30c}' => "\u{2c7}"                       // caron
  '\u{30d}' => "\u{2c8}\u{329}\u{2cc}"         // vertical line above
  '\u{323}' => "\u{307}\u{2d9}\u{b7}."         // dot below
  '\u{327}' => "\u{b8}"                        // cedilla
  '\u{328}' => "\u{2db}"                       // ogonek
  '\u{329}' => "\u{2cc}\u{30d}\u{2c8}"         // vertical line below
  '\u{331}' => "\u{2cd}\u{304}\u{2c9}\u{af}-"  // macron below
  else      => ""
}

pub spec fn can_draw(shape: Char, mark: Char) -> Bool {
  shape == mark or stand_ins(mark).chars.remaining().has(shape)
}

// The code of the glyph to draw the mark with. A blank one won't do, since the mark would vanish.
pub fn shape_of(mark: Char, glyphs: Map<Char, Glyph>) -> Char? {
  claim if result is some(code) {
    can_draw(code, mark) and glyphs.get(code) is some(glyph) and not glyph.bitmap.is_blank()
  }

  claim if result is none {
    every code, glyph in glyphs { glyph.bitmap.is_blank() or not can_draw(code, mark) }
  }

  for code in [mark] + stand_ins(mark).char_list() {
    if glyphs.get(code) is some(glyph) and not glyph.bitmap.is_blank() { return code }
  }

  none
}
