// Rewrites the source's header, so that it's true of the new font's glyphs.
import ./code_points { char_of }
import ./fixed_line { FixedLine }
import ./font { Font, Glyph }
import ./font_name { field_of, set_field }
import ./line_height { line_holds_ink }

// The glyph that's drawn in place of a character that the font lacks.
pub fn default_char(font: Font) -> Char? {
  code = try char_of(try font.number("DEFAULT_CHAR"))
  if font.glyphs.has(code) { code } else { none }
}

// Returns the source's header over these glyphs.
pub fn with_glyphs(source: Font, take glyphs: Map<Char, Glyph>, fixed: FixedLine) -> Font {
  proved require every _, glyph in glyphs { fixed.holds(glyph.bitmap) }
  claim identical(result.glyphs, old glyphs)
  claim line_holds_ink(result)

  // Each side of the line is as it's fixed, or else no shorter than the source's.
  claim if fixed.ascent is some(rows) {
    result.declares("FONT_ASCENT", rows)
  } else if (source.number("FONT_ASCENT") else source.box_as_read?.top()) is some(was) {
    any ascent: Int { result.declares("FONT_ASCENT", ascent) and ascent >= was }
  }

  claim if fixed.descent is some(rows) {
    result.declares("FONT_DESCENT", rows)
  } else if (source.number("FONT_DESCENT") else source.box_as_read.map(box => -box.y))
      is some(was) {
    any descent: Int { result.declares("FONT_DESCENT", descent) and descent >= was }
  }

  var font = Font { ..source, glyphs }
  line_height.declare(edit font, source, fixed)
  set_field(edit font, :registry, "ISO10646")
  set_field(edit font, :encoding, "1")
  if field_of(font, :spacing).upper_ascii() is "M" | "C" and not is_monospaced(font) {
    set_field(edit font, :spacing, "P")
  }

  // The first lists the source's codes. The second mustn't come to name a built letter.
  font.remove_property("_XFREE86_GLYPH_RANGES")
  if default_char(source) is none { font.remove_property("DEFAULT_CHAR") }
  font
}

// A combining mark has no width even in a monospaced font.
fn is_monospaced(font: Font) -> Bool {
  widths = font.glyphs.map((_, glyph) => glyph.advance.x).filter(width => width != 0)
  widths.all(width => width == widths[0])
}
