// Decides the new font's FONT_ASCENT and FONT_DESCENT.
import ./fixed_line { FixedLine, LineSide }
import ./font { Font }
import ./pixels { Point }

// The font declares an ascent and a descent, and all of its ink is between them.
pub spec fn line_holds_ink(font: Font) -> Bool {
  opaque
  (any ascent: Int {
    font.declares("FONT_ASCENT", ascent) and every pixel: Point {
      if font.has_ink_at(pixel) { pixel.y < ascent }
    }
  })
    and any descent: Int {
      font.declares("FONT_DESCENT", descent) and every pixel: Point {
        if font.has_ink_at(pixel) { pixel.y >= -descent }
      }
    }
}

table property_for(side: LineSide) -> Str {
  :ascent  => "FONT_ASCENT"
  :descent => "FONT_DESCENT"
}

// Renderers clip to the line, so a side that isn't fixed grows to hold stacked marks. It never
// shrinks.
pub fn declare(edit font: Font, source: Font, fixed: FixedLine) {
  proved require every _, glyph in font.glyphs { fixed.holds(glyph.bitmap) }
  claim line_holds_ink(font)

  // Both properties are optional. A renderer such as FreeType then goes by the font's box.
  source_box = source.box_as_read else source.bounding_box()
  new_box = font.bounding_box()
  for side in LineSide.all {
    was = source.number(property_for(side)) else max(side.rows_for(source_box), 0)
    rows = fixed.rows_on(side) else max(was, side.rows_for(new_box))
    font.set_property(property_for(side), "{rows}")
  }
}
