// What's drawn in place of a character that's missing.
import ./bitmap { Bitmap }
import ./font { Glyph }
import ./pixels { Point }

pub const replacement_code = '\u{fffd}'

const box_width = 4
const box_height = 6
const box_advance = 5

// Stands in for U+FFFD if the source has no glyph for that.
pub fn hollow_box(source: Map<Char, Glyph>) -> Glyph {
  claim not result.bitmap.is_blank()

  var ink = List<Point>()
  for x in 0..box_width {
    ink.extend([Point { x, y: 0 }, Point { x, y: box_height - 1 }])
  }

  for y in 0..box_height {
    ink.extend([Point { x: 0, y }, Point { x: box_width - 1, y }])
  }

  Glyph {
    name: "uniFFFD",
    advance: Point { x: box_advance, y: 0 },
    scalable_advance: scalable_advance(source),
    bitmap: Bitmap.of(ink),
  }
}

// Some readers refuse a font if a glyph has no SWIDTH. The box's is scaled from that of the
// source's widest glyph, which has lost the least to rounding.
fn scalable_advance(source: Map<Char, Glyph>) -> Point? {
  widths = source.filter_map((_, glyph) => (glyph.advance.x, (try glyph.scalable_advance).x))
  (in_pixels, scalable) = try widths.max()
  if in_pixels <= 0 { return none }
  x = scalable * box_advance / in_pixels
  if font.is_metric(x) { Point { x, y: 0 } } else { none }
}
