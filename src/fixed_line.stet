// The rows that a phone gives each line of text.
import ./bitmap { Bitmap }
import ./font { Glyph }
import ./pixels { Point }

// The rows above and below the baseline. A side that's none has as many as it needs.
pub data FixedLine { ascent: Size? = none, descent: Size? = none }

// The phone shows every pixel of the bitmap.
pub spec fn FixedLine.holds(self, bitmap: Bitmap) -> Bool {
  every pixel: Point {
    if bitmap.has(pixel) {
      (if @ascent is some(rows) { pixel.y < rows })
        and if @descent is some(rows) { pixel.y >= -rows }
    }
  }
}

pub fn FixedLine.has_room_for(self, bitmap: Bitmap) -> Bool {
  claim result == @holds(bitmap)

  is_too_high = @ascent is some(rows) and bitmap.box.top() > rows
  is_too_low = @descent is some(rows) and bitmap.box.y < -rows
  not is_too_high and not is_too_low
}

pub type Extent = ascent | descent

// A glyph that sticks out, and how many rows it needs on that side.
pub data Misfit { code: Char, extent: Extent, rows: Int }

// Fails with the glyph that sticks out the furthest, since its rows are enough for the others.
pub fn FixedLine.refuse_misfits(self, glyphs: Map<Char, Glyph>) {
  claim succeeds == every _, glyph in glyphs { @holds(glyph.bitmap) }

  boxes = glyphs.map((code, glyph) => (code, glyph.bitmap.box))
  if @ascent is some(rows)
      and boxes.max_by(((_, box)) => box.top()) is some((code, highest))
      and highest.top() > rows {
    fail Misfit { code, extent: :ascent, rows: highest.top() }
  }

  if @descent is some(rows)
      and boxes.min_by(((_, box)) => box.y) is some((code, lowest))
      and lowest.y < -rows {
    fail Misfit { code, extent: :descent, rows: -lowest.y }
  }
}
