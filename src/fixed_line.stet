// The rows that a phone gives each line of text.
import ./bitmap { Bitmap }
import ./font { Glyph }
import ./pixels { Point, Rect }

// A line has rows above its baseline, and rows below it. Each side is named for its option.
pub type LineSide = ascent | descent

// The rows that this side needs to hold the box. It's negative if the box is clear of that side.
pub fn LineSide.rows_for(self, box: Rect) -> Int {
  match self {
    :ascent => box.top()
    :descent => -box.y
  }
}

// A side that's none has as many as it needs.
pub data FixedLine { ascent: Size? = none, descent: Size? = none }

// The phone shows every pixel of the bitmap.
pub spec fn FixedLine.holds(self, bitmap: Bitmap) -> Bool {
  every pixel: Point {
    if bitmap.has(pixel) {
      (if @ascent is some(rows) { pixel.y < rows })
        and if @descent is some(rows) { pixel.y >= -rows }
    }
  }
}

pub fn FixedLine.rows_on(self, side: LineSide) -> Size? {
  match side {
    :ascent => @ascent
    :descent => @descent
  }
}

fn FixedLine.clips(self, box: Rect, side: LineSide) -> Bool {
  @rows_on(side) is some(rows) and side.rows_for(box) > rows
}

pub fn FixedLine.has_room_for(self, bitmap: Bitmap) -> Bool {
  claim result == @holds(bitmap)

  not @clips(bitmap.box, :ascent) and not @clips(bitmap.box, :descent)
}

// A glyph that sticks out, and how many rows it needs on that side.
pub data Misfit { code: Char, side: LineSide, rows: Int }

// Fails with the glyph that sticks out the furthest, since its rows are enough for the others.
pub fn FixedLine.refuse_misfits(self, glyphs: Map<Char, Glyph>) {
  claim succeeds == every _, glyph in glyphs { @holds(glyph.bitmap) }

  boxes = glyphs.map((code, glyph) => (code, glyph.bitmap.box))
  for side in LineSide.all {
    if boxes.max_by(((_, box)) => side.rows_for(box)) is some((code, furthest))
        and @clips(furthest, side) {
      fail Misfit { code, side, rows: side.rows_for(furthest) }
    }
  }
}
