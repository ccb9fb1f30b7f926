// A glyph's picture, packed as BDF packs it.
import ./pixels { Point, Rect, bounds, is_exact, is_inside }

// The rows go from top to bottom, and a row's leftmost pixel is the high bit of its first byte.
pub type Bitmap { pub readonly box: Rect, pub readonly rows: List<List<u8>> }
  claim has_shape(@rows, @box)
  claim has_clear_padding(@rows, @box)
  // However a bitmap was made, its box is the smallest that holds its ink.
  claim is_tight(@box, @rows)

// There are as many rows as the box is high, each with just enough bytes for its width.
pub spec fn has_shape(rows: [List<u8>], box: Rect) -> Bool {
  rows.size == box.height and every row in rows { row.size == (box.width + 7) / 8 }
}

pub spec fn has_bit(row: [u8], column: Int) -> Bool {
  0 <= column < row.size * 8 and ((row[column / 8] >> (7 - column % 8)) & 1) == 1
}

spec fn has_clear_padding(rows: [List<u8>], box: Rect) -> Bool {
  every row in rows {
    every column: Int {
      if has_bit(row, column) { column < box.width }
    }
  }
}

// Whether a program that reads this BBX and these rows draws the pixel.
pub spec fn draws(box: Rect, rows: [List<u8>], pixel: Point) -> Bool {
  rows.size == box.height
    and is_inside(pixel, box)
    and has_bit(rows[box.y + box.height - 1 - pixel.y], pixel.x - box.x)
}

// There's ink on each of the box's four edges, or else it's the empty box at the origin.
pub spec fn is_tight(box: Rect, rows: [List<u8>]) -> Bool {
  opaque
  box == Rect { x: 0, y: 0, width: 0, height: 0 }
    or ((any pixel: Point { draws(box, rows, pixel) and pixel.x == box.x })
      and (any pixel: Point { draws(box, rows, pixel) and pixel.y == box.y })
      and (any pixel: Point { draws(box, rows, pixel) and pixel.x == box.x + box.width - 1 })
      and (any pixel: Point {
        draws(box, rows, pixel) and pixel.y == box.y + box.height - 1
      }))
}

pub spec fn Bitmap.has(self, pixel: Point) -> Bool { draws(@box, @rows, pixel) }

fn set_bit(edit row: List<u8>, column: Size) {
  claim row.size == (old row).size
  claim every other: Int {
    has_bit(row, other) == (other == column or has_bit(old row, other))
  }

  row[column / 8] |= u8(0x80) >> (column % 8)
}

pub fn Bitmap.of(ink: [Point]) -> Bitmap {
  claim every pixel: Point { result.has(pixel) == ink.has(pixel) }
  claim is_exact(result.box, ink)

  box = bounds(ink)
  var rows = List.filled(box.height, List.filled((box.width + 7) / 8, u8(0)))
  for pixel in ink { set_bit(edit rows[box.top() - 1 - pixel.y], pixel.x - box.x) }
  prove every pixel in ink { draws(box, rows, pixel) }

  Bitmap { box, rows }
}

// Lists the pixels that are set. Bits past the box's width are padding.
fn unpack(box: Rect, rows: [List<u8>]) -> List<Point> {
  require rows.size == box.height
  claim every pixel: Point { result.has(pixel) == draws(box, rows, pixel) }

  var ink = List<Point>()
  for from_top, row in rows {
    y = box.top() - 1 - from_top
    for column in 0..box.width {
      invariant every pixel: Point {
        is_done = pixel.y > y or (pixel.y == y and pixel.x < box.x + column)
        ink.has(pixel) == (draws(box, rows, pixel) and is_done)
      }

      if ((row[column / 8] >> (7 - column % 8)) & 1) == 1 {
        ink.push(Point { x: box.x + column, y })
      }
    }
  }

  ink
}

// The same picture in the same place, without its blank rows and columns.
pub fn cropped(box: Rect, rows: [List<u8>]) -> Bitmap {
  require rows.size == box.height
  claim every pixel: Point { result.has(pixel) == draws(box, rows, pixel) }

  Bitmap.of(unpack(box, rows))
}

pub fn Bitmap.ink(self) -> List<Point> {
  claim every pixel: Point { result.has(pixel) == @has(pixel) }

  unpack(@box, @rows)
}

// Whether the bitmap covers the pixel once its bottom left corner has been moved to that of
// `place`.
pub spec fn Bitmap.covers(self, place: Rect, pixel: Point) -> Bool {
  draws(Rect { ..@box, x: place.x, y: place.y }, @rows, pixel)
}

pub fn Bitmap.ink_at(self, place: Rect) -> List<Point> {
  claim every pixel: Point { result.has(pixel) == @covers(place, pixel) }

  unpack(Rect { ..@box, x: place.x, y: place.y }, @rows)
}

pub fn Bitmap.is_blank(self) -> Bool {
  claim result == not any pixel: Point { @has(pixel) }

  @rows.is_empty()
}

pub spec fn Bitmap.has_ink_at_height(self, y: Int) -> Bool {
  any pixel: Point { @has(pixel) and pixel.y == y }
}

// Rows count down from the top of the box.
pub fn Bitmap.is_row_blank(self, from_top: Size) -> Bool {
  require from_top < @rows.size
  claim result == not @has_ink_at_height(@box.y + @box.height - 1 - from_top)

  spec row = @rows[from_top]
  spec y = @box.y + @box.height - 1 - from_top
  prove every column in 0..@box.width {
    if has_bit(row, column) { @has(Point { x: @box.x + column, y }) }
  }

  @rows[from_top].all(byte => byte == 0)
}
