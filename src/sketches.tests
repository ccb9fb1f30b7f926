// Lets tests write glyphs as pictures, such as ".#./#.#", with a slash between rows.
import ./bitmap { Bitmap }
import ./font { Font, Glyph, Property }
import ./pixels { Point }

// The picture's bottom left corner is at (x, y).
pub fn sketch(picture: Str, x: Int = 0, y: Int = 0) -> Bitmap {
  var ink = List<Point>()
  for up, row in picture.split('/').list().reversed() {
    for column, cell in row.bytes {
      if cell == '#' { ink.push(Point { x: x + column, y: y + up }) }
    }
  }

  Bitmap.of(ink)
}

// It advances one pixel past the picture.
pub fn sketch_glyph(picture: Str, x: Int = 0, y: Int = 0) -> Glyph {
  advance = Point { x: picture.find_or_end('/') + 1, y: 0 }
  Glyph { name: "sketch", advance, bitmap: sketch(picture, x, y) }
}

pub fn font_of(glyphs: [(Char, Glyph)]) -> Font {
  Font { name: "Test", size: "8 75 75", glyphs: Map.of_pairs(glyphs) }
}

// Has one glyph, and a property for each line.
pub fn font_with(name: Str, lines: [Str]) -> Font {
  properties = lines.map(line => Property { name: line.cut(' ').0, value: line.cut(' ').1 else "" })
  Font { ..font_of([('a', sketch_glyph("#"))]), name, properties }
}

// The name of a Latin-1 font whose glyphs are all as wide as each other.
pub const latin1_cells = "-Misc-Fixed-Medium-R-Normal--13-120-75-75-C-60-iso8859-1"
