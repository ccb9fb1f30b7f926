// A font in memory. The counts and the overall box that are written are worked out from it, so they
// can't go stale.
import ./bitmap { Bitmap }
import ./pixels { Point, Rect, enclosing }
import ./words { is_line_of, is_one_word }

// X11 and FreeType hold a glyph's measurements in 16 bits.
pub fn is_metric(number: Int) -> Bool { -32_768 <= number <= 32_767 }

pub fn fits_metrics(box: Rect) -> Bool {
  is_metric(box.x)
    and is_metric(box.y)
    and is_metric(box.width)
    and is_metric(box.height)
    and is_metric(box.right())
    and is_metric(box.top())
}

// Text that's copied from the source. None of it can be taken for a count, a box or a glyph.
pub type OneLine = Text where not it.has('\n')
pub type Comment = Text where is_line_of(it, ["COMMENT"])
pub type HeaderLine = Text where is_line_of(it, ["METRICSSET", "SWIDTH1", "DWIDTH1", "VVECTOR"])
pub type GlyphLine = Text where is_line_of(it, ["SWIDTH1", "DWIDTH1", "VVECTOR"])
pub type PropertyName = Text where is_one_word(it) and it is not "COMMENT" | "ENDPROPERTIES"

pub data Glyph {
  name: OneLine,
  advance: Point,                     // DWIDTH, in pixels
  scalable_advance: Point? = none,    // SWIDTH, in thousandths of the point size
  other_lines: List<GlyphLine> = [],  // the metrics for vertical writing
  attributes: OneLine? = none,
  bitmap: Bitmap,
}

// The value is as it's written in the file, so a string has its quotes.
pub data Property { name: PropertyName, value: OneLine }

pub data Font {
  version: OneLine = "2.1",
  content_version: OneLine? = none,
  name: OneLine,
  size: OneLine,
  box_as_read: Rect? = none,     // FONTBOUNDINGBOX, which may be all that says how tall a line is
  comments: List<Comment> = [],  // whole lines, which often hold the license
  other_lines: List<HeaderLine> = [],
  properties: List<Property> = [],
  glyphs: Map<Char, Glyph> = Map(),
}

pub spec fn Font.has_ink_at(self, pixel: Point) -> Bool {
  any _, glyph in @glyphs { glyph.bitmap.has(pixel) }
}

// The box is the smallest that holds the ink of every glyph.
pub spec fn Font.is_bounded_by(self, box: Rect) -> Bool {
  opaque
  if every _, glyph in @glyphs { glyph.bitmap.is_blank() } {
    return box == Rect { x: 0, y: 0, width: 0, height: 0 }
  }

  (every pixel: Point {
    if @has_ink_at(pixel) { pixels.is_inside(pixel, box) }
  })
    and (any pixel: Point { @has_ink_at(pixel) and pixel.x == box.x })
    and (any pixel: Point { @has_ink_at(pixel) and pixel.y == box.y })
    and (any pixel: Point { @has_ink_at(pixel) and pixel.x == box.x + box.width - 1 })
    and (any pixel: Point { @has_ink_at(pixel) and pixel.y == box.y + box.height - 1 })
}

pub fn Font.bounding_box(self) -> Rect {
  claim @is_bounded_by(result)

  boxes = @glyphs.map((_, glyph) => glyph.bitmap.box)
  prove every _, glyph in @glyphs { glyph.bitmap.is_blank() == glyph.bitmap.box.is_empty() }
  prove every _, glyph in @glyphs {
    every pixel: Point {
      if glyph.bitmap.has(pixel) { @has_ink_at(pixel) }
    }
  }

  prove every box in boxes {
    any _, glyph in @glyphs { glyph.bitmap.box == box }
  }

  prove every box in boxes {
    box.is_empty() or any pixel: Point { @has_ink_at(pixel) and pixel.x == box.x }
  }

  prove every box in boxes {
    box.is_empty() or any pixel: Point { @has_ink_at(pixel) and pixel.y == box.y }
  }

  prove every box in boxes {
    box.is_empty() or any pixel: Point { @has_ink_at(pixel) and pixel.x == box.x + box.width - 1 }
  }

  prove every box in boxes {
    box.is_empty() or any pixel: Point { @has_ink_at(pixel) and pixel.y == box.y + box.height - 1 }
  }

  enclosing(boxes)
}

// Returns the value without its quotes.
pub fn Font.property(self, name: Str) -> Str? {
  (try @properties.first_where(property => property.name == name)).value.trim_chars("\"")
}

pub fn Font.number(self, name: Str) -> Int? { (try @property(name)).to_int() }

// The font has this property, and wherever it does, its value is this number.
pub spec fn Font.declares(self, name: Str, number: Int) -> Bool {
  opaque
  @properties.any(property => property.name == name) and every property in @properties {
    if property.name == name { property.value == signed_decimal(number) }
  }
}

pub fn Font.set_property(edit self, name: Str, value: Str) {
  claim identical(self, Font { ..old self, properties: @properties })
  claim every number: Int {
    if value == signed_decimal(number) { @declares(name, number) }
  }

  claim every other: Text {
    every number: Int {
      if other != name and (old self).declares(other, number) { @declares(other, number) }
    }
  }

  if not @properties.any(property => property.name == name) {
    @properties.push(Property { name, value })
  }

  for edit property in @properties {
    if property.name == name { property.value = value }
  }
}

pub fn Font.remove_property(edit self, name: Str) {
  claim identical(self, Font { ..old self, properties: @properties })
  claim every other: Text {
    every number: Int {
      if other != name and (old self).declares(other, number) { @declares(other, number) }
    }
  }

  @properties.retain(property => property.name != name)
}
