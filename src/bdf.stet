// What a BDF file says, read a line at a time. The reader and the writer are both proved against
// this, so it must share no code with them. None of it is built into the program.
import codec
import ./bitmap { has_bit }
import ./font { Glyph }
import ./pixels { Point }

// The lines from a STARTCHAR to its ENDCHAR. A word that isn't a number is none.
pub spec data Entry {
  encoding: List<Int?> = [],
  advance: List<Int?> = [],
  box: List<Int?> = [],
  rows: List<List<u8>> = [],
}

pub spec type Section =
  | header
  | properties
  | between_glyphs
  | measurements
  | bitmap
  | ended
  | damaged

pub spec data Contents {
  section: Section = :header,
  box: List<Int?> = [],
  default_advance: List<Int?> = [],
  property_count: List<Int?> = [],
  properties: List<List<List<u8>>> = [],  // the words of each
  glyph_count: List<Int?> = [],
  entries: List<Entry> = [],
  unfinished: Entry = Entry {},
}

pub spec fn contents_of(file: [u8]) -> Contents { Contents {}.after(file) }

pub spec fn Contents.after(self, text: [u8]) -> Contents {
  decreases text.size

  if text.size == 0 { return self }
  (line, rest) = text.cut('\n')
  @after_line(line.word_list()).after(rest else [])
}

pub spec fn Contents.after_line(self, words: [List<u8>]) -> Contents {
  opaque
  if words.size == 0 or words[0] == "COMMENT" { return self }
  keyword = words[0]
  numbers = words[1..].map(word => parsed_int(word))
  var next = self
  match @section {
    :header => {
      if keyword == "FONTBOUNDINGBOX" { next.box = numbers }
      if keyword == "DWIDTH" { next.default_advance = numbers }
      if keyword == "STARTPROPERTIES" {
        next = Contents { ..self, section: :properties, property_count: numbers }
      }

      if keyword == "CHARS" {
        next = Contents { ..self, section: :between_glyphs, glyph_count: numbers }
      }
    }
    :properties => if keyword == "ENDPROPERTIES" {
      next.section = :header
    } else {
      next.properties = @properties + [words]
    }
    :between_glyphs => if keyword == "STARTCHAR" {
      next = Contents {
        ..self,
        section: :measurements,
        unfinished: Entry { advance: @default_advance },
      }
    } else {
      next.section = if keyword == "ENDFONT" { :ended } else { :damaged }
    }
    :measurements => {
      if keyword == "ENCODING" { next.unfinished.encoding = numbers }
      if keyword == "DWIDTH" { next.unfinished.advance = numbers }
      if keyword == "BBX" { next.unfinished.box = numbers }
      if keyword == "BITMAP" { next.section = :bitmap }
    }
    :bitmap => if keyword == "ENDCHAR" {
      next = Contents { ..self, section: :between_glyphs, entries: @entries + [@unfinished] }
    } else if words.size == 1 and codec.hex_decoded(keyword) is some(row) {
      next.unfinished.rows = @unfinished.rows + [row]
    } else {
      next.section = :damaged
    }
    :ended | :damaged => {}
  }

  next
}

pub spec fn Entry.has_code(self, code: Char) -> Bool {
  @encoding.size > 0 and @encoding[0] == Int(code)
}

// The first row is the top one, and the high bit of its first byte is on the left.
pub spec fn Entry.draws(self, pixel: Point) -> Bool {
  [some(width), some(height), some(left), some(bottom)] = @box else return false
  row = bottom + height - 1 - pixel.y
  0 <= row < min(height, @rows.size)
    and pixel.x - left < width
    and has_bit(@rows[row], pixel.x - left)
}

// The entry has the glyph's width, and its pixels in their places.
pub spec fn Entry.looks_like(self, glyph: Glyph) -> Bool {
  opaque
  @advance == [some(glyph.advance.x), some(glyph.advance.y)]
    and every pixel: Point { @draws(pixel) == glyph.bitmap.has(pixel) }
}

// Each glyph has an entry, and each entry that has a character's code looks like that glyph.
pub spec fn are_entries_of(entries: [Entry], glyphs: Map<Char, Glyph>) -> Bool {
  opaque
  (every code, _ in glyphs { entries.any(entry => entry.has_code(code)) })
    and every entry in entries {
      every code: Char {
        if entry.has_code(code) { glyphs.get(code) is some(glyph) and entry.looks_like(glyph) }
      }
    }
}

pub spec fn Contents.holds(self, glyphs: Map<Char, Glyph>) -> Bool {
  @section is :ended and are_entries_of(@entries, glyphs)
}

// ## What the declarations of a sound file say

pub spec fn Contents.has_exact_counts(self) -> Bool {
  @glyph_count == [some(@entries.size)]
    and @property_count == [some(@properties.size)]
    and every j in 0..@entries.size {
      every i in 0..j { @entries[i].encoding != @entries[j].encoding }
    }
}

pub spec fn Contents.has_exact_boxes(self) -> Bool {
  opaque
  is_exact_box(@box, @entries)
    and every entry in @entries { entry.fills_its_box() and is_exact_box(entry.box, [entry]) }
}

// It has as many rows and bytes as its BBX says, and no bit is set past the width.
pub spec fn Entry.fills_its_box(self) -> Bool {
  [some(width), some(height), _, _] = @box else return false
  @rows.size == height and every row in @rows {
    row.size == (width + 7) / 8 and every column: Int {
      if has_bit(row, column) { column < width }
    }
  }
}

pub spec fn has_ink_at(entries: [Entry], pixel: Point) -> Bool {
  entries.any(entry => entry.draws(pixel))
}

// The box holds all of the entries' ink, and there's ink on each of its edges.
pub spec fn is_exact_box(box: [Int?], entries: [Entry]) -> Bool {
  opaque
  [some(width), some(height), some(left), some(bottom)] = box else return false
  if not any pixel: Point { has_ink_at(entries, pixel) } {
    return width == 0 and height == 0 and left == 0 and bottom == 0
  }

  (every pixel: Point {
    if has_ink_at(entries, pixel) {
      left <= pixel.x < left + width and bottom <= pixel.y < bottom + height
    }
  })
    and (any pixel: Point { has_ink_at(entries, pixel) and pixel.x == left })
    and (any pixel: Point { has_ink_at(entries, pixel) and pixel.y == bottom })
    and (any pixel: Point { has_ink_at(entries, pixel) and pixel.x == left + width - 1 })
    and (any pixel: Point {
      has_ink_at(entries, pixel) and pixel.y == bottom + height - 1
    })
}

// The file has this property, and wherever it does, its value is this number.
pub spec fn Contents.declares(self, name: Str, number: Int) -> Bool {
  opaque
  @properties.has([name.bytes, signed_decimal(number)]) and every words in @properties {
    if words.first() == name.bytes { words == [name.bytes, signed_decimal(number)] }
  }
}

// A renderer that clips to the line loses no ink.
pub spec fn Contents.line_holds_ink(self) -> Bool {
  opaque
  any ascent: Int {
    any descent: Int {
      @declares("FONT_ASCENT", ascent)
        and @declares("FONT_DESCENT", descent)
        and every pixel: Point {
          if has_ink_at(@entries, pixel) { -descent <= pixel.y < ascent }
        }
    }
  }
}

// ## Lemmas

// Whatever follows ENDFONT is ignored.
pub proof fn stays_ended(contents: Contents, text: [u8]) {
  require contents.section is :ended
  claim contents.after(text) == contents
}

pub proof fn one_more_line(start: Contents, text: [u8], line: [u8]) {
  require text.size == 0 or text[text.size - 1] == '\n', not line.has('\n')
  claim start.after(text + line + ['\n']) == start.after(text).after_line(line.word_list())
  decreases text.size

  whole = text + line + ['\n']
  if text.size == 0 {
    prove whole.find('\n') == line.size
  } else {
    end = text.find('\n') else 0
    prove text.find('\n') == end and whole.find('\n') == end
    one_more_line(start.after_line(text[..end].word_list()), text[end + 1..], line)
  }
}
