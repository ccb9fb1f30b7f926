// Writes a font in BDF. Each count and box is worked out from the very things that follow it.
part proofs/bdf_writer

import codec
import ./bdf { Contents, Entry, contents_of, has_ink_at, is_exact_box }
import ./font { Font, Glyph, Property }
import ./line_height
import ./pixels { Point, Rect }
import ./words { is_word }

pub spec fn declares_numbers_of(contents: Contents, font: Font) -> Bool {
  every name: Text {
    every number: Int {
      if font.declares(name, number) { contents.declares(name, number) }
    }
  }
}

pub fn write(font: Font) -> Text {
  claim contents_of(result).holds(font.glyphs)
  claim contents_of(result).has_exact_counts()
  claim contents_of(result).has_exact_boxes()
  claim if line_height.line_holds_ink(font) { contents_of(result).line_holds_ink() }
  claim declares_numbers_of(contents_of(result), font)

  var out = Output {}
  box = font.bounding_box()
  out.add_text("STARTFONT", font.version)
  for line in font.comments {
    invariant out.says() == Contents {}

    out.add_line(line)
  }

  if font.content_version is some(number) { out.add_text("CONTENTVERSION", number) }
  out.add_text("FONT", font.name)
  out.add_text("SIZE", font.size)
  out.add_box("FONTBOUNDINGBOX", box)
  for line in font.other_lines {
    invariant out.says() == Contents { box: fields_of(box) }

    out.add_line(line)
  }

  write_properties(edit out, font.properties)
  write_glyphs(edit out, font.glyphs)
  proof written_font_is_sound(out.says(), font, box)
  out.text
}

fn write_properties(edit out: Output, properties: [Property]) {
  proved require out.says().section is :header and out.says().properties.size == 0
  claim out.says() == Contents {
    ..(old out).says(),
    property_count: [some(properties.size)],
    properties: properties.map(property => words_of(property)),
  }

  out.add_numbers("STARTPROPERTIES", [properties.size])
  spec start = out.says()
  for at, property in properties {
    invariant out.says()
      == Contents { ..start, properties: properties[..at].map(done => words_of(done)) }

    out.add_text(property.name, property.value)
  }

  out.add_word("ENDPROPERTIES")
}

fn write_glyphs(edit out: Output, glyphs: Map<Char, Glyph>) {
  proved require out.says().section is :header and out.says().entries.size == 0
  claim out.says() == Contents {
    ..(old out).says(),
    section: :ended,
    glyph_count: [some(glyphs.size)],
    entries: out.says().entries,
    unfinished: out.says().unfinished,
  }

  claim are_written(out.says().entries, glyphs)

  out.add_numbers("CHARS", [glyphs.size])
  spec start = out.says()
  codes = glyphs.keys().sorted()
  for at, code in codes {
    spec now = out.says()

    invariant now == Contents { ..start, entries: now.entries, unfinished: now.unfinished }
    invariant now.entries.size == at
      and every i in 0..at { is_entry_for(now.entries[i], codes[i], glyphs) }

    write_glyph(edit out, code, glyphs[code])
  }

  out.add_word("ENDFONT")
}

fn write_glyph(edit out: Output, code: Char, glyph: Glyph) {
  proved require out.says().section is :between_glyphs
  claim out.says() == Contents {
    ..(old out).says(),
    entries: (old out).says().entries + [entry_of(code, glyph)],
    unfinished: entry_of(code, glyph),
  }

  out.add_text("STARTCHAR", glyph.name)
  out.add_numbers("ENCODING", [Int(code)])
  if glyph.scalable_advance is some(advance) { out.add_numbers("SWIDTH", [advance.x, advance.y]) }
  out.add_numbers("DWIDTH", [glyph.advance.x, glyph.advance.y])
  spec measured = out.says()
  for line in glyph.other_lines {
    invariant out.says() == measured

    out.add_line(line)
  }

  out.add_box("BBX", glyph.bitmap.box)
  if glyph.attributes is some(bits) { out.add_text("ATTRIBUTES", bits) }
  out.add_word("BITMAP")
  spec start = out.says()
  for at, row in glyph.bitmap.rows {
    invariant out.says() == Contents {
      ..start,
      unfinished: Entry { ..start.unfinished, rows: glyph.bitmap.rows[..at] },
    }

    out.add_word(hex_row(row))
  }

  out.add_word("ENDCHAR")
}

fn hex_row(row: [u8]) -> Text {
  claim if row.size > 0 { is_word(result) }
  claim codec.hex_decoded(result) == row and result != "COMMENT" and result != "ENDCHAR"

  lower = codec.hex(row)
  upper = lower.upper_ascii()
  proof case_is_ignored(lower, upper)
  upper
}

// Whole lines of BDF. Each method says what its line means.
type Output { text: Text = "" }
  claim @text.is_empty() or @text[@text.size - 1] == '\n'

spec fn Output.says(self) -> Contents {
  opaque
  contents_of(@text)
}

fn Output.add_line(edit self, line: Str) {
  proved require not line.has('\n')
  claim @says() == (old self).says().after_line(line.word_list())

  proof bdf.one_more_line(Contents {}, @text, line)
  @text.add(line)
  @text.push('\n')
}

fn Output.add_word(edit self, word: Str) {
  proved require is_word(word)
  claim @says() == (old self).says().after_line([word.bytes])

  @add_line(word)
}

fn Output.add_text(edit self, keyword: Str, value: Str) {
  proved require is_word(keyword) and not value.has('\n')
  claim @says() == (old self).says().after_line([keyword.bytes] + value.word_list())

  @add_line("{keyword} {value}")
}

fn Output.add_numbers(edit self, keyword: Str, numbers: [Int]) {
  proved require is_word(keyword)
  claim @says()
    == (old self).says().after_line([keyword.bytes] + numbers.map(number => signed_decimal(number)))

  var line: Text = keyword
  for at, number in numbers {
    invariant not line.has('\n')
      and line.word_list() == [keyword.bytes] + numbers[..at].map(done => signed_decimal(done))

    line.add(" {number}")
  }

  @add_line(line)
}

inline fn Output.add_box(edit self, keyword: Str, box: Rect) {
  @add_numbers(keyword, [box.width, box.height, box.x, box.y])
}
