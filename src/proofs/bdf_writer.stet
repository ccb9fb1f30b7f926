// What the writer puts in a file, and why such a file keeps the rules in bdf.stet.
part of bdf_writer

spec fn is_written(contents: Contents, font: Font, box: Rect) -> Bool {
  contents.section is :ended
    and contents.box == fields_of(box)
    and contents.property_count == [some(font.properties.size)]
    and contents.properties == font.properties.map(property => words_of(property))
    and contents.glyph_count == [some(font.glyphs.size)]
    and are_written(contents.entries, font.glyphs)
}

spec fn fields_of(box: Rect) -> List<Int?> {
  [some(box.width), some(box.height), some(box.x), some(box.y)]
}

spec fn words_of(property: Property) -> List<List<u8>> {
  [property.name.bytes] + property.value.word_list()
}

spec fn entry_of(code: Char, glyph: Glyph) -> Entry {
  Entry {
    encoding: [some(Int(code))],
    advance: [some(glyph.advance.x), some(glyph.advance.y)],
    box: fields_of(glyph.bitmap.box),
    rows: glyph.bitmap.rows,
  }
}

spec fn is_entry_for(entry: Entry, code: Char, glyphs: Map<Char, Glyph>) -> Bool {
  glyphs.get(code) is some(glyph) and entry == entry_of(code, glyph)
}

spec fn are_written(entries: [Entry], glyphs: Map<Char, Glyph>) -> Bool {
  entries.size == glyphs.size
    and (every j in 0..entries.size {
      every i in 0..j { entries[i].encoding != entries[j].encoding }
    })
    and (every code, glyph in glyphs { entries.has(entry_of(code, glyph)) })
    and every entry in entries {
      any code, glyph in glyphs { entry == entry_of(code, glyph) }
    }
}

proof fn written_font_is_sound(contents: Contents, font: Font, box: Rect) {
  require is_written(contents, font, box), font.is_bounded_by(box)
  claim contents.holds(font.glyphs) and contents.has_exact_counts() and contents.has_exact_boxes()
  claim if line_height.line_holds_ink(font) { contents.line_holds_ink() }
  claim declares_numbers_of(contents, font)

  prove every code, glyph in font.glyphs { is_sound(entry_of(code, glyph), glyph) } by {
    entry_is_sound(code, glyph)
  }

  same_ink(contents.entries, font)
  same_box(contents.entries, font, box)
  prove every name: Text {
    every number: Int {
      if font.declares(name, number) { contents.declares(name, number) }
    }
  } by {
    if font.declares(name, number) { same_property(contents, font, name, number) }
  }
}

spec fn is_sound(entry: Entry, glyph: Glyph) -> Bool {
  entry.looks_like(glyph) and entry.fills_its_box() and is_exact_box(entry.box, [entry])
}

proof fn entry_is_sound(code: Char, glyph: Glyph) { claim is_sound(entry_of(code, glyph), glyph) }

proof fn same_ink(entries: [Entry], font: Font) {
  require are_written(entries, font.glyphs)
  claim every pixel: Point { has_ink_at(entries, pixel) == font.has_ink_at(pixel) }
}

proof fn same_box(entries: [Entry], font: Font, box: Rect) {
  require font.is_bounded_by(box),
    every pixel: Point { has_ink_at(entries, pixel) == font.has_ink_at(pixel) }
  claim is_exact_box(fields_of(box), entries)
}

proof fn same_property(contents: Contents, font: Font, name: Text, number: Int) {
  require font.declares(name, number),
    contents.properties == font.properties.map(property => words_of(property))
  claim contents.declares(name, number)
}

proof fn case_is_ignored(a: [u8], b: [u8]) {
  require a.size == b.size, every i in 0..a.size { digit_of(a[i]) == digit_of(b[i]) }
  claim codec.hex_decoded(a) == codec.hex_decoded(b)
  decreases a.size

  if a.size >= 2 {
    case_is_ignored(a[2..], b[2..])
    case_is_ignored(a[..a.size - 2], b[..a.size - 2])
  }
}
