// The BDF files that tests give to the command.
import ./bdf_reader
import ./bdf_writer
import ./font { Font, Property }
import ./sketches { font_of, sketch_glyph }

pub const tiny: [u8] = embed "../examples/tiny.bdf"

// The glyph for one character now stands for another.
pub fn recoded(font: [u8], from: Char, to: Char) -> List<u8> {
  font.replace("ENCODING {Int(from)}\n", "ENCODING {Int(to)}\n")
}

// The new property takes the place of tiny's PIXEL_SIZE, which the command never looks at, so that
// the count in STARTPROPERTIES stays true.
pub fn with_default_char(font: [u8], code: Char) -> List<u8> {
  font.replace("PIXEL_SIZE 9", "DEFAULT_CHAR {Int(code)}")
}

// A glyph whose ENCODING is -1 is dropped, and CHARS stays true.
pub fn tiny_without(code: Char) -> List<u8> {
  tiny.replace("ENCODING {Int(code)}\n", "ENCODING -1\n")
}

pub fn tiny_with_only(codes: Str) -> Text {
  var font = bdf_reader.read(tiny)
  font.glyphs.retain((code, _) => codes.char_list().has(code))
  bdf_writer.write(font)
}

// Has its ? as U+FFFD, and no acute accent.
pub fn tiny_with_replacement() -> List<u8> { recoded(tiny_without('\u{301}'), '?', '\u{fffd}') }

// Has a glyph with no ink for each of these codes.
pub fn tiny_with_blanks(codes: Str) -> List<u8> {
  var blanks = "CHARS {bdf_reader.read(tiny).glyphs.size + codes.char_count()}\n"
  for code in codes.chars {
    blanks.add("STARTCHAR blank\nENCODING {Int(code)}\nDWIDTH 6 0\nBBX 0 0 0 0\nBITMAP\nENDCHAR\n")
  }

  tiny.replace("CHARS 42\n", blanks)
}

// Has this name, CHARSET_REGISTRY and CHARSET_ENCODING.
pub fn tiny_named(name: Str, registry: Str?, encoding: Str?) -> Text {
  var font = Font { ..bdf_reader.read(tiny), name }
  font.remove_property("CHARSET_REGISTRY")
  font.remove_property("CHARSET_ENCODING")
  if registry is some(value) { font.set_property("CHARSET_REGISTRY", "\"{value}\"") }
  if encoding is some(value) { font.set_property("CHARSET_ENCODING", "\"{value}\"") }
  bdf_writer.write(font)
}

// Has no accented letters, and declares an ascent of 8 and a descent of 2.
pub fn font_to_tighten() -> Text {
  font = font_of([
    (' ', sketch_glyph("..")),
    ('E', sketch_glyph("#####/#..../#..../####./#..../#..../#####")),
    ('e', sketch_glyph(".###./#...#/#####/#..../.###.")),
    ('n', sketch_glyph("####./#...#/#...#/#...#/#...#")),
    ('\u{301}', sketch_glyph(".#/#.", x: -4, y: 6)),
    ('\u{304}', sketch_glyph("###", x: -5, y: 6)),
    ('\u{323}', sketch_glyph("#", x: -4, y: -2)),
  ])

  properties = [
    Property { name: "FONT_ASCENT", value: "8" },
    Property { name: "FONT_DESCENT", value: "2" },
  ]
  bdf_writer.write(Font { ..font, properties })
}

// Has a dot for each of these codes, and for the three marks that Yoruba uses.
pub fn font_of_dots(codes: Str) -> Text {
  all = "{codes}\u{300}\u{301}\u{323}".char_list()
  bdf_writer.write(font_of(all.map(code => (code, sketch_glyph("#")))))
}
