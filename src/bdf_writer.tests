import ./bdf_reader
import ./font { Property }
import ./pixels { Point }
import ./sketches { font_of, sketch_glyph }

test "glyphs are written in order, under exact counts and boxes" {
  wide = Glyph { ..sketch_glyph("#.#.#.###", x: 2, y: 3), scalable_advance: Point { x: 900, y: 0 } }
  glyphs = [('w', wide), (' ', sketch_glyph("..")), ('g', sketch_glyph("##/.#", x: 1, y: -1))]
  font = Font {
    ..font_of(glyphs),
    comments: ["COMMENT Free to use"],
    properties: [Property { name: "FOUNDRY", value: `"Us"` }],
  }

  expect write(font) == """
    STARTFONT 2.1
    COMMENT Free to use
    FONT Test
    SIZE 8 75 75
    FONTBOUNDINGBOX 10 5 1 -1
    STARTPROPERTIES 1
    FOUNDRY "Us"
    ENDPROPERTIES
    CHARS 3
    STARTCHAR sketch
    ENCODING 32
    DWIDTH 3 0
    BBX 0 0 0 0
    BITMAP
    ENDCHAR
    STARTCHAR sketch
    ENCODING 103
    DWIDTH 3 0
    BBX 2 2 1 -1
    BITMAP
    C0
    40
    ENDCHAR
    STARTCHAR sketch
    ENCODING 119
    SWIDTH 900 0
    DWIDTH 10 0
    BBX 9 1 2 3
    BITMAP
    AB80
    ENDCHAR
    ENDFONT

    """
}

test "a font with no ink has an empty box" {
  expect write(font_of([(' ', sketch_glyph(".."))])).contains("FONTBOUNDINGBOX 0 0 0 0\n")
}

// Every line that's copied, in BDF's order. A ? marks one that a font can leave out.
const all_lines = """
  STARTFONT 2.2
  ?COMMENT Free to use
  ?CONTENTVERSION 3
  FONT Test
  SIZE 8 75 75
  FONTBOUNDINGBOX 1 1 0 0
  ?METRICSSET 2
  ?SWIDTH1 0 900
  ?DWIDTH1 0 7
  ?VVECTOR 1 6
  STARTPROPERTIES 1
  FOUNDRY "Us"
  ENDPROPERTIES
  CHARS 1
  STARTCHAR period
  ENCODING 46
  ?SWIDTH 250 0
  DWIDTH 2 0
  ?SWIDTH1 0 1000
  ?DWIDTH1 0 8
  ?VVECTOR 1 7
  BBX 1 1 0 0
  ?ATTRIBUTES 01C0
  BITMAP
  80
  ENDCHAR
  ENDFONT
  """

// Some readers take the lines only in that order.
test "a font is written back line for line, whichever lines it has" (left_out: u32) {
  var file = ""
  for at, line in all_lines.lines() {
    if line.starts_with("?") and ((left_out >> at) & 1) == 1 { continue }
    file.add("{line.trim_prefix("?")}\n")
  }

  expect write(bdf_reader.read(file)) == file
}
