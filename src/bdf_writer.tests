import ./font { Property }
import ./pixels { Point }
import ./sketches { font_of, sketch_glyph }

test "glyphs are written in order, under exact counts and boxes" {
  wide = Glyph { ..sketch_glyph("#.#.#.###", x: 2, y: 3), scalable_advance: Point { x: 900, y: 0 } }
  glyphs = [('w', wide), (' ', sketch_glyph("..")), ('g', sketch_glyph("##/.#", x: 1, y: -1))]
  font = Font {
    ..font_of(glyphs),
    comments: ["COMMENT Free to use"],
    properties: [Property { name: "FOUNDRY", value: `"Us"` }],
  }

  expect write(font) == """
    STARTFONT 2.1
    COMMENT Free to use
    FONT Test
    SIZE 8 75 75
    FONTBOUNDINGBOX 10 5 1 -1
    STARTPROPERTIES 1
    FOUNDRY "Us"
    ENDPROPERTIES
    CHARS 3
    STARTCHAR sketch
    ENCODING 32
    DWIDTH 3 0
    BBX 0 0 0 0
    BITMAP
    ENDCHAR
    STARTCHAR sketch
    ENCODING 103
    DWIDTH 3 0
    BBX 2 2 1 -1
    BITMAP
    C0
    40
    ENDCHAR
    STARTCHAR sketch
    ENCODING 119
    SWIDTH 900 0
    DWIDTH 10 0
    BBX 9 1 2 3
    BITMAP
    AB80
    ENDCHAR
    ENDFONT

    """
}

test "a font with no ink has an empty box" {
  expect write(font_of([(' ', sketch_glyph(".."))])).contains("FONTBOUNDINGBOX 0 0 0 0\n")
}
