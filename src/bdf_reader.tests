import ./bdf_writer
import ./sketches { font_of, sketch }

const sample = """
  STARTFONT 2.1
  COMMENT Free to use
  FONT Test
  SIZE 8 75 75
  FONTBOUNDINGBOX 8 8 0 -2
  STARTPROPERTIES 1
  FOUNDRY "Two  spaces"
  ENDPROPERTIES
  CHARS 2
  STARTCHAR a
  ENCODING 97
  SWIDTH 600 0
  DWIDTH 5 0
  BBX 5 4 0 -1
  BITMAP
  00
  60
  a0
  00
  ENDCHAR
  STARTCHAR unencoded
  ENCODING -1 7
  DWIDTH 3 0
  BBX 0 0 0 0
  BITMAP
  ENDCHAR
  ENDFONT
  """

test "reads a font, and crops its glyphs where they stand" {
  glyph = Glyph {
    name: "a",
    advance: Point { x: 5, y: 0 },
    scalable_advance: Point { x: 600, y: 0 },
    bitmap: sketch(".##/#.#"),
  }

  expect read(sample) == Font {
    ..font_of([('a', glyph)]),
    box_as_read: Rect { x: 0, y: -2, width: 8, height: 8 },
    comments: ["COMMENT Free to use"],
    properties: [Property { name: "FOUNDRY", value: `"Two  spaces"` }],
  }
}

test "other ways to write the same font" {
  (before, after) = each(
    ("\n", "\r\n"),
    ("\n", " \n\n"),
    ("STARTFONT", "\u{feff}STARTFONT"),
    ("BBX 5 4", "COMMENT on a glyph\nBBX\t5  4"),
    ("60\n", "67FF\n"),
    ("ENCODING -1 7", "ENCODING 55296"),
    ("BBX 0 0 0 0\nBITMAP", "BBX 0 2 0 0\nBITMAP\n\n"),
    (
      "CHARS 2\nSTARTCHAR a\nENCODING 97\nSWIDTH 600 0\nDWIDTH 5 0",
      "SWIDTH 600 0\nDWIDTH 5 0\nCHARS 2\nSTARTCHAR a\nENCODING 97",
    ),
  )

  expect sample.contains(before)
  expect read(sample.replace(before, after)) == read(sample)
}

test "a notice can be in Latin-1" {
  expect read(sample.bytes.replace("Free", [0xa9])).comments == ["COMMENT © to use"]
}

test "a font whose own box makes no sense is still read" {
  damaged = sample.replace("BOX 8 8 0 -2", each("BOX 8 8", "BOX 8 -8 0 0", "BOX 8 99999 0 0"))
  expect read(damaged) == Font { ..read(sample), box_as_read: none }
}

fn complaint(before: Str, after: Str) -> Text {
  _ = read(sample.replace(before, after)) catch e { return "{e.line_number}: {e.problem}" }
  "accepted"
}

test complaint {
  "STARTFONT", "GIF89a"                => "1: not a BDF font: there's no STARTFONT"
  "2.1", "3.0"                         => "1: only BDF 2.1 and 2.2 can be read"
  "FONT Test", ""                      => "9: the header has no FONT name"
  "SIZE 8 75 75", ""                   => "9: the header has no SIZE"
  "75 75", "75"                        => "4: SIZE needs three numbers"
  "75 75", "75 75 4"                   => "4: only fonts with one bit for each pixel can be read"
  "PROPERTIES 1", "PROPERTIES 2"       => "6: STARTPROPERTIES says 2, but the font has 1"
  "ENDPROPERTIES", ""                  => "9: expected ENDPROPERTIES, but found CHARS"
  "CHARS 2", "CHARS 3"                 => "9: CHARS says 3, but the font has 2"
  "CHARS 2", ""                        => "10: expected a header line or CHARS, but found STARTCHAR"
  "ENCODING 97", ""                    => "10: the glyph has no ENCODING"
  "DWIDTH 5 0", ""                     => "10: the glyph has no DWIDTH"
  "BBX 5 4 0 -1", ""                   => "10: the glyph has no BBX"
  "DWIDTH 5", "DWIDTH five"            => "13: DWIDTH needs whole numbers"
  "DWIDTH 5", "DWIDTH 32768"           => "13: DWIDTH doesn't fit in 16 bits"
  "BBX 5", "BBX -5"                    => "14: BBX has an impossible width"
  "4 0 -1", "4 9223372036854775807 -1" => "14: BBX doesn't fit in 16 bits"
  "BBX 5", "BBX 9"                     => "16: the row is too short for 9 pixels"
  "BBX 5 4", "BBX 5 5"                 => "20: BBX says 5 rows, but the glyph has 4"
  "BBX 5 4", "BBX 5 1"                 => "20: BBX says 1 row, but the glyph has 4"
  "a0", "g0"                           => "18: expected pairs of hex digits or ENDCHAR, but found g0"
  "-1 7", "97"                         => "21: a second glyph has ENCODING 97"
  "\nENDFONT", ""                      => "26: the file ends before ENDFONT"
}

test "a font that's cut short anywhere is refused" {
  for size in 0..sample.size { expect read(sample[..size]) fails Damage { .. } }
}

test "what's written reads back the same" (drawings: List<(Char, i16, List<(i8, i8)>)>) {
  var font = Font { ..font_of([]), version: "2.2", other_lines: ["METRICSSET 2"] }
  for (code, advance, places) in drawings {
    font.glyphs[code] = Glyph {
      name: "two words",
      advance: Point { x: advance, y: 0 },
      other_lines: ["DWIDTH1 0 8"],
      bitmap: Bitmap.of(places.map(((x, y)) => Point { x, y })),
    }
  }

  expect read(bdf_writer.write(font)) == Font { ..font, box_as_read: font.bounding_box() }
}
