// Writes a font in BDF. Each count and box is worked out from the very things that follow it.
import codec
import ./font { Font, Glyph }
import ./pixels { Rect }

pub fn write(font: Font) -> Text {
  var out = "STARTFONT {font.version}\n"
  for line in font.comments { out.add("{line}\n") }
  out.add("FONT {font.name}\nSIZE {font.size}\n")
  out.add("FONTBOUNDINGBOX {box_fields(font.bounding_box())}\n")
  for line in font.other_lines { out.add("{line}\n") }

  out.add("STARTPROPERTIES {font.properties.size}\n")
  for property in font.properties { out.add("{property.name} {property.value}\n") }
  out.add("ENDPROPERTIES\n")

  out.add("CHARS {font.glyphs.size}\n")
  for code in font.glyphs.keys().sorted() { write_glyph(edit out, code, font.glyphs[code]) }
  out + "ENDFONT\n"
}

fn write_glyph(edit out: Text, code: Char, glyph: Glyph) {
  out.add("STARTCHAR {glyph.name}\nENCODING {Int(code)}\n")
  if glyph.scalable_advance is some(advance) { out.add("SWIDTH {advance.x} {advance.y}\n") }
  out.add("DWIDTH {glyph.advance.x} {glyph.advance.y}\n")
  for line in glyph.other_lines { out.add("{line}\n") }
  out.add("BBX {box_fields(glyph.bitmap.box)}\nBITMAP\n")
  for row in glyph.bitmap.rows { out.add("{codec.hex(row).upper_ascii()}\n") }
  out.add("ENDCHAR\n")
}

fn box_fields(box: Rect) -> Text { "{box.width} {box.height} {box.x} {box.y}" }
