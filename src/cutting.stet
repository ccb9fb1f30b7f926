// Goes from the source font and the text's characters to the new font's file, and gathers what's
// promised of that.
import ./bdf { Contents, Entry, contents_of }
import ./bdf_writer
import ./characters { codes_of, is_character }
import ./first_uses { Place }
import ./font { Font, Glyph }
import ./header
import ./pixels { Point }
import ./placeholders { is_placeholder, needs_ink, without_placeholders }
import ./subset { Subset }
import ./tightening { Spacing }

pub data Cut { subset: Subset, font_file: Text }

// The font is treated as if it lacked its placeholders. Fails if a glyph that isn't built sticks
// out of the line, since there's no gap in it to take rows from.
pub fn cut_down(take whole: Font, found: Map<Text, Place>, spacing: Spacing) -> Cut {
  proved require every character, _ in found { is_character(codes_of(character)) }
  spec usable = without_placeholders(old whole).glyphs

  // The file has just the chosen glyphs, under exact declarations.
  claim if succeeds {
    written = contents_of(result.font_file)
    written.holds(result.subset.glyphs)
      and written.has_exact_counts()
      and written.has_exact_boxes()
      and written.line_holds_ink()
  }

  // It declares the rows that were asked for, and the phone shows all of each glyph.
  claim if succeeds {
    written = contents_of(result.font_file)
    (if spacing.line.ascent is some(rows) { written.declares("FONT_ASCENT", rows) })
      and (if spacing.line.descent is some(rows) { written.declares("FONT_DESCENT", rows) })
      and every _, glyph in result.subset.glyphs { spacing.line.holds(glyph.bitmap) }
  }

  // No letter is invisible, whether it's kept or built.
  claim if succeeds {
    every entry in contents_of(result.font_file).entries {
      every code: Char { not is_placeholder_for(entry, code) }
    }
  }

  // Each character is kept if the source has it, and leads to a glyph even if it's missing.
  claim if succeeds {
    subset.is_faithful(result.subset.glyphs, usable) and every character, _ in found {
      result.subset.codes.has(character) and result.subset.keeps(character, usable)
    }
  }

  claim if succeeds {
    every file: List<u8> {
      if contents_of(file).holds((old whole).glyphs) {
        keeps_glyphs_of(contents_of(file), contents_of(result.font_file), found)
      }
    }
  }

  // No glyph is the wrong letter, and the proofs in drawing.stet apply.
  claim if succeeds {
    result.subset.has_right_letters(usable, spacing)
      and result.subset.has_right_codes(usable, found.keys(), spacing)
      and result.subset.has_only_characters()
  }

  spec all_glyphs = whole.glyphs
  source = without_placeholders(whole)
  var wanted = found.keys()
  if header.default_char(source) is some(code) {
    prove codes_of("{code}") == [code]
    wanted.push("{code}")
  }

  made = subset.make(source.glyphs, wanted, spacing)
  spacing.line.refuse_misfits(made.glyphs)
  font_file = bdf_writer.write(header.with_glyphs(source, made.glyphs, spacing.line))
  prove every file: List<u8> {
    if contents_of(file).holds(all_glyphs) {
      keeps_glyphs_of(contents_of(file), contents_of(font_file), found)
    }
  } by {
    kept_from_file_to_file(
      contents_of(file),
      all_glyphs,
      source.glyphs,
      made,
      contents_of(font_file),
      found,
    )
  }

  Cut { subset: made, font_file }
}

spec fn is_placeholder_for(entry: Entry, code: Char) -> Bool {
  entry.has_code(code) and needs_ink(code) and not any pixel: Point { entry.draws(pixel) }
}

// From file to file: if the source has a code that the text uses, so does the new font. And a code
// that's in both has the same width and the same pixels in each.
spec fn is_kept(original: Entry, code: Char, written: Contents, found: Map<Text, Place>) -> Bool {
  is_used = any character, _ in found { character == "{code}" }
  (not is_used or written.entries.any(entry => entry.has_code(code)))
    and every entry in written.entries {
      if entry.has_code(code) {
        entry.advance == original.advance
          and every pixel: Point { entry.draws(pixel) == original.draws(pixel) }
      }
    }
}

spec fn keeps_glyphs_of(read: Contents, written: Contents, found: Map<Text, Place>) -> Bool {
  opaque
  every original in read.entries {
    every code: Char {
      if original.has_code(code) and not is_placeholder_for(original, code) {
        is_kept(original, code, written, found)
      }
    }
  }
}

proof fn kept_from_file_to_file(
  read: Contents,
  all_glyphs: Map<Char, Glyph>,
  source: Map<Char, Glyph>,
  chosen: Subset,
  written: Contents,
  found: Map<Text, Place>,
) {
  require every code, glyph in all_glyphs {
    is_placeholder(code, glyph) or source.get(code) == glyph
  }

  require read.holds(all_glyphs),
    written.holds(chosen.glyphs),
    subset.is_faithful(chosen.glyphs, source)
  require every character, _ in found { chosen.keeps(character, source) }
  claim keeps_glyphs_of(read, written, found)

  prove every code, _ in source {
    every character, _ in found {
      if character == "{code}" { chosen.glyphs.has(code) }
    }
  }
}
