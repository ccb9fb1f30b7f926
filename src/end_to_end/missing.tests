// What becomes of a character that the font lacks, or only has a placeholder for.
import server/scenarios { CommandResult, run_command, write_file }
import ../bdf_reader
import ../main { new_font, output, with_text }
import ../sample_fonts {
  tiny, tiny_with_blanks, tiny_with_replacement, tiny_without, with_default_char,
}
import ../sketches { sketch }

test "lists what's missing, and still writes the font" with scenarios {
  with_text("a\n₦a₦\u{7}", () => {
    expect run_command("f.bdf app.txt -o out") == CommandResult {
      exit_code: 1,
      stdout: "1 kept, 0 built, 2 missing\n",
      stderr: "bdf-subset: some characters can't be shown: see out/missing.tsv\n",
    }

    expect output("missing.tsv").lines()[1..] == [
      "₦\tU+20A6\tapp.txt:2\tthe font has no glyph for it",
      "\u{fffd}\tU+0007\tapp.txt:2\tthe font has no glyph for it",
    ]
    expect new_font().glyphs.keys() == ['a', '\u{fffd}']
  })
}

test "a missing combination is drawn as a box, and not as another word" with scenarios {
  with_text("fẹ fẹ\u{301} fe\u{323}\u{301}\n", font: tiny_without('\u{301}'), () => {
    ran = run_command("f.bdf app.txt -o out")
    expect output("combinations.tsv").lines()[1..] == [
      "ẹ\tU+1EB9\tU+1EB9\tU+0065 + U+0323",
      "ẹ\u{301}\tU+1EB9 U+0301\tU+FFFD\tmissing",
      "e\u{323}\u{301}\tU+0065 U+0323 U+0301\tU+FFFD\tmissing",
    ]

    glyphs = new_font().glyphs
    expect glyphs.keys() == [' ', 'f', 'ẹ', '\u{fffd}']
    expect glyphs['\u{fffd}'].bitmap == sketch("####/#..#/#..#/#..#/#..#/####")
    expect glyphs['\u{fffd}'].advance.x == 5
    expect (ran.exit_code, ran.stdout) == (1, "2 kept, 1 built, 2 missing\n")
  })
}

test "the source's U+FFFD shows what's missing, in the font and in the preview" with scenarios {
  with_text("fẹ \"fẹ\u{301}\"\n", font: tiny_with_replacement(), () => {
    ran = run_command("f.bdf app.txt -o out")
    expect (ran.exit_code, ran.stdout) == (1, "3 kept, 1 built, 2 missing\n")
    expect new_font().glyphs['\u{fffd}'] == bdf_reader.read(tiny).glyphs['?']

    write_file("app.txt", "a₦a")
    _ = run_command("f.bdf app.txt -o out")
    missing = output("preview.txt")
    write_file("app.txt", "a?a")
    write_file("f.bdf", tiny)
    _ = run_command("f.bdf app.txt -o out")
    expect missing == output("preview.txt").replace("?", "₦")
  })
}

test "U+FFFD isn't kept if nothing is missing" with scenarios {
  with_text("fẹ\n", font: tiny_with_replacement(), () => {
    expect run_command("f.bdf app.txt -o out")
      == CommandResult { stdout: "1 kept, 1 built, 0 missing\n" }
    expect new_font().glyphs.keys() == ['f', 'ẹ']
  })
}

test "a quote mark is shown as U+FFFD in the tables, but not in the preview" with scenarios {
  with_text("\"a\"\u{301}", `a"b.txt`, () => {
    expect run_command(`f.bdf 'a"b.txt' -o out`).exit_code == 1
    expect output("missing.tsv").lines()[1..] == [
      "\u{fffd}\tU+0022\ta\u{fffd}b.txt:1\tthe font has no glyph for it",
      "\u{fffd}\u{301}\tU+0022 U+0301\ta\u{fffd}b.txt:1\tthe font has no glyph for the letter U+0022",
    ]

    expect output("combinations.tsv").lines()[1..]
      == ["\u{fffd}\tU+0022\tU+FFFD\tmissing", "\u{fffd}\u{301}\tU+0022 U+0301\tU+FFFD\tmissing"]
    expect output("preview.txt").contains("\n\"a\"\u{301}\n")
  })
}

test "a letter whose glyph is a blank placeholder is built or listed" with scenarios {
  with_text("Sé ₦\n", font: tiny_with_blanks("é₦"), () => {
    ran = run_command("f.bdf app.txt -o out")
    expect (ran.exit_code, ran.stdout) == (1, "2 kept, 1 built, 1 missing\n")
    expect output("combinations.tsv").lines()[1..]
      == ["é\tU+00E9\tU+00E9\tU+0065 + U+0301", "₦\tU+20A6\tU+FFFD\tmissing"]
    expect output("missing.tsv").lines()[1..]
      == ["₦\tU+20A6\tapp.txt:1\tthe font has no glyph for it"]
    expect new_font().glyphs.keys() == [' ', 'S', 'é', '\u{fffd}']
  })
}

test "blanks that are meant to be invisible are kept, but not a blank DEFAULT_CHAR" with scenarios {
  blanks = tiny_with_blanks("\u{a0}\u{200d}\u{2800}\u{fe0f}\u{fffd}")
  font = with_default_char(blanks, '\u{fffd}')
  with_text("e\u{a0}\u{200d}\u{2800}\u{fe0f}\n", font: font, () => {
    expect run_command("f.bdf app.txt -o out")
      == CommandResult { stdout: "5 kept, 0 built, 0 missing\n" }
    expect new_font().glyphs.keys() == "e\u{a0}\u{200d}\u{2800}\u{fe0f}".char_list()
    expect new_font().property("DEFAULT_CHAR") is none
  })
}

test "a blank U+FFFD gives way to the hollow box" with scenarios {
  with_text("₦", font: tiny_with_blanks("\u{fffd}"), () => {
    expect run_command("f.bdf app.txt -o out").stdout == "0 kept, 0 built, 1 missing\n"
    expect output("font.bdf").contains("\nENCODING 65533\nSWIDTH 533 0\nDWIDTH 5 0\nBBX 4 6 0 0\n")
  })
}
