// --ascent and --descent, and the letters that are tightened to fit them.
import server/scenarios { CommandResult, run_command }
import ../main { declared_line, expect_refused, new_font, output, refusal_of, with_text }
import ../outputs { output_files }
import ../sample_fonts { font_to_tighten, recoded, tiny, with_default_char }

fn built_captions() -> List<Text> {
  section = output("preview.txt").cut_text("\n\nTEXT\n").0
  section.lines().filter(line => line.contains("U+")).map(line => "{line}")
}

// For each built glyph, a # for each row that has ink, from the top down, and a | at the baseline.
fn built_rows() -> List<Text> {
  glyphs = new_font().glyphs
  glyphs.keys().filter(code => code is '\u{80}'..='\u{f8ff}').map(code => {
    glyph = glyphs[code]
    var rows = "{code} "
    for row in 0..glyph.bitmap.box.height {
      if row == glyph.bitmap.box.top() { rows.push('|') }
      rows.push(if glyph.bitmap.is_row_blank(row) { '.' } else { '#' })
    }

    rows
  })
}

test "--ascent and --descent are declared, whatever the source's are" with scenarios {
  (options, ascent, descent) = each(
    ("--ascent 5 --descent 0", 5, 0),
    ("--ascent 32767", 32_767, 2),
    ("--descent 32767", 8, 32_767),
  )

  with_text("a", () => {
    expect run_command("f.bdf app.txt -o out {options}").exit_code == 0
    expect declared_line() == (ascent, descent)
  })
}

test "--ascent and --descent are from 0 to 32767" with scenarios {
  (option, other) = each(("--ascent", "--descent"), ("--descent", "--ascent"))
  rows = each("-1", "32768", "1.5", "tall", "''")
  with_text("É é\n", () => {
    expect refusal_of("f.bdf app.txt {other} 9 {option} {rows}").contains(option)
  })
}

test "a line that would clip a kept glyph or the hollow box changes nothing" with scenarios {
  (text, option, message) = each(
    ("gak", "--ascent 6", "U+006B would be clipped: it needs --ascent 7"),
    ("ab", "--ascent 4", "U+0062 would be clipped: it needs --ascent 7"),
    ("gak", "--descent 1", "U+0067 would be clipped: it needs --descent 2"),
    (
      "a₦",
      "--ascent 5",
      "U+FFFD, which shows what's missing, would be clipped: it needs --ascent 6",
    ),
  )

  with_text(text, () => expect_refused("f.bdf app.txt {option}", message))
}

test "a line that would clip an unused DEFAULT_CHAR changes nothing" with scenarios {
  with_text("a", font: with_default_char(tiny, '?'), () => {
    expect_refused("f.bdf app.txt --ascent 6", "U+003F would be clipped: it needs --ascent 7")
  })
}

test "a line with no row to spare holds the kept glyphs" with scenarios {
  with_text("gak", () => {
    expect run_command("f.bdf app.txt -o out --ascent 7 --descent 2").exit_code == 0
  })
}

test "only the letter that sticks out is tightened" with scenarios {
  with_text("É é\n", font: font_to_tighten(), () => {
    expect run_command("f.bdf app.txt --out out --ascent 9")
      == CommandResult { stdout: "1 kept, 2 built, 0 missing, 1 tightened\n" }
    expect declared_line() == (9, 2)
    expect built_rows() == ["É #########", "é ##.#####"]
    expect built_captions() == ["É  U+00C9  tightened", "é  U+00E9"]
  })
}

test "letters that fit are drawn as they are without a fixed line" with scenarios {
  with_text("É é\n", font: font_to_tighten(), () => {
    expect run_command("f.bdf app.txt --out out")
      == CommandResult { stdout: "1 kept, 2 built, 0 missing\n" }
    expect declared_line() == (10, 2)
    expect built_rows() == ["É ##.#######", "é ##.#####"]
    expected = output_files.map(name => output(name).replace("FONT_DESCENT 2", "FONT_DESCENT 1"))

    expect run_command("f.bdf app.txt --out out --ascent 10 --descent 1")
      == CommandResult { stdout: "1 kept, 2 built, 0 missing, 0 tightened\n" }
    expect output_files.map(output) == expected
  })
}

test "a glyph counts once, however many spellings and tightened sides it has" with scenarios {
  with_text("Ẹ\u{301} E\u{323}\u{301} ẹ\u{301}n\n", font: font_to_tighten(), () => {
    expect run_command("f.bdf app.txt --out out --ascent 9 --descent 1")
      == CommandResult { stdout: "2 kept, 2 built, 0 missing, 2 tightened\n" }
    expect declared_line() == (9, 1)
    expect built_rows() == ["\u{e000} #########|#", "\u{e001} ##.#####|#"]
    expect built_captions() == ["Ẹ\u{301}  U+E000  tightened", "ẹ\u{301}  U+E001  tightened"]
  })
}

test "each gap on a side loses as many rows, and the other side still grows" with scenarios {
  with_text("ḗ ē ẹ\n", font: font_to_tighten(), () => {
    expect run_command("f.bdf app.txt --out out --gap 3 --ascent 11")
      == CommandResult { stdout: "1 kept, 3 built, 0 missing, 1 tightened\n" }
    expect declared_line() == (11, 4)
    expect built_rows() == ["ē #...#####", "ḗ ##.#.#####", "ẹ #####|...#"]
  })
}

test "a dot is tightened without its accent, beside a character that's missing" with scenarios {
  with_text("Ẹ\u{301} ₦\n", font: font_to_tighten(), () => {
    ran = run_command("f.bdf app.txt --out out --descent 1")
    expect (ran.exit_code, ran.stdout) == (1, "1 kept, 1 built, 1 missing, 1 tightened\n")
    expect declared_line() == (10, 1)
    expect built_rows() == ["\u{e000} ##.#######|#"]
  })
}

test "a letter that sticks out even with no gaps is listed as missing" with scenarios {
  with_text("eéẸ\u{301}", () => {
    expect run_command("f.bdf app.txt -o out --ascent 8").exit_code == 1
    expect output("missing.tsv").lines()[1..]
      == ["Ẹ\u{301}\tU+1EB8 U+0301\tapp.txt:1\tit would stick out of the line, even with no gaps"]
    expect new_font().glyphs.keys() == ['e', 'é', '\u{fffd}']
    expect declared_line() == (8, 2)
  })
}

test "a small letter loses its gap in a line that its capital can't fit" with scenarios {
  with_text("EÉé\n", font: recoded(font_to_tighten(), '\u{301}', '´'), () => {
    ran = run_command("f.bdf app.txt --ascent 7 --out out")
    expect (ran.exit_code, ran.stdout) == (1, "1 kept, 1 built, 1 missing, 1 tightened\n")
    expect ran.stderr.contains("missing.tsv")
    expect built_rows() == ["é #######"]
    expect output("missing.tsv").lines()[1..]
      == ["É\tU+00C9\tapp.txt:1\tit would stick out of the line, even with no gaps"]
  })
}
