// Texts that are empty or open with a byte-order mark, and escapes that aren't decoded.
import server/scenarios { CommandResult, run_command, write_file }
import ../main { expect_refused, new_font, output, with_text }
import ../sample_fonts { font_of_dots, recoded, tiny, with_default_char }

test "a text with no characters creates nothing, and changes nothing" with scenarios {
  layout = each("", "\n", "\u{feff}", "\u{feff}\t\r\n\n")
  font = each(copy tiny, with_default_char(tiny, '?'))
  with_text(layout, font: font, () => {
    write_file("empty.txt", "")
    expect_refused("f.bdf empty.txt app.txt", "the text has no characters")
  })
}

test "a byte-order mark that opens a plain text is neither a character nor a line" with scenarios {
  with_text("\u{feff}a\n₦", () => {
    expect run_command("f.bdf app.txt -o out").stdout == "1 kept, 0 built, 1 missing\n"
    expect output("missing.tsv").lines()[1..]
      == ["₦\tU+20A6\tapp.txt:2\tthe font has no glyph for it"]
  })
}

test "an empty file is fine beside one that has any character" with scenarios {
  (text, summary) = each(
    ("fe\n", "2 kept, 0 built, 0 missing\n"),
    (" ", "1 kept, 0 built, 0 missing\n"),
    ("\r", "0 kept, 0 built, 1 missing\n"),
    ("\u{feff}\u{feff}", "0 kept, 0 built, 1 missing\n"),
  )

  with_text(text, () => {
    write_file("empty.txt", "")
    expect run_command("f.bdf empty.txt app.txt empty.txt -o out").stdout == summary
  })
}

test "each file that holds an escape gets one warning, and is taken as it stands" with scenarios {
  font = recoded(recoded(recoded(tiny, '!', '1'), ',', '9'), '-', '\\')
  with_text("fe\nf\\u1eb9\n\\u1eb9\n", font: font, () => {
    write_file("plain.txt", "\\u1e")
    write_file("more.txt", "\\ubebe")
    warning = "warning: an escape isn't decoded, so the font may lack its letter"
    expect run_command("f.bdf app.txt plain.txt more.txt -o out") == CommandResult {
      stdout: "7 kept, 0 built, 0 missing\n",
      stderr: "bdf-subset: app.txt:2: {warning}\nbdf-subset: more.txt:1: {warning}\n",
    }

    expect new_font().glyphs.keys() == `19\befu`.char_list()
  })
}

test "a named escape that's left in a string gets a warning, and isn't decoded" with scenarios {
  xml = [
    `<resources>`,
    `  <string name="a"><![CDATA[a&amp;]]></string>`,
    `  <string name="b"><![CDATA[caf&eacute;]]></string>`,
    "</resources>\n",
  ].join("\n")

  with_text(xml, "strings.xml", font_of_dots("&;acefmptu"), () => {
    ran = run_command("f.bdf strings.xml --strings --out out")
    expect (ran.exit_code, ran.stdout) == (0, "10 kept, 0 built, 0 missing\n")
    expect ran.stderr.contains("strings.xml:3: warning") and ran.stderr.count("warning") == 1
    expect new_font().glyphs.keys() == "&;acefmptu".char_list()
  })
}
