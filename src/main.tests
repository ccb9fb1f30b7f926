// Runs the real main on a simulated machine. The tests of its main job are here, and those of each
// other subject are in end_to_end/, which shares these helpers.
import server/scenarios { CommandResult, read_file, run_command, write_file }
import ./bdf_reader
import ./bdf_writer
import ./font { Font }
import ./sample_fonts { font_of_dots, recoded, tiny, with_default_char }
import ./sketches { font_of, sketch, sketch_glyph }

// Sets up a machine that has the font as f.bdf, and one text.
pub fn with_text(text: Str, name: Str = "app.txt", font: [u8] = tiny, scene: fn()) {
  scenarios.run(main, autostart: false, files: [("f.bdf", font), (name, text)], scene)
}

pub fn output(name: Str) -> Text { read_file("out/{name}") else panic("{name} wasn't written") }

// Each of the four files in out, or none for one that isn't there.
pub fn all_outputs() -> List<Text?> { output_files.map(name => read_file("out/{name}")) }

pub fn new_font() -> Font { bdf_reader.read(output("font.bdf")) }

pub fn declared_line() -> (Int?, Int?) {
  font = new_font()
  (font.number("FONT_ASCENT"), font.number("FONT_DESCENT"))
}

// Expects the run to be refused as bad input, and to create or change no file in out. Returns what
// it printed on standard error.
pub fn refusal_of(arguments: Str) -> Text {
  before = all_outputs()
  ran = run_command("{arguments} -o out")
  expect (ran.exit_code, ran.stdout) == (2, "")
  expect all_outputs() == before
  ran.stderr
}

// Tries the run while there's no out, and again once a good run has filled it.
pub fn expect_refused(arguments: Str, message: Str) {
  expect refusal_of(arguments) == "bdf-subset: {message}\n"

  write_file("good.bdf", tiny)
  write_file("good.txt", "fẹ")
  expect run_command("good.bdf good.txt -o out").exit_code == 0
  expect refusal_of(arguments) == "bdf-subset: {message}\n"
}

test "keeps just the characters that the texts use" with scenarios {
  with_text("ab\nba", () => {
    write_file("more.txt", "a k")
    expect run_command("f.bdf app.txt more.txt --out out")
      == CommandResult { stdout: "4 kept, 0 built, 0 missing\n" }

    source = bdf_reader.read(tiny)
    expect new_font().glyphs == Map.of(" abk".char_list(), code => (code, source.glyphs[code]))
    expect output("missing.tsv") == "character\tcode_points\tfirst_use\treason\n"
  })
}

test "builds Yoruba and Igbo letters, and says which glyph shows each spelling" with scenarios {
  with_text("aọ\u{300} o\u{300}\u{323}ṅí", () => {
    expect run_command("f.bdf app.txt -o out")
      == CommandResult { stdout: "2 kept, 3 built, 0 missing\n" }
    expect output("combinations.tsv").lines() == [
      "character\tcode_points\tglyph\tmade_from",
      "í\tU+00ED\tU+00ED\tU+0069 without its dot + U+0301",
      "ṅ\tU+1E45\tU+1E45\tU+006E + U+0307",
      "ọ\u{300}\tU+1ECD U+0300\tU+E000\tU+006F + U+0323 + U+0300",
      "o\u{300}\u{323}\tU+006F U+0300 U+0323\tU+E000\tU+006F + U+0323 + U+0300",
    ]

    expect new_font().glyphs['\u{e000}'].bitmap
      == sketch(".#.../..#../...../.###./#...#/#...#/#...#/.###./...../..#..", y: -2)
  })
}

test "the table leads from a decomposed spelling to a kept letter" with scenarios {
  with_text("e\u{301}", font: recoded(tiny, 'a', 'é'), () => {
    expect run_command("f.bdf app.txt -o out").stdout == "1 kept, 0 built, 0 missing\n"
    expect output("combinations.tsv").lines()[1..] == ["e\u{301}\tU+0065 U+0301\tU+00E9\tkept"]
  })
}

test "--gap sets the blank rows before a mark" with scenarios {
  with_text("ẹ", () => {
    expect run_command("f.bdf app.txt -o out --gap 0").exit_code == 0
    expect output("font.bdf").contains("\nBBX 5 6 0 -1\n")
    expect run_command("f.bdf app.txt -o out --gap -1").exit_code == 2
  })
}

test "an i loses a tall dot, but keeps one that no blank row sets apart" with scenarios {
  (letter, tightened, accented) = each(
    (sketch_glyph(".#/.#/../.#/../.#/../.#"), 0, sketch("#./.#/../.#/../.#/../.#")),
    (
      sketch_glyph("...#/.#../.#../.#../#.../#..."),
      1,
      sketch(".#../..#./...#/.#../.#../.#../#.../#..."),
    ),
  )

  grave = sketch_glyph("#./.#", x: -4, y: 6)
  font = bdf_writer.write(font_of([('i', letter), ('\u{300}', grave)]))
  with_text("iì\n", font: font, () => {
    expect run_command("f.bdf app.txt --ascent 8 --out out")
      == CommandResult { stdout: "1 kept, 1 built, 0 missing, {tightened} tightened\n" }
    expect new_font().glyphs['ì'].bitmap == accented
  })
}

test "--width wraps the preview" with scenarios {
  with_text("ka ka", () => {
    expect run_command("f.bdf app.txt -o out --width 12").exit_code == 0
    expect output("preview.txt").count("\nka\n#\n#\n#  #  ###\n") == 2
  })
}

test "a text with no characters creates nothing, and changes nothing" with scenarios {
  layout = each("", "\n", "\u{feff}", "\u{feff}\t\r\n\n")
  font = each(copy tiny, with_default_char(tiny, '?'))
  with_text(layout, font: font, () => {
    write_file("empty.txt", "")
    expect_refused("f.bdf empty.txt app.txt", "the text has no characters")
  })
}

test "an empty file is fine beside one that has any character" with scenarios {
  (text, summary) = each(
    ("fe\n", "2 kept, 0 built, 0 missing\n"),
    (" ", "1 kept, 0 built, 0 missing\n"),
    ("\r", "0 kept, 0 built, 1 missing\n"),
    ("\u{feff}\u{feff}", "0 kept, 0 built, 1 missing\n"),
  )

  with_text(text, () => {
    write_file("empty.txt", "")
    expect run_command("f.bdf empty.txt app.txt empty.txt -o out").stdout == summary
  })
}

test "each file that holds an escape gets one warning, and is taken as it stands" with scenarios {
  font = recoded(recoded(recoded(tiny, '!', '1'), ',', '9'), '-', '\\')
  with_text("fe\nf\\u1eb9\n\\u1eb9\n", font: font, () => {
    write_file("plain.txt", "\\u1e")
    write_file("more.txt", "\\ubebe")
    warning = "warning: an escape isn't decoded, so the font may lack its letter"
    expect run_command("f.bdf app.txt plain.txt more.txt -o out") == CommandResult {
      stdout: "7 kept, 0 built, 0 missing\n",
      stderr: "bdf-subset: app.txt:2: {warning}\nbdf-subset: more.txt:1: {warning}\n",
    }

    expect new_font().glyphs.keys() == `19\befu`.char_list()
  })
}

// The preview of the text, without its pictures.
fn captions() -> Text {
  preview = output("preview.txt")
  rows = preview.cut_text("\nTEXT\n").1 else panic("the preview has no text")
  rows.lines().filter(line => not line.replace("#", "").is_blank()).join("\n")
}

// The code points and the first use in each row of missing.tsv.
fn missing_uses() -> List<Text> {
  output("missing.tsv").lines()[1..].map(line => line.split('\t').list()[1..3].join(" "))
}

test "only a JSON file's strings count, and they're decoded" with scenarios {
  json = [
    `{`,
    `  "welcome": "\u1eb8 k\u00e1\u00e0b\u1ecd\u0300!",`,
    `  "menu": {"size": 12, "on": true, "items": ["fẹ\u0301\nfe\u0323\u0301", ""]},`,
    `  "welcome": "ni"`,
    "}\n",
  ].join("\n")

  plain = "Ẹ káàbọ\u{300}!\nfẹ\u{301}\nfe\u{323}\u{301}\nni"
  with_text(json, "yo.json", font_of_dots(" !Eabcefiklmnosw"), () => {
    write_file("yo.txt", plain)
    expect run_command("f.bdf yo.json --strings --out out")
      == CommandResult { stdout: "7 kept, 5 built, 0 missing\n" }
    expect captions() == plain

    from_strings = output_files.map(output)
    _ = run_command("f.bdf yo.txt --out out")
    expect output_files.map(output) == from_strings
  })
}

test "only an Android file's strings count, without their tags and quotes" with scenarios {
  xml = [
    `<?xml version="1.0" encoding="utf-8"?>`,
    `<resources>`,
    `  <!-- <string name="old">Sun</string> -->`,
    `  <color name="blue">#0000ff</color>`,
    `  <string name="hello">`,
    `    "K&#225;"<b>a</b>\u0300b&#x1ecd;&#x300;`,
    `  </string>`,
    `  <plurals name="days"><item quantity="other"><![CDATA[&]]>n\'</item></plurals>`,
    `  <string-array name="menu">`,
    `    <item>@string/hello</item>`,
    `    <item>fẹ\n&amp;</item>`,
    `  </string-array>`,
    "</resources>\n",
  ].join("\n")

  with_text(xml, "values-yo/strings.xml", font_of_dots(" &'KSabefghilnorstu"), () => {
    expect run_command("f.bdf values-yo/strings.xml --strings --out out")
      == CommandResult { stdout: "6 kept, 4 built, 0 missing\n" }
    expect captions() == "Káa\u{300}bọ\u{300}\n&n'\nfẹ\n&"
  })
}

test "an Android item whose type is string counts too" with scenarios {
  xml = [
    `<resources>`,
    `  <item name="a" type="string">n\u00e9</item>`,
    `  <item type='string' name="b"><b>e</b></item>`,
    `  <item type="string" name="c">@string/a</item>`,
    `  <item type="dimen" name="d">o</item>`,
    `  <item name="string">a</item>`,
    "</resources>\n",
  ].join("\n")

  with_text(xml, "strings.xml", font_of_dots(" Eaeno"), () => {
    expect run_command("f.bdf strings.xml --strings --out out")
      == CommandResult { stdout: "2 kept, 1 built, 0 missing\n" }
    expect new_font().glyphs.keys() == ['e', 'n', 'é']
  })
}

test "an Android sentence that starts with @ counts, but a reference doesn't" with scenarios {
  xml = [
    `<resources>`,
    `  <string name="a">@<xliff:g id="u">ada</xliff:g> fẹ́ràn</string>`,
    `  <string name="b"> @android:string/ok`,
    `  </string>`,
    `  <string name="c">@null</string>`,
    `  <string-array name="d">`,
    `    <item>@<b>string</b>/hello_2</item><item>@empty</item><item>@bo</item>`,
    `  </string-array>`,
    "</resources>\n",
  ].join("\n")

  with_text(xml, "strings.xml", font_of_dots(" @abdeflnortu"), () => {
    expect run_command("f.bdf strings.xml --strings --out out")
      == CommandResult { stdout: "9 kept, 2 built, 0 missing\n" }
    expect new_font().glyphs.keys() == " @abdfnorà\u{e000}".char_list()
  })
}

test "a named escape that's left in a string gets a warning, and isn't decoded" with scenarios {
  xml = [
    `<resources>`,
    `  <string name="a"><![CDATA[a&amp;]]></string>`,
    `  <string name="b"><![CDATA[caf&eacute;]]></string>`,
    "</resources>\n",
  ].join("\n")

  with_text(xml, "strings.xml", font_of_dots("&;acefmptu"), () => {
    ran = run_command("f.bdf strings.xml --strings --out out")
    expect (ran.exit_code, ran.stdout) == (0, "10 kept, 0 built, 0 missing\n")
    expect ran.stderr.contains("strings.xml:3: warning") and ran.stderr.count("warning") == 1
    expect new_font().glyphs.keys() == "&;acefmptu".char_list()
  })
}

test "a .properties file's values count, beside a plain text" with scenarios {
  properties = [
    `# Sun \`,
    `welcome = f\u1eb9\`,
    `    \u0301\`,
    `  !`,
    `  ! Sun`,
    `menu\:\ os:ni\tni`,
    `unused`,
    "no \\k\r\n",
  ].join("\r\n")

  with_text(properties, "yo.PROPERTIES", font_of_dots(" !Sacefiklmnostuw"), () => {
    write_file("names.txt", "a\n")
    expect run_command("f.bdf yo.PROPERTIES names.txt --strings --out out")
      == CommandResult { stdout: "6 kept, 1 built, 0 missing\n" }
    expect captions() == "fẹ\u{301}!\nni\nni\nk\na"
  })
}

test "keys, comments and decoded layout aren't characters" with scenarios {
  json = `{"fẹ": "\n\t", "n%": [1, null]}` + "\n"
  with_text(json, "yo.json", font_of_dots("aefn"), () => {
    write_file("ig.properties", "# na\nna =\n")
    expect_refused("f.bdf yo.json ig.properties --strings", "the text has no characters")
  })
}

test "a file is plain without --strings, or under another name" with scenarios {
  (name, option) = each(("yo.json", ""), ("yo.txt", "--strings"))
  with_text("[\"\\u00e1\"]\n", name, font_of_dots("0123456789aeu"), () => {
    ran = run_command("f.bdf {name} {option} --out out")
    expect (ran.exit_code, ran.stdout) == (1, "4 kept, 0 built, 4 missing\n")
    expect ran.stderr.contains("{name}:1: warning")
  })
}

test "a mark stays in its own string, and nothing is decoded twice" with scenarios {
  json = ["[", `"\u0061",`, `"\u0301\ud83d\ude00",`, `"\\u1eb9"`, "]\n"].join("\n")
  with_text(json, "yo.json", font_of_dots("19abeu"), () => {
    ran = run_command("f.bdf yo.json --strings --out out")
    expect (ran.exit_code, ran.stdout) == (1, "7 kept, 0 built, 2 missing\n")
    expect ran.stderr.contains("yo.json:4: warning") and ran.stderr.count("warning") == 1
    expect missing_uses() == ["U+1F600 yo.json:3", "U+005C yo.json:4"]
  })
}

test "a string that's filled in keeps digits or lists them, but doesn't preview them"
    with scenarios {
  json = `{"balance": "ow\u00f3 \u20a6%d"}` + "\n"
  with_text(json, "yo.json", font_of_dots(" %,-.012345689dow"), () => {
    ran = run_command("f.bdf yo.json --strings --out out")
    expect (ran.exit_code, ran.stdout) == (1, "17 kept, 1 built, 2 missing\n")
    expect ran.stderr.contains("missing.tsv")
    expect missing_uses() == ["U+20A6 yo.json:1", "U+0037 yo.json:1"]
    expect captions() == "owó ₦%d"
  })
}

test "a damaged string file creates nothing, and changes nothing" with scenarios {
  (name, text, fault) = each(
    ("ig.json", "[\n\"na\",\n]", "3: expected a value"),
    ("ig.json", `["\udc00"]`, `1: \udc00 is a lone surrogate`),
    ("ig.xml", "<resources>\n<string>na</resources>", "2: expected </string>"),
    (
      "ig.xml",
      "<resources>\n<string name=\"a\">na</string>\n<string name=\"b\">n\\ud83da</string>\n</resources>\n",
      `3: \ud83d is a lone surrogate`,
    ),
    ("ig.properties", "a=n\\\n\\u61", `2: \u needs four hexadecimal digits`),
  )

  texts = each("yo.json {name}", "{name} yo.json")
  with_text("[\"fẹ\"]\n", "yo.json", font_of_dots("aefn"), () => {
    write_file(name, text)
    expect_refused("f.bdf {texts} --strings", "{name}:{fault}")
    expect run_command("f.bdf yo.json --strings --out out").exit_code == 0
  })
}
