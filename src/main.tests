// Runs the real main on a simulated machine. The tests of its main job are here, and those of each
// other subject are in end_to_end/, which shares these helpers.
import server/scenarios { CommandResult, read_file, run_command, write_file }
import ./bdf_reader
import ./bdf_writer
import ./font { Font }
import ./outputs { output_files }
import ./sample_fonts { recoded, tiny }
import ./sketches { font_of, sketch, sketch_glyph }

// Sets up a machine that has the font as f.bdf, and one text.
pub fn with_text(text: Str, name: Str = "app.txt", font: [u8] = tiny, scene: fn()) {
  scenarios.run(main, autostart: false, files: [("f.bdf", font), (name, text)], scene)
}

pub fn output(name: Str) -> Text { read_file("out/{name}") else panic("{name} wasn't written") }

// Each of the four files in out, or none for one that isn't there.
pub fn all_outputs() -> List<Text?> { output_files.map(name => read_file("out/{name}")) }

pub fn new_font() -> Font { bdf_reader.read(output("font.bdf")) }

pub fn declared_line() -> (Int?, Int?) {
  font = new_font()
  (font.number("FONT_ASCENT"), font.number("FONT_DESCENT"))
}

// Expects the run to be refused as bad input, and to create or change no file in out. Returns what
// it printed on standard error.
pub fn refusal_of(arguments: Str) -> Text {
  before = all_outputs()
  ran = run_command("{arguments} -o out")
  expect (ran.exit_code, ran.stdout) == (2, "")
  expect all_outputs() == before
  ran.stderr
}

// Tries the run while there's no out, and again once a good run has filled it.
pub fn expect_refused(arguments: Str, message: Str) {
  expect refusal_of(arguments) == "bdf-subset: {message}\n"

  write_file("good.bdf", tiny)
  write_file("good.txt", "fẹ")
  expect run_command("good.bdf good.txt -o out").exit_code == 0
  expect refusal_of(arguments) == "bdf-subset: {message}\n"
}

test "keeps just the characters that the texts use" with scenarios {
  with_text("ab\nba", () => {
    write_file("more.txt", "a k")
    expect run_command("f.bdf app.txt more.txt --out out")
      == CommandResult { stdout: "4 kept, 0 built, 0 missing\n" }

    source = bdf_reader.read(tiny)
    expect new_font().glyphs == Map.of(" abk".char_list(), code => (code, source.glyphs[code]))
    expect output("missing.tsv") == "character\tcode_points\tfirst_use\treason\n"
  })
}

test "builds Yoruba and Igbo letters, and says which glyph shows each spelling" with scenarios {
  with_text("aọ\u{300} o\u{300}\u{323}ṅí", () => {
    expect run_command("f.bdf app.txt -o out")
      == CommandResult { stdout: "2 kept, 3 built, 0 missing\n" }
    expect output("combinations.tsv").lines() == [
      "character\tcode_points\tglyph\tmade_from",
      "í\tU+00ED\tU+00ED\tU+0069 without its dot + U+0301",
      "ṅ\tU+1E45\tU+1E45\tU+006E + U+0307",
      "ọ\u{300}\tU+1ECD U+0300\tU+E000\tU+006F + U+0323 + U+0300",
      "o\u{300}\u{323}\tU+006F U+0300 U+0323\tU+E000\tU+006F + U+0323 + U+0300",
    ]

    expect new_font().glyphs['\u{e000}'].bitmap
      == sketch(".#.../..#../...../.###./#...#/#...#/#...#/.###./...../..#..", y: -2)
  })
}

test "the table leads from a decomposed spelling to a kept letter" with scenarios {
  with_text("e\u{301}", font: recoded(tiny, 'a', 'é'), () => {
    expect run_command("f.bdf app.txt -o out").stdout == "1 kept, 0 built, 0 missing\n"
    expect output("combinations.tsv").lines()[1..] == ["e\u{301}\tU+0065 U+0301\tU+00E9\tkept"]
  })
}

test "--gap sets the blank rows before a mark" with scenarios {
  with_text("ẹ", () => {
    expect run_command("f.bdf app.txt -o out --gap 0").exit_code == 0
    expect output("font.bdf").contains("\nBBX 5 6 0 -1\n")
    expect run_command("f.bdf app.txt -o out --gap -1").exit_code == 2
  })
}

test "an i loses a tall dot, but keeps one that no blank row sets apart" with scenarios {
  (letter, tightened, accented) = each(
    (sketch_glyph(".#/.#/../.#/../.#/../.#"), 0, sketch("#./.#/../.#/../.#/../.#")),
    (
      sketch_glyph("...#/.#../.#../.#../#.../#..."),
      1,
      sketch(".#../..#./...#/.#../.#../.#../#.../#..."),
    ),
  )

  grave = sketch_glyph("#./.#", x: -4, y: 6)
  font = bdf_writer.write(font_of([('i', letter), ('\u{300}', grave)]))
  with_text("iì\n", font: font, () => {
    expect run_command("f.bdf app.txt --ascent 8 --out out")
      == CommandResult { stdout: "1 kept, 1 built, 0 missing, {tightened} tightened\n" }
    expect new_font().glyphs['ì'].bitmap == accented
  })
}

test "--width wraps the preview" with scenarios {
  with_text("ka ka", () => {
    expect run_command("f.bdf app.txt -o out --width 12").exit_code == 0
    expect output("preview.txt").count("\nka\n#\n#\n#  #  ###\n") == 2
  })
}
