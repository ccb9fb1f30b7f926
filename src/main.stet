// bdf-subset FONT TEXT... --out DIR
//
// Only this module touches files.
import cli
import io
import system
import ./bdf_reader
import ./bdf_writer
import ./characters { Place }
import ./font { Font }
import ./header
import ./preview
import ./subset
import ./tables

type TextFiles = List<cli.File> where it.size > 0
type Gap = Int where 0 <= it <= 32_767, "has to be from 0 to 32767"
type Width = Int where it >= 1, "has to be at least 1"

// Cuts a BDF font down to the characters that an app's text uses, and builds the accented letters
// that it lacks.
data Options {
  font: cli.File,        // the BDF font to cut down
  texts: TextFiles,      // the app's text, in UTF-8
  out: cli.File,         // the folder to write to
  gap: Gap = 1,          // blank rows between a letter and its mark
  width: Width = 128,    // pixels in a row of the preview
  assume_unicode: Bool,  // read the font's codes as Unicode, whatever it says
}

Options is cli.Cli { font as "FONT", texts as "TEXT", out as "-o --out DIR" }

// Each holds the message for the user.
type Failure = bad_input(Text) | write_failed(Text)

const font_file = "font.bdf"
const combinations_file = "combinations.tsv"
const missing_file = "missing.tsv"
const preview_file = "preview.txt"
const output_files: List<Text> = [font_file, combinations_file, missing_file, preview_file]

fn read_font(file: cli.File) -> Font {
  bytes = io.reader(file.path()).read_all() catch e { fail Failure.bad_input("{e}") }
  bdf_reader.read(bytes) catch e {
    fail Failure.bad_input("{file.text()}:{e.line_number}: {e.problem}")
  }
}

fn read_text(file: cli.File) -> Text {
  bytes = io.reader(file.path()).read_all() catch e { fail Failure.bad_input("{e}") }
  bytes.into_text() else fail Failure.bad_input("{file.text()}: the text isn't UTF-8")
}

fn refuse_to_overwrite(input: cli.File, folder: Path) {
  for name in output_files {
    is_same = io.is_same_file(input.path(), "{folder}/{name}") catch e {
      fail Failure.write_failed("{e}")
    }

    if is_same {
      fail Failure.bad_input("{input.text()} would be overwritten: choose another --out")
    }
  }
}

// An app would show wrong letters if it had one run's font and another's table. So the old font
// goes first and the new one comes last, and a folder that has a font always has the files that
// match it.
fn save(folder: Path, font: Font, save_the_rest: fn() fails io.Error) {
  io.make_folders(folder)
  _lock = io.lock("{folder}/")
  io.remove("{folder}/{font_file}")
  save_the_rest()
  io.save("{folder}/{font_file}", bdf_writer.write(font))
}

// Returns whether the new font can show all of the text.
fn run(options: Options) -> Bool {
  source = read_font(options.font)
  if not options.assume_unicode and header.foreign_charset(source) is some(charset) {
    advice = "if its codes are Unicode's after all, pass --assume-unicode"
    fail Failure.bad_input("{options.font.text()}: the font's character set is {charset}; {advice}")
  }

  texts = options.texts.map(read_text)
  var first_uses = Map<Text, Place>()
  for at, file in options.texts { characters.collect(edit first_uses, file.text(), texts[at]) }

  folder = options.out.path()
  refuse_to_overwrite(options.font, folder)
  for file in options.texts { refuse_to_overwrite(file, folder) }

  var wanted = first_uses.keys()
  if header.default_char(source) is some(code) { wanted.push("{code}") }
  chosen = subset.make(source.glyphs, wanted, options.gap)
  save(folder, header.with_glyphs(source, chosen.glyphs), () => {
    io.save("{folder}/{combinations_file}", tables.combinations(chosen))
    io.save("{folder}/{missing_file}", tables.missing(chosen, first_uses))
    io.save_with("{folder}/{preview_file}", add => preview.write(chosen, texts, options.width, add))
  }) catch e {
    fail Failure.write_failed("{e}")
  }

  kept = chosen.glyphs.size - chosen.built.size
  Console.print("{kept} kept, {chosen.built.size} built, {chosen.missing.size} missing")
  if not chosen.missing.is_empty() {
    io.print_error(
      "bdf-subset: some characters can't be shown: see {options.out.text()}/{missing_file}"
    )
  }

  chosen.missing.is_empty()
}

fn report_error(exit_code: u8, message: Str) -> u8 {
  io.report(exit_code, "bdf-subset: {system.unquoted_line(message)}")
}

fn main() -> u8 {
  options = cli.read<Options>("bdf-subset") catch e { return cli.report(e) }
  is_complete = run(options) catch failure {
    return match failure {
      :bad_input(message) => report_error(2, message)
      :write_failed(message) => report_error(3, message)
    }
  }

  if is_complete { 0 } else { 1 }
}
