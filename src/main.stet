// bdf-subset FONT TEXT... --out DIR
//
// Only this module touches files.
import cli
import file_details
import io
import system
import ./app_text { AppText }
import ./bdf
import ./bdf_reader
import ./code_points { label }
import ./cutting { cut_down }
import ./damage { Damage }
import ./escapes
import ./first_uses { Place, collect, has_text }
import ./fixed_line { FixedLine, Misfit }
import ./font { Font }
import ./header
import ./phrases { has_characters }
import ./preview
import ./replacement { replacement_code }
import ./string_files
import ./subset { Subset }
import ./tables
import ./text_files
import ./tightening { Spacing }

type TextFiles = List<cli.File> where it.size > 0
type Rows = Int where 0 <= it <= 32_767, "has to be from 0 to 32767"
type Width = Int where it >= 1, "has to be at least 1"

// Cuts a BDF font down to the characters that an app's text uses, and builds the accented letters
// that it lacks.
data Options {
  font: cli.File,        // the BDF font to cut down
  texts: TextFiles,      // the app's text, in UTF-8
  out: cli.File,         // the folder to write to
  gap: Rows = 1,         // blank rows between a letter and its mark
  ascent: Rows?,         // rows that a line of text has above its baseline
  descent: Rows?,        // rows that it has below
  width: Width = 128,    // pixels in a row of the preview
  assume_unicode: Bool,  // read the font's codes as Unicode, whatever it says
  strings: Bool,         // use only the strings of each .json, .xml or .properties TEXT
}

Options is cli.Cli { font as "FONT", texts as "TEXT", out as "-o --out DIR" }

// Each holds the message for the user.
type Failure = bad_input(Text) | write_failed(Text)

const font_file = "font.bdf"
const combinations_file = "combinations.tsv"
const missing_file = "missing.tsv"
const preview_file = "preview.txt"
pub const output_files: List<Text> = [font_file, combinations_file, missing_file, preview_file]

fn path_in(folder: Path, name: Str) -> Path { "{folder}/{name}" }

fn read_bytes(file: cli.File) -> List<u8> {
  io.reader(file.path()).read_all() catch e { fail Failure.bad_input("{e}") }
}

fn damaged(file: cli.File, damage: Damage) -> Failure {
  :bad_input("{file.text()}:{damage.line_number}: {damage.problem}")
}

fn read_font(file: cli.File) -> Font {
  claim if succeeds {
    any io.Reader.read_all returned bytes {
      bdf.contents_of(bdf_reader.decode(bytes)).holds(result.glyphs)
    }
  }

  bytes = read_bytes(file)
  bdf_reader.read(bytes) catch damage { fail damaged(file, damage) }
}

fn read_text(file: cli.File, wants_strings: Bool) -> AppText {
  // A file is plain unless strings are wanted and it's named as a string file. Then it's only
  // accepted if its format's reader found no damage.
  claim if succeeds {
    any io.Reader.read_all returned bytes {
      if wants_strings and string_files.format_of(file.text()) is some(format) {
        any string_files.read(read_as, from) returned found {
          read_as == format and from == bytes and result is :strings(strings) and strings == found
        }
      } else {
        result is :plain(text) and text.bytes == (bytes.strip_prefix("\u{feff}") else bytes)
      }
    }
  }

  bytes = read_bytes(file)
  if wants_strings and string_files.format_of(file.text()) is some(format) {
    strings = string_files.read(format, bytes) catch damage { fail damaged(file, damage) }
    return :strings(strings)
  }

  :plain(
    text_files.decode(bytes) else fail Failure.bad_input("{file.text()}: the text isn't UTF-8")
  )
}

fn read_texts(files: [cli.File], wants_strings: Bool) -> List<AppText> {
  claim if succeeds {
    result.size == files.size
      and every i, file in files { was_read(file, wants_strings, result[i]) }
  }

  var texts = List<AppText>()
  for file in files { texts.push(read_text(file, wants_strings)) }

  texts
}

fn warn_of_escapes(file: cli.File, text: AppText) {
  line_number = escapes.line_to_warn_of(text) else return
  place = system.unquoted_line("{file.text()}:{line_number}")
  Log.line("bdf-subset: {place}: warning: an escape isn't decoded, so the font may lack its letter")
}

spec fn was_read(file: cli.File, wants_strings: Bool, text: AppText) -> Bool {
  any read_text(from, wanted) returned read {
    from.path() == file.path() and wanted == wants_strings and read == text
  }
}

spec fn has_read_characters() -> Bool {
  any read_text(_, _) returned text { has_characters(text) }
}

// Every text was read without a fault, and one of them has a character.
spec fn has_good_texts(options: Options) -> Bool {
  has_read_characters() and any read_texts(files, wants_strings) returned _ {
    identical(files, options.texts[..]) and wants_strings == options.strings
  }
}

// The file was found to be none of those that are written to the folder.
spec fn is_apart(input: cli.File, folder: Path) -> Bool {
  every name in output_files { is_apart_from(input, path_in(folder, name)) }
}

spec fn is_apart_from(input: cli.File, output: Path) -> Bool {
  any io.is_same_file(first, second) returned is_same {
    not is_same and first == input.path() and second == output
  }
}

fn refuse_to_overwrite(input: cli.File, folder: Path) {
  claim if succeeds { is_apart(input, folder) }

  for name in output_files {
    is_same = io.is_same_file(input.path(), path_in(folder, name)) catch e {
      fail Failure.write_failed("{e}")
    }

    if is_same {
      fail Failure.bad_input("{input.text()} would be overwritten: choose another --out")
    }
  }
}

spec fn is_no_input(path: Path, options: Options) -> Bool {
  is_apart_from(options.font, path) and every file in options.texts { is_apart_from(file, path) }
}

fn protect_inputs(options: Options, folder: Path) {
  claim if succeeds {
    every name in output_files { is_no_input(path_in(folder, name), options) }
  }

  refuse_to_overwrite(options.font, folder)
  for at, file in options.texts {
    invariant every done in options.texts[..at] { is_apart(done, folder) }

    refuse_to_overwrite(file, folder)
  }
}

// The system said of each output that it's missing, or is something other than a symbolic link.
spec fn has_no_links(folder: Path) -> Bool {
  every name in output_files {
    any file_details.metadata(path, follow) returned found {
      path == path_in(folder, name) and not follow and found?.kind != :link
    }
  }
}

// Replacing a link would leave the file that it leads to as it was, beside the new ones.
fn refuse_links(folder: Path) {
  claim if succeeds { has_no_links(folder) }

  for name in output_files {
    path = path_in(folder, name)
    found = file_details.metadata(path, follow: false) catch e { fail Failure.write_failed("{e}") }
    if found?.kind == :link {
      fail Failure.write_failed("{path} is a symbolic link: remove it, or choose another --out")
    }
  }
}

// An app would show wrong letters if it had one run's font and another's table. So the old font
// goes first and the new one comes last, and a folder that has a font always has the files that
// match it.
fn save(folder: Path, font: Str, save_the_rest: fn() fails io.Error) {
  io.make_folders(folder)
  _lock = io.lock("{folder}/")
  io.remove(path_in(folder, font_file))
  save_the_rest()
  io.save(path_in(folder, font_file), font)
}

fn describe(misfit: Misfit) -> Text {
  // The text needn't hold U+FFFD, so its reader may wonder why the font does.
  role = if misfit.code == replacement_code { ", which shows what's missing," } else { "" }
  "{label(misfit.code)}{role} would be clipped: it needs --{misfit.extent.name} {misfit.rows}"
}

fn summary(chosen: Subset, line: FixedLine) -> Text {
  counts = "{chosen.kept_count()} kept, {chosen.built.size} built, {chosen.missing.size} missing"
  if line == FixedLine {} { counts } else { "{counts}, {chosen.tightened_count()} tightened" }
}

spec fn was_saved(options: Options, name: Str, text: Str) -> Bool {
  any io.save(path, saved, _) returned _ {
    path == path_in(options.out.path(), name) and saved == text
  }
}

// Returns whether the new font can show all of the text.
fn run(options: Options) -> Bool {
  // What's cut down is the font that was read, for every character of every text.
  claim before cut_down(font, found, spacing) {
    spacing.gap == options.gap
      and spacing.line.ascent == options.ascent
      and spacing.line.descent == options.descent
      and (any read_font(from) returned read {
        from.path() == options.font.path() and identical(read, font)
      })
      and every file in options.texts {
        any read_text(from, wants_strings) returned text {
          from.path() == file.path() and wants_strings == options.strings and has_text(found, text)
        }
      }
  }

  // A font that was found to name another character set is only used if its user says so.
  claim before cut_down(font, _, _) {
    options.assume_unicode or header.foreign_charset(font) is none
  }

  // No file is replaced or removed unless it was found to be neither the font nor a text. And a
  // text that's damaged or has no characters changes nothing.
  claim before io.make_folders(_, _) { has_good_texts(options) }
  claim before io.save(path, _, _) { is_no_input(path, options) and has_good_texts(options) }
  claim before io.save_with(path, _, _) { is_no_input(path, options) and has_good_texts(options) }
  claim before io.remove(path, _) { is_no_input(path, options) and has_good_texts(options) }

  // Nor is anything changed if one of the outputs is a link.
  claim before io.make_folders(_, _) { has_no_links(options.out.path()) }
  claim before io.save(_, _, _) { has_no_links(options.out.path()) }
  claim before io.save_with(_, _, _) { has_no_links(options.out.path()) }
  claim before io.remove(_, _) { has_no_links(options.out.path()) }

  // There's no other way to change a file.
  claim never uses files except [
    files.read,
    io.make_folders,
    io.lock,
    io.remove,
    io.save,
    io.save_with,
  ]

  // It saves that font and its tables, and only counts as complete if nothing is missing.
  claim if succeeds {
    any cut_down(_, found, _) returned cut {
      result == cut.subset.missing.is_empty()
        and was_saved(options, font_file, cut.font_file)
        and (any tables.combinations(of) returned table {
          identical(of, cut.subset) and was_saved(options, combinations_file, table)
        })
        and any tables.missing(of, uses) returned table {
          identical(of, cut.subset)
            and identical(uses, found)
            and was_saved(options, missing_file, table)
        }
    }
  }

  claim io.save.calls.size <= 3

  source = read_font(options.font)
  if not options.assume_unicode and header.foreign_charset(source) is some(charset) {
    advice = "if its codes are Unicode's after all, pass --assume-unicode"
    fail Failure.bad_input("{options.font.text()}: the font's character set is {charset}; {advice}")
  }

  texts = read_texts(options.texts, options.strings)
  var first_uses = Map<Text, Place>()
  for at, file in options.texts {
    collect(edit first_uses, file.text(), texts[at])
    warn_of_escapes(file, texts[at])
  }

  if first_uses.is_empty() { fail Failure.bad_input("the text has no characters") }
  prove has_good_texts(options)

  folder = options.out.path()
  protect_inputs(options, folder)
  refuse_links(folder)

  line = FixedLine { ascent: options.ascent, descent: options.descent }
  cut = cut_down(source, first_uses, Spacing { gap: options.gap, line }) catch misfit {
    fail Failure.bad_input(describe(misfit))
  }

  chosen = cut.subset
  save(folder, cut.font_file, () => {
    io.save(path_in(folder, combinations_file), tables.combinations(chosen))
    io.save(path_in(folder, missing_file), tables.missing(chosen, first_uses))
    io.save_with(
      path_in(folder, preview_file),
      add => preview.write(chosen, texts, options.width, add),
    )
  }) catch e {
    fail Failure.write_failed("{e}")
  }

  Console.print(summary(chosen, line))
  if not chosen.missing.is_empty() {
    io.print_error(
      "bdf-subset: some characters can't be shown: see {options.out.text()}/{missing_file}"
    )
  }

  chosen.missing.is_empty()
}

fn report_error(exit_code: u8, message: Str) -> u8 {
  io.report(exit_code, "bdf-subset: {system.unquoted_line(message)}")
}

fn main() -> u8 {
  options = cli.read<Options>("bdf-subset") catch e { return cli.report(e) }
  is_complete = run(options) catch failure {
    return match failure {
      :bad_input(message) => report_error(2, message)
      :write_failed(message) => report_error(3, message)
    }
  }

  if is_complete { 0 } else { 1 }
}
