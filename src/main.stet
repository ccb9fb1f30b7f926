// bdf-subset FONT TEXT... --out DIR
import cli
import file_details
import io
import system
import ./code_points { label }
import ./cutting { cut_down }
import ./failure { Failure }
import ./first_uses { has_text }
import ./fixed_line { FixedLine, Misfit }
import ./header
import ./inputs { has_good_texts }
import ./options { Options }
import ./preview
import ./replacement { replacement_code }
import ./subset { Subset }
import ./tables
import ./tightening { Spacing }

const font_file = "font.bdf"
const combinations_file = "combinations.tsv"
const missing_file = "missing.tsv"
const preview_file = "preview.txt"
pub const output_files: List<Text> = [font_file, combinations_file, missing_file, preview_file]

fn path_in(folder: Path, name: Str) -> Path { "{folder}/{name}" }

// The file was found to be none of those that are written to the folder.
spec fn is_apart(input: cli.File, folder: Path) -> Bool {
  every name in output_files { is_apart_from(input, path_in(folder, name)) }
}

spec fn is_apart_from(input: cli.File, output: Path) -> Bool {
  any io.is_same_file(first, second) returned is_same {
    not is_same and first == input.path() and second == output
  }
}

fn refuse_to_overwrite(input: cli.File, folder: Path) {
  claim if succeeds { is_apart(input, folder) }

  for name in output_files {
    is_same = io.is_same_file(input.path(), path_in(folder, name)) catch e {
      fail Failure.write_failed("{e}")
    }

    if is_same {
      fail Failure.bad_input("{input.text()} would be overwritten: choose another --out")
    }
  }
}

spec fn is_no_input(path: Path, options: Options) -> Bool {
  is_apart_from(options.font, path) and every file in options.texts { is_apart_from(file, path) }
}

fn protect_inputs(options: Options, folder: Path) {
  claim if succeeds {
    every name in output_files { is_no_input(path_in(folder, name), options) }
  }

  refuse_to_overwrite(options.font, folder)
  for at, file in options.texts {
    invariant every done in options.texts[..at] { is_apart(done, folder) }

    refuse_to_overwrite(file, folder)
  }
}

// The system said of each output that it's missing, or is something other than a symbolic link.
spec fn has_no_links(folder: Path) -> Bool {
  every name in output_files {
    any file_details.metadata(path, follow) returned found {
      path == path_in(folder, name) and not follow and found?.kind != :link
    }
  }
}

// Replacing a link would leave the file that it leads to as it was, beside the new ones.
fn refuse_links(folder: Path) {
  claim if succeeds { has_no_links(folder) }

  for name in output_files {
    path = path_in(folder, name)
    found = file_details.metadata(path, follow: false) catch e { fail Failure.write_failed("{e}") }
    if found?.kind == :link {
      fail Failure.write_failed("{path} is a symbolic link: remove it, or choose another --out")
    }
  }
}

// An app would show wrong letters if it had one run's font and another's table. So the old font
// goes first and the new one comes last, and a folder that has a font always has the files that
// match it.
fn save(folder: Path, font: Str, save_the_rest: fn() fails io.Error) {
  io.make_folders(folder)
  _lock = io.lock("{folder}/")
  io.remove(path_in(folder, font_file))
  save_the_rest()
  io.save(path_in(folder, font_file), font)
}

fn describe(misfit: Misfit) -> Text {
  // The text needn't hold U+FFFD, so its reader may wonder why the font does.
  role = if misfit.code == replacement_code { ", which shows what's missing," } else { "" }
  "{label(misfit.code)}{role} would be clipped: it needs --{misfit.extent.name} {misfit.rows}"
}

fn summary(chosen: Subset, line: FixedLine) -> Text {
  counts = "{chosen.kept_count()} kept, {chosen.built.size} built, {chosen.missing.size} missing"
  if line == FixedLine {} { counts } else { "{counts}, {chosen.tightened_count()} tightened" }
}

spec fn was_saved(options: Options, name: Str, text: Str) -> Bool {
  any io.save(path, saved, _) returned _ {
    path == path_in(options.out.path(), name) and saved == text
  }
}

// Returns whether the new font can show all of the text.
fn run(options: Options) -> Bool {
  // What's cut down is the font that was read, for every character of every text.
  claim before cut_down(font, found, spacing) {
    spacing.gap == options.gap
      and spacing.line.ascent == options.ascent
      and spacing.line.descent == options.descent
      and (any inputs.read_font(from) returned read {
        from.path() == options.font.path() and identical(read, font)
      })
      and every file in options.texts {
        any inputs.read_text(from, wants_strings) returned text {
          from.path() == file.path() and wants_strings == options.strings and has_text(found, text)
        }
      }
  }

  // A font that was found to name another character set is only used if its user says so.
  claim before cut_down(font, _, _) {
    options.assume_unicode or header.foreign_charset(font) is none
  }

  // No file is replaced or removed unless it was found to be neither the font nor a text. And a
  // text that's damaged or has no characters changes nothing.
  claim before io.make_folders(_, _) { has_good_texts(options) }
  claim before io.save(path, _, _) { is_no_input(path, options) and has_good_texts(options) }
  claim before io.save_with(path, _, _) { is_no_input(path, options) and has_good_texts(options) }
  claim before io.remove(path, _) { is_no_input(path, options) and has_good_texts(options) }

  // Nor is anything changed if one of the outputs is a link.
  claim before io.make_folders(_, _) { has_no_links(options.out.path()) }
  claim before io.save(_, _, _) { has_no_links(options.out.path()) }
  claim before io.save_with(_, _, _) { has_no_links(options.out.path()) }
  claim before io.remove(_, _) { has_no_links(options.out.path()) }

  // There's no other way to change a file.
  claim never uses files except [
    files.read,
    io.make_folders,
    io.lock,
    io.remove,
    io.save,
    io.save_with,
  ]

  // It saves that font and its tables, and only counts as complete if nothing is missing.
  claim if succeeds {
    any cut_down(_, found, _) returned cut {
      result == cut.subset.missing.is_empty()
        and was_saved(options, font_file, cut.font_file)
        and (any tables.combinations(of) returned table {
          identical(of, cut.subset) and was_saved(options, combinations_file, table)
        })
        and any tables.missing(of, uses) returned table {
          identical(of, cut.subset)
            and identical(uses, found)
            and was_saved(options, missing_file, table)
        }
    }
  }

  claim io.save.calls.size <= 3

  source = inputs.read_unicode_font(options)
  texts = inputs.read_texts(options.texts, options.strings)
  first_uses = inputs.find_characters(options.texts, texts)
  prove has_good_texts(options)

  folder = options.out.path()
  protect_inputs(options, folder)
  refuse_links(folder)

  line = FixedLine { ascent: options.ascent, descent: options.descent }
  cut = cut_down(source, first_uses, Spacing { gap: options.gap, line }) catch misfit {
    fail Failure.bad_input(describe(misfit))
  }

  chosen = cut.subset
  save(folder, cut.font_file, () => {
    io.save(path_in(folder, combinations_file), tables.combinations(chosen))
    io.save(path_in(folder, missing_file), tables.missing(chosen, first_uses))
    io.save_with(
      path_in(folder, preview_file),
      add => preview.write(chosen, texts, options.width, add),
    )
  }) catch e {
    fail Failure.write_failed("{e}")
  }

  Console.print(summary(chosen, line))
  if not chosen.missing.is_empty() {
    io.print_error(
      "bdf-subset: some characters can't be shown: see {options.out.text()}/{missing_file}"
    )
  }

  chosen.missing.is_empty()
}

fn report_error(exit_code: u8, message: Str) -> u8 {
  io.report(exit_code, "bdf-subset: {system.unquoted_line(message)}")
}

fn main() -> u8 {
  options = cli.read<Options>("bdf-subset") catch e { return cli.report(e) }
  is_complete = run(options) catch failure {
    return match failure {
      :bad_input(message) => report_error(2, message)
      :write_failed(message) => report_error(3, message)
    }
  }

  if is_complete { 0 } else { 1 }
}
