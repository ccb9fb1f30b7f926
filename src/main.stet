// bdf-subset FONT TEXT... --out DIR
import cli
import io
import system
import ./charset { foreign_charset }
import ./code_points { label }
import ./cutting { cut_down }
import ./failure { Failure }
import ./first_uses { Place, has_text }
import ./fixed_line { FixedLine, Misfit }
import ./font { Font }
import ./inputs { has_good_texts }
import ./options { Options }
import ./output_guards { has_no_links, is_no_input }
import ./outputs { has_saved, missing_file }
import ./replacement { replacement_code }
import ./subset { Subset }
import ./tightening { Spacing }

// The font is the one that was read, and every character of every text was found.
spec fn came_from_inputs(font: Font, found: Map<Text, Place>, options: Options) -> Bool {
  (any inputs.read_font(from) returned read {
    from.path() == options.font.path() and identical(read, font)
  })
    and every file in options.texts {
      any inputs.read_text(from, wants_strings) returned text {
        from.path() == file.path() and wants_strings == options.strings and has_text(found, text)
      }
    }
}

spec fn is_spacing_of(spacing: Spacing, options: Options) -> Bool {
  spacing.gap == options.gap
    and spacing.line.ascent == options.ascent
    and spacing.line.descent == options.descent
}

// The texts were found to be sound and to have a character, and each output to be no link.
spec fn may_write(options: Options) -> Bool {
  has_good_texts(options) and has_no_links(options.out.path())
}

// The file was also found to be neither the font nor a text.
spec fn may_replace(path: Path, options: Options) -> Bool {
  may_write(options) and is_no_input(path, options)
}

// Returns whether the new font can show all of the text.
fn run(options: Options) -> Bool {
  // It cuts down what it was given, and only uses another character set if its user says so.
  claim before cut_down(font, found, spacing) {
    came_from_inputs(font, found, options)
      and is_spacing_of(spacing, options)
      and (options.assume_unicode or foreign_charset(font) is none)
  }

  // Nothing is changed until the checks have passed, and there's no other way to change a file.
  claim before io.make_folders(_, _) { may_write(options) }
  claim before io.save(path, _, _) { may_replace(path, options) }
  claim before io.save_with(path, _, _) { may_replace(path, options) }
  claim before io.remove(path, _) { may_replace(path, options) }
  claim never uses files except [
    files.read,
    io.make_folders,
    io.lock,
    io.remove,
    io.save,
    io.save_with,
  ]

  // It saves that font and its tables, and only counts as complete if nothing is missing.
  claim if succeeds {
    any cut_down(_, found, _) returned cut {
      has_saved(cut, found, options) and result == cut.subset.missing.is_empty()
    }
  }

  // Those three take a save each, so there's none left that could put something else over one.
  claim io.save.calls.size <= 3

  source = inputs.read_unicode_font(options)
  texts = inputs.read_texts(options.texts, options.strings)
  first_uses = inputs.find_characters(options.texts, texts)
  output_guards.check(options)

  line = FixedLine { ascent: options.ascent, descent: options.descent }
  cut = cut_down(source, first_uses, Spacing { gap: options.gap, line }) catch misfit {
    fail Failure.bad_input(describe(misfit))
  }

  outputs.save(options, cut, first_uses, texts)
  report(cut.subset, line, options.out)
  cut.subset.missing.is_empty()
}

fn describe(misfit: Misfit) -> Text {
  // The text needn't hold U+FFFD, so its reader may wonder why the font does.
  role = if misfit.code == replacement_code { ", which shows what's missing," } else { "" }
  "{label(misfit.code)}{role} would be clipped: it needs --{misfit.side.name} {misfit.rows}"
}

fn report(chosen: Subset, line: FixedLine, folder: cli.File) {
  counts = "{chosen.kept_count()} kept, {chosen.built.size} built, {chosen.missing.size} missing"
  tightened = if line == FixedLine {} { "" } else { ", {chosen.tightened_count()} tightened" }
  Console.print(counts + tightened)
  if not chosen.missing.is_empty() {
    io.print_error("bdf-subset: some characters can't be shown: see {folder.text()}/{missing_file}")
  }
}

fn report_error(exit_code: u8, message: Str) -> u8 {
  io.report(exit_code, "bdf-subset: {system.unquoted_line(message)}")
}

fn main() -> u8 {
  options = cli.read<Options>("bdf-subset") catch e { return cli.report(e) }
  is_complete = run(options) catch failure {
    return match failure {
      :bad_input(message) => report_error(2, message)
      :write_failed(message) => report_error(3, message)
    }
  }

  if is_complete { 0 } else { 1 }
}
