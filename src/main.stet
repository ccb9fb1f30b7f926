// bdf-subset FONT TEXT... --out DIR
import cli
import io
import system
import ./code_points { label }
import ./cutting { cut_down }
import ./failure { Failure }
import ./first_uses { has_text }
import ./fixed_line { FixedLine, Misfit }
import ./header
import ./inputs { has_good_texts }
import ./options { Options }
import ./output_guards { has_no_links, is_no_input }
import ./outputs { combinations_file, font_file, missing_file, was_saved }
import ./replacement { replacement_code }
import ./subset { Subset }
import ./tables
import ./tightening { Spacing }

// Returns whether the new font can show all of the text.
fn run(options: Options) -> Bool {
  // What's cut down is the font that was read, for every character of every text.
  claim before cut_down(font, found, spacing) {
    spacing.gap == options.gap
      and spacing.line.ascent == options.ascent
      and spacing.line.descent == options.descent
      and (any inputs.read_font(from) returned read {
        from.path() == options.font.path() and identical(read, font)
      })
      and every file in options.texts {
        any inputs.read_text(from, wants_strings) returned text {
          from.path() == file.path() and wants_strings == options.strings and has_text(found, text)
        }
      }
  }

  // A font that was found to name another character set is only used if its user says so.
  claim before cut_down(font, _, _) {
    options.assume_unicode or header.foreign_charset(font) is none
  }

  // No file is replaced or removed unless it was found to be neither the font nor a text. And a
  // text that's damaged or has no characters changes nothing.
  claim before io.make_folders(_, _) { has_good_texts(options) }
  claim before io.save(path, _, _) { is_no_input(path, options) and has_good_texts(options) }
  claim before io.save_with(path, _, _) { is_no_input(path, options) and has_good_texts(options) }
  claim before io.remove(path, _) { is_no_input(path, options) and has_good_texts(options) }

  // Nor is anything changed if one of the outputs is a link.
  claim before io.make_folders(_, _) { has_no_links(options.out.path()) }
  claim before io.save(_, _, _) { has_no_links(options.out.path()) }
  claim before io.save_with(_, _, _) { has_no_links(options.out.path()) }
  claim before io.remove(_, _) { has_no_links(options.out.path()) }

  // There's no other way to change a file.
  claim never uses files except [
    files.read,
    io.make_folders,
    io.lock,
    io.remove,
    io.save,
    io.save_with,
  ]

  // It saves that font and its tables, and only counts as complete if nothing is missing.
  claim if succeeds {
    any cut_down(_, found, _) returned cut {
      result == cut.subset.missing.is_empty()
        and was_saved(options, font_file, cut.font_file)
        and (any tables.combinations(of) returned table {
          identical(of, cut.subset) and was_saved(options, combinations_file, table)
        })
        and any tables.missing(of, uses) returned table {
          identical(of, cut.subset)
            and identical(uses, found)
            and was_saved(options, missing_file, table)
        }
    }
  }

  claim io.save.calls.size <= 3

  source = inputs.read_unicode_font(options)
  texts = inputs.read_texts(options.texts, options.strings)
  first_uses = inputs.find_characters(options.texts, texts)
  prove has_good_texts(options)

  output_guards.check(options)

  line = FixedLine { ascent: options.ascent, descent: options.descent }
  cut = cut_down(source, first_uses, Spacing { gap: options.gap, line }) catch misfit {
    fail Failure.bad_input(describe(misfit))
  }

  outputs.save(options, cut, first_uses, texts)
  report(cut.subset, line, options.out)
  cut.subset.missing.is_empty()
}

fn describe(misfit: Misfit) -> Text {
  // The text needn't hold U+FFFD, so its reader may wonder why the font does.
  role = if misfit.code == replacement_code { ", which shows what's missing," } else { "" }
  "{label(misfit.code)}{role} would be clipped: it needs --{misfit.extent.name} {misfit.rows}"
}

fn report(chosen: Subset, line: FixedLine, folder: cli.File) {
  counts = "{chosen.kept_count()} kept, {chosen.built.size} built, {chosen.missing.size} missing"
  tightened = if line == FixedLine {} { "" } else { ", {chosen.tightened_count()} tightened" }
  Console.print(counts + tightened)
  if not chosen.missing.is_empty() {
    io.print_error("bdf-subset: some characters can't be shown: see {folder.text()}/{missing_file}")
  }
}

fn report_error(exit_code: u8, message: Str) -> u8 {
  io.report(exit_code, "bdf-subset: {system.unquoted_line(message)}")
}

fn main() -> u8 {
  options = cli.read<Options>("bdf-subset") catch e { return cli.report(e) }
  is_complete = run(options) catch failure {
    return match failure {
      :bad_input(message) => report_error(2, message)
      :write_failed(message) => report_error(3, message)
    }
  }

  if is_complete { 0 } else { 1 }
}
