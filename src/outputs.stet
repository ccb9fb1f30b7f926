// Saves the new font, and the three files that go with it, in the folder that --out names.
import io
import ./app_text { AppText }
import ./cutting { Cut }
import ./failure { Failure }
import ./first_uses { Place }
import ./options { Options }
import ./preview
import ./tables

const font_file = "font.bdf"
const combinations_file = "combinations.tsv"
pub const missing_file = "missing.tsv"
const preview_file = "preview.txt"
pub const output_files: List<Text> = [font_file, combinations_file, missing_file, preview_file]

pub fn path_in(folder: Path, name: Str) -> Path { "{folder}/{name}" }

// The cut's font and its two tables were each saved under their own name.
pub spec fn has_saved(cut: Cut, found: Map<Text, Place>, options: Options) -> Bool {
  was_saved(options, font_file, cut.font_file)
    and (any tables.combinations(of) returned table {
      identical(of, cut.subset) and was_saved(options, combinations_file, table)
    })
    and any tables.missing(of, uses) returned table {
      identical(of, cut.subset)
        and identical(uses, found)
        and was_saved(options, missing_file, table)
    }
}

spec fn was_saved(options: Options, name: Str, text: Str) -> Bool {
  any io.save(path, saved, _) returned _ {
    path == path_in(options.out.path(), name) and saved == text
  }
}

pub fn save(options: Options, cut: Cut, first_uses: Map<Text, Place>, texts: [AppText]) {
  folder = options.out.path()
  replace_font(folder, cut.font_file, () => {
    io.save(path_in(folder, combinations_file), tables.combinations(cut.subset))
    io.save(path_in(folder, missing_file), tables.missing(cut.subset, first_uses))
    io.save_with(
      path_in(folder, preview_file),
      add => preview.write(cut.subset, texts, options.width, add),
    )
  }) catch e {
    fail Failure.write_failed("{e}")
  }
}

// An app would show wrong letters if it had one run's font and another's table. So the old font
// goes first and the new one comes last, and a folder that has a font always has the files that
// match it.
fn replace_font(folder: Path, font: Str, save_the_rest: fn() fails io.Error) {
  io.make_folders(folder)
  _lock = io.lock("{folder}/")
  io.remove(path_in(folder, font_file))
  save_the_rest()
  io.save(path_in(folder, font_file), font)
}
