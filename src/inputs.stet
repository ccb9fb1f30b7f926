// Reads the font and the texts, and refuses those that can't be used. It changes no file.
import cli
import io
import system
import ./app_text { AppText }
import ./bdf
import ./bdf_reader
import ./characters { codes_of, is_character }
import ./charset { foreign_charset }
import ./damage { Damage }
import ./escape_warning
import ./failure { Failure }
import ./first_uses { Place, collect, has_text }
import ./font { Font }
import ./options { Options }
import ./phrases { has_characters }
import ./string_files
import ./text_files

fn read_bytes(file: cli.File) -> List<u8> {
  io.reader(file.path()).read_all() catch e { fail Failure.bad_input("{e}") }
}

fn damaged(file: cli.File, damage: Damage) -> Failure {
  :bad_input("{file.text()}:{damage.line_number}: {damage.problem}")
}

fn read_font(file: cli.File) -> Font {
  claim if succeeds {
    any io.Reader.read_all returned bytes {
      bdf.contents_of(bdf_reader.decode(bytes)).holds(result.glyphs)
    }
  }

  bytes = read_bytes(file)
  bdf_reader.read(bytes) catch damage { fail damaged(file, damage) }
}

// Refuses a font that names another character set, unless its user knows better.
pub fn read_unicode_font(options: Options) -> Font {
  font = read_font(options.font)
  if not options.assume_unicode and foreign_charset(font) is some(charset) {
    advice = "if its codes are Unicode's after all, pass --assume-unicode"
    fail Failure.bad_input("{options.font.text()}: the font's character set is {charset}; {advice}")
  }

  font
}

fn read_text(file: cli.File, wants_strings: Bool) -> AppText {
  // A file is plain unless strings are wanted and it's named as a string file. Then it's only
  // accepted if its format's reader found no damage.
  claim if succeeds {
    any io.Reader.read_all returned bytes {
      if wants_strings and string_files.format_of(file.text()) is some(format) {
        any string_files.read(read_as, from) returned found {
          read_as == format and from == bytes and result is :strings(strings) and strings == found
        }
      } else {
        result is :plain(text) and text.bytes == (bytes.strip_prefix("\u{feff}") else bytes)
      }
    }
  }

  bytes = read_bytes(file)
  if wants_strings and string_files.format_of(file.text()) is some(format) {
    strings = string_files.read(format, bytes) catch damage { fail damaged(file, damage) }
    return :strings(strings)
  }

  text = text_files.decode(bytes) else fail Failure.bad_input("{file.text()}: the text isn't UTF-8")
  :plain(text)
}

spec fn was_read(file: cli.File, wants_strings: Bool, text: AppText) -> Bool {
  any read_text(from, wanted) returned read {
    from.path() == file.path() and wanted == wants_strings and read == text
  }
}

pub fn read_texts(files: [cli.File], wants_strings: Bool) -> List<AppText> {
  claim if succeeds {
    result.size == files.size
      and every i, file in files { was_read(file, wants_strings, result[i]) }
  }

  var texts = List<AppText>()
  for file in files { texts.push(read_text(file, wants_strings)) }

  texts
}

spec fn has_read_characters() -> Bool {
  any read_text(_, _) returned text { has_characters(text) }
}

// Every text was read without a fault, and one of them has a character.
pub spec fn has_good_texts(options: Options) -> Bool {
  has_read_characters() and any read_texts(files, wants_strings) returned _ {
    identical(files, options.texts[..]) and wants_strings == options.strings
  }
}

// Each text is that of the file at the same index. Refuses them if they have no character at all.
pub fn find_characters(files: [cli.File], texts: [AppText]) -> Map<Text, Place> {
  require files.size == texts.size
  claim if succeeds {
    every text in texts { has_text(result, text) }
  }

  claim if succeeds {
    any text in texts { has_characters(text) }
  }

  claim if succeeds {
    every character, _ in result { is_character(codes_of(character)) }
  }

  var first_uses = Map<Text, Place>()
  for at, file in files {
    collect(edit first_uses, file.text(), texts[at])
    warn_of_escapes(file, texts[at])
  }

  if first_uses.is_empty() { fail Failure.bad_input("the text has no characters") }
  first_uses
}

fn warn_of_escapes(file: cli.File, text: AppText) {
  line_number = escape_warning.line_to_warn_of(text) else return
  place = system.unquoted_line("{file.text()}:{line_number}")
  Log.line("bdf-subset: {place}: warning: an escape isn't decoded, so the font may lack its letter")
}
