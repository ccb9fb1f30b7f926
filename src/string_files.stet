// Tells which of the app's files are string files, and reads their strings.
import ./android_strings
import ./app_text { AppString }
import ./damage { Damage }
import ./json_strings
import ./properties_strings
import ./text_files

// Each is named for its files' extension.
pub type Format = json | xml | properties

pub fn format_of(file_name: Str) -> Format? {
  Format.from_name((try file_name.cut_last('.').1).lower_ascii())
}

pub fn read(format: Format, bytes: [u8]) -> List<AppString> {
  file = as_text(bytes)
  match format {
    :json => json_strings.read(file)
    :xml => android_strings.read(file)
    :properties => properties_strings.read(file)
  }
}

fn as_text(bytes: [u8]) -> Str {
  if text_files.decode(bytes) is some(text) { return text }
  index = bytes.lines().find_where(line => line.utf8() is none) else panic("line ends are UTF-8")
  fail Damage { line_number: index + 1, problem: "the text isn't UTF-8" }
}
