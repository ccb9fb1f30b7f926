// Notices escapes such as \u1eb9 and &#7865;, whose letters would be left out of the font.
import ./characters { AppText }

const decimal_digits = ascii_set("0123456789")
const hex_digits = ascii_set("0123456789abcdefABCDEF")

// The file's line for its first escape. For one in a string, that's where the string starts.
pub fn line_to_warn_of(text: AppText) -> Int? {
  match text {
    :plain(plain) => first_line(plain)
    :strings(strings) =>
      strings.first_where(string => first_line(string.text) is not none)?.line_number
  }
}

// The number of the first line that holds an escape.
fn first_line(text: Str) -> Int? {
  for index, line in text.lines() {
    for at in 0..line.size {
      if starts_with_escape(line.bytes[at..]) { return index + 1 }
    }
  }

  none
}

fn starts_with_escape(text: [u8]) -> Bool {
  if text.strip_prefix("\\u") is some(rest) { return rest.skip(0, hex_digits) >= 4 }
  if text.strip_prefix("&#x") is some(rest) { return starts_with_number(rest, hex_digits) }
  text.strip_prefix("&#") is some(rest) and starts_with_number(rest, decimal_digits)
}

// The number has to end with a semicolon.
fn starts_with_number(text: [u8], digits: AsciiSet) -> Bool {
  end = text.skip(0, digits)
  end > 0 and text.get(end) == ';'
}
