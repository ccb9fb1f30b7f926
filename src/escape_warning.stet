// Notices escapes such as \u1eb9, &#7865; and &eacute;, whose letters would be left out of the
// font.
import ./app_text { AppText }
import ./ascii_sets { decimal_digits, hex_digits }

const letters_and_digits = ascii_set_where(byte => byte is 'a'..='z' | 'A'..='Z' | '0'..='9')

// The file's line for its first escape. For one in a string, that's where the string starts.
pub fn line_to_warn_of(text: AppText) -> Int? {
  match text {
    :plain(plain) => first_line(plain)
    :strings(strings) =>
      strings.first_where(string => first_line(string.text) is not none)?.line_number
  }
}

// The number of the first line that holds an escape.
fn first_line(text: Str) -> Int? {
  for index, line in text.bytes.lines() {
    for at in 0..line.size {
      if starts_with_escape(line[at..]) { return index + 1 }
    }
  }

  none
}

fn starts_with_escape(text: [u8]) -> Bool {
  if text.strip_prefix("\\u") is some(rest) { return rest.skip(0, hex_digits) >= 4 }
  if text.strip_prefix("&#x") is some(rest) { return starts_with_number(rest, hex_digits) }
  if text.strip_prefix("&#") is some(rest) { return starts_with_number(rest, decimal_digits) }
  text.strip_prefix("&") is some(rest) and starts_with_name(rest)
}

// The number has to end with a semicolon.
fn starts_with_number(text: [u8], digits: AsciiSet) -> Bool {
  end = text.skip(0, digits)
  end > 0 and text.get(end) == ';'
}

// So does a name. XML's own five stand for punctuation, and not for letters.
fn starts_with_name(text: [u8]) -> Bool {
  end = text.skip(0, letters_and_digits)
  end > 0
    and text[0].is_letter()
    and text.get(end) == ';'
    and text[..end] is not "amp" | "lt" | "gt" | "quot" | "apos"
}
