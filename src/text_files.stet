// Turns a file's bytes into text, and text into lines. The byte-order mark that may open a file is
// dropped by `decode`, and nowhere else, so any that's left is a character.

const byte_order_mark = "\u{feff}"

// Returns none if the file isn't UTF-8.
pub fn decode(file: [u8]) -> Str? { (try file.utf8()).trim_prefix(byte_order_mark) }

// Use this in place of a Str's own `lines`, which would drop another byte-order mark.
pub fn lines_of(text: Str) -> List<Str> {
  claim result == text.line_list()

  // With no mark to drop, a Str's own lines are right, and needn't be checked as UTF-8 again.
  if not text.starts_with(byte_order_mark) { return text.lines() }
  text.bytes.lines().map(line => line.utf8() else panic("a line end is never inside a character"))
}

test decode {
  ""                  => ""
  "\u{feff}"          => ""
  "\u{feff}a\u{feff}" => "a\u{feff}"
  "\u{feff}\u{feff}a" => "\u{feff}a"
  [0xef, 0xbb]        => none
}

test lines_of {
  "a\r\n\nb\rc"         => ["a", "", "b\rc"]
  "\u{feff}a\r\n\nb\rc" => ["\u{feff}a", "", "b\rc"]
}
