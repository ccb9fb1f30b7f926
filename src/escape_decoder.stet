// Decodes the backslash escapes that the formats of string files have in common. Each format names
// the `letters` that it reads as control characters, such as the n of \n.
import scan { Scanner }
import ./ascii_sets { hex_digits }

table control_for(letter: Char) -> Char {
  'b'  => '\u{8}'
  'f'  => '\u{c}'
  'n'  => '\n'
  'r'  => '\r'
  't'  => '\t'
  else => letter
}

// Reads the escape that the scanner is at. A backslash that ends the text gives nothing.
pub fn read_escape(edit scanner: Scanner, letters: [Char]) -> Char? {
  require scanner.rest.starts_with(`\`)

  if scanner.rest.strip_prefix(`\u`) is some(digits) {
    if digits.skip(0, hex_digits) < 4 { fail scanner.error(`\u needs four hexadecimal digits`) }
    (code, size) = scan.unicode_escape(scanner.rest)
      else fail scanner.error("{scanner.rest[..6]} is a lone surrogate")
    _ = scanner.eat(scanner.rest[..size])
    return code
  }

  _ = scanner.eat(`\`)
  code = try scanner.next()
  if letters.has(code) { control_for(code) } else { code }
}

pub fn decode(text: Str, letters: [Char]) -> Text {
  var scanner = scan.new(text), decoded = ""
  loop {
    decoded.add(scanner.eat_until('\\'))
    if scanner.is_at_end() { return decoded }
    if read_escape(edit scanner, letters) is some(code) { decoded.push_char(code) }
  }
}
