// Finds the string values in a JSON file. std's reader doesn't say which line a value is on, and
// limits how deep it can be.
import scan { LineIndex, Scanner }
import ./app_text { AppString }
import ./ascii_sets { decimal_digits, hex_digits, white_space }
import ./damage { Damage, damage_at }
import ./escape_decoder

const escapable = ascii_set(`"\/bfnrt`)
const escape_letters = ['b', 'f', 'n', 'r', 't']

pub fn read(file: Str) -> List<AppString> {
  lines = LineIndex.new(file)
  var scanner = scan.new(file), strings = List<AppString>()
  var closers = List<Str>()  // a ] or a } for each array or object that's open
  loop {
    if closers.last() == "}" { skip_key(edit scanner) }

    if eat_token(edit scanner, "[") {
      closers.push("]")
      if not is_next(edit scanner, "]") { continue }
    } else if eat_token(edit scanner, "\{") {
      closers.push("}")
      if not is_next(edit scanner, "}") { continue }
    } else if is_next(edit scanner, `"`) {
      line_number = lines.line_at(scanner.offset())
      written = read_quoted(edit scanner)
      text = escape_decoder.decode(written, escape_letters) catch e {
        fail Damage { line_number, problem: e.message }
      }

      strings.push(AppString { line_number, text })
    } else if not (scanner.eat("true") or scanner.eat("false") or scanner.eat("null")) {
      skip_number(edit scanner)
    }

    while closers.last() is some(closer) and eat_token(edit scanner, closer) { _ = closers.pop() }

    closer = closers.last() else break
    if not eat_token(edit scanner, ",") { fail damage_at(scanner, "expected , or {closer}") }
  }

  scanner.skip_while(white_space)
  if not scanner.is_at_end() { fail damage_at(scanner, "expected the end of the file") }
  strings
}

fn is_next(edit scanner: Scanner, token: Str) -> Bool {
  scanner.skip_while(white_space)
  scanner.rest.starts_with(token)
}

fn eat_token(edit scanner: Scanner, token: Str) -> Bool {
  scanner.skip_while(white_space)
  scanner.eat(token)
}

fn skip_key(edit scanner: Scanner) {
  if not is_next(edit scanner, `"`) { fail damage_at(scanner, "expected a key in quotes") }
  _ = read_quoted(edit scanner)
  if not eat_token(edit scanner, ":") { fail damage_at(scanner, "expected a colon") }
}

// Returns what's between the quotes, as it's written.
fn read_quoted(edit scanner: Scanner) -> Text {
  _ = scanner.eat(`"`)
  start = scanner.offset()
  loop {
    _ = scanner.eat_chars_while(code => code >= ' ' and code is not '"' | '\\')
    if scanner.peek() == '"' { break }
    if scanner.peek() is none | some('\n' | '\r') {
      fail damage_at(scanner, "a string isn't closed")
    }

    if not scanner.eat(`\`) {
      fail damage_at(scanner, "a control character has to be escaped")
    }

    if scanner.eat("u") {
      if scanner.eat_while(hex_digits).size < 4 {
        fail damage_at(scanner, `\u needs four hexadecimal digits`)
      }
    } else if scanner.peek_byte() is some(byte) and escapable.has(byte) {
      _ = scanner.next()
    } else {
      fail damage_at(scanner, "JSON has no such escape")
    }
  }

  written = copy scanner.text_since(start)
  _ = scanner.eat(`"`)
  written
}

fn skip_number(edit scanner: Scanner) {
  _ = scanner.eat("-")
  if not scanner.eat("0") { skip_digits(edit scanner, "expected a value") }
  if scanner.eat(".") { skip_digits(edit scanner, "expected a fraction") }
  if scanner.eat("e") or scanner.eat("E") {
    _ = scanner.eat("+") or scanner.eat("-")
    skip_digits(edit scanner, "expected an exponent")
  }
}

fn skip_digits(edit scanner: Scanner, problem_if_none: Str) {
  if scanner.eat_while(decimal_digits).is_empty() { fail damage_at(scanner, problem_if_none) }
}
