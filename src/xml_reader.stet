// Reads an XML 1.0 file that has no DOCTYPE, and refuses one that isn't well-formed.
import scan { LineIndex, Scanner }
import ./ascii_sets { decimal_digits, hex_digits, white_space }
import ./code_points { char_of, label }
import ./damage { Damage, damage_at }

// A text is character data, CDATA or a decoded reference. Comments and instructions give no event.
pub type Event = start_tag(read Tag) | text(Str) | end_tag

// An attribute's references are decoded, but its tabs and line ends aren't made into spaces.
pub data Tag { name: Text, attributes: Map<Text, Text> }

const markup_start = ascii_set("<&")

// Passes each event to `handle`, with the line that it starts on.
pub fn read(written: Str, handle: fn(Event, Int) fails Damage) {
  file = written.replace("\r\n", "\n").replace("\r", "\n")
  refuse_forbidden_characters(file)

  lines = LineIndex.new(file)
  var scanner = scan.new(file), open = List<Text>()
  skip_declaration(edit scanner)
  skip_outside_root(edit scanner)
  if not starts_with_tag(scanner.rest) { fail damage_at(scanner, "expected the root element") }

  loop {
    line_number = lines.line_at(scanner.offset())
    if starts_with_tag(scanner.rest) {
      (tag, is_empty) = read_start_tag(edit scanner)
      handle(:start_tag(tag), line_number)
      if is_empty { handle(:end_tag, line_number) } else { open.push(tag.name) }
    } else if scanner.rest.starts_with("</") or scanner.is_at_end() {
      read_end_tag(edit scanner, open.pop() else panic("the loop ends with the root"))
      handle(:end_tag, line_number)
    } else if not skip_comment_or_instruction(edit scanner) {
      handle(:text(read_text(edit scanner)), line_number)
    }

    if open.is_empty() { break }
  }

  skip_outside_root(edit scanner)
  if not scanner.is_at_end() { fail damage_at(scanner, "expected the end of the file") }
}

fn is_allowed(code: Char) -> Bool {
  code is '\t' | '\n' | '\r' | ' '..='\u{fffd}' | '\u{10000}'..='\u{10ffff}'
}

fn refuse_forbidden_characters(file: Str) {
  var scanner = scan.new(file)
  _ = scanner.eat_chars_while(is_allowed)
  if scanner.peek() is some(code) { fail damage_at(scanner, "XML doesn't allow {label(code)}") }
}

fn can_start_name(code: Char) -> Bool {
  code is 'a'..='z' | 'A'..='Z' | '_' | ':'
    or code is '\u{c0}'..='\u{d6}' | '\u{d8}'..='\u{f6}' | '\u{f8}'..='\u{2ff}'
    or code is '\u{370}'..='\u{37d}' | '\u{37f}'..='\u{1fff}' | '\u{200c}'..='\u{200d}'
    or code is '\u{2070}'..='\u{218f}' | '\u{2c00}'..='\u{2fef}' | '\u{3001}'..='\u{d7ff}'
    or code is '\u{f900}'..='\u{fdcf}' | '\u{fdf0}'..='\u{fffd}' | '\u{10000}'..='\u{effff}'
}

fn can_be_in_name(code: Char) -> Bool {
  can_start_name(code)
    or code is '0'..='9' | '-' | '.' | '\u{b7}' | '\u{300}'..='\u{36f}' | '\u{203f}'..='\u{2040}'
}

fn starts_with_name(text: Str) -> Bool {
  text.decode_char(0) is some((code, _)) and can_start_name(code)
}

fn starts_with_tag(text: Str) -> Bool {
  text.strip_prefix("<") is some(rest) and starts_with_name(rest)
}

fn read_name(edit scanner: Scanner) -> Text {
  if not starts_with_name(scanner.rest) { fail damage_at(scanner, "expected a name") }
  scanner.eat_chars_while(can_be_in_name)
}

fn eat_space(edit scanner: Scanner) -> Bool { not scanner.eat_while(white_space).is_empty() }

fn skip_token(edit scanner: Scanner, token: Str) {
  if not scanner.eat(token) { fail damage_at(scanner, "expected {token}") }
}

// Returns the tag, and whether it ends its element too, as <br/> does.
fn read_start_tag(edit scanner: Scanner) -> (Tag, Bool) {
  skip_token(edit scanner, "<")
  name = read_name(edit scanner)

  var attributes = Map<Text, Text>()
  while eat_space(edit scanner) and starts_with_name(scanner.rest) {
    attribute = read_name(edit scanner)
    if attributes.has(attribute) { fail damage_at(scanner, "{attribute} is given twice") }
    attributes[attribute] = read_value(edit scanner)
  }

  is_empty = scanner.eat("/")
  skip_token(edit scanner, ">")
  (Tag { name, attributes }, is_empty)
}

// Reads the = and the quote mark that follow an attribute's name, and returns that mark.
fn open_value(edit scanner: Scanner) -> Text {
  scanner.skip_while(white_space)
  skip_token(edit scanner, "=")
  scanner.skip_while(white_space)
  quote = if scanner.rest.starts_with("'") { "'" } else { `"` }
  skip_token(edit scanner, quote)
  quote
}

fn read_value(edit scanner: Scanner) -> Text {
  quote = open_value(edit scanner)
  var value = ""
  while not scanner.eat(quote) {
    match scanner.peek() {
      none | some('<') => fail damage_at(scanner, "expected {quote}")
      some('&') => value.push_char(read_reference(edit scanner))
      some(code) => {
        value.push_char(code)
        _ = scanner.next()
      }
    }
  }

  value
}

fn read_end_tag(edit scanner: Scanner, name: Str) {
  if not (scanner.eat("</") and scanner.eat_chars_while(can_be_in_name) == name) {
    fail damage_at(scanner, "expected </{name}>")
  }

  scanner.skip_while(white_space)
  skip_token(edit scanner, ">")
}

fn read_text(edit scanner: Scanner) -> Text {
  if scanner.rest.starts_with("&") { return "{read_reference(edit scanner)}" }
  if scanner.eat("<![CDATA[") { return read_through(edit scanner, "]]>") }
  if scanner.rest.starts_with("<") { fail damage_at(scanner, "a < has to be written as &lt;") }

  run = scanner.rest[..scanner.rest.find_in(markup_start) else scanner.rest.size]
  text = copy run.cut_text("]]>").0
  _ = scanner.eat(text)
  if scanner.rest.starts_with("]]>") { fail damage_at(scanner, "]]> can only end CDATA") }
  text
}

table named(name: Str) -> Char? {
  "amp"  => '&'
  "apos" => '\''
  "gt"   => '>'
  "lt"   => '<'
  "quot" => '"'
  else   => none
}

fn numbered(number: Str, radix: Int) -> Char? { char_of(try number.parse_digits(radix)) }

fn read_reference(edit scanner: Scanner) -> Char {
  skip_token(edit scanner, "&")
  meant = if scanner.eat("#x") {
    numbered(scanner.eat_while(hex_digits), 16)
  } else if scanner.eat("#") {
    numbered(scanner.eat_while(decimal_digits), 10)
  } else {
    named(scanner.eat_chars_while(can_be_in_name))
  }

  if meant is some(code) and is_allowed(code) and scanner.eat(";") { return code }
  fail damage_at(scanner, "this & doesn't start a reference that XML allows")
}

// Returns what comes before `end`.
fn read_through(edit scanner: Scanner, end: Str) -> Text {
  if not scanner.rest.contains(end) { fail damage_at(scanner, "no {end} closes this") }
  text = copy scanner.eat_until_text(end)
  skip_token(edit scanner, end)
  text
}

// Returns whether there was one.
fn skip_comment_or_instruction(edit scanner: Scanner) -> Bool {
  if scanner.eat("<!--") {
    _ = read_through(edit scanner, "--")
    if not scanner.eat(">") { fail damage_at(scanner, "a comment can't hold --") }
    return true
  }

  if not scanner.eat("<?") { return false }
  if read_name(edit scanner).equals_no_case_ascii("xml") {
    fail damage_at(scanner, "only <?xml version can declare XML, and only at the file's start")
  }

  if eat_space(edit scanner) {
    _ = read_through(edit scanner, "?>")
  } else {
    skip_token(edit scanner, "?>")
  }

  true
}

fn skip_outside_root(edit scanner: Scanner) {
  while eat_space(edit scanner) or skip_comment_or_instruction(edit scanner) {}
  if scanner.rest.starts_with("<!DOCTYPE") { fail damage_at(scanner, "a DOCTYPE isn't allowed") }
}

// In the order that they have to come in.
type Declared = version | encoding | standalone

fn Declared.accepts(self, value: Str) -> Bool {
  match self {
    :version => value.strip_prefix("1.") is some(minor)
      and not minor.is_empty()
      and minor.bytes.all(byte => byte.is_digit())
    :encoding => value.get(0) is some(first)
      and first.is_letter()
      and value.bytes.all(byte => byte.is_letter() or byte.is_digit() or byte is '.' | '_' | '-')
    :standalone => value is "yes" | "no"
  }
}

fn skip_declaration(edit scanner: Scanner) {
  if not ["<?xml ", "<?xml\t", "<?xml\n"].any(start => scanner.rest.starts_with(start)) { return }
  skip_token(edit scanner, "<?xml")

  var is_after_space = eat_space(edit scanner)
  if not scanner.rest.starts_with("version") { fail damage_at(scanner, "expected version") }
  for declared in Declared.all {
    if is_after_space and scanner.eat(declared.name) {
      quote = open_value(edit scanner)
      value = copy scanner.eat_chars_while(can_be_in_name)
      skip_token(edit scanner, quote)
      if not declared.accepts(value) { fail damage_at(scanner, "XML has no such {declared.name}") }
      is_after_space = eat_space(edit scanner)
    }
  }

  skip_token(edit scanner, "?>")
}
