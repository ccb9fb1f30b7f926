// Finds the values in a .properties file.
import scan
import ./app_text { AppString }
import ./escape_decoder
import ./excerpt { Excerpt }
import ./text_files { lines_of }

const blanks = ascii_set(" \t")
const escape_letters = ['f', 'n', 'r', 't']

pub fn read(file: Str) -> List<AppString> {
  var strings = List<AppString>(), entry = Excerpt(), goes_on = false
  for index, whole_line in lines_of(file) {
    line = whole_line.trim_start_chars(blanks)
    if not goes_on and line.get(0) is none | some('#' | '!') { continue }

    goes_on = (line.size - line.trim_end_chars(`\`).size) % 2 == 1
    entry.add(if goes_on { line.trim_suffix(`\`) } else { line }, index + 1)
    if not goes_on { strings.push(value_of(replace(edit entry, Excerpt()))) }
  }

  if goes_on { strings.push(value_of(entry)) }
  strings
}

fn value_of(entry: Excerpt) -> AppString {
  start = value_start(entry.text)
  text = escape_decoder.decode(entry.text[start..], escape_letters) catch e {
    fail entry.damage_at(start + e.offset, e.message)
  }

  AppString { line_number: entry.line_at(0), text }
}

fn value_start(entry: Str) -> Size {
  var scanner = scan.new(entry)
  while scanner.peek() is some(code) and code is not '=' | ':' | ' ' | '\t' {
    _ = scanner.eat(`\`)
    _ = scanner.next()
  }

  scanner.skip_while(blanks)
  _ = scanner.eat("=") or scanner.eat(":")
  scanner.skip_while(blanks)
  scanner.offset()
}
