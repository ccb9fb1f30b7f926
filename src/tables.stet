// The tab-separated tables that go with the new font.
import unicode
import ./characters { Place, labels }
import ./subset { Subset }

pub fn missing(subset: Subset, first_uses: Map<Text, Place>) -> Text {
  var out = "character\tcode_points\tfirst_use\n"
  for character, place in first_uses {
    if not subset.missing.has(character) { continue }
    out.add("{printable(character)}\t{labels(character)}\t")
    out.add("{printable(place.file)}:{place.line_number}\n")
  }

  out
}

// Replaces whatever could break a table's rows or upset a terminal.
pub fn printable(text: Str) -> Text {
  var out = ""
  for code in text.chars {
    is_unsafe =
      unicode.category(code) is :control | :format | :line_separator | :paragraph_separator
    out.push_char(if is_unsafe { '\u{fffd}' } else { code })
  }

  out
}

expect printable("a\t\u{1b}[\u{2028}\u{202e}e\u{301}")
  == "a\u{fffd}\u{fffd}[\u{fffd}\u{fffd}e\u{301}"
