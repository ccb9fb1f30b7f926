// The tab-separated tables that go with the new font.
import unicode
import ./builder { Ingredients, Reason }
import ./code_points { label, labels }
import ./first_uses { Place }
import ./subset { Subset }

// The columns of combinations.tsv that an app reads.
pub data Row { character: Text, code: Char }

// Each row is one of the subset's spellings, and a spelling lacks a row only if it's its own code
// and isn't missing.
pub spec fn is_table_of(rows: [Row], subset: Subset) -> Bool {
  (every row in rows { subset.codes.get(row.character) == row.code })
    and every character, code in subset.codes {
      (character == "{code}" and not subset.missing.has(character))
        or rows.any(row => row.character == character)
    }
}

// Has a row for each spelling that isn't simply a kept glyph's own code.
pub fn rows_of(subset: Subset) -> List<Row> {
  claim is_table_of(result, subset)

  subset.codes.map((character, code) => Row { character, code }).filter(row => {
    row.character != "{row.code}" or subset.built.has(row.code) or subset.missing.has(row.character)
  })
}

const combinations_heading = "character\tcode_points\tglyph\tmade_from\n"

pub fn combinations(subset: Subset) -> Text {
  claim any rows: List<Row> {
    is_table_of(rows, subset)
      and result == combinations_heading + rows.map(row => combination_line(row, subset)).join("")
  }

  combinations_heading + rows_of(subset).map(row => combination_line(row, subset)).join("")
}

fn combination_line(row: Row, subset: Subset) -> Text {
  made_from = if subset.missing.has(row.character) {
    "missing"
  } else {
    subset.built.get(row.code).map(describe) else "kept"
  }

  "{field(row.character)}\t{labels(row.character)}\t{label(row.code)}\t{made_from}\n"
}

fn describe(ingredients: Ingredients) -> Text {
  letter = label(ingredients.letter) + if ingredients.lost_dot { " without its dot" } else { "" }
  "{letter} + {ingredients.shapes.map(label).join(" + ")}"
}

pub fn missing(subset: Subset, first_uses: Map<Text, Place>) -> Text {
  // Each character of the text that's missing has its line.
  claim every character, place in first_uses {
    if subset.missing.get(character) is some(reason) {
      result.contains(missing_line(character, place, reason))
    }
  }

  var out = "character\tcode_points\tfirst_use\treason\n"
  for character, place in first_uses {
    reason = subset.missing.get(character) else continue
    out.add(missing_line(character, place, reason))
  }

  out
}

fn missing_line(character: Str, place: Place, reason: Reason) -> Text {
  first_use = "{field(place.file)}:{place.line_number}"
  "{field(character)}\t{labels(character)}\t{first_use}\t{reason.message()}\n"
}

// A reader with the usual quoting would take a quote mark to open a field that swallows later rows.
fn field(text: Str) -> Text { printable(text).replace("\"", "\u{fffd}") }

// Replaces whatever could break a table's rows or upset a terminal.
pub fn printable(text: Str) -> Text {
  var out = ""
  for code in text.chars {
    is_unsafe =
      unicode.category(code) is :control | :format | :line_separator | :paragraph_separator
    out.push_char(if is_unsafe { '\u{fffd}' } else { code })
  }

  out
}

expect printable("a\t\u{1b}[\u{2028}\u{202e}e\u{301}")
  == "a\u{fffd}\u{fffd}[\u{fffd}\u{fffd}e\u{301}"
