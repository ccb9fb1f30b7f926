// The tab-separated tables that go with the new font.
import unicode
import ./builder { Ingredients }
import ./characters { Place, label, labels }
import ./subset { Subset }

// The columns of combinations.tsv that an app reads.
pub data Row { character: Text, code: Char }

// Each row is one of the subset's spellings, and a spelling lacks a row only if it's its own code.
pub spec fn is_table_of(rows: [Row], subset: Subset) -> Bool {
  (every row in rows { subset.codes.get(row.character) == row.code })
    and every character, code in subset.codes {
      character == "{code}" or rows.any(row => row.character == character)
    }
}

// Has a row for each spelling that isn't simply a kept glyph's own code.
pub fn rows_of(subset: Subset) -> List<Row> {
  claim is_table_of(result, subset)

  subset.codes
    .map((character, code) => Row { character, code })
    .filter(row => subset.built.has(row.code) or row.character != "{row.code}")
}

pub fn combinations(subset: Subset) -> Text {
  var out = "character\tcode_points\tglyph\tmade_from\n"
  for row in rows_of(subset) {
    made_from = subset.built.get(row.code).map(describe) else "kept"
    out.add("{printable(row.character)}\t{labels(row.character)}\t{label(row.code)}\t{made_from}\n")
  }

  out
}

fn describe(ingredients: Ingredients) -> Text {
  letter = label(ingredients.letter) + if ingredients.lost_dot { " without its dot" } else { "" }
  "{letter} + {ingredients.shapes.map(label).join(" + ")}"
}

pub fn missing(subset: Subset, first_uses: Map<Text, Place>) -> Text {
  var out = "character\tcode_points\tfirst_use\treason\n"
  for character, place in first_uses {
    reason = subset.missing.get(character) else continue
    out.add("{printable(character)}\t{labels(character)}\t")
    out.add("{printable(place.file)}:{place.line_number}\t{reason.message()}\n")
  }

  out
}

// Replaces whatever could break a table's rows or upset a terminal.
pub fn printable(text: Str) -> Text {
  var out = ""
  for code in text.chars {
    is_unsafe =
      unicode.category(code) is :control | :format | :line_separator | :paragraph_separator
    out.push_char(if is_unsafe { '\u{fffd}' } else { code })
  }

  out
}

expect printable("a\t\u{1b}[\u{2028}\u{202e}e\u{301}")
  == "a\u{fffd}\u{fffd}[\u{fffd}\u{fffd}e\u{301}"
