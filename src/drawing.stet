// How README.md tells an app to draw a text, and the proof that it then gets the right glyphs.
// None of this is built into the program.
import ./characters { codes_of, is_character, is_parted, is_split_of }
import ./subset { Subset }
import ./tables { Row, is_table_of }

spec fn longest_match(rows: [Row], text: [Char]) -> Row? {
  rows
    .filter(row => codes_of(row.character).is_prefix_of(text))
    .max_by(row => codes_of(row.character).size)
}

// The codes of the glyphs that the app draws.
pub spec fn drawn(rows: [Row], text: [Char]) -> List<Char> {
  decreases text.size

  if text.size == 0 { return [] }
  if longest_match(rows, text) is some(row) and codes_of(row.character).size > 0 {
    [row.code] + drawn(rows, text[codes_of(row.character).size..])
  } else {
    [text[0]] + drawn(rows, text[1..])
  }
}

// Wherever a character stands, the app draws its glyph and goes on after it.
pub proof fn draws_character(
  rows: [Row],
  subset: Subset,
  character: Text,
  code: Char,
  rest: [Char],
) {
  require is_table_of(rows, subset), subset.has_only_characters()
  require subset.codes.get(character) == code, not is_parted(codes_of(character), rest)
  claim drawn(rows, codes_of(character) + rest) == [code] + drawn(rows, rest)

  own = codes_of(character)
  text = own + rest
  prove is_character(own)

  // No row runs past the character, since it would need a mark there, which the character would
  // have.
  prove every row in rows {
    if codes_of(row.character).is_prefix_of(text) { codes_of(row.character).size <= own.size }
  } by {
    prove if codes_of(row.character).size > own.size {
      codes_of(row.character)[own.size] == rest[0] and codes_of(row.character)[0] == own[0]
    }
  }

  // So a row that matches is the character's own.
  if longest_match(rows, text) is some(row) {
    prove codes_of(row.character).size == own.size
    prove row.character.char_list() == character.char_list()
    utf8_back(row.character, character)
  }
}

// So a text is drawn with one glyph for each character, which is in the font. That's U+FFFD if the
// character is listed as missing, and otherwise its own.
pub proof fn draws_text(rows: [Row], subset: Subset, pieces: [Text], text: Str) {
  require is_table_of(rows, subset), subset.has_only_characters()
  require is_split_of(pieces, text), every piece in pieces { subset.codes.has(piece) }

  spec codes = drawn(rows, codes_of(text))

  claim codes.size == pieces.size and every i, piece in pieces {
    subset.glyphs.has(codes[i])
      and if subset.missing.has(piece) {
        codes[i] == '\u{fffd}'
      } else {
        subset.codes.get(piece) == codes[i]
      }
  }

  draws_pieces(rows, subset, pieces)
}

proof fn draws_pieces(rows: [Row], subset: Subset, pieces: [Text]) {
  require is_table_of(rows, subset), subset.has_only_characters()
  require every piece in pieces { subset.codes.has(piece) }
  require every i in 1..pieces.size { not is_parted(codes_of(pieces[i - 1]), codes_of(pieces[i])) }
  claim drawn(rows, pieces.flat_map(piece => codes_of(piece)))
    == pieces.filter_map(piece => subset.codes.get(piece))
  decreases pieces.size

  if pieces.size > 0 {
    rest = pieces[1..].flat_map(piece => codes_of(piece))
    prove pieces.flat_map(piece => codes_of(piece)) == codes_of(pieces[0]) + rest
    if pieces.size > 1 {
      prove rest == codes_of(pieces[1]) + pieces[2..].flat_map(piece => codes_of(piece))
    }

    draws_pieces(rows, subset, pieces[1..])
    draws_character(rows, subset, pieces[0], subset.codes[pieces[0]], rest)
  }
}
