// What a character is, and when two spellings are of the same one. A character is one code point
// and the marks that follow it.
import unicode
import unicode/forms

// Two spellings are of the same character if they have the same form, which is Unicode's NFD.
pub spec fn form_of(spelling: [Char]) -> List<Int> {
  forms.normalize_spec(:nfd, spelling.map(code => Int(u32(code))))
}

pub spec fn form_of_text(spelling: [u8]) -> List<Int> {
  forms.normalize_spec(:nfd, utf8_chars(spelling))
}

// Marks that take room of their own, or that can't be seen, are drawn as separate characters.
pub fn is_mark(code: Char) -> Bool {
  unicode.category(code) is :nonspacing_mark | :enclosing_mark
    and not unicode.is_default_ignorable(code)
}

pub spec fn codes_of(text: Str) -> List<Char> { text.chars.remaining() }

spec fn can_take_marks(code: Char) -> Bool { not is_mark(code) and not code.is_space() }

pub spec fn is_character(codes: [Char]) -> Bool {
  codes.size > 0 and every i in 1..codes.size { can_take_marks(codes[0]) and is_mark(codes[i]) }
}

// The pieces are characters that make up the text, and no mark is parted from its letter.
pub spec fn is_split_of(pieces: [Text], text: Str) -> Bool {
  opaque
  pieces.flat_map(piece => codes_of(piece)) == codes_of(text)
    and (every piece in pieces { is_character(codes_of(piece)) })
    and every i in 1..pieces.size { not is_parted(codes_of(pieces[i - 1]), codes_of(pieces[i])) }
}

pub spec fn is_parted(character: [Char], next: [Char]) -> Bool {
  character.size > 0 and next.size > 0 and can_take_marks(character[0]) and is_mark(next[0])
}

// A mark at the start, or after a space, has no letter to sit on, so it's a character by itself.
pub fn split(text: Str) -> List<Text> {
  claim is_split_of(result, text)

  var characters = List<Text>(), takes_marks = false
  for code in text.chars {
    invariant characters.flat_map(piece => codes_of(piece)) + codes_of(_rest) == codes_of(text)
    invariant every piece in characters { is_character(codes_of(piece)) }
    invariant every i in 1..characters.size {
      not is_parted(codes_of(characters[i - 1]), codes_of(characters[i]))
    }

    invariant takes_marks == (characters.last() is some(last) and can_take_marks(codes_of(last)[0]))

    prove codes_of("{code}") == [code]
    if takes_marks and is_mark(code) {
      spec before = characters
      characters[characters.size - 1].push_char(code)
      prove codes_of(characters[characters.size - 1]) == codes_of(before[before.size - 1]) + [code]
      prove characters == before[..before.size - 1] + [characters[characters.size - 1]]
    } else {
      characters.push("{code}")
      takes_marks = not is_mark(code) and not code.is_space()
    }
  }

  characters
}

// The spelling with the fewest code points, which is Unicode's NFC.
pub fn composed(character: Str) -> Text {
  claim form_of_text(result) == form_of_text(character)

  shortest = unicode.nfc(character)
  proof forms.form_matches_spec(:nfc, character)
  proof forms.form_is_idempotent(:nfc, character)
  proof forms.same_form_iff_equivalent(:nfc, shortest, character)
  shortest
}

pub fn single_code(character: Str) -> Char? {
  claim every code: Char { (result == code) == (character == "{code}") }
  claim if result is some(code) { form_of([code]) == form_of_text(character) }

  [code] = character.char_list() else return none
  code
}
