// Finds the characters in an app's text. A character is one code point and the marks that follow
// it.
import unicode
import unicode/forms

// Where a character is first used.
pub data Place { file: Text, line_number: Int }

// Two spellings are of the same character if they have the same form, which is Unicode's NFD.
pub spec fn form_of(spelling: [Char]) -> List<Int> {
  forms.normalize_spec(:nfd, spelling.map(code => Int(u32(code))))
}

pub spec fn form_of_text(spelling: [u8]) -> List<Int> {
  forms.normalize_spec(:nfd, utf8_chars(spelling))
}

// Marks that take room of their own, or that can't be seen, are drawn as separate characters.
pub fn is_mark(code: Char) -> Bool {
  unicode.category(code) is :nonspacing_mark | :enclosing_mark
    and not unicode.is_default_ignorable(code)
}

// A mark at the start, or after a space, has no letter to sit on, so it's a character by itself.
pub fn split(text: Str) -> List<Text> {
  var characters = List<Text>(), takes_marks = false
  for code in text.chars {
    if takes_marks and is_mark(code) {
      characters[characters.size - 1].push_char(code)
    } else {
      characters.push("{code}")
      takes_marks = not is_mark(code) and not code.is_space()
    }
  }

  characters
}

// Passes on each stretch of text with its line number. Line ends and tabs lay text out, and aren't
// drawn.
pub fn each_phrase<E>(text: Str, visit: fn(Int, Str) fails E) {
  for index, line in text.lines() {
    for phrase in line.split('\t') {
      if not phrase.is_empty() { visit(index + 1, phrase) }
    }
  }
}

pub fn collect(edit first_uses: Map<Text, Place>, file: Str, text: Str) {
  each_phrase(text, (line_number, phrase) => {
    for character in split(phrase) {
      if not first_uses.has(character) { first_uses[character] = Place { file, line_number } }
    }
  })
}

// The spelling with the fewest code points, which is Unicode's NFC.
pub fn composed(character: Str) -> Text {
  claim form_of_text(result) == form_of_text(character)

  shortest = unicode.nfc(character)
  proof forms.form_matches_spec(:nfc, character)
  proof forms.form_is_idempotent(:nfc, character)
  proof forms.same_form_iff_equivalent(:nfc, shortest, character)
  shortest
}

pub fn single_code(character: Str) -> Char? {
  claim every code: Char { (result == code) == (character == "{code}") }
  claim if result is some(code) { form_of([code]) == form_of_text(character) }

  [code] = character.char_list() else return none
  code
}

pub fn label(code: Char) -> Text { "U+{Int(code).hex(4).upper_ascii()}" }

pub fn labels(character: Str) -> Text { character.char_list().map(label).join(" ") }
