// Finds the characters in an app's text. A character is one code point and the marks that follow
// it.
import unicode
import unicode/forms
import ./text_files { lines_of }

// What counts as text in one of the app's files: all of a plain file, or a string file's strings.
// The byte-order mark that may open the file is no part of either.
pub type AppText = plain(Text) | strings(List<AppString>)

// The text has been decoded. The line is the file's, where the string starts.
pub data AppString { line_number: Int, text: Text }

// Where a character is first used.
pub data Place { file: Text, line_number: Int }

// Two spellings are of the same character if they have the same form, which is Unicode's NFD.
pub spec fn form_of(spelling: [Char]) -> List<Int> {
  forms.normalize_spec(:nfd, spelling.map(code => Int(u32(code))))
}

pub spec fn form_of_text(spelling: [u8]) -> List<Int> {
  forms.normalize_spec(:nfd, utf8_chars(spelling))
}

// Marks that take room of their own, or that can't be seen, are drawn as separate characters.
pub fn is_mark(code: Char) -> Bool {
  unicode.category(code) is :nonspacing_mark | :enclosing_mark
    and not unicode.is_default_ignorable(code)
}

pub spec fn codes_of(text: Str) -> List<Char> { text.chars.remaining() }

spec fn can_take_marks(code: Char) -> Bool { not is_mark(code) and not code.is_space() }

pub spec fn is_character(codes: [Char]) -> Bool {
  codes.size > 0 and every i in 1..codes.size { can_take_marks(codes[0]) and is_mark(codes[i]) }
}

// The pieces are characters that make up the text, and no mark is parted from its letter.
pub spec fn is_split_of(pieces: [Text], text: Str) -> Bool {
  opaque
  pieces.flat_map(piece => codes_of(piece)) == codes_of(text)
    and (every piece in pieces { is_character(codes_of(piece)) })
    and every i in 1..pieces.size { not is_parted(codes_of(pieces[i - 1]), codes_of(pieces[i])) }
}

pub spec fn is_parted(character: [Char], next: [Char]) -> Bool {
  character.size > 0 and next.size > 0 and can_take_marks(character[0]) and is_mark(next[0])
}

// A mark at the start, or after a space, has no letter to sit on, so it's a character by itself.
pub fn split(text: Str) -> List<Text> {
  claim is_split_of(result, text)

  var characters = List<Text>(), takes_marks = false
  for code in text.chars {
    invariant characters.flat_map(piece => codes_of(piece)) + codes_of(_rest) == codes_of(text)
    invariant every piece in characters { is_character(codes_of(piece)) }
    invariant every i in 1..characters.size {
      not is_parted(codes_of(characters[i - 1]), codes_of(characters[i]))
    }

    invariant takes_marks == (characters.last() is some(last) and can_take_marks(codes_of(last)[0]))

    prove codes_of("{code}") == [code]
    if takes_marks and is_mark(code) {
      spec before = characters
      characters[characters.size - 1].push_char(code)
      prove codes_of(characters[characters.size - 1]) == codes_of(before[before.size - 1]) + [code]
      prove characters == before[..before.size - 1] + [characters[characters.size - 1]]
    } else {
      characters.push("{code}")
      takes_marks = not is_mark(code) and not code.is_space()
    }
  }

  characters
}

// A stretch of text within a line. Line ends and tabs lay text out, and aren't drawn.
pub data Phrase { line_number: Int, text: Str }

pub fn phrases(text: AppText) -> List<Phrase> {
  match text {
    :plain(plain) => phrases_in(plain, index => index + 1)
    :strings(strings) => strings.flat_map(string => string.phrases())
  }
}

// All that the font is needed for: the phrases, and the numbers that the app may put in them.
fn needed_phrases(text: AppText) -> List<Phrase> {
  claim result.is_empty() or has_characters(text)
  claim every needed: Str {
    if is_needed(needed, text) { result.any(phrase => phrase.text == needed) }
  }

  match text {
    :plain(plain) => phrases_in(plain, index => index + 1)
    :strings(strings) => {
      var found = List<Phrase>()
      for at, string in strings {
        invariant every done in strings[..at] {
          every needed: Str {
            if done.needs(needed) { found.any(phrase => phrase.text == needed) }
          }
        }

        found.append(string.phrases())
        found.append(string.numbers())
      }

      found
    }
  }
}

// All of a string is given the line where it starts, since its own lines needn't be the file's.
fn AppString.phrases(self) -> List<Phrase> { phrases_in(@text, _ => @line_number) }

// `line_number_at` gives the file's line for each of the text's lines, which count from 0.
fn phrases_in(text: Str, line_number_at: fn(Size) -> Int) -> List<Phrase> {
  claim result.is_empty() or has_more_than_layout(text)
  claim every line in text.line_list() {
    every part in line.parts('\t') { part.is_empty() or result.any(phrase => phrase.text == part) }
  }

  var found = List<Phrase>()
  for index, line in lines_of(text) {
    for part in line.split('\t') {
      if not part.is_empty() {
        found.push(Phrase { line_number: line_number_at(index), text: part })
      }
    }
  }

  found
}

// Only the app knows what it fills in for %d or {name}, so any % or { may stand for a number.
fn AppString.numbers(self) -> List<Phrase> {
  claim result.is_empty() or has_more_than_layout(@text) by {
    // Either sign is a character itself, so numbers never make an empty text count.
    is_in_a_phrase('%', @text)
    is_in_a_phrase('{', @text)
  }

  claim if @text.has('%') or @text.has('{') { result.any(phrase => phrase.text == "0123456789,.-") }

  if not (@text.has('%') or @text.has('{')) { return [] }
  [Phrase { line_number: @line_number, text: "0123456789,.-" }]
}

pub spec fn has_phrase(found: Map<Text, Place>, phrase: Str) -> Bool {
  opaque
  any pieces: List<Text> {
    is_split_of(pieces, phrase) and every piece in pieces { found.has(piece) }
  }
}

spec fn is_phrase_of(phrase: Str, text: [u8]) -> Bool {
  not phrase.is_empty() and any line in text.line_list() { line.parts('\t').has(phrase.bytes) }
}

spec fn AppString.needs(self, phrase: Str) -> Bool {
  is_phrase_of(phrase, @text) or ((@text.has('%') or @text.has('{')) and phrase == "0123456789,.-")
}

spec fn is_needed(phrase: Str, text: AppText) -> Bool {
  opaque
  match text {
    :plain(plain) => is_phrase_of(phrase, plain)
    :strings(strings) => any string in strings { string.needs(phrase) }
  }
}

// Every character of the text was found, and so were those of the numbers in its strings.
pub spec fn has_text(found: Map<Text, Place>, text: AppText) -> Bool {
  opaque
  every phrase: Str {
    if is_needed(phrase, text) { has_phrase(found, phrase) }
  }
}

spec fn has_more_than_layout(text: [u8]) -> Bool {
  any line in text.line_list() {
    any part in line.parts('\t') { not part.is_empty() }
  }
}

// There's more to the text than line ends and tabs.
pub spec fn has_characters(text: AppText) -> Bool {
  opaque
  match text {
    :plain(plain) => has_more_than_layout(plain)
    :strings(strings) => any string in strings { has_more_than_layout(string.text) }
  }
}

// Cutting a string into phrases loses nothing but its layout.
proof fn is_in_a_phrase(byte: u8, text: [u8]) {
  require byte is not '\t' | '\n' | '\r'
  claim if text.has(byte) {
    any line in text.line_list() {
      any part in line.parts('\t') { part.has(byte) }
    }
  }

  if text.has(byte) {
    is_in_a_line(byte, text)
    prove every line in text.line_list() {
      if line.has(byte) {
        any part in line.parts('\t') { part.has(byte) }
      }
    } by {
      is_in_a_part(byte, line)
    }
  }
}

proof fn is_in_a_line(byte: u8, text: [u8]) {
  require byte is not '\n' | '\r', text.has(byte)
  claim any line in text.line_list() { line.has(byte) }
  decreases text.size

  end = text.find_or_end('\n')
  if not text[..end].has(byte) { is_in_a_line(byte, text[end + 1..]) }
}

proof fn is_in_a_part(byte: u8, line: [u8]) {
  require byte != '\t', line.has(byte)
  claim any part in line.parts('\t') { part.has(byte) }
  decreases line.size

  end = line.find_or_end('\t')
  if not line[..end].has(byte) { is_in_a_part(byte, line[end + 1..]) }
}

pub fn collect(edit first_uses: Map<Text, Place>, file: Str, text: AppText) {
  claim has_characters(text) or first_uses.size == (old first_uses).size
  claim has_text(first_uses, text)
  claim every earlier: AppText {
    if has_text(old first_uses, earlier) { has_text(first_uses, earlier) }
  }

  claim every character, _ in old first_uses { first_uses.has(character) }
  claim every character, _ in first_uses {
    (old first_uses).has(character) or is_character(codes_of(character))
  }

  all = needed_phrases(text)
  for at, phrase in all {
    invariant every done in all[..at] { has_phrase(first_uses, done.text) }

    for character in split(phrase.text) {
      if not first_uses.has(character) {
        first_uses[character] = Place { file, line_number: phrase.line_number }
      }
    }
  }
}

// The spelling with the fewest code points, which is Unicode's NFC.
pub fn composed(character: Str) -> Text {
  claim form_of_text(result) == form_of_text(character)

  shortest = unicode.nfc(character)
  proof forms.form_matches_spec(:nfc, character)
  proof forms.form_is_idempotent(:nfc, character)
  proof forms.same_form_iff_equivalent(:nfc, shortest, character)
  shortest
}

pub fn single_code(character: Str) -> Char? {
  claim every code: Char { (result == code) == (character == "{code}") }
  claim if result is some(code) { form_of([code]) == form_of_text(character) }

  [code] = character.char_list() else return none
  code
}
