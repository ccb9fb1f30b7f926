// Cuts a text at its line ends and tabs, which lay it out and aren't drawn.
part proofs/phrases

import ./app_text { AppString, AppText }
import ./text_files { lines_of }

// A stretch of text within a line, and the file's line for it.
pub data Phrase { line_number: Int, text: Str }

// There's more to the text than line ends and tabs.
pub spec fn has_characters(text: AppText) -> Bool {
  opaque
  match text {
    :plain(plain) => has_more_than_layout(plain)
    :strings(strings) => any string in strings { has_more_than_layout(string.text) }
  }
}

pub spec fn has_more_than_layout(text: [u8]) -> Bool {
  any line in text.line_list() {
    any part in line.parts('\t') { not part.is_empty() }
  }
}

pub spec fn is_phrase_of(phrase: Str, text: [u8]) -> Bool {
  not phrase.is_empty() and any line in text.line_list() { line.parts('\t').has(phrase.bytes) }
}

pub fn phrases_of(text: AppText) -> List<Phrase> {
  match text {
    :plain(plain) => phrases_of_plain(plain)
    :strings(strings) => strings.flat_map(string => phrases_of_string(string))
  }
}

pub fn phrases_of_plain(text: Str) -> List<Phrase> { phrases_in(text, index => index + 1) }

// All of a string is given the line where it starts, since its own lines needn't be the file's.
pub fn phrases_of_string(string: AppString) -> List<Phrase> {
  phrases_in(string.text, _ => string.line_number)
}

// `line_number_at` gives the file's line for each of the text's lines, which count from 0.
fn phrases_in(text: Str, line_number_at: fn(Size) -> Int) -> List<Phrase> {
  claim result.is_empty() or has_more_than_layout(text)
  claim every line in text.line_list() {
    every part in line.parts('\t') { part.is_empty() or result.any(phrase => phrase.text == part) }
  }

  var found = List<Phrase>()
  for index, line in lines_of(text) {
    for part in line.split('\t') {
      if not part.is_empty() {
        found.push(Phrase { line_number: line_number_at(index), text: part })
      }
    }
  }

  found
}
