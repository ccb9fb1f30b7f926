// Lists the characters that an app's text needs, each with the place where it's first used.
import ./app_text { AppString, AppText }
import ./characters { codes_of, is_character, is_split_of, split }
import ./filled_in_numbers { number_phrases }
import ./phrases { Phrase, has_characters, is_phrase_of, phrases_of_plain, phrases_of_string }

pub data Place { file: Text, line_number: Int }

// Every character of the text was found, and so were those of the numbers in its strings.
pub spec fn has_text(found: Map<Text, Place>, text: AppText) -> Bool {
  opaque
  every phrase: Str {
    if is_needed(phrase, text) { has_phrase(found, phrase) }
  }
}

spec fn is_needed(phrase: Str, text: AppText) -> Bool {
  opaque
  match text {
    :plain(plain) => is_phrase_of(phrase, plain)
    :strings(strings) => any string in strings { is_needed_by(phrase, string) }
  }
}

spec fn is_needed_by(phrase: Str, string: AppString) -> Bool {
  is_phrase_of(phrase, string.text)
    or ((string.text.has('%') or string.text.has('{')) and phrase == "0123456789,.-")
}

spec fn has_phrase(found: Map<Text, Place>, phrase: Str) -> Bool {
  opaque
  any pieces: List<Text> {
    is_split_of(pieces, phrase) and every piece in pieces { found.has(piece) }
  }
}

pub fn collect(edit first_uses: Map<Text, Place>, file: Str, text: AppText) {
  claim has_characters(text) or first_uses.size == (old first_uses).size
  claim has_text(first_uses, text)
  claim every earlier: AppText {
    if has_text(old first_uses, earlier) { has_text(first_uses, earlier) }
  }

  claim every character, _ in old first_uses { first_uses.has(character) }
  claim every character, _ in first_uses {
    (old first_uses).has(character) or is_character(codes_of(character))
  }

  all = needed_phrases(text)
  for at, phrase in all {
    invariant every done in all[..at] { has_phrase(first_uses, done.text) }

    for character in split(phrase.text) {
      if not first_uses.has(character) {
        first_uses[character] = Place { file, line_number: phrase.line_number }
      }
    }
  }
}

// All that the font is needed for: the phrases, and the numbers that the app may put in them.
fn needed_phrases(text: AppText) -> List<Phrase> {
  claim result.is_empty() or has_characters(text)
  claim every needed: Str {
    if is_needed(needed, text) { result.any(phrase => phrase.text == needed) }
  }

  match text {
    :plain(plain) => phrases_of_plain(plain)
    :strings(strings) => {
      var found = List<Phrase>()
      for at, string in strings {
        invariant every done in strings[..at] {
          every needed: Str {
            if is_needed_by(needed, done) { found.any(phrase => phrase.text == needed) }
          }
        }

        found.append(phrases_of_string(string))
        found.append(number_phrases(string))
      }

      found
    }
  }
}
