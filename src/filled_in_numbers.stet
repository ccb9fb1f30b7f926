// Only the app knows what it fills in for %d or {name}, so any % or { may stand for a number.
import ./app_text { AppString }
import ./phrases { Phrase, has_more_than_layout }

// Returns a phrase with all that a number can be written with, if the string may be given one.
pub fn number_phrases(string: AppString) -> List<Phrase> {
  claim result.is_empty() or has_more_than_layout(string.text) by {
    // Either sign is a character itself, so numbers never make an empty text count.
    phrases.is_in_a_phrase('%', string.text)
    phrases.is_in_a_phrase('{', string.text)
  }

  claim if string.text.has('%') or string.text.has('{') {
    result.any(phrase => phrase.text == "0123456789,.-")
  }

  if not (string.text.has('%') or string.text.has('{')) { return [] }
  [Phrase { line_number: string.line_number, text: "0123456789,.-" }]
}
