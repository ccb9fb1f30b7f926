// A line of BDF is words between blanks. These are the facts about them that its proofs need.

const blanks = ascii_set(" \t\n\r\u{c}")

spec fn is_blank(byte: u8) -> Bool { byte is ' ' | '\t' | '\n' | '\r' | 12 }

pub spec fn is_word(text: [u8]) -> Bool {
  text.size > 0 and every byte in text { not is_blank(byte) }
}

// Returns the first word, which is empty if the line is blank, and the rest without its outer
// blanks.
pub fn cut_keyword(line: Str) -> (Str, Str) {
  claim line.word_list()
    == if result.0.is_empty() { [] } else { [result.0.bytes] + result.1.word_list() }

  text = line.trim()
  end = text.find_in(blanks) else text.size
  proof trimming_keeps_words(line)
  (text[..end], text[end..].trim())
}

// Whether this is a single line that starts with one of the keywords.
pub fn is_line_of(text: Str, keywords: [Str]) -> Bool {
  claim if result { starts_line(text, keywords) }

  keyword = cut_keyword(text).0
  not text.has('\n') and not keyword.is_empty() and keywords.has(keyword)
}

pub spec fn starts_line(text: [u8], keywords: [Str]) -> Bool {
  not text.has('\n')
    and text.word_list().size > 0
    and keywords.any(keyword => keyword == text.word_list()[0])
}

pub fn is_one_word(text: Str) -> Bool {
  claim result == is_word(text)

  not text.is_empty() and text.find_in(blanks) is none
}

pub proof fn one_word(text: [u8]) {
  require is_word(text)
  claim text.word_list() == [text]
}

pub proof fn words_join(left: [u8], blank: u8, right: [u8]) {
  require is_blank(blank)
  claim (left + [blank] + right).word_list() == left.word_list() + right.word_list()
  decreases left.size

  // Take a blank or a whole word off the front.
  if left.size > 0 {
    end = if is_blank(left[0]) { 1 } else { left.word_end(1) }
    words_join(left[end..], blank, right)
  }
}

pub proof fn trimming_keeps_words(text: [u8]) {
  claim text.trim().word_list() == text.word_list()

  start = text.word_start(0)
  end = start + text.trim().size
  drops_blanks(text, start, end)
}

proof fn drops_blanks(text: [u8], start: Int, end: Int) {
  require 0 <= start <= end <= text.size
  require every i in 0..start { is_blank(text[i]) }, every i in end..text.size { is_blank(text[i]) }
  claim text[start..end].word_list() == text.word_list()
  decreases text.size

  if start > 0 {
    drops_blanks(text[1..], start - 1, end - 1)
  } else if end < text.size {
    last = text.size - 1
    words_join(text[..last], text[last], [])
    drops_blanks(text[..last], start, end)
  }
}

test cut_keyword {
  " \r"           => ("", "")
  "ENDCHAR\r"     => ("ENDCHAR", "")
  " BBX\t1  2 \r" => ("BBX", "1  2")
}
