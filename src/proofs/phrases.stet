// Cutting a text into phrases loses nothing but its layout.
part of phrases

pub proof fn is_in_a_phrase(byte: u8, text: [u8]) {
  require byte is not '\t' | '\n' | '\r'
  claim if text.has(byte) {
    any line in text.line_list() {
      any part in line.parts('\t') { part.has(byte) }
    }
  }

  if text.has(byte) {
    is_in_a_line(byte, text)
    prove every line in text.line_list() {
      if line.has(byte) {
        any part in line.parts('\t') { part.has(byte) }
      }
    } by {
      is_in_a_part(byte, line)
    }
  }
}

proof fn is_in_a_line(byte: u8, text: [u8]) {
  require byte is not '\n' | '\r', text.has(byte)
  claim any line in text.line_list() { line.has(byte) }
  decreases text.size

  end = text.find_or_end('\n')
  if not text[..end].has(byte) { is_in_a_line(byte, text[end + 1..]) }
}

proof fn is_in_a_part(byte: u8, line: [u8]) {
  require byte != '\t', line.has(byte)
  claim any part in line.parts('\t') { part.has(byte) }
  decreases line.size

  end = line.find_or_end('\t')
  if not line[..end].has(byte) { is_in_a_part(byte, line[end + 1..]) }
}
