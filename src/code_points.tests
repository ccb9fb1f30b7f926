fn code_in(field: Str) -> Char? { char_of(try (try field.strip_prefix("U+")).parse_digits(16)) }

// The proofs stop at the rows, and this is how a row's codes are written.
test "a label reads back as its code" (code: Char) { expect code_in(label(code)) == code }

test label {
  '\u{0}'      => "U+0000"
  '\u{ffff}'   => "U+FFFF"
  '\u{10000}'  => "U+10000"
  '\u{10ffff}' => "U+10FFFF"
}

expect labels("\u{1eb9}\u{301}\u{1f600}") == "U+1EB9 U+0301 U+1F600"
