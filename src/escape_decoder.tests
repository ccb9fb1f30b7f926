fn decoded(text: Str) -> Text {
  decode(text, ['n', 't']) catch e { "{e.offset}: {e.message}" }
}

test decoded {
  `a\n\t\r\ẹ\"\\`      => "a\n\trẹ\"\\"
  `a\`                 => "a"
  `\u1EB9\u03011`      => "ẹ\u{301}1"
  `\ud83d\uDE00`       => "\u{1f600}"
  `\\u1eb9\u005cu1eb9` => `\u1eb9\u1eb9`
  `\U1eb9`             => "U1eb9"
  `ẹ\u1eb`             => `3: \u needs four hexadecimal digits`
  `\u+1eb9`            => `0: \u needs four hexadecimal digits`
  `\uu1eb9`            => `0: \u needs four hexadecimal digits`
  `a\ud83d`            => `1: \ud83d is a lone surrogate`
  `\ud83d\u0061`       => `0: \ud83d is a lone surrogate`
  `\ud83d\ud83d\ude00` => `0: \ud83d is a lone surrogate`
  `\ude00\ud83d`       => `0: \ude00 is a lone surrogate`
}

type Spelling = itself | after_backslash | lower_hex | upper_hex

fn spelled(code: Char, spelling: Spelling) -> Text {
  units = "{code}".to_utf16().map(unit => Int(unit).hex(4))
  match spelling {
    :itself if code != '\\' => "{code}"
    :after_backslash if code is not 'n' | 't' | 'u' => "\\{code}"
    :upper_hex => units.map(digits => `\u` + digits.upper_ascii()).join("")
    else => units.map(digits => `\u` + digits).join("")
  }
}

test "a text reads back, however each character is escaped" (codes: List<(Char, Spelling)>) {
  written = codes.map(((code, spelling)) => spelled(code, spelling)).join("")
  expect decode(written, ['n', 't']).char_list() == codes.map(pair => pair.0)
}
