// A code point as a number, and as a label such as U+1EB9.

pub fn char_of(code: Int) -> Char? { Char.of(try u32.of(code)) }

pub fn label(code: Char) -> Text { "U+{Int(code).hex(4).upper_ascii()}" }

pub fn labels(character: Str) -> Text { character.char_list().map(label).join(" ") }
