import ./damage { Damage }

fn only_value(file: Str) -> Text {
  [string] = read(file) else panic("there's one entry")
  string.text
}

test only_value {
  "k=a"                      => "a"
  " \tk \t: \ta \t"          => "a \t"
  "k a=b"                    => "a=b"
  "k = = a"                  => "= a"
  "k:=a"                     => "=a"
  "=a"                       => "a"
  "k"                        => ""
  `k\=\:\ \ẹ\\=a`            => "a"
  `k\u003d\uZ\ud83d a`       => "a"
  "k\u{c}\u{a0}l \u{c}#a"    => "\u{c}#a"
  `k=\ \f\n\r\t\b\"'"`       => " \u{c}\n\r\tb\"'\""
  `k=\\u1eb9&#7865;`         => `\u1eb9&#7865;`
  "k\\\n l\\\n =\\\n a"      => "a"
  "k=\\ud8\\\n3d\\\n\\ude00" => "\u{1f600}"
  "k=a\rl=b"                 => "a\rl=b"
}

fn strings_of(file: Str) -> List<(Int, Text)> {
  read(file).map(string => (string.line_number, string.text))
}

test strings_of {
  "# a\n \t! b\n \n\nk=c\r\nk=d" => [(5, "c"), (6, "d")]
  "# \\u \\\nk=a"                => [(2, "a")]
  "k=a \\\r\n  #b\\\n\t!c\nl=d"  => [(1, "a #b!c"), (4, "d")]
  "k=a\\\\\nl=b\\\\\\\nc"        => [(1, `a\`), (2, `b\c`)]
  "k=a\\ \nl=b"                  => [(1, "a "), (2, "b")]
  "k=a\\\n \nl=b\\"              => [(1, "a"), (3, "b")]
  "\\\n#k=a\\\n"                 => [(2, "a")]
}

test "a bad escape is damage on its own line" {
  escape = each(`\u1eb`, `\ud83d`, `\ude00`)
  expect read("k=a\nlong\\\n  key=ẹ\\\n  {escape}\\\n  z") fails Damage { line_number: 4, .. }
}
