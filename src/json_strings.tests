import json

fn strings_of(file: Str) -> List<(Int, Text)> {
  read(file).map(string => (string.line_number, string.text))
}

test strings_of {
  `"a"`                                        => [(1, "a")]
  ` [ ] `                                      => []
  `[{}, [], true, false, null, 0, -1.50E+999]` => []
  `{"k": "a", "k": {"k": ["b", ""]}}`          => [(1, "a"), (1, "b"), (1, "")]
  "\{\"k\"\r\n:\n\"a\\nb\",\r\"l\":\t\"c\"}"   => [(3, "a\nb"), (3, "c")]
  `["\"\\\/\b\f\n\r\t"]`                       => [(1, "\"\\/\u{8}\u{c}\n\r\t")]
  `["\ufeff\ud83d\ude00\\u1eb9&#7865;"]`       => [(1, "\u{feff}\u{1f600}\\u1eb9&#7865;")]
  `{"\ud83d": "a"}`                            => [(1, "a")]
}

test "a string can be at any depth" {
  expect strings_of(`{"k":[`.repeat(50_000) + `"a"` + "]}".repeat(50_000)) == [(1, "a")]
}

fn fault_of(file: Str) -> Text {
  _ = read(file) catch e { return "{e.line_number}: {e.problem}" }
  "none"
}

test fault_of {
  ""                     => "1: expected a value"
  "[1,\n]"               => "2: expected a value"
  "\{\"k\": 1,\n}"       => "2: expected a key in quotes"
  "\{\"k\"\n1}"          => "2: expected a colon"
  "[\"a\"\n\"b\"]"       => "2: expected , or ]"
  "\{\"k\": [\n1}"       => "2: expected , or ]"
  "\{\"k\": 1\n"         => "2: expected , or }"
  "[]\n[]"               => "2: expected the end of the file"
  "[\n\"a\nb\"]"         => "2: a string isn't closed"
  `"a\"`                 => "1: a string isn't closed"
  "\"a\tb\""             => "1: a control character has to be escaped"
  `"\'"`                 => "1: JSON has no such escape"
  `{"\u1eb": 1}`         => `1: \u needs four hexadecimal digits`
  "[\n\n\"\\ude00\"]"    => `3: \ude00 is a lone surrogate`
  `["\ud83d", "\ude00"]` => `1: \ud83d is a lone surrogate`
}

test "what only other dialects allow is refused" {
  value = each("01", "1.", ".5", "+1", "-", "1e", "NaN", "True", "nul", "'a'", "/**/1", "\u{c}1")
  expect read("[{value}]") fails Damage { line_number: 1, .. }
}

test "whatever std writes as a string reads back" (key: Text, texts: List<Text>) {
  expect read(json.object().texts(key, texts).finish()).map(string => string.text) == texts
}
