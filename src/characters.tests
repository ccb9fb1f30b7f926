test split {
  ""                                => []
  "ab c"                            => ["a", "b", " ", "c"]
  "e\u{323}\u{301}k\u{1ecd}\u{300}" => ["e\u{323}\u{301}", "k", "\u{1ecd}\u{300}"]
  "\u{301}\u{300}a \u{301}"         => ["\u{301}", "\u{300}", "a", " ", "\u{301}"]
  "\u{2764}\u{fe0f}"                => ["\u{2764}", "\u{fe0f}"]
  "\u{915}\u{93e}"                  => ["\u{915}", "\u{93e}"]
}

test "splitting loses nothing" (text: Text) { expect split(text).join("") == text }

test "collects each spelling at its first use, and skips the layout" {
  var first_uses = Map<Text, Place>()
  collect(edit first_uses, "one", "\u{feff}a\tb\r\n\nba\u{301}\n")
  collect(edit first_uses, "two", "\u{e1}b")
  expect first_uses == Map.of_pairs([
    ("a", Place { file: "one", line_number: 1 }),
    ("b", Place { file: "one", line_number: 1 }),
    ("a\u{301}", Place { file: "one", line_number: 3 }),
    ("\u{e1}", Place { file: "two", line_number: 1 }),
  ])
}

expect labels("\u{1eb9}\u{301}\u{1f600}") == "U+1EB9 U+0301 U+1F600"
