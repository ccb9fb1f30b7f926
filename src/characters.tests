test split {
  ""                                => []
  "ab c"                            => ["a", "b", " ", "c"]
  "e\u{323}\u{301}k\u{1ecd}\u{300}" => ["e\u{323}\u{301}", "k", "\u{1ecd}\u{300}"]
  "\u{301}\u{300}a \u{301}"         => ["\u{301}", "\u{300}", "a", " ", "\u{301}"]
  "\u{2764}\u{fe0f}"                => ["\u{2764}", "\u{fe0f}"]
  "\u{915}\u{93e}"                  => ["\u{915}", "\u{93e}"]
}

test "splitting loses nothing" (text: Text) { expect split(text).join("") == text }
