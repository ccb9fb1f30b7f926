test "collects each spelling at its first use, and skips the layout" {
  var first_uses = Map<Text, Place>()
  collect(edit first_uses, "one", :plain("a\tb\r\n\nba\u{301}\n"))
  collect(edit first_uses, "two", :plain("\u{e1}b"))
  expect first_uses == Map.of_pairs([
    ("a", Place { file: "one", line_number: 1 }),
    ("b", Place { file: "one", line_number: 1 }),
    ("a\u{301}", Place { file: "one", line_number: 3 }),
    ("\u{e1}", Place { file: "two", line_number: 1 }),
  ])
}

// Each character with its first line, where the strings start on lines 10, 20 and so on.
fn first_lines(texts: [Str]) -> List<(Text, Int)> {
  var strings = List<AppString>(), first_uses = Map<Text, Place>()
  for index, text in texts {
    strings.push(AppString { line_number: 10 * (index + 1), text })
  }

  collect(edit first_uses, "file", :strings(strings))
  first_uses.map((character, place) => (character, place.line_number))
}

test first_lines {
  ["", "\n\t\r\n"]         => []
  ["a\nb", "b\r\n\tc"]     => [("a", 10), ("b", 10), ("c", 20)]
  ["e", "\u{301}e\u{301}"] => [("e", 10), ("\u{301}", 20), ("e\u{301}", 20)]
  ["e\n\u{301}e\t\u{300}"] => [("e", 10), ("\u{301}", 10), ("\u{300}", 10)]
  ["\u{feff}"]             => [("\u{feff}", 10)]
  ["\r", "\n"]             => [("\r", 10)]
}

test "a string that holds % or \{ uses numbers, on its own line" {
  opener = each("%", "\{", "%\u{301}")
  expect first_lines(["7}", "\n{opener}", "8%"])[..15]
    == [("7", 10), ("}", 10), (copy opener, 20)]
      + "012345689,.-".char_list().map(code => ("{code}", 20))
}

test "a plain text doesn't use numbers" {
  var first_uses = Map<Text, Place>()
  collect(edit first_uses, "file", :plain("%\{"))
  expect first_uses.keys() == ["%", "\{"]
}

test "a string has the characters that it would as a later line of a plain text" (text: Text) {
  numbers = if text.has('%') or text.has('{') { "0123456789,.-" } else { "" }
  var in_plain = Map<Text, Place>()
  collect(edit in_plain, "file", :plain("\n{text}"))
  collect(edit in_plain, "file", :plain(numbers))
  expect first_lines([text]).map(first => first.0) == in_plain.keys()
}
