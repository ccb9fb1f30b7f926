test format_of {
  "yo.json"       => :json
  "a.b/ẹ.JsOn"    => :json
  ".json"         => :json
  "yo.PROPERTIES" => :properties
  "json"          => none
  "yo.json5"      => none
  "yo.json.txt"   => none
  "yo.json/text"  => none
}

test "one byte-order mark may open the file" {
  expect read(:json, "\u{feff}\"\u{feff}\"") == [AppString { line_number: 1, text: "\u{feff}" }]
  expect read(:json, "\u{feff}\u{feff}\"\"") fails Damage { line_number: 1, .. }
}

test "a byte that isn't UTF-8 is damage on its line" {
  expect read(:json, concat(["[\"ẹ\",\r\n\n\"", [0xe9], "\"]"])) fails Damage {
    line_number: 3,
    problem: "the text isn't UTF-8",
  }
}
