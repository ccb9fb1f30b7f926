test format_of {
  "yo.json"       => :json
  "a.b/ẹ.JsOn"    => :json
  ".json"         => :json
  "yo.PROPERTIES" => :properties
  "strings.Xml"   => :xml
  "json"          => none
  "yo.json5"      => none
  "yo.json.txt"   => none
  "yo.json/text"  => none
}

test "a byte-order mark may open the file, and is kept in a string" {
  (format, file) = each(
    (Format.json, "\"\u{feff}\""),
    (Format.xml, "<?xml version='1.0'?><resources><string>\u{feff}</string></resources>"),
    (Format.properties, "k=\u{feff}"),
  )

  expect read(format, each(file, "\u{feff}{file}"))
    == [AppString { line_number: 1, text: "\u{feff}" }]
}

expect read(:properties, "\u{feff}# a\nk=b") == [AppString { line_number: 2, text: "b" }]
expect read(:json, "\u{feff}\u{feff}\"\"") fails Damage { line_number: 1, .. }

test "a byte that isn't UTF-8 is damage on its line" {
  expect read(:json, concat(["[\"ẹ\",\r\n\n\"", [0xe9], "\"]"])) fails Damage {
    line_number: 3,
    problem: "the text isn't UTF-8",
  }
}
