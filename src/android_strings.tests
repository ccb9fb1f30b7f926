fn strings_of(resources: Str) -> List<(Int, Text)> {
  read("<resources>{resources}</resources>").map(string => (string.line_number, string.text))
}

test strings_of {
  "a<color>b</color><item type='string'>c</item>"    => []
  "<style><item>a</item><string>b</string></style>"  => []
  "<integer-array><item>1</item></integer-array>"    => []
  "\n<string\nname='k'>\na</string><string/>"        => [(2, "a"), (4, "")]
  "<array>a<item>b</item>\n<item>c</item></array>"   => [(1, "b"), (2, "c")]
  "<string-array><item>a</item></string-array>"      => [(1, "a")]
  "<plurals><item>a<item>b</item>c</item></plurals>" => [(1, "abc")]
  "<string>a<string>b</string>c</string>"            => [(1, "abc")]
}

// What an element with these contents gives, or none if it's skipped.
fn string_of(contents: Str) -> Text? { strings_of("<string>{contents}</string>").first()?.1 }

test string_of {
  `e<!-- a --><b>\u03</b>01<![CDATA[&lt;\t]]>` => "e\u{301}&lt;\t"
  `\ud83d<xliff:g id="a"/>&#92;ude00`          => "\u{1f600}"
  `&amp;#7865;\\u1eb9\u005cn\u0022`            => `&#7865;\u1eb9\n"`
  `\n\t\r\f\'\"\?\`                            => "\n\trf'\"?"
  "\n a \t<b> </b>\r\n&#32;&#13;b "            => "a b"
  `\ a\u0020 \t\ `                             => " a  \t "
  "\u{a0} \u{feff} \u{2028}"                   => "\u{a0} \u{feff} \u{2028}"
  "\" a \r\n\" b &quot;  "                     => " a \n b   "
  `"" a "" b \`                                => "a b"
  "a\\\r\nb"                                   => "a\nb"
  "@string/a"                                  => none
  "\n <b/>&#64;\\u"                            => none
  `\@a`                                        => "@a"
  `"@a"`                                       => "@a"
  "\u{a0}@"                                    => "\u{a0}@"
}

test "a bad escape is damage on its own line" {
  escape = each(`\u1eb`, `\ud83d`, `\ude00`, `&#92;u`, `<![CDATA[\u]]>`)
  expect string_of("a\n&#10;<!--\n--><b\n>ẹ\n{escape}\nz</b>") fails Damage { line_number: 5, .. }
}

test "another root is refused" {
  expect read("<!---->\n<Resources><string>a</string></Resources>") fails Damage {
    line_number: 2,
    ..,
  }
}
