fn strings_of(resources: Str) -> List<(Int, Text)> {
  read("<resources>{resources}</resources>").map(string => (string.line_number, string.text))
}

test strings_of {
  "a<color>b</color><item type='string'>c</item>"    => [(1, "c")]
  "<style><item>a</item><string>b</string></style>"  => []
  "<integer-array><item>1</item></integer-array>"    => []
  "\n<string\nname='k'>\na</string><string/>"        => [(2, "a"), (4, "")]
  "<array>a<item>b</item>\n<item>c</item></array>"   => [(1, "b"), (2, "c")]
  "<string-array><item>a</item></string-array>"      => [(1, "a")]
  "<plurals><item>a<item>b</item>c</item></plurals>" => [(1, "abc")]
  "<string>a<string>b</string>c</string>"            => [(1, "abc")]
}

test "an item in resources is a string if its type says so" {
  attribute = each(`type="string"`, `name="k" type = 'string'`, `type="&#115;tring"`)
  expect strings_of("\n<item\n{attribute}> a<b>\\u0301</b></item><item {attribute}>@a/b</item>")
    == [(2, "a\u{301}")]
}

test "nothing else is a string for its type" {
  resource = each(
    `<item>a</item>`,
    `<item name="string">a</item>`,
    `<item type="String">a</item>`,
    `<item type="string ">a</item>`,
    `<item x:type="string">a</item>`,
    `<item type="array"><item>a</item></item>`,
    `<color type="string">a</color>`,
    `<style><item type="string">a</item></style>`,
  )

  expect strings_of(resource).is_empty()
}

test "a type changes nothing about what's already a string" {
  expect strings_of(`<array><item type="string">a</item></array><string type="id">b</string>`)
    == [(1, "a"), (1, "b")]
}

// What an element with these contents gives, or none if it's skipped.
fn string_of(contents: Str) -> Text? { strings_of("<string>{contents}</string>").first()?.1 }

test string_of {
  `e<!-- a --><b>\u03</b>01<![CDATA[&lt;\t]]>` => "e\u{301}&lt;\t"
  `\ud83d<xliff:g id="a"/>&#92;ude00`          => "\u{1f600}"
  `&amp;#7865;\\u1eb9\u005cn\u0022`            => `&#7865;\u1eb9\n"`
  `\n\t\r\f\'\"\?\`                            => "\n\trf'\"?"
  "\n a \t<b> </b>\r\n&#32;&#13;b "            => "a b"
  `\ a\u0020 \t\ `                             => " a  \t "
  "\u{a0} \u{feff} \u{2028}"                   => "\u{a0} \u{feff} \u{2028}"
  "\" a \r\n\" b &quot;  "                     => " a \n b   "
  `"" a "" b \`                                => "a b"
  "a\\\r\nb"                                   => "a\nb"
  "@string/a"                                  => none
  "\n <b/>&#64;*a.b:c/D_1+ \t"                 => none
  " @null"                                     => none
  "@empty\n"                                   => none
  "@a"                                         => "@a"
  "@a/b c"                                     => "@a/b c"
  "@a/b\u{a0}"                                 => "@a/b\u{a0}"
  `@a/\u0062`                                  => "@a/b"
  `\@string/a`                                 => "@string/a"
  `\@a`                                        => "@a"
  `"@a"`                                       => "@a"
  "\u{a0}@"                                    => "\u{a0}@"
}

test "a bad escape is damage on its own line" {
  escape = each(`\u1eb`, `\ud83d`, `\ude00`, `&#92;u`, `<![CDATA[\u]]>`)
  expect string_of("a\n&#10;<!--\n--><b\n>ẹ\n{escape}\nz</b>") fails Damage { line_number: 5, .. }
}

test "a string that starts with @ can be damaged too" {
  expect string_of("\n <b/>&#64;\\u") fails Damage { line_number: 2, .. }
}

test "another root is refused" {
  expect read("<!---->\n<Resources><string>a</string></Resources>") fails Damage {
    line_number: 2,
    ..,
  }
}
