import ./app_text { AppString }

test "each form is noticed, wherever it stands" {
  escape = each(
    `\u1eb9`,
    `\uABCD`,
    "&#0;",
    "&#99999999999999999999999;",
    "&#xa;",
    "&#x1EB9;",
    "&eacute;",
    "&a;",
    "&Z09;",
    "&AMP;",
    "&amp1;",
    "&am;",
  )
  before = each("", "ẹ", `\`, `\u`, "&", "&#", "&#x1", "&a", "&amp;")
  after = each("", "0", "\u{301}", ";")
  expect first_line("{before}{escape}{after}") == 1
}

test "no other form is noticed" {
  text = each(
    "",
    "ẹ",
    `\u1eb`,
    `\u1ebg`,
    `\U00001eb9`,
    `\u{1eb9}`,
    `\xe9`,
    "u1eb9",
    "%E1%BA%B9",
    "&#;",
    "&#x;",
    "&#7865",
    "&#x1eb9",
    "&#1eb9;",
    "&#X1EB9;",
    "&#-1;",
    "&#٣;",
    "&;",
    "&eacute",
    "&1a;",
    "&é;",
    "&aé;",
    "&a_b;",
    "a & b;",
    "&amp;&lt;&gt;&quot;&apos;",
    "&amp;eacute;",
  )

  expect first_line(text) is none
}

test first_line {
  "a\n\\u1eb9\n&#1;"   => 2
  "\u{feff}\r\n\n&#1;" => 3
  "a\r\t&#1;"          => 1
  "\\u1e\nb9 &#1\n;"   => none
}

test "an escape in a string is warned of by the line where the string starts" {
  strings = [(2, "a"), (5, "\n\n&#1;"), (9, "&#1;")].map(((line_number, text)) => {
    AppString { line_number, text }
  })

  expect line_to_warn_of(:strings(strings)) == 5
  expect line_to_warn_of(:strings(strings[..1])) is none
}
