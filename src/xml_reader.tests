// Each event after its line, with a bar between them.
fn events_of(file: Str) -> Text {
  var events = List<Text>()
  read(file, (event, line_number) => {
    events.push(match event {
      :start_tag(tag) => "{line_number}<{tag.name}"
      :text(text) => "{line_number}{text}"
      :end_tag => "{line_number}>"
    })
  })

  events.join("|")
}

test events_of {
  "<a/>"                                        => "1<a|1>"
  "<a\n b = '>\"' x:ẹ-1=\"&lt;\"\n><x:b />c</a\n>" => "1<a|3<x:b|3>|3c|3>"
  "<a>b\r\n\rc&#13;</a>"                        => "1<a|1b\n\nc|3\r|3>"
  "<a>&amp;lt;&lt;&gt;&apos;&quot;</a>"         => `1<a|1&|1lt;|1<|1>|1'|1"|1>`
  "<a>&#000000000000000000007865;&#x1F600;</a>" => "1<a|1ẹ|1\u{1f600}|1>"
  "<a><![CDATA[<b>&amp;]]]>]]&gt;></a>"         => "1<a|1<b>&amp;]|1]]|1>|1>|1>"
  "<?xml-b?><!----><a><!--<&-\n--><?b <&?></a><?b?>\n" => "1<a|2>"
  "<?xml version='1.0' encoding=\"utf-8\"\nstandalone='no' ?><a/>" => "2<a|2>"
}

test "a start tag has its attributes, with their references decoded" {
  var found = Map<Text, Text>()
  read(`<a b = '>"' x:ẹ="&amp;lt;&#7865;" c=""/>`, (event, _) => {
    if event is :start_tag(tag) { found = tag.attributes }
  })

  expect found == Map.of_pairs([("b", `>"`), ("x:ẹ", "&lt;ẹ"), ("c", "")])
}

test "elements can be at any depth" {
  expect events_of("<a>".repeat(50_000) + "</a>".repeat(50_000)).count("|") == 99_999
}

fn fault_of(file: Str) -> Text {
  read(file, (_, _) => {}) catch e { return "{e.line_number}: {e.problem}" }
  "none"
}

test fault_of {
  ""                      => "1: expected the root element"
  "\nb<a/>"               => "2: expected the root element"
  "\n<!DOCTYPE a><a/>"    => "2: a DOCTYPE isn't allowed"
  "<a/>\n<a/>"            => "2: expected the end of the file"
  "<a>\n<b>\n</a>"        => "3: expected </b>"
  "<a>\n</ab>"            => "2: expected </a>"
  "<a>\nb"                => "2: expected </a>"
  "<a b='1'\nb='2'/>"     => "2: b is given twice"
  "<a b='1'c='2'/>"       => "1: expected >"
  "<a b/>"                => "1: expected ="
  "<a b=c/>"              => `1: expected "`
  "<a b='\n<'/>"          => "2: expected '"
  "<a>\n1 < 2</a>"        => "2: a < has to be written as &lt;"
  "<a>\n]]></a>"          => "2: ]]> can only end CDATA"
  "<a><![CDATA[\n</a>"    => "1: no ]]> closes this"
  "<a><!--\n---></a>"     => "2: a comment can't hold --"
  "<a><!--\n\u{c}--></a>" => "2: XML doesn't allow U+000C"
  "<a>\u{ffff}</a>"       => "1: XML doesn't allow U+FFFF"
  "<a><? b?></a>"         => "1: expected a name"
}

test "a bad reference is refused, in a text or an attribute" {
  reference = each(
    "&",
    "&amp",
    "&nbsp;",
    "&AMP;",
    "&#;",
    "&#x;",
    "&#X61;",
    "&#6a;",
    "&#+97;",
    "&#0;",
    "&#xd83d;",
    "&#xfffe;",
    "&#x110000;",
    "&#99999999999999999999;",
  )

  file = each("<a>\n{reference}</a>", "<a b='\n{reference}'/>")
  expect fault_of(file) == "2: this & doesn't start a reference that XML allows"
}

test "a bad declaration is refused" {
  declaration = each(
    ` <?xml version="1.0"?>`,
    `<?XML version="1.0"?>`,
    `<?xml?>`,
    "<?xml version='1.0?>\n",
    `<?xml encoding="utf-8"?>`,
    `<?xml version="1."?>`,
    `<?xml version="1.0"encoding="utf-8"?>`,
    `<?xml version="1.0" encoding="8"?>`,
    `<?xml version="1.0" standalone="maybe"?>`,
    `<?xml version="1.0" standalone="no" encoding="utf-8"?>`,
  )

  expect events_of("{declaration}<a/>") fails Damage { line_number: 1, .. }
}
