// --strings, and each kind of string file.
import server/scenarios { CommandResult, run_command, write_file }
import ../main { expect_refused, new_font, output, with_text }
import ../outputs { output_files }
import ../sample_fonts { font_of_dots }

// The preview of the text, without its pictures.
fn captions() -> Text {
  preview = output("preview.txt")
  rows = preview.cut_text("\nTEXT\n").1 else panic("the preview has no text")
  rows.lines().filter(line => not line.replace("#", "").is_blank()).join("\n")
}

// The code points and the first use in each row of missing.tsv.
fn missing_uses() -> List<Text> {
  output("missing.tsv").lines()[1..].map(line => line.split('\t').list()[1..3].join(" "))
}

test "only a JSON file's strings count, and they're decoded" with scenarios {
  json = [
    `{`,
    `  "welcome": "\u1eb8 k\u00e1\u00e0b\u1ecd\u0300!",`,
    `  "menu": {"size": 12, "on": true, "items": ["fẹ\u0301\nfe\u0323\u0301", ""]},`,
    `  "welcome": "ni"`,
    "}\n",
  ].join("\n")

  plain = "Ẹ káàbọ\u{300}!\nfẹ\u{301}\nfe\u{323}\u{301}\nni"
  with_text(json, "yo.json", font_of_dots(" !Eabcefiklmnosw"), () => {
    write_file("yo.txt", plain)
    expect run_command("f.bdf yo.json --strings --out out")
      == CommandResult { stdout: "7 kept, 5 built, 0 missing\n" }
    expect captions() == plain

    from_strings = output_files.map(output)
    _ = run_command("f.bdf yo.txt --out out")
    expect output_files.map(output) == from_strings
  })
}

test "only an Android file's strings count, without their tags and quotes" with scenarios {
  xml = [
    `<?xml version="1.0" encoding="utf-8"?>`,
    `<resources>`,
    `  <!-- <string name="old">Sun</string> -->`,
    `  <color name="blue">#0000ff</color>`,
    `  <string name="hello">`,
    `    "K&#225;"<b>a</b>\u0300b&#x1ecd;&#x300;`,
    `  </string>`,
    `  <plurals name="days"><item quantity="other"><![CDATA[&]]>n\'</item></plurals>`,
    `  <string-array name="menu">`,
    `    <item>@string/hello</item>`,
    `    <item>fẹ\n&amp;</item>`,
    `  </string-array>`,
    "</resources>\n",
  ].join("\n")

  with_text(xml, "values-yo/strings.xml", font_of_dots(" &'KSabefghilnorstu"), () => {
    expect run_command("f.bdf values-yo/strings.xml --strings --out out")
      == CommandResult { stdout: "6 kept, 4 built, 0 missing\n" }
    expect captions() == "Káa\u{300}bọ\u{300}\n&n'\nfẹ\n&"
  })
}

test "an Android item whose type is string counts too" with scenarios {
  xml = [
    `<resources>`,
    `  <item name="a" type="string">n\u00e9</item>`,
    `  <item type='string' name="b"><b>e</b></item>`,
    `  <item type="string" name="c">@string/a</item>`,
    `  <item type="dimen" name="d">o</item>`,
    `  <item name="string">a</item>`,
    "</resources>\n",
  ].join("\n")

  with_text(xml, "strings.xml", font_of_dots(" Eaeno"), () => {
    expect run_command("f.bdf strings.xml --strings --out out")
      == CommandResult { stdout: "2 kept, 1 built, 0 missing\n" }
    expect new_font().glyphs.keys() == ['e', 'n', 'é']
  })
}

test "an Android sentence that starts with @ counts, but a reference doesn't" with scenarios {
  xml = [
    `<resources>`,
    `  <string name="a">@<xliff:g id="u">ada</xliff:g> fẹ́ràn</string>`,
    `  <string name="b"> @android:string/ok`,
    `  </string>`,
    `  <string name="c">@null</string>`,
    `  <string-array name="d">`,
    `    <item>@<b>string</b>/hello_2</item><item>@empty</item><item>@bo</item>`,
    `  </string-array>`,
    "</resources>\n",
  ].join("\n")

  with_text(xml, "strings.xml", font_of_dots(" @abdeflnortu"), () => {
    expect run_command("f.bdf strings.xml --strings --out out")
      == CommandResult { stdout: "9 kept, 2 built, 0 missing\n" }
    expect new_font().glyphs.keys() == " @abdfnorà\u{e000}".char_list()
  })
}

test "a .properties file's values count, beside a plain text" with scenarios {
  properties = [
    `# Sun \`,
    `welcome = f\u1eb9\`,
    `    \u0301\`,
    `  !`,
    `  ! Sun`,
    `menu\:\ os:ni\tni`,
    `unused`,
    "no \\k\r\n",
  ].join("\r\n")

  with_text(properties, "yo.PROPERTIES", font_of_dots(" !Sacefiklmnostuw"), () => {
    write_file("names.txt", "a\n")
    expect run_command("f.bdf yo.PROPERTIES names.txt --strings --out out")
      == CommandResult { stdout: "6 kept, 1 built, 0 missing\n" }
    expect captions() == "fẹ\u{301}!\nni\nni\nk\na"
  })
}

test "each kind of string file loses one byte-order mark, and no more" with scenarios {
  with_text("\u{feff}\u{feff}# b\n# E\n", "a.properties", font_of_dots("/@Eaben"), () => {
    write_file("b.json", "\u{feff}[\"n\"]\n")
    write_file("c.xml", "\u{feff}<resources><string>@e/\\u0061</string></resources>\n")
    expect run_command("f.bdf a.properties b.json c.xml --strings --out out")
      == CommandResult { stdout: "6 kept, 0 built, 0 missing\n" }
    expect captions() == "b\nn\n@e/a"
  })
}

test "keys, comments and decoded layout aren't characters" with scenarios {
  json = `{"fẹ": "\n\t", "n%": [1, null]}` + "\n"
  with_text(json, "yo.json", font_of_dots("aefn"), () => {
    write_file("ig.properties", "# na\nna =\n")
    expect_refused("f.bdf yo.json ig.properties --strings", "the text has no characters")
  })
}

test "a file is plain without --strings, or under another name" with scenarios {
  (name, option) = each(("yo.json", ""), ("yo.txt", "--strings"))
  with_text("[\"\\u00e1\"]\n", name, font_of_dots("0123456789aeu"), () => {
    ran = run_command("f.bdf {name} {option} --out out")
    expect (ran.exit_code, ran.stdout) == (1, "4 kept, 0 built, 4 missing\n")
    expect ran.stderr.contains("{name}:1: warning")
  })
}

test "a mark stays in its own string, and nothing is decoded twice" with scenarios {
  json = ["[", `"\u0061",`, `"\u0301\ud83d\ude00",`, `"\\u1eb9"`, "]\n"].join("\n")
  with_text(json, "yo.json", font_of_dots("19abeu"), () => {
    ran = run_command("f.bdf yo.json --strings --out out")
    expect (ran.exit_code, ran.stdout) == (1, "7 kept, 0 built, 2 missing\n")
    expect ran.stderr.contains("yo.json:4: warning") and ran.stderr.count("warning") == 1
    expect missing_uses() == ["U+1F600 yo.json:3", "U+005C yo.json:4"]
  })
}

test "a string that's filled in keeps digits or lists them, but doesn't preview them"
    with scenarios {
  json = `{"balance": "ow\u00f3 \u20a6%d"}` + "\n"
  with_text(json, "yo.json", font_of_dots(" %,-.012345689dow"), () => {
    ran = run_command("f.bdf yo.json --strings --out out")
    expect (ran.exit_code, ran.stdout) == (1, "17 kept, 1 built, 2 missing\n")
    expect ran.stderr.contains("missing.tsv")
    expect missing_uses() == ["U+20A6 yo.json:1", "U+0037 yo.json:1"]
    expect captions() == "owó ₦%d"
  })
}

test "a damaged string file creates nothing, and changes nothing" with scenarios {
  (name, text, fault) = each(
    ("ig.json", "[\n\"na\",\n]", "3: expected a value"),
    ("ig.json", `["\udc00"]`, `1: \udc00 is a lone surrogate`),
    ("ig.xml", "<resources>\n<string>na</resources>", "2: expected </string>"),
    (
      "ig.xml",
      "<resources>\n<string name=\"a\">na</string>\n<string name=\"b\">n\\ud83da</string>\n</resources>\n",
      `3: \ud83d is a lone surrogate`,
    ),
    ("ig.properties", "a=n\\\n\\u61", `2: \u needs four hexadecimal digits`),
  )

  texts = each("yo.json {name}", "{name} yo.json")
  with_text("[\"fẹ\"]\n", "yo.json", font_of_dots("aefn"), () => {
    write_file(name, text)
    expect_refused("f.bdf {texts} --strings", "{name}:{fault}")
    expect run_command("f.bdf yo.json --strings --out out").exit_code == 0
  })
}
