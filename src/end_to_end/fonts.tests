// What's taken from the source font besides its pictures, and which character sets are read.
import server/scenarios { CommandResult, read_file, run_command }
import ../header
import ../main { declared_line, expect_refused, new_font, output, refusal_of, with_text }
import ../sample_fonts { recoded, tiny, tiny_named, tiny_with_only, with_default_char }

test "a font whose count is wrong is refused by its line" with scenarios {
  with_text("a\n", font: tiny.replace("CHARS 42", "CHARS 43"), () => {
    expect_refused("f.bdf app.txt", "f.bdf:15: CHARS says 43, but the font has 42")
  })
}

test "the font's default character is kept" with scenarios {
  with_text("a", font: with_default_char(tiny, '?'), () => {
    expect run_command("f.bdf app.txt -o out").exit_code == 0
    font = new_font()
    expect font.glyphs.keys() == ['?', 'a'] and header.default_char(font) == '?'
  })
}

test "a font that declares no ascent or descent keeps the line that its box gives" with scenarios {
  bare = tiny.replace("FONT_ASCENT 8\nFONT_DESCENT 2\n", "")
  font = bare.replace("STARTPROPERTIES 7", "STARTPROPERTIES 5")
  with_text("a", font: font, () => {
    expect run_command("f.bdf app.txt -o out").exit_code == 0
    expect declared_line() == (8, 2)
  })
}

test "a glyph's ATTRIBUTES stay between its BBX and its BITMAP" with scenarios {
  with_text(" ", font: tiny.replace("\nBITMAP\n", "\nATTRIBUTES 01C0\nBITMAP\n"), () => {
    expect run_command("f.bdf app.txt -o out").exit_code == 0
    expect output("font.bdf").contains("\nDWIDTH 3 0\nBBX 0 0 0 0\nATTRIBUTES 01C0\nBITMAP\n")
  })
}

test "a font in another character set is refused, unless its user knows better" with scenarios {
  with_text("a", font: tiny.replace("ISO10646", "FontSpecific"), () => {
    expect refusal_of("f.bdf app.txt").contains("character set is FontSpecific-1;")
    expect run_command("f.bdf app.txt -o out --assume-unicode").exit_code == 0
  })
}

test "a font's character set is reported ahead of a damaged text" with scenarios {
  with_text("[\"a\",]\n", "t.json", tiny_named("Test", "ISO", "8859-2"), () => {
    expect refusal_of("f.bdf t.json --strings").contains("character set is ISO-8859-2;")
  })
}

test "a font that's assumed to be Unicode is cut down and built on like any other" with scenarios {
  unicode = with_default_char(recoded(tiny_with_only(".?ae\u{300}"), '\u{300}', '`'), '?')
  latin2 = unicode.replace(`"ISO10646"`, `"ISO"`).replace(`"1"`, `"8859-2"`)
  with_text("aẹ\u{300}\n", font: latin2, () => {
    expect run_command("f.bdf app.txt --assume-unicode --out out")
      == CommandResult { stdout: "2 kept, 1 built, 0 missing\n" }
    expect new_font().glyphs.keys() == ['?', 'a', '\u{e000}']
    expect output("combinations.tsv").lines()[1..]
      == ["ẹ\u{300}\tU+1EB9 U+0300\tU+E000\tU+0065 + U+002E + U+0060"]
  })
}

test "a Latin-2 font is refused by its name, if it has no registry" with scenarios {
  latin2 = each(
    tiny_named("-Misc-Fixed-Wide-Medium-R-Normal--9-90-75-75-C-60-ISO8859-2", none, none),
    tiny_named("-Misc-Fixed-Medium-R-Normal--9-90-75-75-C-60-ISO8859-2", "", "1"),
  )

  with_text("è\n", font: latin2, () => { expect refusal_of("f.bdf app.txt").contains("ISO8859-2") })
}

test "Latin-1 and ASCII are read under their other spellings" with scenarios {
  (registry, encoding, text, summary) = each(
    ("ISO-8859", "1", "aè\n", "1 kept, 1 built, 0 missing\n"),
    ("us-ascii", "0", "a\n", "1 kept, 0 built, 0 missing\n"),
  )

  with_text(text, font: tiny_named("Test", registry, encoding), () => {
    expect run_command("f.bdf app.txt --out out") == CommandResult { stdout: summary }
  })
}

// Each registry is written without its leading ISO.
table CharacterSet | registry: Str  | encoding: Str | is_unicode: Bool {
  iso_10646        | "10646"        | "1"           | true
  iso_10646_0      | "10646"        | "0"           | true
  unicode_2        | "Unicode"      | "2.0"         | true
  ascii            | "ASCII"        | "0"           | true
  us_ascii         | "US-ASCII"     | ""            | true
  latin_1          | "8859"         | "1"           | true
  iso_646          | "646.1991"     | "IRV"         | true
  latin_2          | "8859"         | "2"           | false
  latin_9          | "8859"         | "15"          | false
  some_latin       | "8859"         | ""            | false
  german_646       | "646.1991"     | "DE"          | false
  koi8             | "KOI8"         | "R"           | false
  symbols          | "FontSpecific" | "1"           | false
}

type Iso = left_out | joined | dashed
type ExtraDashes = Int where 0 <= it <= 3

// Where a font says what its set is. Whatever it has in the other place is a decoy.
type Said = in_properties | in_name(has_empty_registry: Bool, has_encoding: Bool)

test "a font is read just if the set that it names is Unicode's, however it's said" (
  set: CharacterSet,
  decoy: CharacterSet,
  said: Said,
  iso: Iso,
  is_lowercase: Bool,
  dashes: ExtraDashes,
) with scenarios {
  prefix = match iso {
    :left_out => ""
    :joined => "ISO"
    :dashed => "ISO-"
  }

  var registry = "{prefix}{set.registry}", encoding = "{set.encoding}"
  if is_lowercase {
    registry = registry.lower_ascii()
    encoding = encoding.lower_ascii()
  }

  start = "-Misc-Fixed{"-Wide".repeat(dashes)}-Medium-R-Normal--9-90-75-75-C-60"
  font = match said {
    :in_properties => tiny_named("{start}-{decoy.registry}-{decoy.encoding}", registry, encoding)
    :in_name(has_empty_registry, has_encoding) => tiny_named(
      "{start}-{registry}-{encoding}",
      if has_empty_registry { "" } else { none },
      if has_encoding { decoy.encoding } else { none },
    )
  }

  with_text("a", font: font, () => {
    expect run_command("f.bdf app.txt -o out").exit_code == if set.is_unicode { 0 } else { 2 }
    expect (read_file("out/font.bdf") is not none) == set.is_unicode
    expect run_command("f.bdf app.txt -o out --assume-unicode").exit_code == 0
  })
}
