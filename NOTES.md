# Notes

## Open questions about the spec
There are none.

## Rules that must always hold
1. A character that I keep looks exactly as it did, pixel for pixel, and is as wide as it was.
2. An added mark never overlaps its letter or another mark.
3. Nothing is clipped: a built character has every pixel of its letter and of its marks, and
   FONT_ASCENT and FONT_DESCENT hold every pixel of the new font.
4. The counts and bounding boxes that the new font declares are exact.
5. Every character in my text is either in the new font or listed as missing. My text is all of each
   file, whatever its name, except that with `--strings` it's just the strings of a string file.
6. The table never gives me the wrong letter, however my text spells it. Drawing by the longest match
   gives each character of my text its own glyph, or U+FFFD if it's listed as missing, whatever else
   is missing.
7. My font and my text are never overwritten.
8. No placeholder is ever in the new font. README.md says what one is.
9. Changing only a string file's keys, comments or inner tags, or how a character is escaped in a
   string that counts, never changes font.bdf or combinations.tsv.
10. A run that's refused, whether for a damaged string file, other bad input or a link, creates or
    changes nothing.
11. A built letter that fits my phone's line at `--gap` is drawn as it is without `--ascent` and
    `--descent`, and no other is tightened more than it has to be.
12. A font that names another character set is never read as Unicode unless I say so.

## Other rules
These are the ones that neither SPEC.md nor README.md gives.

### Text
- LF, CR LF, tabs and one byte-order mark at a file's start aren't characters. A CR by itself, or any
  other byte-order mark, is one like any other.
- An empty plain text beside one that has characters is fine.
- An escape gets its warning wherever it stands, even after another backslash.
- A mark at the start of a line or a string, or after a space, is a character by itself.
- An invisible character that the font lacks, such as U+200E, is missing, and is drawn as U+FFFD.
- A letter or mark that's only used as an ingredient isn't kept, and nor are the parts of a missing
  combination. The font's DEFAULT_CHAR is, unless it's a placeholder.

### String files
- The rules for text apply to each decoded string, in the file's order, so a byte-order mark is a
  character even at a string's start. Nothing is decoded twice. The preview starts a row for each string.
- A CR by itself doesn't end a .properties line, and a decoded `\r` with no `\n` after it is a
  character. In XML, a CR that's written as itself is a line end, as XML says.
- A string starts at its opening quote, start tag or key. A fault's line is its own, even in a string of
  several lines. A file that's cut short is at fault where it ends, or where its unclosed comment,
  instruction or CDATA starts.
- The characters for numbers count as used after the string's own. The preview doesn't add them.
- A JSON string counts even under a repeated key. JSON is read strictly, so a comment, a trailing comma
  or an empty file is damage. A lone surrogate in a key isn't.
- An Android `string`, `string-array`, `array` or `plurals` only counts if it's directly in `resources`.
  So does an `item` whose `type`, with no prefix, is exactly `string` once references are decoded.
- In an Android string, comments are dropped and XML's references are decoded. It's then skipped if it
  names a resource, so `\@string/a` and `@string/\u0061` are text. Then backslashes are read, and
  unescaped `"` are dropped. Outside those quotes, a run of unescaped spaces, tabs, CRs and LFs is one
  space, or nothing at the ends of what's left. A quote that isn't closed runs to the string's end.
- XML is judged by XML 1.0. A prefix such as `xliff:` needn't be declared, and the file is read as UTF-8
  whatever encoding it declares.
- In a .properties file, blanks are spaces and tabs, and are skipped at the start of any line. A line
  that then starts with `#` or `!` is a comment, unless the one before goes on with it by ending in an
  unescaped backslash. The key ends at an unescaped `=`, `:` or blank, and the value follows any blanks,
  at most one `=` or `:`, and any more blanks. A key's escapes aren't checked.
- In Android and .properties strings, `\uXXXX`, `\n` and `\t` are decoded, and in .properties `\r` and
  `\f` too. A backslash gives any other character that follows it, and is dropped if none does.
- Two `\u` surrogates side by side are one code point.

### Building
- A letter that the font has under any equivalent spelling is kept, and not built. But a Hangul syllable
  that's spelled in parts is missing, unless the font has those parts.
- Building starts from the font's most complete form of the letter, and for ẹ́ prefers é to ẹ.
- A mark that the font lacks is drawn with a character of the same shape, such as ´ for an acute or
  a period for a dot. src/marks.stet lists them. No shape is ever invented.
- A mark is only built if it has the combining class of an acute, a dot below or a cedilla. So U+065C and
  U+0657 are, but most of Arabic's and Hebrew's vowel marks, Thai and Lao marks and U+0345 aren't.
- A cedilla or an ogonek hangs from the letter with no gap, and any other mark below goes under it. So
  it's never added to a letter such as ẹ.
- Every mark is centered on the letter's body, so a built Ą, ď, ľ or ģ isn't as it's printed. A mark is
  moved sideways if it would leave the letter's width, and if it's wider than that, the character is
  widened.
- Under a mark, i and j become ı and ȷ if the font has those. If the dot is cut instead, a dot below
  counts as part of the rest of the letter. Any other letter, such as ɨ, keeps its dot.
- Tightening keeps a side's gaps equal, so the letter may end up short of the line. It only counts as
  tightened if one of its gaps is less than `--gap`.
- The next form to start from is only tried if the best can't be tightened to fit, so ẹ́ may be built on e
  when the font's é is too tall. A letter can thus be tightened though another start would fit.
- Private codes start at U+E000, and skip any that the source font or the text uses.

### Fonts
- BDF 2.1 and 2.2 are read, at one bit for each pixel.
- A font is refused, by its line, if it's cut short, a count is wrong, two glyphs share a code, or a
  glyph's measurement doesn't fit in 16 bits, which is all that X11 and FreeType hold. A stack that's
  too tall for that, after any tightening, is listed as missing.
- A fractional SWIDTH or SIZE, a row with an odd number of digits, and a COMMENT that STARTPROPERTIES
  counts are refused too.
- A registry of just `ISO`, or just dashes, isn't empty, so it's refused as another character set.
- The new font's properties always say that it's Unicode, and so does its name if it's an X name with
  exactly fourteen dashes. Only such a name gives the encoding for a CHARSET_REGISTRY with no
  CHARSET_ENCODING.
- A monospaced font becomes proportional if the new font's glyphs differ in width, apart from those that
  have none, even if nothing was built.
- Glyphs with no code are dropped, and bits past a glyph's declared width are ignored.
- The header's comments and properties are copied, in UTF-8, apart from a list of the source's codes
  and a DEFAULT_CHAR that names a placeholder or no glyph of the source's.
- If the source lacks FONT_ASCENT or FONT_DESCENT, it's taken from the source's FONTBOUNDINGBOX, or
  failing that from all of its glyphs.
- The hollow box is 4 by 6 pixels, at the origin, with DWIDTH 5. Like any glyph, it can raise an ascent
  that isn't given. Its SWIDTH is scaled from the source's widest glyph's, if there is one. Nothing is
  built on it, and if the text itself has a U+FFFD that the source lacks, that's listed as missing.

### Files
- A run that fails or is killed while writing may leave the folder with no font.bdf, but never with
  one that doesn't match the other files.
- Each run makes font.bdf anew, which resets its permissions.
- Links are looked for once the font and the texts have been accepted, and before anything is built. So a
  bad font or text exits with 2 even if an output is a link, and a line that's too short doesn't.
- An input inside `--out` that links out of it is refused, with exit code 2. For that, and for an output
  that links out, the message is "access is denied".
