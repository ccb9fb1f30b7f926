# Notes

## Open questions about the spec
- Is a registry of just `ISO`, or just dashes, empty once those are ignored? An empty one is accepted with
  any encoding, so `ISO` with `8859-2` would be read as Unicode (rule 13). It's refused.
- Does rule 9 cover the name of an Android resource? `@string/a` is skipped, but `\@string/a` and
  `@string/\u0061` are text, since names are judged before backslashes are read. So the rule is taken to be
  about the strings that count.

## Rules that must always hold
1. A character that I keep looks exactly as it did, pixel for pixel, and is as wide as it was.
2. An added mark never overlaps its letter or another mark.
3. Nothing is clipped: a built character has every pixel of its letter and of its marks, and
   FONT_ASCENT and FONT_DESCENT hold every pixel of the new font.
4. The counts and bounding boxes that the new font declares are exact.
5. Every character in my text, or in any string of a string file, is either in the new font or listed
   as missing.
6. The table never gives me the wrong letter, however my text spells it. Drawing by the longest match
   gives each character of my text its own glyph, or U+FFFD if it's listed as missing, whatever else
   is missing.
7. My font and my text are never overwritten.
8. No placeholder is ever in the new font. README.md says what one is.
9. Changing only a string file's keys, comments or inner tags, or how a character is escaped, never
   changes font.bdf or combinations.tsv.
10. Without `--strings`, every text is plain, whatever its name.
11. A damaged string file creates or changes nothing.
12. A built letter that fits my phone's line at `--gap` is drawn as it is without `--ascent` and
    `--descent`, and no other is tightened more than it has to be.
13. A font that names another character set is never read as Unicode unless I say so.
14. A run that's refused for a link leaves every file and link as it was.

## Other rules
Text
- All of a plain text counts, so JSON's or XML's own punctuation is kept, and escapes such as `\u1eb9`
  aren't decoded. LF, CR LF, tabs and a byte-order mark at a file's start aren't characters. A CR by
  itself, or a byte-order mark further on, is one like any other.
- If no plain text or string has a character, the run exits with 2, and creates or changes nothing. An
  empty plain text beside one that has characters is fine.
- Each text file that holds an escape gets one warning, with the line of its first, and nothing else
  changes. An escape counts wherever it stands, even after another backslash. In a string file, only one
  that's left in a string after decoding counts, and the line is that string's.
- A mark at the start of a line or a string, or after a space, is a character by itself.
- A letter or mark that's only used as an ingredient isn't kept, and nor are the parts of a missing
  combination. The font's DEFAULT_CHAR is, unless it's a placeholder.

String files
- The rules for text apply to each decoded string, in the file's order, but a byte-order mark is a
  character even at a string's start. Nothing is decoded twice. The preview starts a row for each string.
- So a CR by itself doesn't end a .properties line, and a decoded `\r` with no `\n` after it is a
  character. In XML, a CR that's written as itself is a line end, as XML says.
- A string's line is that of its opening quote, start tag or key. A fault's line is its own, even in a
  string of several lines. A file that's cut short is at fault where it ends, or where its unclosed
  comment, instruction or CDATA starts.
- A string that holds `%` or `{` uses `0123456789,.-` too, after its own characters. The preview doesn't
  add them.
- JSON's strings are its string values, at any depth, even under a repeated key. It's read strictly, so
  a comment, a trailing comma or an empty file is damage. A lone surrogate in a key isn't.
- Only a `string`, `string-array`, `array` or `plurals` that's directly in `resources` counts. An `item`
  there is a `string` if its `type`, with no prefix, is exactly `string` once references are decoded.
- Android's strings are the contents of each `string`, and of each `item` of a `string-array`, `array`
  or `plurals`, without comments and inner tags. XML's references are decoded, and a string that then
  names a resource, as README.md says, is skipped. Then backslashes are read, and unescaped `"` are dropped.
  Outside those quotes, a run of unescaped spaces, tabs, CRs and LFs is one space, or nothing at the ends
  of what's left. A quote that isn't closed runs to the string's end.
- XML has to be well-formed by XML 1.0, with no DOCTYPE. A prefix such as `xliff:` needn't be declared,
  and the file is read as UTF-8 whatever encoding it declares.
- The strings of a .properties file are its values. Blanks are spaces and tabs, and are skipped at the
  start of any line. A line that then starts with `#` or `!` is a comment, unless the one before goes on
  with it by ending in an unescaped backslash. The key ends at an unescaped `=`, `:` or blank, and the
  value follows any blanks, at most one `=` or `:`, and any more blanks. A key's escapes aren't checked.
- In those two, `\uXXXX`, `\n` and `\t` are decoded, and in .properties `\r` and `\f` too. A backslash
  gives any other character that follows it, and is dropped if none does.
- Two `\u` surrogates side by side are one code point. In a string, a lone one, or a `\u` without four
  hexadecimal digits, is damage.

Building
- A letter that the font has under any equivalent spelling is kept, and not built.
- Building starts from the font's most complete form of the letter, and for ẹ́ prefers é to ẹ.
- A mark that the font lacks is drawn with a character of the same shape, such as ´ for an acute or
  a period for a dot. src/marks.stet lists them. No shape is ever invented.
- Under a mark, i and j become ı and ȷ if the font has those. Otherwise the dot is cut off, as
  README.md says, and a dot below counts as part of the rest of the letter. Any other letter, such as ɨ,
  keeps its dot.
- A mark is centered on the letter's body, and moved sideways if it would leave the letter's width.
  If it's wider than that, the character is widened, and a monospaced font becomes proportional.
- A cedilla or an ogonek hangs from the letter with no gap, and any other mark below goes under it. So
  it's never added to a letter such as ẹ. Marks that go through, around or beside a letter aren't
  built, and nor are the vowel marks of Arabic and Hebrew.
- Tightening takes a row from every added mark's gap on that side at once, so the gaps stay equal, and
  the letter may end up short of the line. An accent that the source drew on the letter never moves.
- If the best form to start from can't be tightened to fit, the next is tried, so ẹ́ may be built on e
  when the font's é is too tall. It only counts as tightened if one of its gaps is less than `--gap`.
- Private codes start at U+E000, and skip any that the source font or the text uses.

Fonts
- BDF 2.1 and 2.2 are read, at one bit for each pixel, with Unicode, Latin-1 or ASCII codes. The new
  font's properties always say that it's Unicode, and so does its name if it's an X name with exactly
  fourteen dashes. Only such a name gives the encoding for a CHARSET_REGISTRY with no CHARSET_ENCODING.
- A font is refused, by its line, if it's cut short, a count is wrong, two glyphs share a code, or a
  glyph's measurement doesn't fit in 16 bits, which is all that X11 and FreeType hold. A stack that's
  too tall for that, after any tightening, is listed as missing.
- Glyphs with no code are dropped, and bits past a glyph's declared width are ignored.
- Blank rows and columns are cropped from every BBX, even a kept character's. Each pixel stays where
  it was, measured from the origin.
- The header's comments and properties are kept, in UTF-8, apart from a list of the source's codes
  and a DEFAULT_CHAR that names a placeholder or no glyph of the source's.
- FONT_ASCENT and FONT_DESCENT are what `--ascent` and `--descent` say. One that isn't given grows to
  hold stacked marks, so it may be more than the source's, but never less. If the source lacks it, it's
  taken from the source's FONTBOUNDINGBOX, or failing that from all of its glyphs.
- The hollow box is 4 by 6 pixels, at the origin, with DWIDTH 5. Like any glyph, it can raise an ascent
  that isn't given, or make a monospaced font proportional. Its SWIDTH is scaled from the source's widest
  glyph's, if there is one. Nothing is built on it, and if the text itself has a U+FFFD that the source
  lacks, that's listed as missing.

Files
- Both tables show `"` as U+FFFD, as they do control characters, and that goes for a file's name too.
  The preview's captions keep their quote marks.
- A run that fails or is killed while writing may leave the folder with no font.bdf, but never with
  one that doesn't match the other files.
- Links are looked for once the font and the texts have been accepted, and before anything is built. So a
  bad font or text exits with 2 even if an output is a link, and a line that's too short doesn't.
