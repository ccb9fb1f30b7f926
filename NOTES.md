# Notes

## Open questions about the spec
None.

## Rules that must always hold
1. A character that I keep looks exactly as it did, pixel for pixel, and is as wide as it was.
2. An added mark never overlaps its letter or another mark.
3. Nothing is clipped: a built character has every pixel of its letter and of its marks.
4. The counts and bounding boxes that the new font declares are exact.
5. Every character in my text is either in the new font or listed as missing.
6. The table never gives me the wrong letter, however my text spells it. Drawing by the longest match
   gives each character of my text its own glyph, or U+FFFD if it's listed as missing, whatever else
   is missing.
7. My font and my text are never overwritten.
8. No placeholder is ever in the new font. README.md says what one is.

## Other rules
Text
- All of a text file counts, so JSON's or XML's own punctuation is kept, and escapes such as `\u1eb9`
  aren't decoded. LF, CR LF, tabs and a byte-order mark at a file's start aren't characters. A CR by
  itself, or a byte-order mark further on, is one like any other.
- If the text files have no characters between them, the run exits with 2, and creates or changes
  nothing. An empty file beside one that has characters is fine.
- Each text file that holds an escape gets one warning, with the line of its first, and nothing else
  changes. An escape counts wherever it stands, even after another backslash.
- A mark at the start of a line, or after a space, is a character by itself.
- A letter or mark that's only used as an ingredient isn't kept, and nor are the parts of a missing
  combination. The font's DEFAULT_CHAR is, unless it's a placeholder.

Building
- A letter that the font has under any equivalent spelling is kept, and not built.
- Building starts from the font's most complete form of the letter, and for ẹ́ prefers é to ẹ.
- A mark that the font lacks is drawn with a character of the same shape, such as ´ for an acute or
  a period for a dot. src/marks.stet lists them. No shape is ever invented.
- Under a mark, i and j become ı and ȷ if the font has those. Otherwise the dot is cut off, unless it
  touches the stem. Any other letter, such as ɨ, keeps its dot.
- A mark is centered on the letter's body, and moved sideways if it would leave the letter's width.
  If it's wider than that, the character is widened, and a monospaced font becomes proportional.
- A cedilla or an ogonek hangs from the letter with no gap, and any other mark below goes under it. So
  it's never added to a letter such as ẹ. Marks that go through, around or beside a letter aren't
  built, and nor are the vowel marks of Arabic and Hebrew.
- Private codes start at U+E000, and skip any that the source font or the text uses.

Fonts
- BDF 2.1 and 2.2 are read, at one bit for each pixel, with Unicode, Latin-1 or ASCII codes. A font
  that names no character set is taken as Unicode, and the new font always says that it is.
- A font is refused, by its line, if it's cut short, a count is wrong, two glyphs share a code, or a
  glyph's measurement doesn't fit in 16 bits, which is all that X11 and FreeType hold. A stack that's
  too tall for that is listed as missing.
- Glyphs with no code are dropped, and bits past a glyph's declared width are ignored.
- Blank rows and columns are cropped from every BBX, even a kept character's. Each pixel stays where
  it was, measured from the origin.
- The header's comments and properties are kept, in UTF-8, apart from a list of the source's codes
  and a DEFAULT_CHAR that names a placeholder or no glyph of the source's. FONT_ASCENT and
  FONT_DESCENT grow to hold stacked marks, so lines may be taller than in the source, but never
  shorter. If the source lacks either, it's taken from the source's FONTBOUNDINGBOX, or failing that
  from all of its glyphs.
- The hollow box is 4 by 6 pixels, at the origin, with DWIDTH 5. Like any glyph, it can make the line
  taller, or a monospaced font proportional. Its SWIDTH is scaled from the source's widest glyph's, if
  there is one. Nothing is built on it, and if the text itself has a U+FFFD that the source lacks,
  that's listed as missing.

Files
- Both tables show `"` as U+FFFD, as they do control characters, and that goes for a file's name too.
  The preview's captions keep their quote marks.
- A run that fails or is killed while writing may leave the folder with no font.bdf, but never with
  one that doesn't match the other files. A link that leads out of the folder is refused.
