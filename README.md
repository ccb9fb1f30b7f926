# bdf-subset

Cuts a BDF font down to the characters that an app's text uses. Accented letters that the font
lacks, such as Yoruba's ẹ́ and Igbo's ṅ, are built by stacking marks on its letters.

    stet release -o out/bdf-subset
    out/bdf-subset examples/tiny.bdf examples/app.txt --out tmp/subset

That prints `22 kept, 15 built, 0 missing`. Name as many UTF-8 text files as you like.

All of a plain text counts, and its escapes aren't decoded, so it has to hold the letters themselves. A
file that holds one gets a warning on standard error, with the line of its first. An escape is `\u` and
four hexadecimal digits, as in `\u1eb9`, a number written as in `&#7865;` or `&#x1eb9;`, or a name as in
`&eacute;`. A name is an ASCII letter and any more ASCII letters or digits, but `&amp;`, `&lt;`, `&gt;`,
`&quot;` and `&apos;` don't count. No other form is noticed.

| Option | Meaning |
|-|-|
| `-o`, `--out DIR` | The folder to write to. Required. |
| `--gap N` | Blank rows between a letter and its mark, and between marks. 1 by default. |
| `--ascent N`, `--descent N` | The rows that a line of text has above and below its baseline, from 0 to 32767. See below. |
| `--width N` | Pixels in a row of the preview. 128 by default. |
| `--assume-unicode` | Read the font's codes as Unicode, though it names another character set. |
| `--strings` | Use only the strings of each `.json`, `.xml` or `.properties` text. See below. |

It exits with 0 if the new font can show all of the text, 1 if something is missing (the files are
still written), 2 for bad input or options, and 3 if it couldn't write. A text with no characters is
bad input, so it can't wipe out a good font. If standard output is on a full disk, a run that would
exit with 0 exits with 101.

A *placeholder* is a glyph with no ink for a letter, mark, number, punctuation or symbol, apart from
U+2800 and Unicode's default-ignorable code points. The font is treated as if it lacked that glyph, so
the character is built or listed as missing. Other blank glyphs, such as spaces, are kept.

## Character sets
The font's codes have to be Unicode's. Its CHARSET_REGISTRY and CHARSET_ENCODING name its set. If the
registry is absent or empty, and the font's name starts with a dash and has fourteen or more, the name's
last two fields do. These are accepted, ignoring case, and a registry's dashes and leading `ISO`:

| Registry | Encoding |
|-|-|
| `10646`, `UNICODE`, `ASCII`, `US-ASCII` or an empty one | Any |
| `8859` | `1` |
| `646.1991` | `IRV` |

For any other, the run exits with 2, unless you pass `--assume-unicode`.

**Any other name names no set.** So a Latin-2 font that's called `lat2-12`, and has no CHARSET_REGISTRY,
is taken as Unicode with no warning, and its č is shown for your è. Look such a font's preview over.

## Fitting a phone's line
    out/bdf-subset examples/tiny.bdf examples/app.txt --ascent 9 --descent 2 --out tmp/subset

That prints `22 kept, 15 built, 0 missing, 1 tightened`. The new font declares the two numbers as
FONT_ASCENT and FONT_DESCENT, whatever the source's are. Either can be given alone, and the other side
then grows to hold the marks, as it does with neither.

A built letter that would stick out is *tightened*: the marks that were added on that side move toward
it, a row from each gap at a time, until it fits. They stay in their columns, and the other side keeps
its gaps. A tightened glyph counts once, and as built too. Its caption in the preview ends with
`tightened`, so that you can look it over, since a dot can then touch its letter. It doesn't change the exit code.

Nothing is ever clipped to fit. A letter that can't be built within the line, even with no gaps, is
listed as missing. If a kept glyph or the hollow box sticks out, the run exits with 2, says how many rows
that glyph needs, and creates or changes nothing.

## String files
    out/bdf-subset font.bdf yo.json values-ig/strings.xml names.txt --strings --out tmp/subset

With `--strings`, a text whose name ends in one of these, in any case, is a string file. Only its
strings count, with their escapes decoded. Any other text is still plain. All are UTF-8, and may open
with a byte-order mark.

| Name | Its strings |
|-|-|
| `.json` | Every string value, at any depth. |
| `.xml` | Android's: each `string` or `<item type="string">` in `resources`, and each `item` of a `string-array`, `array` or `plurals`, without inner tags. |
| `.properties` | The values. |

missing.tsv gives the line where a string starts. So does the warning about an escape, which is only
for one that's left after decoding, such as `&#7865;` in JSON. NOTES.md has each format's rules.

**Resources.** An Android string is skipped if the whole of it, apart from white space at its ends, names
a resource. That's `@null`, `@empty`, or `@` and then only ASCII letters, digits and `_.:*+/`, with at
least one `/`, as in `@string/hello`. Any other string counts whole, with its `@`.

**Numbers and names.** A string that holds `%` or `{` also uses the ten digits, the comma, the period
and `-`. `%d` and `{name}` themselves stay text, since only the app knows what it fills in. Put the
letters for names, and for anything else that it fills in, in a plain text.

**Damage.** The run exits with 2, gives the FILE:LINE of the fault, and creates or changes nothing, for
invalid JSON, for XML that's ill-formed or has a DOCTYPE or another root, and for a lone surrogate or a
`\u` without four hexadecimal digits in a string.

## What it writes
- `font.bdf` is the smaller font.
- `combinations.tsv` says which glyph shows each combination, and what it was made from.
  Each spelling that's missing has a row too, with the `glyph` U+FFFD and the `made_from` `missing`.
- `missing.tsv` lists each character that couldn't be built, where it's first used, and why.
- `preview.txt` draws each built letter, and then the whole text, with the new font's glyphs.

None of the four may be a symbolic link, wherever it leads. If one is, the run exits with 3, names it, and
creates or changes nothing. It exits with 2 instead if the link leads to one of your inputs without leaving
the folder, as it does whenever an output is an input. `--out` itself may be a link.

Whenever anything is missing, the new font has U+FFFD to show in its place. That's the source's glyph,
which counts as kept. If the source has none, it's a hollow box, which counts as neither kept nor built.

The tables' fields are never quoted, and they show `"` and control characters as U+FFFD, so go by
`code_points`. A row of the table, and that letter's preview:

    character  code_points    glyph   made_from
    ọ̀          U+1ECD U+0300  U+E001  U+006F + U+0323 + U+0300

    .#...
    ..#..
    .....
    .###.
    #...#
    #...#
    #...#
    .###. _
    .....
    ..#..

**To draw text,** an app takes the longest `code_points` that matches at its position, and draws that
row's `glyph`. If none matches, it draws the code point itself. Every spelling in the text that needs
a row has one, so the app needn't normalize. A combination that Unicode has no code for gets a
private one, which can change when the text does, so always ship the font with its own table.

**An i or a j loses its dot** under a mark. The dot is its ink above the highest blank row within it, and
is cut unless it has more rows than the rest of the letter spans. Pixels can't settle more than that, so
there are two limits, and neither gets a warning. A slanted i with no blank row keeps its dot, and a striped
i that's drawn as a capital loses its top bar. Look them over in the preview.

NOTES.md says how letters and marks are chosen and placed.

## What's proved, and what's tested
The proofs are about the bytes of the font that's read and of the font.bdf that's saved. src/bdf.stet
says what they take a BDF file to mean. Three things that they rely on are only tested:
- **What gets built.** A run that refused a sound font, or listed a letter as missing when it could be
  built or tightened, would break no proof.
- **What your text is.** For a string file, it's the strings that were found. Finding and decoding them
  isn't proved.
- **What a code means.** The font's codes are taken to be Unicode's, and noticing another character set
  isn't proved. Nor is which code points are marks, which ones need ink, which side a mark goes on, or
  which characters can stand in for its shape.

Proved, for every run that finishes writing:
- **Kept characters.** If the source has a character as your text spells it, the new font has it under
  the same code. A code that's in both fonts has the same pixels, in the same places, and the same
  DWIDTH. The source's placeholders are the only exception.
- **No placeholder** is in the new font.
- **Built characters.** Each has exactly the pixels of a letter from the source and of all the marks
  that it lacked. Each added mark is on its side, in order, and within the character's width, and shares
  no pixel with the letter or another mark. Only an i or a j can lose anything. It loses the ink above
  its highest blank row just when it gets its first mark above, and the rest spans at least as many rows.
- **Declarations.** CHARS and STARTPROPERTIES are the true counts, and no code is there twice. Each BBX
  and the FONTBOUNDINGBOX is the smallest box that holds its ink. FONT_ASCENT and FONT_DESCENT hold
  every pixel.
- **The line.** FONT_ASCENT and FONT_DESCENT are `--ascent` and `--descent`, if those are given. The marks
  that are added on one side of a letter all have the same gap. It's `--gap` if that fits, and otherwise
  the widest that does. A cedilla or an ogonek has no gap, and an accent that the source drew on the
  letter keeps its own.
- **Nothing is left out.** Each character of each text has a glyph in the new font or a line in
  missing.tsv. So do the digits, comma, period and `-`, if a string holds `%` or `{`.
- **Plain texts.** Without `--strings`, every text is taken whole, whatever its name.
- **The right letter.** Each row of the table leads to the source's glyph for that character, or to
  one that's built from a letter and marks that spell it, going by Unicode's NFD. (Under a mark, ı
  and ȷ count as i and j.) The exception is a missing character, which always has a row that leads to
  U+FFFD. A built glyph's private code is never one that your text uses.
- **Drawing.** The longest match gives each character of your text one glyph of the new font, whatever
  else is missing. It's U+FFFD if the character is listed as missing, and otherwise its own
  (src/drawing.stet).

Proved, even of a run that fails:
- **Your inputs are safe.** A file is only replaced or removed after the system has said that it's
  neither your font nor one of your texts. That doesn't cover another program that moves files during
  the run.
- **A bad text changes nothing.** No folder is made, and no file is saved or removed, if a string file is
  refused or if none of the texts has a character.
- **A link changes nothing.** No folder is made, and no file is saved or removed, until the system has said
  that none of the four outputs is a symbolic link. That doesn't cover one that's made during the run.

Checked on every run: a built glyph never takes U+FFFD, or the code of another glyph in either font
unless that's a placeholder. And a line that's copied from the source can't be taken for a count, a box
or a glyph.

Also only tested:
- That a damaged font is refused.
- That `--ascent` or `--descent` is only refused as too small if a kept glyph or the hollow box sticks out.
- That a run changes nothing when it refuses a font, `--ascent` or `--descent`.
- That a letter which the font has under another spelling is kept, and that nothing unneeded is.
- Which letter is the best to start from, and how a mark is centered.
- That a letter which fits the line starts from the same glyph as without `--ascent` and `--descent`,
  and that tightened marks stay in their columns.
- What the hollow box looks like, and the summary's numbers.
- That a side of the line that isn't given is as tall as the source's, and only grows to hold the ink.
- How a line of a table is written, such as U+1ECD for a code. The proofs stop at which lines there are.
- Reading a text file as UTF-8, SWIDTH, the rest of the header, the order of the font's lines, the
  preview and the exit codes.
- The warning about escapes.
- Which names make a string file, which of those are refused, and the lines that are given for strings
  and faults.
- That keys, comments, inner tags and how a character is escaped make no difference to the new font.
- That two runs' files never mix, even after a crash.

test/rules.py checks the written files with a reader of its own, and draws each text by the longest
match. It tries 440 random fonts, every stand-in for a mark, a blank glyph for each character, every
pattern of blank rows in an i of up to nine, and a font of 62,000 glyphs. For that font and 200 of the random
ones, it compares a run that has `--ascent` or `--descent` with one that has neither.

test/links.py makes each output a link of each kind, and checks the exit code and that nothing changes.

test/strings.py writes random strings in each format, with random keys, comments, tags and escapes, and
expects the files that they give as plain text. It then edits 900 such files at random, and checks the
strings or the fault's line against Python's JSON and XML readers, and a .properties reader of its own.
It also tries near misses of a resource's name, and each of HTML's named escapes.
