# bdf-subset

bdf-subset makes a tiny font for an app that runs on inexpensive phones. You give it a bitmap font in the
BDF format and your app's text, and it writes a new font with only the characters that the text uses. If
the font lacks an accented letter, such as Yoruba's ẹ́ or Igbo's ṅ, it builds one by stacking marks on
the font's own letters. It lists any character that it can't keep or build.

## Making a font
Build the command, and then run it on the sample font and text. Run each example from this folder.

    stet release -o out/bdf-subset
    out/bdf-subset examples/tiny.bdf examples/app.txt --out tmp/subset

That prints `22 kept, 15 built, 0 missing`. The font comes first, and after it you can name as many
UTF-8 text files as you like. The folder tmp/subset now has four files:
- `font.bdf` is the new font.
- `combinations.tsv` says which glyph shows each combination of a letter and marks, and what it was made
  from. Ship it with the font.
- `missing.tsv` lists each character that couldn't be built, where it's first used, and why.
- `preview.txt` draws each built letter, and then the whole text, with the new font's glyphs. Look it over
  before you ship.

Here is a row of combinations.tsv, and that letter's picture in the preview, where `_` marks the baseline.

    character  code_points    glyph   made_from
    ọ̀          U+1ECD U+0300  U+E001  U+006F + U+0323 + U+0300

    .#...
    ..#..
    .....
    .###.
    #...#
    #...#
    #...#
    .###. _
    .....
    ..#..

### Options
| Option | What it does |
|-|-|
| `-o`, `--out DIR` | Names the folder to write to. It's required. |
| `--gap N` | Sets the blank rows between a letter and its mark, and between marks. It's 1 by default. |
| `--ascent N`, `--descent N` | Fix the rows that a line of text has [above and below its baseline](#fitting-a-phones-line), from 0 to 32767. |
| `--width N` | Sets the pixels in a row of the preview. It's 128 by default. |
| `--assume-unicode` | Reads the font's codes as Unicode, though it names [another character set](#character-sets). |
| `--strings` | Uses only [the strings](#using-your-apps-string-files) of each `.json`, `.xml` or `.properties` text. |

### Exit codes
| Code | What it means |
|-|-|
| 0 | The new font can show all of the text. |
| 1 | Something is missing. The files are still written. |
| 2 | An input or an option is bad. A text with no characters counts, so that it can't wipe out a good font. |
| 3 | The files couldn't be written. |
| 101 | The run would have exited with 0, but standard output is on a full disk. |

## Drawing text with the new font
At each position, your app takes the longest `code_points` in combinations.tsv that matches, and draws that
row's `glyph`. If none matches, it draws the code point itself. Every spelling in the text that needs a
row has one, so the app needn't normalize. A combination that Unicode has no code for gets a private one,
which can change when the text does, so always ship the font with its own table.

A spelling that's missing has a row too, whose `glyph` is U+FFFD and whose `made_from` is `missing`. So
whenever anything is missing, the new font has U+FFFD. That's the source's glyph, which counts as kept. If
the source has none, it's a hollow box, which counts as neither kept nor built.

The fields of both tables are never quoted, and they show `"` and control characters as U+FFFD, even in a
file's name. So go by `code_points`.

## Fitting a phone's line
Stacked marks make a line of text taller, so the new font's FONT_ASCENT and FONT_DESCENT grow from the
source's to hold them. If your phone gives each line a fixed number of rows, say how many.

    out/bdf-subset examples/tiny.bdf examples/app.txt --ascent 9 --descent 2 --out tmp/subset

That prints `22 kept, 15 built, 0 missing, 1 tightened`. The new font declares those two numbers, whatever
the source's are. You can give just one, and the other side still grows.

A built letter that would stick out is *tightened*: the marks that were added on that side move toward
it, a row from each gap at a time, until it fits. They stay in their columns, and the other side keeps
its gaps. A tightened glyph counts once, and as built too. Its caption in the preview ends with
`tightened`. Look it over, since a tightened dot can touch its letter. Tightening doesn't change the exit
code.

Nothing is ever clipped to fit. A letter that can't be built within the line, even with no gaps, is
listed as missing. If a kept glyph or the hollow box sticks out, the run exits with 2, says how many rows
that glyph needs, and creates or changes nothing.

## Using your app's string files
A text is normally plain, which means that all of it counts, even a JSON file's keys and punctuation. To
use only what your app shows, pass `--strings`.

    out/bdf-subset examples/tiny.bdf examples/yo.json examples/ig.xml examples/names.txt --strings --out tmp/subset

That prints `19 kept, 11 built, 0 missing`.

A text whose name ends in one of these, in any case, is then a string file. Only its strings count, with
their escapes decoded. Any other text is still plain. All are UTF-8, and may open with a byte-order mark.

| Name | Its strings |
|-|-|
| `.json` | Every string value, at any depth. |
| `.xml` | Android's: each `string` or `<item type="string">` in `resources`, and each `item` of a `string-array`, `array` or `plurals`, without inner tags. |
| `.properties` | The values. |

missing.tsv gives the line where a string starts. So does the warning about an escape, which is only
for one that's left after decoding, such as `&#7865;` in JSON. NOTES.md has each format's rules.

**Resources.** An Android string is skipped if the whole of it, apart from white space at its ends, names
a resource. That's `@null`, `@empty`, or `@` and then only ASCII letters, digits and `_.:*+/`, with at
least one `/`, as in `@string/hello`. Any other string counts whole, with its `@`.

**Numbers and names.** A string that holds `%` or `{` also uses the ten digits, the comma, the period
and `-`. `%d` and `{name}` themselves stay text, since only the app knows what it fills in. Put the
letters for names, and for anything else that it fills in, in a plain text.

**Damage.** The run exits with 2, gives the FILE:LINE of the fault, and creates or changes nothing, for
invalid JSON, for XML that's ill-formed or has a DOCTYPE or another root, and for a lone surrogate or a
`\u` without four hexadecimal digits in a string.

## Fine print
NOTES.md has the rest of the rules, such as how letters and marks are chosen and placed.

### Escapes
A plain text's escapes aren't decoded, so it has to hold the letters themselves. A file that holds an escape
gets one warning on standard error, with the line of its first. An escape is `\u` and four hexadecimal
digits, as in `\u1eb9`, a number written as in `&#7865;` or `&#x1eb9;`, or a name as in `&eacute;`. A name
is an ASCII letter and any more ASCII letters or digits, but `&amp;`, `&lt;`, `&gt;`, `&quot;` and `&apos;`
don't count. No other form is noticed.

### Blank glyphs
A *placeholder* is a glyph with no ink for a letter, mark, number, punctuation or symbol, apart from
U+2800 and Unicode's default-ignorable code points. The font is treated as if it lacked that glyph, so
the character is built or listed as missing. Other blank glyphs, such as spaces, are kept.

### Character sets
The font's codes have to be Unicode's. Its CHARSET_REGISTRY and CHARSET_ENCODING name its set. If the
registry is absent or empty, and the font's name starts with a dash and has fourteen or more, the name's
last two fields do. These are accepted, ignoring case, and a registry's dashes and leading `ISO`:

| Registry | Encoding |
|-|-|
| `10646`, `UNICODE`, `ASCII`, `US-ASCII` or an empty one | Any |
| `8859` | `1` |
| `646.1991` | `IRV` |

For any other, the run exits with 2, unless you pass `--assume-unicode`.

**Any other name names no set.** So a Latin-2 font that's called `lat2-12`, and has no CHARSET_REGISTRY,
is taken as Unicode with no warning, and its č is shown for your è. Look such a font's preview over.

### The dot of an i or a j
An i or a j loses its dot under a mark. The dot is its ink above the highest blank row within it, and
is cut unless it has more rows than the rest of the letter spans. Pixels can't settle more than that, so
there are two limits, and neither gets a warning. A slanted i with no blank row keeps its dot, and a striped
i that's drawn as a capital loses its top bar. Look them over in the preview.

### Links
None of the four outputs may be a symbolic link, wherever it leads. If one is, the run exits with 3, names
it, and creates or changes nothing. It exits with 2 instead if the link leads to one of your inputs without
leaving the folder, as it does whenever an output is an input. `--out` itself may be a link.

## What's proved, and what's tested
What's proved holds for every input, and `stet prove` checks it. What's only tested has been tried on many
inputs, by `stet test --scripts`.

The proofs are about the bytes of the font that's read and of the font.bdf that's saved. src/bdf.stet
says what they take a BDF file to mean. Three things that they rely on are only tested:
- **What gets built.** A run that refused a sound font, or listed a letter as missing when it could be
  built or tightened, would break no proof.
- **What your text is.** For a string file, it's the strings that were found. Finding and decoding them
  isn't proved.
- **What a code means.** The font's codes are taken to be Unicode's, and noticing another character set
  isn't proved. Nor is which code points are marks, which ones need ink, which side a mark goes on, or
  which characters can stand in for its shape.

These are proved of every run that finishes writing:
- **Kept characters.** If the source has a character as your text spells it, the new font has it under
  the same code. A code that's in both fonts has the same pixels, in the same places, and the same
  DWIDTH. The source's placeholders are the only exception.
- **No placeholder** is in the new font.
- **Built characters.** Each has exactly the pixels of a letter from the source and of all the marks
  that it lacked. Each added mark is on its side, in order, and within the character's width, and shares
  no pixel with the letter or another mark. Only an i or a j can lose anything. It loses the ink above
  its highest blank row just when it gets its first mark above, and the rest spans at least as many rows.
- **Declarations.** CHARS and STARTPROPERTIES are the true counts, and no code is there twice. Each BBX
  and the FONTBOUNDINGBOX is the smallest box that holds its ink. FONT_ASCENT and FONT_DESCENT hold
  every pixel.
- **The line.** FONT_ASCENT and FONT_DESCENT are `--ascent` and `--descent`, if those are given. The marks
  that are added on one side of a letter all have the same gap. It's `--gap` if that fits, and otherwise
  the widest that does. A cedilla or an ogonek has no gap, and an accent that the source drew on the
  letter keeps its own.
- **Nothing is left out.** Each character of each text has a glyph in the new font or a line in
  missing.tsv. So do the digits, comma, period and `-`, if a string holds `%` or `{`.
- **Plain texts.** Without `--strings`, every text is taken whole, whatever its name, apart from a
  byte-order mark that opens it.
- **The right letter.** Each row of the table leads to the source's glyph for that character, or to
  one that's built from a letter and marks that spell it, going by Unicode's NFD. (Under a mark, ı
  and ȷ count as i and j.) The exception is a missing character, which always has a row that leads to
  U+FFFD. A built glyph's private code is never one that your text uses.
- **Drawing.** The longest match gives each character of your text one glyph of the new font, whatever
  else is missing. It's U+FFFD if the character is listed as missing, and otherwise its own
  (src/drawing.stet).

These are proved even of a run that fails:
- **Your inputs are safe.** A file is only replaced or removed after the system has said that it's
  neither your font nor one of your texts. That doesn't cover another program that moves files during
  the run.
- **A bad text changes nothing.** No folder is made, and no file is saved or removed, if a string file is
  refused or if none of the texts has a character.
- **A link changes nothing.** No folder is made, and no file is saved or removed, until the system has said
  that none of the four outputs is a symbolic link. That doesn't cover one that's made during the run.

Two rules are checked on every run. A built glyph never takes U+FFFD, or the code of another glyph in
either font unless that's a placeholder. And a line that's copied from the source can't be taken for a
count, a box or a glyph.

Besides the three things above, these are only tested:
- A damaged font is refused.
- `--ascent` or `--descent` is only refused as too small if a kept glyph or the hollow box sticks out.
- A run changes nothing when it refuses a font, `--ascent` or `--descent`.
- A letter that the font has under another spelling is kept, and nothing unneeded is.
- Building starts from the best letter, and a mark is centered.
- A letter that fits the line starts from the same glyph as without `--ascent` and `--descent`, and
  tightened marks stay in their columns.
- A side of the line that isn't given is as tall as the source's, and only grows to hold the ink.
- A line of a table is written as shown, with U+1ECD for a code. The proofs stop at which lines there are.
- The right names make a string file, a damaged one is refused, and strings and faults get the right lines.
- Keys, comments, inner tags and how a character is escaped make no difference to the new font.
- Two runs' files never mix, even after a crash.

So are the hollow box's picture, the summary's numbers, the warning about escapes, reading a text as UTF-8,
SWIDTH, the rest of the header, the order of the font's lines, the preview and the exit codes.

test/rules.py checks the written files with a reader of its own, and draws each text by the longest
match. It tries 440 random fonts, every stand-in for a mark, a blank glyph for each character, every
pattern of blank rows in an i of up to nine, and a font of 62,000 glyphs. For that font and 200 of the random
ones, it compares a run that has `--ascent` or `--descent` with one that has neither.

test/links.py makes each output a link of each kind, and checks the exit code and that nothing changes.

test/strings.py writes random strings in each format, with random keys, comments, tags and escapes, and
expects the files that they give as plain text. It then edits 900 such files at random, and checks the
strings or the fault's line against Python's JSON and XML readers, and a .properties reader of its own.
It also tries near misses of a resource's name, and each of HTML's named escapes.

test/readme.py runs this page's examples, and checks what they print and the row and picture above.
