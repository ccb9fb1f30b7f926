# bdf-subset

Cuts a BDF font down to the characters that an app's text uses. Accented letters that the font
lacks, such as Yoruba's ẹ́ and Igbo's ṅ, are built by stacking marks on its letters.

    stet release -o out/bdf-subset
    out/bdf-subset examples/tiny.bdf examples/app.txt --out tmp/subset

That prints `22 kept, 15 built, 0 missing`. Name as many UTF-8 text files as you like.

| Option | Meaning |
|-|-|
| `-o`, `--out DIR` | The folder to write to. Required. |
| `--gap N` | Blank rows between a letter and its mark, and between marks. 1 by default. |
| `--width N` | Pixels in a row of the preview. 128 by default. |
| `--assume-unicode` | Read the font's codes as Unicode, though it names another character set. |

It exits with 0 if the new font can show all of the text, 1 if something is missing (the files are
still written), 2 for bad input or options, and 3 if it couldn't write.

## What it writes
- `font.bdf` is the smaller font.
- `combinations.tsv` says which glyph shows each combination, and what it was made from.
- `missing.tsv` lists each character that couldn't be built, where it's first used, and why.
- `preview.txt` draws each built letter, and then the whole text. A missing character is a hollow box.

A row of the table, and that letter's preview:

    character  code_points    glyph   made_from
    ọ̀          U+1ECD U+0300  U+E001  U+006F + U+0323 + U+0300

    .#...
    ..#..
    .....
    .###.
    #...#
    #...#
    #...#
    .###. _
    .....
    ..#..

**To draw text,** an app takes the longest `code_points` that matches at its position, and draws that
row's `glyph`. If none matches, it draws the code point itself. Every spelling in the text that needs
a row has one, so the app needn't normalize. A combination that Unicode has no code for gets a
private one, which can change when the text does, so always ship the font with its own table.

NOTES.md says how letters and marks are chosen and placed.

## What's proved, and what's tested
Proved, of the font in memory:
- Cropping a glyph keeps exactly its pixels, in their places, and its box is the smallest that holds
  them. The font's box, and the ascent and descent that are worked out for it, hold every pixel.
- A character that the source has, as it's spelled, is kept under its own code with the source's glyph.
- When marks are stacked, the result has exactly the pixels of the letter and the marks. No mark
  shares a pixel with the letter or another mark, or leaves the character's width.
- Each character that was found in the text has a glyph in the new font or is recorded as missing.

Checked on every run: a built glyph never takes the code of another glyph, in either font.

Only tested: reading and writing BDF's text, including its counts; that the font's box is no larger
than it has to be; finding the characters; choosing the right letter, marks and sides; taking the dot
off an i; that whatever can be built is; the tables and the preview; and that inputs are never
overwritten and two runs' files never mix, even after a crash. test/rules.py checks the written files
with a reader of its own, on 200 random fonts and on one of 62,000 glyphs.
