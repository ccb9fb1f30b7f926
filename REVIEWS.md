# Reviews

## 2027-01-09, at b897d45
Three small bugs, each an answer that NOTES.md rules out. No run panicked, overwrote an input, clipped a
glyph to the line or took more than a few seconds.

### What was tried
- DejaVu drawn as 35 BDF fonts, upright and italic, at 8 to 16 pixels. In 700 pairs of runs on random
  parts of them, with and without a fixed line, some 3,000 tightened letters matched a separate model
  of the ticket's rule, and 13,000 that fit didn't change. FreeType loaded the four new fonts it was given.
- 4,600 fonts that were cut short or had odd words and numbers, and odd values for `--ascent`.
- JSON, XML and .properties with split escapes, markup that resembles a string, one document inside
  another, and Android's string items.
- Texts of up to 13 MB, a million levels of nesting, every code point, 40,000 marks on one letter, and
  3,000 files.
- Pipes, hard and symbolic links, a text given twice, a run's output as its input, and two runs into one
  folder while one is killed.

### Bugs, worst first
1. **A dot that doesn't touch its stem can stay under an accent.** In examples/tiny.bdf, give i
   (ENCODING 105) either of these shapes, and run it on the text `ì`.
   - A dot-matrix i with a tall dot: `BBX 1 8 1 0`, with the rows `80 80 00 80 00 80 00 80`.
   - A slanted i, with a blank column but no blank row before its dot: `BBX 4 6 0 0`, with the rows
     `10 40 40 40 80 80`.

   The dot should go: NOTES.md says that it's "cut off, unless it touches the stem". The program keeps
   it, puts the grave over it, gives `U+0069 + U+0300` as `made_from`, and exits with 0. Both shapes were
   drawn for this review, and none of the 35 fonts has the fault.
2. **A Hangul syllable that's spelled in parts isn't kept.** In tiny.bdf, change `ENCODING 122` to
   `ENCODING 44032` (가), and run it on U+1100 U+1161, which is that syllable's NFD. It should be kept,
   with a row, since "a letter that the font has under any equivalent spelling is kept". The program
   lists both parts as missing, and exits with 1.
3. **Some Arabic vowel marks are built.** In tiny.bdf, change `ENCODING 122` to `ENCODING 1576` and
   `ENCODING 803` to `ENCODING 1628`, and run it on U+0628 U+065C. NOTES.md says that Arabic's vowel marks
   aren't built, so it should be missing, as it is with U+064E. The program builds it, and exits with 0.
   U+0657 is built too. The glyph looks right, so it may be the note that should change.

### For the owner to decide
Each of these is as README.md or NOTES.md allows, and each was seen.

Wrong or absent letters, with exit code 0 and no warning:
- **A font in another character set that doesn't clearly say so.** A Latin-2 font named `lat2-12` is taken
  as Unicode, so `è ò ì` is drawn as `č ň ě`. One whose name ends in `-ISO8859-2` is also accepted, if it
  has no CHARSET_REGISTRY and a dash in its family's name, or an empty CHARSET_REGISTRY.
- **An Android sentence that starts with `@`.** `<string name="a">@<xliff:g id="u">%s</xliff:g>
  fẹ́ràn</string>` is skipped as if it named a resource, so the font lacks its letters.
- **Named escapes.** `<![CDATA[caf&eacute;]]>` gives a font with no é.
- **An i whose top piece isn't a dot.** If a striped font draws i as a capital (`BBX 3 7 0 0`, with the
  rows `E0 00 40 00 40 00 E0`), its ì loses the top bar.

Others:
- **A tightened dot can join its letter.** In 12-pixel DejaVu Sans with `--descent 2`, Ị is just a longer
  I. It's marked as tightened, and the run exits with 0.
- **One tall glyph stops the run,** which is NOTES.md's second open question. With that font's Latin-1 and
  `--ascent 11`, Ẹ́ is built on E and fits, but a text with É exits with 2, though É could be built the
  same way. A DEFAULT_CHAR that the text never uses stops it too.
- **Invisible characters become boxes.** If the font lacks U+200D, U+200E or U+FE0F, each is listed as
  missing, and the table has the app draw U+FFFD for it.
- **A linked input inside `--out` is refused.** If f.bdf links to a font elsewhere, `f.bdf app.txt --out .`
  exits with 2, and tells the user to edit package.stet.
- **A full disk under standard output** gives exit code 101, which README.md doesn't list.

## 2027-01-09, a second look, at 5f1ae56
Three more small bugs, each an answer that NOTES.md rules out. The first two are loud, and the third
changes no pixel. No run panicked, overwrote an input or took more than a few seconds. The code hasn't
changed since the review above, so its bugs are still open.

### What was tried
- Thirty ways to name the files and `--out`, such as `new/..`, a link and then `..`, /dev/stdin and names
  that aren't UTF-8. Links and folders in the outputs' places, a limit on file size, and signals while
  writing.
- The preview's text against a separate renderer, in 400 runs on parts of 20 DejaVu bitmap fonts, at five
  widths. FreeType read each of those new fonts back, pixel for pixel.
- Each of DejaVu Sans's 166 marks below U+2400 on an o, and Polish, Latvian, Greek, Lao and Thai letters.
- Some 30 dialects of BDF, beside what FreeType makes of each, and other names for ASCII and Latin-1.
- CRs, byte-order marks, odd spaces and huge references at the edges of lines and strings, in each format.
- 30,000 glyphs of 64 pixels, every Hangul syllable, 104,000 different stacks, and 5,000 warnings.

### Bugs, worst first
1. **Thai and Lao letters with a vowel or tone mark aren't built, and the reason given is false.** In
   examples/tiny.bdf, change `ENCODING 122` to `ENCODING 3585` and `ENCODING 772` to `ENCODING 3636`, and
   run it on กิ (U+0E01 U+0E34). It should be built: the font has both parts, the mark goes above, and
   NOTES.md leaves out only marks that go "through, around or beside a letter" and the vowels of Arabic
   and Hebrew. The program exits with 1, keeps neither part, and says "the mark U+0E34 doesn't stack
   above or below". All 15 of DejaVu's Lao marks get the same, and so does Greek's U+0345, under ᾳ.
2. **Some ASCII and Latin-1 fonts are refused as being in another character set.** In tiny.bdf, change
   `CHARSET_REGISTRY "ISO10646"` to `"ISO-8859"`, or to `"ASCII"` with `CHARSET_ENCODING "0"`, and run it
   on `a`. It should keep the a, since NOTES.md says that fonts "with Unicode, Latin-1 or ASCII codes" are
   read. The program exits with 2, and says "the font's character set is ISO-8859-1", or `ASCII-0`.
   `US-ASCII` and `ISO-10646` are refused too. The message does point to `--assume-unicode`.
3. **A font with double-width glyphs is renamed as proportional, though nothing was built.** In tiny.bdf,
   set SPACING and the FONT name's `-P-` to C, and each DWIDTH that isn't 0 to 6. Then give z
   `ENCODING 19968` and `DWIDTH 12 0`, and run it on `a一`. SPACING should stay "C": NOTES.md says that the
   properties are kept, and that it's a widened character or the hollow box that makes a font
   proportional. The program prints `2 kept, 0 built, 0 missing`, and writes "P" in both places. The
   widths do differ, so it may be the note that should change.

### For the owner to decide
Each of these was seen, and README.md and NOTES.md either allow it or don't say.
- **An ogonek can float.** It's centered like any mark, so in 12-pixel DejaVu Sans a built Ą has it between
  the A's feet, touching neither. A built ď or ľ has a full caron on top, and ģ a cedilla under its tail,
  which isn't how those letters are printed. Each run exits with 0.
- **A link that stays inside `--out` isn't written through.** If font.bdf links to app.bdf beside it, the
  link is replaced and the run exits with 0, so app.bdf is the old font beside the new table. If
  combinations.tsv is such a link, the run removes the good font.bdf, and then exits with 3.
- **font.bdf loses its permissions on each run,** from 640 to 644, while the other three files keep theirs.
- **Some fonts that FreeType loads are refused,** with exit code 2 and the line: `SWIDTH 320.5 0`,
  `SIZE 7.5 75 75`, a row with an odd number of digits, or a COMMENT that STARTPROPERTIES counts.
- **A letter can be tightened when another start would fit.** If the font has é and ẹ, and its U+0323 is
  taller than ẹ's own dot, ẹ́ is built on é with its dot touching, though ẹ and an acute needs no tightening.
