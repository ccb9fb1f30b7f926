# Reviews

## 2027-01-09, at b897d45
Three small bugs, each an answer that NOTES.md rules out. No run panicked, overwrote an input, clipped a
glyph to the line or took more than a few seconds.

### What was tried
- DejaVu drawn as 35 BDF fonts, upright and italic, at 8 to 16 pixels. In 700 pairs of runs on random
  parts of them, with and without a fixed line, some 3,000 tightened letters matched a separate model
  of the ticket's rule, and 13,000 that fit didn't change. FreeType loaded the four new fonts it was given.
- 4,600 fonts that were cut short or had odd words and numbers, and odd values for `--ascent`.
- JSON, XML and .properties with split escapes, markup that resembles a string, one document inside
  another, and Android's string items.
- Texts of up to 13 MB, a million levels of nesting, every code point, 40,000 marks on one letter, and
  3,000 files.
- Pipes, hard and symbolic links, a text given twice, a run's output as its input, and two runs into one
  folder while one is killed.

### Bugs, worst first
1. **A dot that doesn't touch its stem can stay under an accent.** In examples/tiny.bdf, give i
   (ENCODING 105) either of these shapes, and run it on the text `ì`.
   - A dot-matrix i with a tall dot: `BBX 1 8 1 0`, with the rows `80 80 00 80 00 80 00 80`.
   - A slanted i, with a blank column but no blank row before its dot: `BBX 4 6 0 0`, with the rows
     `10 40 40 40 80 80`.

   The dot should go: NOTES.md says that it's "cut off, unless it touches the stem". The program keeps
   it, puts the grave over it, gives `U+0069 + U+0300` as `made_from`, and exits with 0. Both shapes were
   drawn for this review, and none of the 35 fonts has the fault.
2. **A Hangul syllable that's spelled in parts isn't kept.** In tiny.bdf, change `ENCODING 122` to
   `ENCODING 44032` (가), and run it on U+1100 U+1161, which is that syllable's NFD. It should be kept,
   with a row, since "a letter that the font has under any equivalent spelling is kept". The program
   lists both parts as missing, and exits with 1.
3. **Some Arabic vowel marks are built.** In tiny.bdf, change `ENCODING 122` to `ENCODING 1576` and
   `ENCODING 803` to `ENCODING 1628`, and run it on U+0628 U+065C. NOTES.md says that Arabic's vowel marks
   aren't built, so it should be missing, as it is with U+064E. The program builds it, and exits with 0.
   U+0657 is built too. The glyph looks right, so it may be the note that should change.

### For the owner to decide
Each of these is as README.md or NOTES.md allows, and each was seen.

Wrong or absent letters, with exit code 0 and no warning:
- **A font in another character set that doesn't clearly say so.** A Latin-2 font named `lat2-12` is taken
  as Unicode, so `è ò ì` is drawn as `č ň ě`. One whose name ends in `-ISO8859-2` is also accepted, if it
  has no CHARSET_REGISTRY and a dash in its family's name, or an empty CHARSET_REGISTRY.
- **An Android sentence that starts with `@`.** `<string name="a">@<xliff:g id="u">%s</xliff:g>
  fẹ́ràn</string>` is skipped as if it named a resource, so the font lacks its letters.
- **Named escapes.** `<![CDATA[caf&eacute;]]>` gives a font with no é.
- **An i whose top piece isn't a dot.** If a striped font draws i as a capital (`BBX 3 7 0 0`, with the
  rows `E0 00 40 00 40 00 E0`), its ì loses the top bar.

Others:
- **A tightened dot can join its letter.** In 12-pixel DejaVu Sans with `--descent 2`, Ị is just a longer
  I. It's marked as tightened, and the run exits with 0.
- **One tall glyph stops the run,** which is NOTES.md's second open question. With that font's Latin-1 and
  `--ascent 11`, Ẹ́ is built on E and fits, but a text with É exits with 2, though É could be built the
  same way. A DEFAULT_CHAR that the text never uses stops it too.
- **Invisible characters become boxes.** If the font lacks U+200D, U+200E or U+FE0F, each is listed as
  missing, and the table has the app draw U+FFFD for it.
- **A linked input inside `--out` is refused.** If f.bdf links to a font elsewhere, `f.bdf app.txt --out .`
  exits with 2, and tells the user to edit package.stet.
- **A full disk under standard output** gives exit code 101, which README.md doesn't list.
