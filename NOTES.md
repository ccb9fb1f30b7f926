# Notes

## Open questions about the spec
- **Does "bounding boxes are exact" cover kept characters?** Taken as yes. Blank rows and columns
  are cropped from every BBX, and each pixel stays where it was, measured from the origin.
- **How does an app ask for a letter that Unicode has no single code for,** such as ẹ́? It gets a
  private-use code, and the table of combinations says which.
- **Is taking the dot off an i "clipping"?** Taken as no, since í is written without one.

## Rules that must always hold
1. A character that I keep looks exactly as it did, pixel for pixel, and is as wide as it was.
2. An added mark never overlaps its letter or another mark.
3. Nothing is clipped: a built character has every pixel of its letter and of its marks.
4. The counts and bounding boxes that the new font declares are exact.
5. Every character in my text is either in the new font or listed as missing.
6. The table never gives me the wrong letter, however my text spells it.
7. My font and my text are never overwritten.
