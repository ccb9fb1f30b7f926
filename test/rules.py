#!/usr/bin/env python3
"""Runs the built program on generated fonts, and checks NOTES.md's rules on the files it writes.

This has its own BDF reader and uses Python's Unicode data, so it shares no mistake with the program.
"""
import csv
import os
import random
import re
import subprocess
import unicodedata
from pathlib import Path

ABOVE, BELOW, ATTACHED = 230, 220, 202  # Unicode's combining classes

# For each mark, the characters that have its shape. They're named, so that a reader can check them.
SHAPE_NAMES = {
    "GRAVE ACCENT": "GRAVE ACCENT, MODIFIER LETTER GRAVE ACCENT",
    "ACUTE ACCENT": "ACUTE ACCENT, MODIFIER LETTER ACUTE ACCENT",
    "CIRCUMFLEX ACCENT": "CIRCUMFLEX ACCENT, MODIFIER LETTER CIRCUMFLEX ACCENT",
    "TILDE": "TILDE, SMALL TILDE",
    "MACRON": "MACRON, MODIFIER LETTER MACRON, HYPHEN-MINUS",
    "BREVE": "BREVE",
    "DOT ABOVE": "DOT ABOVE, COMBINING DOT BELOW, MIDDLE DOT, FULL STOP",
    "DIAERESIS": "DIAERESIS",
    "RING ABOVE": "RING ABOVE, DEGREE SIGN",
    "DOUBLE ACUTE ACCENT": "DOUBLE ACUTE ACCENT",
    "CARON": "CARON",
    "VERTICAL LINE ABOVE": "MODIFIER LETTER VERTICAL LINE, MODIFIER LETTER LOW VERTICAL LINE, "
    "COMBINING VERTICAL LINE BELOW",
    "DOT BELOW": "DOT ABOVE, COMBINING DOT ABOVE, MIDDLE DOT, FULL STOP",
    "CEDILLA": "CEDILLA",
    "OGONEK": "OGONEK",
    "VERTICAL LINE BELOW": "MODIFIER LETTER VERTICAL LINE, MODIFIER LETTER LOW VERTICAL LINE, "
    "COMBINING VERTICAL LINE ABOVE",
    "MACRON BELOW": "MACRON, MODIFIER LETTER MACRON, MODIFIER LETTER LOW MACRON, COMBINING MACRON, "
    "HYPHEN-MINUS",
}
STAND_INS = {
    unicodedata.lookup(f"COMBINING {mark}"): "".join(map(unicodedata.lookup, shapes.split(", ")))
    for mark, shapes in SHAPE_NAMES.items()
}
DOTTED = {"ı": "i\u0456", "ȷ": "j\u0458"}  # Each is Latin or Cyrillic.
REPLACEMENT = "\ufffd"
HOLLOW_BOX = {(x, y) for x in range(4) for y in range(6) if x in (0, 3) or y in (0, 5)}

# The blank Braille pattern, and the letters and marks that Unicode lists as default-ignorable.
INVISIBLE = {0x2800, 0x34F, 0x115F, 0x1160, 0x17B4, 0x17B5, 0x180B, 0x180C, 0x180D, 0x180F, 0x3164}
INVISIBLE |= {0xFFA0, *range(0xFE00, 0xFE10), *range(0xE0100, 0xE01F0)}


def nfd(text):
    return unicodedata.normalize("NFD", text)


def make_header(rng, size, default_char):
    """Each of the lines that say how tall a row of text is may be left out."""
    lines = ["STARTFONT 2.1", "FONT Random", "SIZE 8 75 75"]
    if rng.random() < 0.8:
        lines.append(f"FONTBOUNDINGBOX {size} {rng.randint(0, 8 * size)} 0 {rng.randint(-4 * size, 2)}")
    names = [name for name in ("FONT_ASCENT", "FONT_DESCENT") if rng.random() < 0.5]
    properties = [f"{name} {rng.randint(0, 4 * size)}" for name in names]
    if default_char:
        properties.append(f"DEFAULT_CHAR {ord(default_char)}")
    if properties:
        lines += [f"STARTPROPERTIES {len(properties)}", *properties, "ENDPROPERTIES"]
    return lines


def make_font(rng, characters, size, offset=4, blank=(), default_char=None):
    """Returns a font of random glyphs, in boxes that have blank edges and stray padding bits."""
    lines = make_header(rng, size, default_char) + [f"CHARS {len(characters)}"]
    for character in characters:
        width, height = rng.randint(1, size), rng.randint(1, size)
        left, bottom = rng.randint(-offset, offset), rng.randint(-offset, offset)
        row_bytes = (width + 7) // 8
        rows = [rng.choice([0, 1, 1]) * rng.getrandbits(8 * row_bytes) for _ in range(height)]
        rows[rng.randrange(height)] |= 1 << (8 * row_bytes - 1 - rng.randrange(width))
        if character in blank:
            rows = [row % (1 << (8 * row_bytes - width)) for row in rows]
        lines += ["STARTCHAR c", f"ENCODING {ord(character)}", f"DWIDTH {rng.randint(1, size)} 0"]
        lines += [f"BBX {width} {height} {left} {bottom}", "BITMAP"]
        lines += [f"{row:0{2 * row_bytes}x}" for row in rows] + ["ENDCHAR"]
    return "\n".join(lines + ["ENDFONT\n"])


def bounds(ink):
    if not ink:
        return [0, 0, 0, 0]
    xs, ys = zip(*ink)
    return [max(xs) - min(xs) + 1, max(ys) - min(ys) + 1, min(xs), min(ys)]


def numbers(text, keyword):
    return [int(word) for word in text.split(f"\n{keyword} ", 1)[1].split("\n", 1)[0].split()]


def glyph_blocks(font):
    return {chr(numbers(block, "ENCODING")[0]): block for block in font.split("\nSTARTCHAR")[1:]}


def ink_of(block):
    width, height, left, bottom = numbers(block, "BBX")
    rows = block.split("BITMAP")[1].split("ENDCHAR")[0].split()
    assert len(rows) == height and all(len(row) == (width + 7) // 8 * 2 for row in rows)
    return {
        (left + column, bottom + up)
        for up, row in enumerate(reversed(rows))
        for column, bit in enumerate(f"{int(row, 16):0{4 * len(row)}b}"[:width])
        if bit == "1"
    }


def is_placeholder(code, block):
    return unicodedata.category(code)[0] in "LMNPS" and ord(code) not in INVISIBLE and not ink_of(block)


def default_char(font):
    return {chr(numbers(font, "DEFAULT_CHAR")[0])} if "\nDEFAULT_CHAR " in font else set()


def check_declarations(font):
    blocks = glyph_blocks(font)
    assert numbers(font, "CHARS") == [len(blocks)] == [font.count("\nENDCHAR")]
    properties = font.split("STARTPROPERTIES")[1].split("ENDPROPERTIES")[0].splitlines()[1:]
    assert numbers(font, "STARTPROPERTIES") == [len(properties)]
    all_ink = set()
    for block in blocks.values():
        ink = ink_of(block)
        assert numbers(block, "BBX") == bounds(ink)
        all_ink |= ink
    assert numbers(font, "FONTBOUNDINGBOX") == bounds(all_ink)
    [ascent], [descent] = numbers(font, "FONT_ASCENT"), numbers(font, "FONT_DESCENT")
    assert all(-descent <= y < ascent for _, y in all_ink)


def box_of(font):
    if "\nFONTBOUNDINGBOX " in font:
        return numbers(font, "FONTBOUNDINGBOX")
    return bounds(set().union(*map(ink_of, glyph_blocks(font).values())))


def line_of(font):
    """The ascent and descent that a renderer gives the font. Its box stands in for a property."""
    _, height, _, bottom = box_of(font)
    return [
        numbers(font, name)[0] if f"\n{name} " in font else max(from_box, 0)
        for name, from_box in [("FONT_ASCENT", bottom + height), ("FONT_DESCENT", -bottom)]
    ]


def rows_needed(ink):
    _, height, _, bottom = bounds(ink)
    return {"ascent": bottom + height, "descent": -bottom}


def fits(ink, fixed):
    """`fixed` has the rows of each side whose option is given."""
    return all(rows_needed(ink)[side] <= rows for side, rows in fixed.items())


def check_line(font, source_font, fixed):
    """A side that isn't fixed is the source's, grown by just as much as the new font's ink needs."""
    _, height, _, bottom = box_of(font)
    ascent, descent = line_of(source_font)
    grown = {"ascent": max(ascent, bottom + height), "descent": max(descent, -bottom)}
    assert line_of(font) == list((grown | fixed).values())


def tighten(letter_ink, added, gap, fixed):
    """Takes a row from each gap on a side until it fits. A gap of -1 means that it never does."""
    needed, gaps = rows_needed(letter_ink), {"ascent": gap, "descent": gap}
    for side, rows in fixed.items():
        marks = [(place, ink) for place, ink in added if (place == ABOVE) == (side == "ascent")]
        while gaps[side] >= 0:
            stacked = sum(bounds(ink)[1] + (place != ATTACHED) * gaps[side] for place, ink in marks)
            if needed[side] + stacked <= rows:
                break
            gaps[side] -= 1
    return gaps["ascent"], gaps["descent"]


def remove_part(ink, part, bottom):
    """Takes the rows from `bottom` up out of the ink, which have to hold the part and no more."""
    _, height, left, old_bottom = bounds(part)
    band = {(x, y) for x, y in ink if bottom <= y < bottom + height}
    shift = bounds(band)[2] - left
    assert band == {(x + shift, y + bottom - old_bottom) for x, y in part}
    ink -= band
    return band


def has_dot_to_cut(ink):
    """Whether the ink above the highest blank row has no more rows than the rest spans."""
    rows = {y for _, y in ink}
    picture = "".join("#" if y in rows else " " for y in range(max(rows), min(rows) - 1, -1))
    dot, _, rest = picture.partition(" ")
    return len(dot) <= len(rest.strip())


def without_dot(ink):
    rows = {y for _, y in ink}
    cut = max(y for y in range(min(rows), max(rows)) if y not in rows)
    return {(x, y) for x, y in ink if y < cut}


def hanging(parts):
    return [part for part in parts if unicodedata.combining(part) in (ATTACHED, BELOW)]


def check_built(character, block, made_from, source, gap, fixed):
    """Returns whether it's tightened."""
    letter_part, *shape_parts = made_from.split(" + ")
    letter = from_labels(letter_part.split()[0])
    marks = list(nfd(character))
    stands_for = marks[0] if marks[0] in DOTTED.get(letter, "") else letter
    for part in nfd(stands_for):
        marks.remove(part)
    assert nfd(stands_for + "".join(marks)) == nfd(character)
    assert len(marks) == len(shape_parts)
    assert hanging(nfd(letter) + "".join(marks)) == hanging(nfd(character)), "the marks are in order"

    ink, letter_ink = ink_of(block), ink_of(source[letter])
    is_under_mark = ABOVE in map(unicodedata.combining, marks)
    assert stands_for == letter or is_under_mark
    is_plain_i_or_j = nfd(letter)[0] in "".join(DOTTED.values()) and ABOVE not in map(unicodedata.combining, nfd(letter))
    loses_dot = letter_part.endswith("without its dot")
    assert loses_dot == (is_plain_i_or_j and is_under_mark and has_dot_to_cut(letter_ink))
    if loses_dot:
        letter_ink = without_dot(letter_ink)

    shapes = [from_labels(part) for part in shape_parts]
    assert all(shape in mark + STAND_INS.get(mark, "") for mark, shape in zip(marks, shapes))
    added = [(unicodedata.combining(mark), ink_of(source[shape])) for mark, shape in zip(marks, shapes)]
    gap_above, gap_below = tighten(letter_ink, added, gap, fixed)
    assert gap_above >= 0 and gap_below >= 0

    _, height, _, bottom = bounds(letter_ink)
    top = bottom + height
    remove_part(ink, letter_ink, bottom)
    for side, part in added:
        height = bounds(part)[1]
        if side == ABOVE:
            band = remove_part(ink, part, top + gap_above)
            top += gap_above + height
        else:
            bottom -= height + {BELOW: gap_below, ATTACHED: 0}[side]
            band = remove_part(ink, part, bottom)
        assert all(0 <= x < numbers(block, "DWIDTH")[0] for x, _ in band)
    assert not ink
    return (gap_above, gap_below) != (gap, gap)


def from_labels(labels):
    return "".join(chr(int(label[2:], 16)) for label in labels.split())


def read_table(name):
    lines = Path("out", name).read_text("utf-8").split("\n")[1:-1]
    rows = [line.split("\t") for line in lines]
    assert list(csv.reader(lines, delimiter="\t")) == rows, "the usual quoting changes nothing"
    return {from_labels(row[1]): row[2:] for row in rows}


def draw(text, table):
    """Reads the table as README.md tells an app to. Returns each match and its glyph's code."""
    drawn, at, longest = [], 0, max(map(len, table), default=0)
    while at < len(text):
        starts = (text[at : at + size] for size in range(longest, 0, -1))
        match = next((start for start in starts if start in table), None)
        drawn.append((match, from_labels(table[match][0])) if match else (text[at], text[at]))
        at += len(drawn[-1][0])
    return drawn


def can_be_built(character, source, fixed):
    """Whether the font has the plain letter and a shape for each mark, and they fit in any shape."""
    letter, *marks = nfd(character)
    added = []
    for mark in marks:
        shapes = [ink_of(source[shape]) for shape in mark + STAND_INS.get(mark, "") if shape in source]
        if not shapes or unicodedata.combining(mark) not in (ABOVE, BELOW, ATTACHED):
            return False
        added.append((unicodedata.combining(mark), max(shapes, key=lambda ink: bounds(ink)[1])))
    return letter in source and tighten(ink_of(source[letter]), added, 0, fixed) == (0, 0)


def run_program(source_font, characters, gap, fixed):
    Path("source.bdf").write_text(source_font)
    Path("app.txt").write_text("".join(characters), "utf-8")
    command = [os.environ["PROGRAM"], "source.bdf", "app.txt", "-o", "out", "--gap", str(gap)]
    command += [f"--{side}={rows}" for side, rows in fixed.items()]
    return subprocess.run(command, capture_output=True)


def check(source_font, characters, gap=1, fixed={}):
    """Returns how each character that was built is made, and its glyph's lines."""
    run = run_program(source_font, characters, gap, fixed)
    assert run.returncode in (0, 1), run.stderr
    font = Path("out/font.bdf").read_text()
    table, missing = read_table("combinations.tsv"), read_table("missing.tsv")
    assert run.returncode == (1 if missing else 0)
    check_declarations(font)
    check_line(font, source_font, fixed)

    source, blocks = glyph_blocks(source_font), glyph_blocks(font)
    assert not any(is_placeholder(*glyph) for glyph in blocks.items())
    source = {code: block for code, block in source.items() if not is_placeholder(code, block)}
    assert default_char(font) == default_char(source_font) & source.keys()
    for code in blocks.keys() & source.keys():
        assert ink_of(blocks[code]) == ink_of(source[code])
        assert numbers(blocks[code], "DWIDTH") == numbers(source[code], "DWIDTH")

    shown_by, made, tightened = {}, {}, set()
    for character in set(characters):
        label, made_from = table.get(character, (None, "kept"))
        code = shown_by[character] = from_labels(label) if label else character
        if character in missing:
            assert (code, made_from) == (REPLACEMENT, "missing")
            assert character == REPLACEMENT or character not in blocks
            assert character not in source and not can_be_built(character, source, fixed)
        elif made_from == "kept":
            assert code in source and nfd(code) == nfd(character)
        else:
            assert code not in source
            made[character] = (made_from, blocks[code])
            if check_built(character, blocks[code], made_from, source, gap, fixed):
                tightened.add(code)
    assert table.keys() | missing.keys() <= shown_by.keys()
    assert blocks.keys() == set(shown_by.values()) | default_char(font)

    # The glyphs checked above are the ones that an app draws, whatever is missing.
    assert draw("".join(characters), table) == [(each, shown_by[each]) for each in characters]

    kept, built = blocks.keys() & source.keys(), blocks.keys() - source.keys() - {REPLACEMENT}
    summary = f"{len(kept)} kept, {len(built)} built, {len(missing)} missing"
    assert run.stdout.decode() == summary + (f", {len(tightened)} tightened\n" if fixed else "\n")
    captioned = re.findall(r"  (U\+\w+)  tightened\n", Path("out/preview.txt").read_text("utf-8"))
    assert sorted(map(from_labels, captioned)) == sorted(tightened)
    if missing and REPLACEMENT not in source:
        assert ink_of(blocks[REPLACEMENT]) == HOLLOW_BOX
        assert numbers(blocks[REPLACEMENT], "DWIDTH") == [5, 0]
    return made


def columns_of(block):
    """Each row that has ink, without its height."""
    ink = ink_of(block)
    return [{x for x, y in ink if y == row} for row in sorted({y for _, y in ink})]


def check_fixed_line(source_font, characters, gap, fixed):
    """Compares a run that has the options with one that doesn't."""
    loose = check(source_font, characters, gap)
    before = {path: path.read_bytes() for path in Path("out").iterdir()}
    blocks = glyph_blocks(Path("out/font.bdf").read_text())
    unbuilt = set(blocks.values()) - {block for _, block in loose.values()}
    if not all(fits(ink_of(block), fixed) for block in unbuilt):
        run = run_program(source_font, characters, gap, fixed)
        assert (run.returncode, run.stdout) == (2, b"") and b"would be clipped" in run.stderr
        assert before == {path: path.read_bytes() for path in Path("out").iterdir()}
        return

    tight = check(source_font, characters, gap, fixed)
    for character, (made_from, block) in loose.items():
        new_made_from, new_block = tight.get(character, (None, None))
        if fits(ink_of(block), fixed):
            assert new_made_from == made_from and ink_of(new_block) == ink_of(block)
        if new_made_from == made_from:
            assert columns_of(new_block) == columns_of(block)
            assert numbers(new_block, "DWIDTH") == numbers(block, "DWIDTH")


def check_small_fonts():
    letters, marks = "aeinosIO", "\u0300\u0301\u0304\u0307\u0323\u0327\u0329\u0338"
    for seed in range(200):
        print("seed", seed)
        rng = random.Random(seed)
        offered = letters + marks + "ıèéíóẹịọṣṅçÓ`\u00b4\u00af.\ue000" + REPLACEMENT
        present = [each for each in offered if rng.random() < 0.7]
        blank = [each for each in offered if each not in present and rng.random() < 0.5]
        default = rng.choice([None, REPLACEMENT, rng.choice(offered)])
        font = make_font(rng, present + blank, size=11, blank=blank, default_char=default)
        text = []
        for _ in range(40):
            spelling = rng.choice(letters + "\ue001" + REPLACEMENT)
            spelling += "".join(rng.choices(marks, k=rng.randint(0, 3)))
            text.append(rng.choice([spelling, unicodedata.normalize("NFC", spelling)]))
        check(font, text, gap=rng.randint(0, 2))


def check_tall_stacks():
    """Has larger glyphs, further from their origins, with more marks and wider gaps."""
    letters, marks = "cejz\u0456\u0458\u03b1", "".join(STAND_INS)
    for seed in range(40):
        print("tall seed", seed)
        rng = random.Random(seed)
        offered = sorted(set(letters + marks + "".join(STAND_INS.values()) + "ıȷêěĉčžĵǰ"))
        font = make_font(rng, [each for each in offered if rng.random() < 0.8], size=40, offset=300)
        text = [rng.choice(letters) + "".join(rng.choices(marks, k=size % 10)) for size in range(30)]
        text += [unicodedata.normalize("NFC", spelling) for spelling in text]
        text += [" ", rng.choice(marks), rng.choice(marks)]  # These marks have no letter.
        check(font, text, gap=rng.choice([0, 1, 7, 100]))


def check_fixed_lines():
    """The ₦ is always missing, so whether U+FFFD is needed doesn't depend on the line."""
    letters, marks = "aeino", "\u0300\u0301\u0304\u0323\u0327\u0329"
    for seed in range(200):
        print("line seed", seed)
        rng = random.Random(seed)
        offered = letters + marks + "ıèéíẹịọç." + REPLACEMENT
        font = make_font(rng, [each for each in offered if rng.random() < 0.8], size=4, offset=3)
        text = [rng.choice(letters) + "".join(rng.choices(marks, k=rng.randint(0, 4))) for _ in range(40)]
        sides = rng.choice([["ascent"], ["descent"], ["ascent", "descent"]])
        check_fixed_line(font, text + ["₦"], rng.randint(0, 5), {side: rng.randint(0, 16) for side in sides})


def check_every_dot():
    """Draws i, j and ị with each pattern of blank rows, up to nine rows tall."""
    for pattern in range(1, 512, 2):
        rows = ["80" if bit == "1" else "00" for bit in f"{pattern:b}"]
        print("dot", *rows)
        lines = ["STARTFONT 2.1", "FONT Dots", "SIZE 8 75 75", "CHARS 4"]
        for code, picture in [("i", rows), ("j", rows), ("ị", rows + ["00", "80"]), ("\u0300", ["80", "40"])]:
            lines += ["STARTCHAR c", f"ENCODING {ord(code)}", "DWIDTH 3 0"]
            lines += [f"BBX 2 {len(picture)} 0 {-2 * (code == 'ị')}", "BITMAP", *picture, "ENDCHAR"]
        assert len(check("\n".join(lines + ["ENDFONT\n"]), ["ì", "j\u0300", "ị\u0300"])) == 3


def check_every_stand_in():
    """Offers one shape at a time, so a mark is built just when that shape is its own."""
    marks = [chr(code) for code in range(0x300, 0x340)]
    others = map(chr, [*range(0x21, 0x7F), *range(0xA1, 0xC0), *range(0x2B9, 0x300)])
    for shape in marks + [other for other in others if not other.isalnum() or other > "\u02b8"]:
        print("shape", ascii(shape))
        check(make_font(random.Random(0), ["q", shape], size=5), ["q" + mark for mark in marks])


def check_every_mark():
    marks = [chr(code) for code in range(0x20000) if unicodedata.combining(chr(code))]
    marks = [mark for mark in marks if unicodedata.category(mark) == "Mn" and nfd(mark) == mark]
    check(make_font(random.Random(0), ["q"] + marks, size=5), ["q" + mark for mark in marks])


def check_every_blank():
    """Every character has a blank glyph. A space goes before each, so that a mark stands alone."""
    codes = [chr(code) for code in range(0xF0000) if chr(code) not in "\t\n"]
    codes = [code for code in codes if unicodedata.category(code) not in ("Cs", "Cn")]
    font = make_font(random.Random(0), codes, size=1, blank=set(codes))
    check(font, [each for code in codes for each in (" ", code)])


def check_large_font():
    """The font is the size of GNU Unifont, and the text is longer than a large app's."""
    rng = random.Random(0)
    letters, marks = "aeinosu", "\u0300\u0301\u0304\u0323"
    ideographs = [chr(code) for code in [*range(0x4E00, 0xA000), *range(0x20000, 0x2A000)]]
    used = [letter + "".join(rng.choices(marks, k=rng.randint(0, 4))) for letter in letters * 200]
    font = make_font(rng, [*letters, *marks, *ideographs], size=16)
    check_fixed_line(font, rng.choices(used + ideographs[:5000], k=200_000), 1, {"ascent": 24, "descent": 16})


check_small_fonts()
check_tall_stacks()
check_fixed_lines()
check_every_dot()
check_every_stand_in()
check_every_mark()
check_every_blank()
check_large_font()
