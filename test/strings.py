#!/usr/bin/env python3
"""Runs the built program with --strings, and checks that it writes what the strings do as plain text.

The strings are found by Python's own JSON and XML readers, and by patterns made from the rules in
NOTES.md, so this shares no code with the program.
"""
import html.entities
import json
import os
import random
import re
import subprocess
from pathlib import Path
from xml.parsers import expat

FONT = Path(__file__).parent / "../examples/tiny.bdf"
NUMBERS = "0123456789,.-"
ESCAPE = re.compile(r"\\u[0-9a-fA-F]{4}|&#[0-9]+;|&#x[0-9a-fA-F]+;|&(?!(amp|lt|gt|quot|apos);)[A-Za-z][A-Za-z0-9]*;")
REFERENCE = re.compile(r"@null|@empty|@[A-Za-z0-9_.:*+/]*/[A-Za-z0-9_.:*+/]*")


class Damage(Exception):
    """Holds the lines that the fault may be reported on."""


def unescape(written, lines, letters):
    """Returns each character, and whether it was escaped. `lines` has a line for each one written."""
    pair = r"\\u[dD][89abAB][0-9a-fA-F]{2}\\u[dD][c-fC-F][0-9a-fA-F]{2}"
    decoded = []
    for match in re.finditer(pair + r"|\\u[0-9a-fA-F]{4}|\\.?|.", written, re.S):
        token = match[0]
        if token == "\\u" or re.fullmatch(r"\\u[dD][89a-fA-F]..", token):
            raise Damage(lines[match.start()])
        if token[0] != "\\":
            decoded.append((token, False))
        elif len(token) > 1:
            decoded.append((json.loads(f'"{token}"') if token[1] in letters + "u" else token[1], True))
    return decoded


def json_strings(file):
    strings = []
    for match in re.finditer(r'("(?:[^"\\]|\\.)*")(\s*:)?', file, re.S):
        if not match[2]:
            strings.append((file.count("\n", 0, match.start()) + 1, match[1]))
    lone = []
    for line, written in strings:
        try:
            unescape(written, [line] * len(written), "")
        except Damage:
            lone.append(line)
    try:
        json.loads(file)
    except json.JSONDecodeError as error:
        raise Damage(error.lineno, *[line for line in lone[:1] if line < error.lineno])
    if lone:
        raise Damage(lone[0])
    return [(line, json.loads(written)) for line, written in strings]


def android_text(written, lines):
    kept, is_quoted = [], False
    for code, is_escaped in unescape(written, lines, "nt"):
        if code == '"' and not is_escaped:
            is_quoted = not is_quoted
        else:
            kept.append("\uffff" if code in " \t\r\n" and not (is_escaped or is_quoted) else code)
    return re.sub("\uffff+", " ", "".join(kept).strip("\uffff"))


def xml_strings(file):
    parser, strings, path, pieces, cdata_lines = expat.ParserCreate("utf-8"), [], [], [], []
    string_path = "resources/(string|(string-array|array|plurals)/item)"

    def refuse(*_):
        raise Damage(parser.CurrentLineNumber)

    def start(name, attributes):
        is_string_item = (path, name, attributes.get("type")) == (["resources"], "item", "string")
        path.append("string" if is_string_item else name)
        if path[0] != "resources":
            refuse()
        if re.fullmatch(string_path, "/".join(path)):
            pieces[:] = [(parser.CurrentLineNumber, "")]

    def end(_):
        if re.fullmatch(string_path, "/".join(path)):
            written = "".join(text for _, text in pieces)
            if not REFERENCE.fullmatch(written.strip(" \t\r\n")):
                lines = [line for line, text in pieces for _ in text]
                strings.append((pieces[0][0], android_text(written, lines)))
        path.pop()

    parser.StartElementHandler, parser.EndElementHandler = start, end
    parser.CharacterDataHandler = lambda text: pieces.append((parser.CurrentLineNumber, text))
    parser.StartCdataSectionHandler = lambda: cdata_lines.append(parser.CurrentLineNumber)
    parser.StartDoctypeDeclHandler = refuse
    try:
        parser.Parse(file.encode(), True)
    except expat.ExpatError as error:
        # expat and NOTES.md blame opposite ends of a CDATA or a tag that's cut short.
        if "unclosed CDATA" in str(error):
            raise Damage(cdata_lines[-1])
        before = file.encode()[: parser.ErrorByteIndex].decode()
        if "unclosed token" in str(error) and not file.startswith(("<!--", "<?"), len(before)):
            before = file
        # It also reads all of an end tag before it notices a wrong name, which is the earlier fault.
        end_tag = re.search(r"</([^\s<>]*)\s+\Z", before)
        if end_tag and [end_tag[1]] != path[-1:]:
            before = before[: end_tag.start()]
        raise Damage(before.count("\n") + 1)
    return strings


def properties_strings(file):
    strings, rest = [], list(enumerate(re.split("\r?\n", file), 1))
    while rest:
        if rest[0][1].lstrip(" \t").startswith(("#", "!")):
            del rest[0]
            continue
        entry, lines, goes_on = "", [], True
        while goes_on and rest:
            number, line = rest.pop(0)
            line, goes_on = re.fullmatch(r"[ \t]*((?:[^\\]|\\.)*)(\\?)", line).groups()
            entry, lines = entry + line, lines + [number] * len(line)
        start = re.match(r"(?:[^\\=: \t]|\\.)*[ \t]*[=:]?[ \t]*", entry).end()
        if entry:
            value = unescape(entry[start:], lines[start:], "fnrt")
            strings.append((lines[0], "".join(code for code, _ in value)))
    return strings


READERS = {"json": json_strings, "xml": xml_strings, "properties": properties_strings}


def run(*arguments):
    command = [os.environ["PROGRAM"], FONT, *arguments, "--width", "9999"]
    return subprocess.run(command, capture_output=True, encoding="utf-8")


def outputs(folder):
    return {path.name: path.read_bytes().decode() for path in Path(folder).iterdir()}


def check_strings(name, strings):
    """Each string, and the numbers that it uses, is a plain file that's named for the string's line."""
    names = []
    for line, text in strings:
        for plain in [text, NUMBERS] if re.search("[%{]", text) else [text]:
            names.append(f"{len(names)}-{line}.txt")
            Path(names[-1]).write_bytes(f"\n{plain}".encode())
    ran, plain = run(name, "--strings", "-o", "out"), run(*names, os.devnull, "-o", "plain")
    assert (ran.returncode, ran.stdout) == (plain.returncode, plain.stdout), ran.stderr
    escaped = [str(line) for line, text in strings if ESCAPE.search(text)]
    assert re.findall(r":(\d+): warning", ran.stderr) == escaped[:1]
    if plain.returncode == 2:
        assert "no characters" in ran.stderr
        return
    expected = outputs("plain")
    expected["missing.tsv"] = re.sub(r"\t\d+-(\d+)\.txt:\d+", rf"\t{name}:\1", expected["missing.tsv"])
    expected["preview.txt"] = re.sub(f"\n{NUMBERS}\n( *#[ #]*\n)*", "", expected["preview.txt"])
    assert outputs("out") == expected


def check_file(extension, file):
    name = f"app.{extension}"
    Path(name).write_bytes(file.encode())
    try:
        strings = READERS[extension](file)
    except Damage as damage:
        ran = run(name, "--strings", "-o", "refused")
        assert ran.returncode == 2 and not Path("refused").exists()
        assert any(f" {name}:{line}: " in ran.stderr for line in damage.args), (ran.stderr, damage)
    else:
        check_strings(name, strings)


def hex_escape(rng, code):
    units = code.encode("utf-16-be").hex(" ", 2).split()
    return "".join("\\u" + rng.choice([unit, unit.upper()]) for unit in units)


def write_json(rng, texts):
    def spell(code):
        return rng.choice([json.dumps(code, ensure_ascii=False)[1:-1], hex_escape(rng, code)])

    shapes = ["_", "[1.5e3, [], _]", '{"k": null,\n"k":\r\n_}', '{"%\\ud83d": [{}, {"₦": _}]}']
    values = ['"' + "".join(map(spell, text)) + '"' for text in texts]
    return "[" + ",\n".join(rng.choice(shapes).replace("_", value) for value in values) + "]\n"


def mark_up(rng, code):
    plain = {"&": "&amp;", "<": "&lt;", ">": "&gt;"}.get(code, code)
    forms = [plain] * 9 + [f"&#{ord(code)};", f"&#x{ord(code):X};", f"<![CDATA[{code}]]>"]
    return rng.choice(["_"] * 9 + ["<b>_</b>", "<!-- %\n-->_", "_<x:g\nid='₦'/>"]).replace("_", rng.choice(forms))


def write_xml(rng, texts):
    def spell(code):
        if code in ' \t\n@"\\':
            return rng.choice([hex_escape(rng, code), "\\" + code, f'"{code}"' if code in " \n@" else "\\" + code])
        return hex_escape(rng, code) if code < " " else rng.choice([code, hex_escape(rng, code)])

    shapes = ['<string name="₦">_</string>', "<color>%</color><string>\r\n  _\n</string>"]
    shapes += ["<item type='id'>%</item><item name='k' type='s&#116;ring'>_</item>"]
    shapes += [f"<{name}><item>@z/Q</item>\n<item>_</item></{name}>" for name in ("array", "plurals", "string-array")]
    values = ["".join(mark_up(rng, code) for code in "".join(map(spell, text))) for text in texts]
    return "<resources>" + "\n".join(rng.choice(shapes).replace("_", value) for value in values) + "</resources>\n"


def write_properties(rng, texts):
    def spell(code):
        short = {"\n": "\\n", "\r": "\\r", "\t": "\\t", "\f": "\\f", " ": "\\ ", "\\": "\\\\", "=": "\\="}
        return rng.choice([short.get(code, code), hex_escape(rng, code)]) + rng.choice([""] * 5 + ["\\\n \t"])

    shapes = ["k=_\n", "# %\\\n \\u\\ ₦ : _\r\n", "\n! ₦\nk\\\n%\\= \t_\n"]
    return "".join(rng.choice(shapes).replace("_", "".join(map(spell, text))) for text in texts)


WRITERS = {"json": write_json, "xml": write_xml, "properties": write_properties}


def random_texts(rng):
    pieces = [*"aeiouẹọṣn  \u0300\u0301\u0323\n\r\t\f\ufeff\U0001f600\"'\\&<>@#!=7", "\\u1eb9", "&#1;", "\r\n"]
    pieces += ["&eacute;", "&amp;", ";"]
    pieces += rng.choice(["", "%{"])
    return ["".join(rng.choices(pieces, k=rng.randint(0, 6))) for _ in range(rng.randint(1, 4))]


def check_spellings():
    """The same strings give the same font, whatever the format, keys, comments, tags and escapes."""
    for seed in range(100):
        print("seed", seed)
        rng = random.Random(seed)
        texts = random_texts(rng)
        for extension, write in WRITERS.items():
            file = write(rng, texts)
            assert [text for _, text in READERS[extension](file)] == texts
            check_file(extension, file)


def check_references():
    """Puts each ASCII character, and some others, at each place in a reference or in a near miss."""
    rng = random.Random(0)
    starts = ["@null", "@empty", "@a/b", "@*x.y:id/Z_9", "@+id/a", "@/", "@ab", "@", "@Null", "a/b", "?a/b"]
    extras = ["", *map(chr, range(32, 127)), *"\t\n\rẹ٣\xa0\u0301", "%s fẹ́ràn"]
    for start in starts:
        for at in range(len(start) + 1):
            print("reference", start, at)
            texts = [start[:at] + extra + start[at:] for extra in extras]
            texts = [text for text in texts if "\\u" not in text]  # That would damage the whole file.
            values = ["".join(mark_up(rng, code) for code in text) for text in texts]
            check_file("xml", "<resources>" + "\n".join(f"<string>{value}</string>" for value in values) + "</resources>")


def check_named_escapes():
    """Each of HTML's names gets a warning in each kind of file, apart from the five that XML has."""
    rng = random.Random(0)
    names = [name for name in html.entities.html5 if name.endswith(";")]
    for extension, write in {**WRITERS, "txt": lambda _, texts: texts[0]}.items():
        files = {name: f"{number}.{extension}" for number, name in enumerate(names)}
        for name, file in files.items():
            Path(file).write_bytes(write(rng, [f"caf&{name}s"]).encode())
        warned = re.findall(r" (\S+):\d+: warning", run(*files.values(), "--strings", "-o", "out").stderr)
        assert warned == [files[name] for name in names if name not in ("amp;", "lt;", "gt;", "quot;", "apos;")]


def check_edited_files():
    """A random edit either damages a file or changes its strings."""
    edits = ["", "", *'\\"\' \t\n,:=#!@&;<>/[]{}-u0e.\x01', "\\u", "\\ud83d", "\\\n", "]]>", "<b>", "&#13;"]
    for seed in range(300):
        rng = random.Random(seed)
        for extension, write in WRITERS.items():
            file = write(rng, random_texts(rng)).replace("\r\n", "\n")
            at = rng.randrange(len(file))
            file = file[:at] + rng.choice(edits) + file[at + rng.randint(0, 1) :]
            print("edit seed", seed, ascii(file))
            check_file(extension, file)


def check_large_files():
    """Each has more strings than a large app does, and one very long one."""
    rng = random.Random(0)
    texts = [text for _ in range(10_000) for text in random_texts(rng)]
    texts.append("".join(texts))
    Path("large.txt").write_bytes("\t".join(["", *texts, NUMBERS]).encode())
    assert run("large.txt", "-o", "plain").returncode == 1
    for extension, write in WRITERS.items():
        Path(f"large.{extension}").write_bytes(write(rng, texts).encode())
        assert run(f"large.{extension}", "--strings", "-o", "out").returncode == 1
        assert all(outputs("out")[name] == outputs("plain")[name] for name in ("font.bdf", "combinations.tsv"))


check_spellings()
check_references()
check_named_escapes()
check_edited_files()
check_large_files()
