// Reads a font in BDF 2.1 or 2.2, and refuses one that's damaged.
import codec
import ./bdf { Contents, Entry, are_entries_of, contents_of }
import ./bitmap { Bitmap, cropped }
import ./code_points { char_of }
import ./damage { Damage }
import ./font { Comment, Font, Glyph, GlyphLine, OneLine, Property, fits_metrics, is_metric }
import ./pixels { Point, Rect }
import ./text_files
import ./words { cut_keyword }

type Line { number: Int, text: Str, keyword: Str, value: Str }
  claim @text.word_list() == [@keyword.bytes] + @value.word_list() and @keyword != "COMMENT"

spec fn Line.says(self) -> List<Int?> { @value.word_list().map(word => parsed_int(word)) }

fn Line.error(self, problem: Str) -> Damage { Damage { line_number: @number, problem } }

fn Line.unexpected(self, wanted: Str) -> Damage {
  @error("expected {wanted}, but found {@keyword.first_bytes(40)}")
}

fn Line.numbers(self) -> List<Int> {
  claim if succeeds { result.map(number => some(number)) == @says() }

  @value.words().map(word => word.to_int() else fail @error("{@keyword} needs whole numbers"))
}

fn Line.count(self) -> Int {
  [count] = @numbers() else fail @error("{@keyword} needs one number")
  count
}

fn Line.vector(self) -> Point {
  claim if succeeds { @says() == [some(result.x), some(result.y)] }

  [x, y] = @numbers() else fail @error("{@keyword} needs two numbers")
  if not (is_metric(x) and is_metric(y)) { fail @error("{@keyword} doesn't fit in 16 bits") }
  Point { x, y }
}

fn Line.box(self) -> Rect {
  claim if succeeds { is_box(@says(), result) }

  [width, height, x, y] = @numbers() else fail @error("BBX needs four numbers")
  box = Rect {
    x,
    y,
    width: Size.of(width) else fail @error("BBX has an impossible width"),
    height: Size.of(height) else fail @error("BBX has an impossible height"),
  }

  if not fits_metrics(box) { fail @error("BBX doesn't fit in 16 bits") }
  box
}

spec fn is_box(numbers: [Int?], box: Rect) -> Bool {
  numbers == [some(box.width), some(box.height), some(box.x), some(box.y)]
}

type Reader {
  rest: Str,
  line_number: Int = 0,
  comments: List<Comment> = [],
  seen: ProofOnly<Contents> = proof_only(Contents {}),  // what the lines so far have said
}

// What the whole file says, which reading it doesn't change.
spec fn Reader.whole(self) -> Contents { @seen.after(@rest) }

// Returns the next line that's neither blank nor a comment.
fn Reader.next(edit self) -> Line {
  claim if succeeds {
    @seen == (old @seen).after_line(result.text.word_list()) and @whole() == (old self).whole()
  }

  while not @rest.is_empty() {
    invariant @seen == old @seen and @whole() == (old self).whole()

    (whole, after) = @rest.cut('\n')
    @rest = after else ""
    @line_number += 1
    text = whole.trim()
    (keyword, value) = cut_keyword(text)
    proof words.trimming_keeps_words(whole)
    @seen = proof_only(@seen.after_line(text.word_list()))
    if keyword == "COMMENT" {
      @comments.push(text)
    } else if not keyword.is_empty() {
      return Line { number: @line_number, text, keyword, value }
    }
  }

  fail Damage { line_number: max(@line_number, 1), problem: "the file ends before ENDFONT" }
}

// BDF 2.2 lets the header give these for every glyph that has none of its own.
type Advances { in_pixels: Point? = none, scalable: Point? = none }

spec fn is_advance(numbers: [Int?], advance: Point?) -> Bool {
  if advance is some(by) { numbers == [some(by.x), some(by.y)] } else { true }
}

type Header { font: Font, advances: Advances, chars_line: Line }

pub fn read(file: [u8]) -> Font {
  claim if succeeds { contents_of(decode(file)).holds(result.glyphs) }

  text = decode(file)
  var reader = Reader { rest: text }
  Header { font: header, advances, chars_line } = read_header(edit reader)
  var glyphs = Map<Char, Glyph>(), count = 0
  loop {
    invariant reader.whole() == contents_of(text) and reader.seen.section is :between_glyphs
    invariant is_advance(reader.seen.default_advance, advances.in_pixels)
    invariant are_entries_of(reader.seen.entries, glyphs)

    line = reader.next()
    if line.keyword == "ENDFONT" { break }
    if line.keyword != "STARTCHAR" { fail line.unexpected("STARTCHAR or ENDFONT") }
    (encoding, glyph) = read_glyph(edit reader, line, advances)
    count += 1

    // No text can ask for a glyph whose code isn't a character's, such as -1.
    code = char_of(encoding) else continue
    if glyphs.has(code) { fail line.error("a second glyph has ENCODING {encoding}") }
    glyphs[code] = glyph
  }

  proof bdf.stays_ended(reader.seen, reader.rest)
  check_count(chars_line, count)
  Font { ..header, glyphs }
}

// Older fonts have Latin-1 in their notices, most often a copyright sign.
pub fn decode(file: [u8]) -> Text {
  claim if is_utf8(file) { file == result or file == "\u{feff}" + result }
  claim if not is_utf8(file) { utf8_chars(result) == file.map(byte => Int(byte)) }

  if text_files.decode(file) is some(text) { return text }
  var latin1 = ""
  for byte in file { latin1.push_char(Char(byte)) }
  latin1
}

fn check_count(declaration: Line, found: Int) {
  declared = declaration.count()
  if declared != found {
    fail declaration.error("{declaration.keyword} says {declared}, but the font has {found}")
  }
}

fn read_header(edit reader: Reader) -> Header {
  proved require reader.seen == Contents {}
  claim if succeeds {
    reader.whole() == (old reader).whole()
      and reader.seen.section is :between_glyphs
      and reader.seen.entries.size == 0
      and is_advance(reader.seen.default_advance, result.advances.in_pixels)
  }

  first = reader.next()
  if first.keyword != "STARTFONT" { fail first.error("not a BDF font: there's no STARTFONT") }
  if first.value is not "2.1" | "2.2" { fail first.error("only BDF 2.1 and 2.2 can be read") }

  var font = Font { version: first.value, name: "", size: "" }, advances = Advances {}
  loop {
    invariant reader.whole() == (old reader).whole() and reader.seen.section is :header
    invariant reader.seen.entries.size == 0
      and is_advance(reader.seen.default_advance, advances.in_pixels)

    line = reader.next()
    match line.keyword {
      "CONTENTVERSION" => font.content_version = line.value
      "FONT" => font.name = line.value
      "SIZE" => font.size = read_size(line)
      // The new font's is worked out from its glyphs, so a bad one is no reason to refuse this one.
      "FONTBOUNDINGBOX" => font.box_as_read = line.box() catch _ { none }
      "STARTPROPERTIES" => font.properties += read_properties(edit reader, line)
      "DWIDTH" => advances.in_pixels = line.vector()
      "SWIDTH" => advances.scalable = line.vector()
      "METRICSSET" | "SWIDTH1" | "DWIDTH1" | "VVECTOR" => font.other_lines.push(line.text)
      "CHARS" => {
        if font.name.is_empty() { fail line.error("the header has no FONT name") }
        if font.size.is_empty() { fail line.error("the header has no SIZE") }
        font.comments = reader.comments
        return Header { font, advances, chars_line: line }
      }
      else => fail line.unexpected("a header line or CHARS")
    }
  }
}

// A fourth number is the bits for each pixel.
fn read_size(line: Line) -> Text {
  match line.numbers() {
    [_, _, _] | [_, _, _, 1] => line.value
    [_, _, _, _] => fail line.error("only fonts with one bit for each pixel can be read")
    else => fail line.error("SIZE needs three numbers")
  }
}

fn read_properties(edit reader: Reader, start: Line) -> List<Property> {
  proved require reader.seen.section is :properties
  claim if succeeds {
    reader.whole() == (old reader).whole()
      and reader.seen
        == Contents { ..old reader.seen, section: :header, properties: reader.seen.properties }
  }

  var properties = List<Property>()
  loop {
    invariant reader.seen == Contents { ..old reader.seen, properties: reader.seen.properties }

    line = reader.next()
    if line.keyword == "ENDPROPERTIES" { break }
    if line.keyword is "CHARS" | "STARTCHAR" { fail line.unexpected("ENDPROPERTIES") }
    properties.push(Property { name: line.keyword, value: line.value })
  }

  check_count(start, properties.size)
  properties
}

// The reader has gone on from `before` to the end of that glyph.
spec fn Reader.has_finished_entry(self, before: Reader) -> Bool {
  @whole() == before.whole()
    and @seen.section is :between_glyphs
    and @seen.default_advance == before.seen.default_advance
    and @seen.entries == before.seen.entries + [@seen.unfinished]
}

// Returns the glyph's ENCODING and the glyph.
fn read_glyph(edit reader: Reader, start: Line, defaults: Advances) -> (Int, Glyph) {
  proved require reader.seen.section is :measurements and reader.seen.unfinished.rows.size == 0
  proved require is_advance(reader.seen.unfinished.advance, defaults.in_pixels)
  claim if succeeds {
    entry = reader.seen.unfinished
    reader.has_finished_entry(old reader)
      and entry.encoding.size > 0
      and entry.encoding[0] == result.0
      and entry.looks_like(result.1)
  }

  var encoding: Int? = none, box: Rect? = none, advances = defaults
  var other_lines = List<GlyphLine>(), attributes: OneLine? = none
  loop {
    spec entry = reader.seen.unfinished

    invariant reader.whole() == (old reader).whole()
    invariant reader.seen == Contents { ..old reader.seen, unfinished: entry }
      and entry.rows.size == 0
    invariant if encoding is some(code) { entry.encoding.size > 0 and entry.encoding[0] == code }
    invariant if box is some(declared) { is_box(entry.box, declared) }
    invariant is_advance(entry.advance, advances.in_pixels)

    line = reader.next()
    match line.keyword {
      "ENCODING" => encoding = line.numbers().first()
      "DWIDTH" => advances.in_pixels = line.vector()
      "SWIDTH" => advances.scalable = line.vector()
      "BBX" => box = line.box()
      "SWIDTH1" | "DWIDTH1" | "VVECTOR" => other_lines.push(line.text)
      "ATTRIBUTES" => attributes = line.value
      "BITMAP" => break
      else => fail line.unexpected("a glyph's measurements or BITMAP")
    }
  }

  code = encoding else fail start.error("the glyph has no ENCODING")
  advance = advances.in_pixels else fail start.error("the glyph has no DWIDTH")
  bitmap = read_bitmap(edit reader, box else fail start.error("the glyph has no BBX"))
  scalable_advance = advances.scalable
  (code, Glyph { name: start.value, advance, scalable_advance, other_lines, attributes, bitmap })
}

fn read_bitmap(edit reader: Reader, box: Rect) -> Bitmap {
  proved require reader.seen.section is :bitmap and reader.seen.unfinished.rows.size == 0
  proved require is_box(reader.seen.unfinished.box, box)
  claim if succeeds {
    entry = reader.seen.unfinished
    reader.has_finished_entry(old reader)
      and entry == Entry { ..old reader.seen.unfinished, rows: entry.rows }
      and every pixel: Point { result.has(pixel) == entry.draws(pixel) }
  }

  spec start = reader.seen
  var rows = List<List<u8>>(), line = reader.next()
  while line.keyword != "ENDCHAR" {
    invariant reader.whole() == (old reader).whole()
    invariant reader.seen
      == Contents { ..start, unfinished: Entry { ..start.unfinished, rows } }.after_line(
        line.text.word_list()
      )

    row = codec.from_hex(line.text) else fail line.unexpected("pairs of hex digits or ENDCHAR")
    if row.size * 8 < box.width {
      fail line.error("the row is too short for {box.width} pixels")
    }

    proof words.one_word(line.text)
    rows.push(row)
    line = reader.next()
  }

  // Fonts write the rows of a glyph with no width as 00, as blank lines, or not at all.
  if box.width == 0 { return Bitmap.of([]) }
  if rows.size != box.height {
    fail line.error("BBX says {box.height.with_noun("row", "rows")}, but the glyph has {rows.size}")
  }

  cropped(box, rows)
}
