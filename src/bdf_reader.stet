// Reads a font in BDF 2.1 or 2.2, and refuses one that's damaged.
import codec
import ./bitmap { Bitmap, cropped }
import ./font { Font, Glyph, Property, char_of, fits_metrics, is_metric }
import ./pixels { Point, Rect }

pub data BadFont { line_number: Int, problem: Text }

const blank = ascii_set(" \t")

type Line { number: Int, text: Str, keyword: Str, value: Str }

fn Line.error(self, problem: Str) -> BadFont { BadFont { line_number: @number, problem } }

fn Line.unexpected(self, wanted: Str) -> BadFont {
  @error("expected {wanted}, but found {@keyword.first_bytes(40)}")
}

fn Line.numbers(self) -> List<Int> {
  @value.words().map(word => word.to_int() else fail @error("{@keyword} needs whole numbers"))
}

fn Line.count(self) -> Int {
  [count] = @numbers() else fail @error("{@keyword} needs one number")
  count
}

fn Line.vector(self) -> Point {
  [x, y] = @numbers() else fail @error("{@keyword} needs two numbers")
  if not (is_metric(x) and is_metric(y)) { fail @error("{@keyword} doesn't fit in 16 bits") }
  Point { x, y }
}

fn Line.box(self) -> Rect {
  [width, height, x, y] = @numbers() else fail @error("BBX needs four numbers")
  box = Rect {
    x,
    y,
    width: Size.of(width) else fail @error("BBX has an impossible width"),
    height: Size.of(height) else fail @error("BBX has an impossible height"),
  }

  if not fits_metrics(box) { fail @error("BBX doesn't fit in 16 bits") }
  box
}

type Reader { rest: Str, line_number: Int = 0, comments: List<Text> = [] }

// Returns the next line that's neither blank nor a comment.
fn Reader.next(edit self) -> Line {
  while not @rest.is_empty() {
    (whole, after) = @rest.cut('\n')
    @rest = after else ""
    @line_number += 1
    text = whole.trim()
    keyword = text[..text.find_in(blank) else text.size]
    if keyword == "COMMENT" {
      @comments.push(text)
    } else if not text.is_empty() {
      return Line { number: @line_number, text, keyword, value: text[keyword.size..].trim() }
    }
  }

  fail BadFont { line_number: max(@line_number, 1), problem: "the file ends before ENDFONT" }
}

// BDF 2.2 lets the header give these for every glyph that has none of its own.
type Advances { in_pixels: Point? = none, scalable: Point? = none }

type Header { font: Font, advances: Advances, chars_line: Line }

pub fn read(file: [u8]) -> Font {
  text = decode(file)
  var reader = Reader { rest: text.trim_prefix("\u{feff}") }
  Header { font: header, advances, chars_line } = read_header(edit reader)
  var glyphs = Map<Char, Glyph>(), count = 0
  loop {
    line = reader.next()
    if line.keyword == "ENDFONT" { break }
    if line.keyword != "STARTCHAR" { fail line.unexpected("STARTCHAR or ENDFONT") }
    (encoding, glyph) = read_glyph(edit reader, line, advances)
    count += 1

    // No text can ask for a glyph whose code isn't a character's, such as -1.
    code = char_of(encoding) else continue
    if glyphs.has(code) { fail line.error("a second glyph has ENCODING {encoding}") }
    glyphs[code] = glyph
  }

  check_count(chars_line, count)
  Font { ..header, glyphs }
}

// Older fonts have Latin-1 in their notices, most often a copyright sign.
fn decode(file: [u8]) -> Text {
  if file.utf8() is some(text) { return text }
  var latin1 = ""
  for byte in file { latin1.push_char(Char(byte)) }
  latin1
}

fn check_count(declaration: Line, found: Int) {
  declared = declaration.count()
  if declared != found {
    fail declaration.error("{declaration.keyword} says {declared}, but the font has {found}")
  }
}

fn read_header(edit reader: Reader) -> Header {
  first = reader.next()
  if first.keyword != "STARTFONT" { fail first.error("not a BDF font: there's no STARTFONT") }
  if first.value is not "2.1" | "2.2" { fail first.error("only BDF 2.1 and 2.2 can be read") }

  var font = Font { version: first.value, name: "", size: "" }, advances = Advances {}
  loop {
    line = reader.next()
    match line.keyword {
      "FONT" => font.name = line.value
      "SIZE" => font.size = read_size(line)
      "FONTBOUNDINGBOX" => {}  // It's worked out again from the glyphs.
      "STARTPROPERTIES" => font.properties += read_properties(edit reader, line)
      "DWIDTH" => advances.in_pixels = line.vector()
      "SWIDTH" => advances.scalable = line.vector()
      "CONTENTVERSION" | "METRICSSET" | "SWIDTH1" | "DWIDTH1" | "VVECTOR" =>
        font.other_lines.push(line.text)
      "CHARS" => {
        if font.name.is_empty() { fail line.error("the header has no FONT name") }
        if font.size.is_empty() { fail line.error("the header has no SIZE") }
        font.comments = reader.comments
        return Header { font, advances, chars_line: line }
      }
      else => fail line.unexpected("a header line or CHARS")
    }
  }
}

// A fourth number is the bits for each pixel.
fn read_size(line: Line) -> Text {
  match line.numbers() {
    [_, _, _] | [_, _, _, 1] => line.value
    [_, _, _, _] => fail line.error("only fonts with one bit for each pixel can be read")
    else => fail line.error("SIZE needs three numbers")
  }
}

fn read_properties(edit reader: Reader, start: Line) -> List<Property> {
  var properties = List<Property>()
  loop {
    line = reader.next()
    if line.keyword == "ENDPROPERTIES" { break }
    if line.keyword is "CHARS" | "STARTCHAR" { fail line.unexpected("ENDPROPERTIES") }
    properties.push(Property { name: line.keyword, value: line.value })
  }

  check_count(start, properties.size)
  properties
}

// Returns the glyph's ENCODING and the glyph.
fn read_glyph(edit reader: Reader, start: Line, defaults: Advances) -> (Int, Glyph) {
  var encoding: Int? = none, box: Rect? = none, advances = defaults, other_lines = List<Text>()
  loop {
    line = reader.next()
    match line.keyword {
      "ENCODING" => encoding = line.numbers().first()
      "DWIDTH" => advances.in_pixels = line.vector()
      "SWIDTH" => advances.scalable = line.vector()
      "BBX" => box = line.box()
      "SWIDTH1" | "DWIDTH1" | "VVECTOR" | "ATTRIBUTES" => other_lines.push(line.text)
      "BITMAP" => break
      else => fail line.unexpected("a glyph's measurements or BITMAP")
    }
  }

  code = encoding else fail start.error("the glyph has no ENCODING")
  advance = advances.in_pixels else fail start.error("the glyph has no DWIDTH")
  bitmap = read_bitmap(edit reader, box else fail start.error("the glyph has no BBX"))
  (
    code,
    Glyph { name: start.value, advance, scalable_advance: advances.scalable, other_lines, bitmap },
  )
}

fn read_bitmap(edit reader: Reader, box: Rect) -> Bitmap {
  var rows = List<List<u8>>(), line = reader.next()
  while line.keyword != "ENDCHAR" {
    row = codec.from_hex(line.text) else fail line.unexpected("pairs of hex digits or ENDCHAR")
    if row.size * 8 < box.width {
      fail line.error("the row is too short for {box.width} pixels")
    }

    rows.push(row)
    line = reader.next()
  }

  // Fonts write the rows of a glyph with no width as 00, as blank lines, or not at all.
  if box.width == 0 { return Bitmap.of([]) }
  if rows.size != box.height {
    fail line.error("BBX says {box.height.with_noun("row", "rows")}, but the glyph has {rows.size}")
  }

  cropped(box, rows)
}
