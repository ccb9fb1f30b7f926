// Draws the built letters and the app's text in plain text, with a # for each pixel.
import ./app_text { AppText }
import ./bitmap { Bitmap }
import ./characters
import ./code_points { label }
import ./font { Glyph }
import ./phrases { phrases_of }
import ./pixels { Point, Rect, bounds }
import ./subset { Subset }
import ./tables { printable }

// A long text makes a far longer preview, so it's passed to `add` a piece at a time.
pub fn write<E>(subset: Subset, texts: [AppText], width: Int, add: fn([u8]) fails E) {
  add("BUILT LETTERS\n")
  var shown = Set<Char>()
  for character, code in subset.codes {
    ingredients = subset.built.get(code) else continue
    if shown.has(code) { continue }
    shown.add(code)
    note = if ingredients.is_tightened { "  tightened" } else { "" }
    add("\n{printable(character)}  {label(code)}{note}\n{close_up(subset.glyphs[code].bitmap)}")
  }

  add("\nTEXT\n")
  for text in texts {
    for phrase in phrases_of(text) {
      for row in wrap(characters.split(phrase.text), subset, width) {
        add("\n{printable(row.join("")).trim_end()}\n{draw(row, subset)}")
      }
    }
  }
}

// Shows the glyph's whole box, and points out the row that sits on the baseline.
fn close_up(bitmap: Bitmap) -> Text {
  var out = ""
  for from_top, row in picture(bitmap.ink(), bitmap.box) {
    out.add(row.replace(" ", ".").pad_end(bitmap.box.width, '.'))
    out.add(if from_top == bitmap.box.top() - 1 { " _\n" } else { "\n" })
  }

  out
}

fn glyph_of(character: Str, subset: Subset) -> read Glyph { subset.glyphs[subset.codes[character]] }

// Breaks a phrase into rows of at most `width` pixels, after a space if there is one.
fn wrap(phrase: [Text], subset: Subset, width: Int) -> List<[Text]> {
  var rows = List<[Text]>(), start = 0
  while start < phrase.size {
    var end = start, used = 0, after_space: Int? = none
    while end < phrase.size {
      used += glyph_of(phrase[end], subset).advance.x.abs()
      if phrase[end] == " " {
        after_space = end + 1
      } else if used > width and end > start {
        end = after_space else end
        break
      }

      end += 1
    }

    rows.push(phrase[start..end])
    start = end
  }

  rows
}

fn draw(row: [Text], subset: Subset) -> Text {
  var ink = List<Point>(), pen = 0
  for character in row {
    glyph = glyph_of(character, subset)
    for pixel in glyph.bitmap.ink() { ink.push(Point { ..pixel, x: pen + pixel.x }) }
    pen += glyph.advance.x
  }

  picture(ink, bounds(ink)).map(pixels => "{pixels}\n").join("")
}

// The box's rows from the top down, without spaces at their ends.
fn picture(ink: [Point], box: Rect) -> List<Text> {
  var rows = List.filled(box.height, List<u8>())
  for pixel in ink {
    edit row = rows[box.top() - 1 - pixel.y]
    row.grow_to(pixel.x - box.x + 1, ' ')
    row[pixel.x - box.x] = '#'
  }

  rows.map(row => row.utf8_lossy())
}
