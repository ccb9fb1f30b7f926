// Tells a letter's body from the dots and accents that it already has.
import ./bitmap { Bitmap }
import ./pixels { Point, Rect, bounds }

// The box around the tallest run of rows that have ink. Of two that tie, it's the lower.
pub fn body(letter: Bitmap) -> Rect {
  var run = 0, tallest = 0, bottom = letter.box.y
  for line in 0..letter.box.height {
    run = if letter.is_line_blank(line) { 0 } else { run + 1 }
    if run >= tallest {
      tallest = run
      bottom = letter.box.top() - 1 - line
    }
  }

  bounds(letter.ink().filter(pixel => bottom <= pixel.y < bottom + tallest))
}

// `rest` is all of the letter below a blank row, and that's the first blank row from the top.
pub spec fn is_all_but_top_piece(rest: Bitmap, letter: Bitmap) -> Bool {
  opaque
  not rest.is_blank() and any cut in letter.box.y..letter.box.y + letter.box.height {
    not letter.has_ink_at_height(cut)
      and (every y in cut + 1..letter.box.y + letter.box.height { letter.has_ink_at_height(y) })
      and every pixel: Point { rest.has(pixel) == (letter.has(pixel) and pixel.y < cut) }
  }
}

// Removes the topmost piece of an i or a j, and nothing else. A dot that touches the stem stays.
pub fn without_dot(letter: Bitmap) -> Bitmap {
  claim result == letter or is_all_but_top_piece(result, letter)

  if body(letter).top() == letter.box.top() { return letter }
  for line in 0..letter.box.height {
    invariant every y in letter.box.y + letter.box.height - line..letter.box.y + letter.box.height {
      letter.has_ink_at_height(y)
    }

    if letter.is_line_blank(line) {
      cut = letter.box.top() - 1 - line
      return Bitmap.of(letter.ink().filter(pixel => pixel.y < cut))
    }
  }

  panic("a blank row ends the body")
}
