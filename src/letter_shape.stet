// Tells a letter's body from the dots and accents that it already has.
import ./bitmap { Bitmap }
import ./pixels { Point, Rect, bounds }

// The box around the tallest run of rows that have ink. Of two that tie, it's the lower.
pub fn body(letter: Bitmap) -> Rect {
  var run = 0, tallest = 0, bottom = letter.box.y
  for row in 0..letter.box.height {
    run = if letter.is_row_blank(row) { 0 } else { run + 1 }
    if run >= tallest {
      tallest = run
      bottom = letter.box.top() - 1 - row
    }
  }

  bounds(letter.ink().filter(pixel => bottom <= pixel.y < bottom + tallest))
}

spec fn is_highest_blank_row(cut: Int, letter: Bitmap) -> Bool {
  not letter.has_ink_at_height(cut)
    and every y in cut + 1..letter.box.y + letter.box.height { letter.has_ink_at_height(y) }
}

// The ink above the highest blank row is a dot if it has no more rows than the ink below it spans.
pub spec fn has_dot_to_cut(letter: Bitmap) -> Bool {
  opaque
  any cut in letter.box.y..letter.box.y + letter.box.height {
    dot_rows = letter.box.y + letter.box.height - 1 - cut
    is_highest_blank_row(cut, letter) and any pixel: Point {
      letter.has(pixel) and pixel.y < cut and dot_rows <= pixel.y - letter.box.y + 1
    }
  }
}

// `rest` is all of the letter below its highest blank row, which is where a dot is cut off.
pub spec fn is_all_but_dot(rest: Bitmap, letter: Bitmap) -> Bool {
  opaque
  not rest.is_blank() and any cut in letter.box.y..letter.box.y + letter.box.height {
    is_highest_blank_row(cut, letter)
      and every pixel: Point { rest.has(pixel) == (letter.has(pixel) and pixel.y < cut) }
  }
}

// Removes the dot of an i or a j, which is its ink above the highest blank row, and nothing else.
// Ink that's taller than the rest of the letter is no dot, and stays.
pub fn without_dot(letter: Bitmap) -> Bitmap {
  claim (result != letter) == has_dot_to_cut(letter)
  claim result == letter or is_all_but_dot(result, letter)

  for row in 0..letter.box.height {
    if letter.is_row_blank(row) {
      cut = letter.box.top() - 1 - row
      rest = Bitmap.of(letter.ink().filter(pixel => pixel.y < cut))
      prove every other in letter.box.y..letter.box.y + letter.box.height {
        if is_highest_blank_row(other, letter) { other == cut }
      }

      prove rest.has_ink_at_height(letter.box.y)
      prove rest.box.y == letter.box.y

      return if row <= rest.box.height { rest } else { letter }
    }
  }

  letter
}
