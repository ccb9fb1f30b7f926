// Tells a letter's body from the dots and accents that it already has.
import ./bitmap { Bitmap }
import ./pixels { Rect, bounds }

// The box around the tallest run of rows that have ink. Of two that tie, it's the lower.
pub fn body(letter: Bitmap) -> Rect {
  var run = 0, tallest = 0, bottom = letter.box.y
  for line, row in letter.rows {
    run = if has_ink(row) { run + 1 } else { 0 }
    if run >= tallest {
      tallest = run
      bottom = letter.box.top() - 1 - line
    }
  }

  bounds(letter.ink().filter(pixel => bottom <= pixel.y < bottom + tallest))
}

// Removes the topmost piece of an i or a j, and nothing else. A dot that touches the stem stays.
pub fn without_dot(letter: Bitmap) -> Bitmap {
  if body(letter).top() == letter.box.top() { return letter }
  dot_height =
    letter.rows.find_where(row => not has_ink(row)) else panic("a blank row ends the body")
  Bitmap.of(letter.ink().filter(pixel => pixel.y < letter.box.top() - dot_height))
}

fn has_ink(row: [u8]) -> Bool { row.any(byte => byte != 0) }
