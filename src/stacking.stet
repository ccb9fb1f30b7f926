// Draws a letter with marks stacked above and below it.
import ./bitmap { Bitmap }
import ./font { fits_metrics }
import ./letter_shape
import ./pixels { Point, Rect, bounds, enclosing }

// An attached mark, such as a cedilla, hangs below with no gap.
pub type Side = above | below | attached

pub data Mark { side: Side, bitmap: Bitmap }

// The blank rows before each mark above the letter, and before each one below it.
pub data Gaps { above: Size, below: Size }

// The boxes say where the letter and each mark are in the bitmap.
pub data Stack { bitmap: Bitmap, advance: Int, letter_box: Rect, mark_boxes: List<Rect> }

// Whether the mark is on its side of the other box, and at least its gap away.
spec fn is_clear(mark: Rect, side: Side, other: Rect, gaps: Gaps) -> Bool {
  match side {
    :above => mark.y >= other.y + other.height + gaps.above
    :below => mark.y + mark.height + gaps.below <= other.y
    :attached => mark.y + mark.height <= other.y
  }
}

// Nothing is clipped and nothing is added: the ink is exactly the letter's and the marks'.
spec fn Stack.has_just_the_ink_of(self, letter: Bitmap, marks: [Mark]) -> Bool {
  @mark_boxes.size == marks.size and every pixel: Point {
    @bitmap.has(pixel)
      == (letter.covers(@letter_box, pixel)
        or any i in 0..marks.size { marks[i].bitmap.covers(@mark_boxes[i], pixel) })
  }
}

// No pixel of a mark is also the letter's or another mark's.
spec fn Stack.has_no_overlap(self, letter: Bitmap, marks: [Mark]) -> Bool {
  @mark_boxes.size == marks.size and every i in 0..marks.size {
    every pixel: Point {
      if marks[i].bitmap.covers(@mark_boxes[i], pixel) {
        not letter.covers(@letter_box, pixel)
          and every j in 0..i { not marks[j].bitmap.covers(@mark_boxes[j], pixel) }
      }
    }
  }
}

// Marks stay within the character's own width, so they can't run into those of its neighbors.
spec fn Stack.stays_in_its_width(self, marks: [Mark]) -> Bool {
  @mark_boxes.size == marks.size and every i in 0..marks.size {
    every pixel: Point {
      if marks[i].bitmap.covers(@mark_boxes[i], pixel) { 0 <= pixel.x < @advance }
    }
  }
}

// The letter stays on its baseline, and keeps its place and width if its marks fit in that.
spec fn Stack.leaves_in_place(self, letter: Bitmap, advance: Int, marks: [Mark]) -> Bool {
  @letter_box.y == letter.box.y
    and (marks.any(mark => mark.bitmap.box.width > advance)
      or (@advance == advance and @letter_box == letter.box))
}

// Each mark is on its own side, past the letter and the earlier marks. Another side or another
// order would be another letter.
spec fn Stack.goes_outward(self, letter: Bitmap, marks: [Mark], gaps: Gaps) -> Bool {
  @letter_box.height == letter.box.height
    and @mark_boxes.size == marks.size
    and every i in 0..marks.size {
      @mark_boxes[i].height == marks[i].bitmap.box.height
        and is_clear(@mark_boxes[i], marks[i].side, @letter_box, gaps)
        and every j in 0..i {
          is_clear(@mark_boxes[i], marks[i].side, @mark_boxes[j], gaps)
        }
    }
}

// The first row above the letter and its marks, if each mark above has just this gap.
pub spec fn top_of(letter: Rect, marks: [Mark], gap: Int) -> Int {
  letter.y
    + letter.height
    + marks.sum(mark => if mark.side is :above { mark.bitmap.box.height } else { 0 })
    + marks.count(mark => mark.side is :above) * gap
}

// Their lowest row, if each mark below has just this gap, and an attached one has none.
pub spec fn bottom_of(letter: Rect, marks: [Mark], gap: Int) -> Int {
  letter.y
    - marks.sum(mark => if mark.side is :above { 0 } else { mark.bitmap.box.height })
    - marks.count(mark => mark.side is :below) * gap
}

// No mark is further off than its gap.
pub spec fn Stack.is_compact(self, letter: Bitmap, marks: [Mark], gaps: Gaps) -> Bool {
  every pixel: Point {
    if @bitmap.has(pixel) {
      bottom_of(letter.box, marks, gaps.below) <= pixel.y < top_of(letter.box, marks, gaps.above)
    }
  }
}

// All that's promised of a stack.
pub spec fn Stack.is_made_of(
  self,
  letter: Bitmap,
  advance: Int,
  marks: [Mark],
  gaps: Gaps,
) -> Bool {
  opaque
  @has_just_the_ink_of(letter, marks)
    and @has_no_overlap(letter, marks)
    and @stays_in_its_width(marks)
    and @leaves_in_place(letter, advance, marks)
    and @goes_outward(letter, marks, gaps)
    and @is_compact(letter, marks, gaps)
}

// The marks go outward from the letter in the order given, with its side's gap before each.
// Returns none if the result would be too large for a font to hold.
pub fn stack(letter: Bitmap, advance: Size, marks: [Mark], gaps: Gaps) -> Stack? {
  claim if result is some(made) { made.is_made_of(letter, advance, marks, gaps) }
  claim if result is some(made) { letter.is_blank() or not made.bitmap.is_blank() }

  room = room_for(marks, advance)
  shift = (room - advance) / 2
  letter_box = Rect { ..letter.box, x: letter.box.x + shift }
  body = letter_shape.body(letter)
  mark_boxes = arrange(letter_box, Rect { ..body, x: body.x + shift }, room, marks, gaps)
  if not fits_metrics(enclosing(mark_boxes + [letter_box])) { return none }

  var ink = letter.ink_at(letter_box)
  prove every pixel: Point {
    if letter.has(pixel) { ink.has(Point { ..pixel, x: pixel.x + shift }) }
  }

  for at, mark in marks {
    invariant every pixel: Point {
      ink.has(pixel)
        == (letter.covers(letter_box, pixel)
          or any i in 0..at { marks[i].bitmap.covers(mark_boxes[i], pixel) })
    }

    ink.append(mark.bitmap.ink_at(mark_boxes[at]))
  }

  Stack { bitmap: Bitmap.of(ink), advance: room, letter_box, mark_boxes }
}

fn room_for(marks: [Mark], advance: Size) -> Size {
  claim result >= advance and every mark in marks { mark.bitmap.box.width <= result }
  claim result == advance or marks.any(mark => mark.bitmap.box.width > advance)

  var room = advance
  for mark in marks { room = max(room, mark.bitmap.box.width) }
  room
}

// Gives each mark rows of its own, past the letter and all of the earlier marks.
fn arrange(letter: Rect, body: Rect, room: Size, marks: [Mark], gaps: Gaps) -> List<Rect> {
  require every mark in marks { mark.bitmap.box.width <= room }
  claim result.size == marks.size
  claim every i in 0..marks.size {
    result[i].width == marks[i].bitmap.box.width
      and result[i].height == marks[i].bitmap.box.height
      and 0 <= result[i].x <= room - result[i].width
      and is_clear(result[i], marks[i].side, letter, gaps)
      and every j in 0..i { is_clear(result[i], marks[i].side, result[j], gaps) }
  }

  claim every box in result + [letter] {
    bottom_of(letter, marks, gaps.below) <= box.y
      and box.y + box.height <= top_of(letter, marks, gaps.above)
  }

  var boxes = List<Rect>(), top = letter.top(), bottom = letter.y
  for at, mark in marks {
    invariant top == top_of(letter, marks[..at], gaps.above)
    invariant bottom == bottom_of(letter, marks[..at], gaps.below)
    invariant bottom <= letter.y and top >= letter.y + letter.height
    invariant every box in boxes { bottom <= box.y and box.y + box.height <= top }

    size = mark.bitmap.box
    y = match mark.side {
      :above => top + gaps.above
      :below => bottom - gaps.below - size.height
      :attached => bottom - size.height
    }

    box = Rect { ..size, x: centered(mark, body).clamp(0, room - size.width), y }
    top = max(top, box.top())
    bottom = min(bottom, box.y)
    boxes.push(box)
  }

  boxes
}

// The column at which a mark starts if it's centered on the body. Where that falls between two, it
// takes the one that brings its nearest row closer to the middle, so an accent points at its
// letter.
fn centered(mark: Mark, body: Rect) -> Int {
  box = mark.bitmap.box
  nearest_row = if mark.side is :above { box.y } else { box.top() - 1 }
  tip = bounds(mark.bitmap.ink().filter(pixel => pixel.y == nearest_row))
  is_tip_on_left = tip.x - box.x < box.right() - tip.right()
  spare = body.width - box.width
  body.x + if is_tip_on_left { spare.ceil_div(2) } else { spare.floor_div(2) }
}
