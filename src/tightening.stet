// Narrows the gaps between a letter and its marks until they fit in a fixed line.
import ./fixed_line { FixedLine }
import ./pixels { Rect }
import ./stacking { Gaps, Mark, bottom_of, top_of }

// The gap that's wanted before each mark, and the line that it gives way to.
pub data Spacing { gap: Size, line: FixedLine = FixedLine {} }

spec fn fits_above(letter: Rect, marks: [Mark], gap: Int, line: FixedLine) -> Bool {
  if line.ascent is some(rows) { top_of(letter, marks, gap) <= rows }
}

spec fn fits_below(letter: Rect, marks: [Mark], gap: Int, line: FixedLine) -> Bool {
  if line.descent is some(rows) { bottom_of(letter, marks, gap) >= -rows }
}

// On each side, the gaps are as wanted, or else narrower because one more row each would stick out.
pub spec fn Spacing.allows(self, gaps: Gaps, letter: Rect, marks: [Mark]) -> Bool {
  (gaps.above == @gap
      or (gaps.above < @gap and not fits_above(letter, marks, gaps.above + 1, @line)))
    and (gaps.below == @gap
      or (gaps.below < @gap and not fits_below(letter, marks, gaps.below + 1, @line)))
}

// Returns none if the letter would stick out even with no gaps.
pub fn Spacing.gaps_for(self, letter: Rect, marks: [Mark]) -> Gaps? {
  claim (result is not none)
    == (fits_above(letter, marks, 0, @line) and fits_below(letter, marks, 0, @line))
  claim if result is some(gaps) {
    @allows(gaps, letter, marks)
      and fits_above(letter, marks, gaps.above, @line)
      and fits_below(letter, marks, gaps.below, @line)
  }

  var gaps = Gaps { above: @gap, below: @gap }
  if @line.ascent is some(rows) {
    used = letter.top() + marks.sum(mark => if mark.side is :above { height(mark) } else { 0 })
    gaps.above = try share(rows - used, marks.count(mark => mark.side is :above), @gap)
  }

  if @line.descent is some(rows) {
    used = marks.sum(mark => if mark.side is :above { 0 } else { height(mark) }) - letter.y
    gaps.below = try share(rows - used, marks.count(mark => mark.side is :below), @gap)
  }

  gaps
}

fn height(mark: Mark) -> Int { mark.bitmap.box.height }

// The most rows that each of the gaps can have, up to those that are wanted.
fn share(spare_rows: Int, gap_count: Size, wanted: Size) -> Size? {
  if spare_rows < 0 { return none }
  if gap_count == 0 { wanted } else { min(wanted, spare_rows / gap_count) }
}
