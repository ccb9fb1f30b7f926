import ./bitmap { Bitmap }
import ./pixels { Point }
import ./sketches { sketch }
import ./stacking { Side }

fn mark_of(side: Side, rows: Int) -> Mark {
  Mark { side, bitmap: sketch("#" + "/#".repeat(rows - 1)) }
}

// The gaps for a letter of 5 rows with two accents, a cedilla and a dot, if 3 are wanted.
fn gaps_in(ascent: Size?, descent: Size?) -> (Int, Int)? {
  marks = [mark_of(:attached, 2), mark_of(:below, 1), mark_of(:above, 1), mark_of(:above, 2)]
  spacing = Spacing { gap: 3, line: FixedLine { ascent, descent } }
  gaps = try spacing.gaps_for(Rect { x: 0, y: 0, width: 1, height: 5 }, marks)
  (gaps.above, gaps.below)
}

test gaps_in {
  none, none => (3, 3)
  99, 99     => (3, 3)
  14, 6      => (3, 3)
  13, 6      => (2, 3)
  12, none   => (2, 3)
  11, 5      => (1, 2)
  none, 4    => (3, 1)
  8, 3       => (0, 0)
  7, 99      => none
  99, 2      => none
}

type Few = Int where 0 <= it <= 30
type Height = Int where 1 <= it <= 4

// A slow model of tightening, which draws the letter and takes a row from each gap until it fits.
fn gaps_by_trial(letter: Rect, marks: [Mark], spacing: Spacing) -> Gaps? {
  column = Bitmap.of(List.filled_by(letter.height, up => Point { x: 0, y: letter.y + up }))
  var gaps = Gaps { above: spacing.gap, below: spacing.gap }
  loop {
    box = (stacking.stack(column, 1, marks, gaps) else panic("it's small")).bitmap.box
    if spacing.line.ascent is some(rows) and box.top() > rows {
      gaps.above = try Size.of(gaps.above - 1)
    } else if spacing.line.descent is some(rows) and box.y < -rows {
      gaps.below = try Size.of(gaps.below - 1)
    } else {
      return gaps
    }
  }
}

test "the gaps are those that taking a row at a time comes to" (
  top: Few,
  rows: Height,
  parts: List<(Side, Height)>,
  gap: Few,
  ascent: Few?,
  descent: Few?,
) {
  letter = Rect { x: 0, y: top - 15, width: 1, height: rows }
  marks = parts.first_items(6).map(((side, tall)) => mark_of(side, tall))
  spacing = Spacing { gap, line: FixedLine { ascent, descent } }
  expect spacing.gaps_for(letter, marks) == gaps_by_trial(letter, marks, spacing)
}
