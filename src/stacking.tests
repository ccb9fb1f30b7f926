import ./sketches { sketch }

fn above(picture: Str) -> Mark { Mark { side: :above, bitmap: sketch(picture, x: -9, y: 20) } }
fn below(picture: Str) -> Mark { Mark { side: :below, bitmap: sketch(picture, x: 4, y: 1) } }

fn drawn(letter: Str, advance: Size, marks: [Mark], gap: Size = 1) -> Bitmap? {
  stack(sketch(letter), advance, marks, Gaps { above: gap, below: gap })?.bitmap
}

test "marks are centered, and go outward in order" {
  expect drawn("###/#.#", 4, [below("#"), above("###"), above("#"), below("###")])
    == sketch(".#./.../###/.../###/#.#/.../.#./.../###", y: -4)
}

test "the gap can be changed, and an attached mark has none" {
  expect drawn("###", 4, [above("#"), below("#")], gap: 0) == sketch(".#./###/.#.", y: -1)
  expect drawn("###", 4, [Mark { ..below("#"), side: :attached }, above("#")], gap: 2)
    == sketch(".#./.../.../###/.#.", y: -1)
}

test "each side has its own gap" {
  expect stack(sketch("###"), 4, [above("#"), below("#")], Gaps { above: 0, below: 2 })?.bitmap
    == sketch(".#./###/.../.../.#.", y: -3)
}

test "an accent that can't be centered points at the middle" {
  expect drawn("###", 4, [above(".#/#.")]) == sketch("..#/.#./.../###")
  expect drawn("###", 4, [above("#./.#")]) == sketch("#../.#./.../###")
}

test "a dot goes under the stem, whatever accent the letter has" {
  expect drawn("..#/.../#../#..", 4, [below("#")]) == sketch("..#/.../#../#../.../#..", y: -2)
}

test "a mark moves to stay in the letter's width, and only widens it if it has to" {
  expect drawn("#", 3, [above("###")]) == sketch("###/.../#..")
  expect drawn("#", 2, [above("#####")]) == sketch("#####/...../.#...")
  expect stack(sketch("#"), 2, [above("#####")], Gaps { above: 1, below: 1 })?.advance == 5
}

test "a stack is refused only when it's too tall for a font" {
  expect drawn("#", 2, List.filled(16_383, above("#")))?.box.height == 32_767
  expect drawn("#", 2, List.filled(16_384, above("#"))) is none
}

fn bitmap_of(places: [(i8, i8)]) -> Bitmap { Bitmap.of(places.map(((x, y)) => Point { x, y })) }

test "any small stack is built, with as many pixels as its parts" (
  letter: List<(i8, i8)>,
  advance: u8,
  parts: List<(Side, List<(i8, i8)>)>,
  gap_above: u8,
  gap_below: u8,
) {
  marks = parts.first_items(20).map(((side, places)) => Mark { side, bitmap: bitmap_of(places) })
  gaps = Gaps { above: gap_above, below: gap_below }
  expect drawn_pixels(stack(bitmap_of(letter), advance, marks, gaps))
    == Set.of(letter).size + marks.sum(mark => mark.bitmap.ink().size)
}

fn drawn_pixels(made: Stack?) -> Int? { made.map(each_stack => each_stack.bitmap.ink().size) }
