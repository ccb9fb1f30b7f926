test "rows go from the top down, and the high bit is on the left" {
  bitmap = Bitmap.of([Point { x: -1, y: 2 }, Point { x: 7, y: 0 }, Point { x: 1, y: 0 }])
  expect bitmap.box == Rect { x: -1, y: 0, width: 9, height: 3 }
  expect bitmap.rows == [[0x80, 0x00], [0x00, 0x00], [0x20, 0x80]]
}

test "padding isn't ink" {
  expect unpack(Rect { x: 3, y: 4, width: 2, height: 1 }, [[0x7f]]) == [Point { x: 4, y: 4 }]
}

test "a bitmap gives back the pixels that it was made of" (places: List<(i8, i8)>) {
  ink = places.map(((x, y)) => Point { x, y })
  expect Set.of(Bitmap.of(ink).ink()) == Set.of(ink)
}
