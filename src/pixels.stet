// Pixels and the boxes around them, in BDF's coordinates: x grows to the right of a glyph's origin,
// and y grows upward from its baseline.

pub data Point { x: Int, y: Int }

// (x, y) is the bottom left pixel.
pub data Rect { x: Int, y: Int, width: Size, height: Size }

// The first column past the box.
pub fn Rect.right(self) -> Int { @x + @width }

// The first row above the box.
pub fn Rect.top(self) -> Int { @y + @height }

pub fn Rect.is_empty(self) -> Bool { @width == 0 or @height == 0 }

pub spec fn is_inside(pixel: Point, box: Rect) -> Bool {
  box.x <= pixel.x < box.x + box.width and box.y <= pixel.y < box.y + box.height
}

// The box holds all of the ink, and there's ink on each of its four edges.
pub spec fn is_exact(box: Rect, ink: [Point]) -> Bool {
  if ink.size == 0 { return box == Rect { x: 0, y: 0, width: 0, height: 0 } }
  ink.all(pixel => is_inside(pixel, box))
    and ink.any(pixel => pixel.x == box.x)
    and ink.any(pixel => pixel.y == box.y)
    and ink.any(pixel => pixel.x == box.x + box.width - 1)
    and ink.any(pixel => pixel.y == box.y + box.height - 1)
}

pub fn bounds(ink: [Point]) -> Rect {
  claim is_exact(result, ink)

  first = ink.first() else return Rect { x: 0, y: 0, width: 0, height: 0 }
  var left = first.x, right = first.x, bottom = first.y, top = first.y
  for pixel in ink {
    left = min(left, pixel.x)
    right = max(right, pixel.x)
    bottom = min(bottom, pixel.y)
    top = max(top, pixel.y)
  }

  Rect { x: left, y: bottom, width: right - left + 1, height: top - bottom + 1 }
}

// The smallest box around all of these. An empty box has no pixels, so its place doesn't count.
pub fn enclosing(boxes: [Rect]) -> Rect {
  claim every box in boxes {
    box.is_empty()
      or (result.x <= box.x
        and box.x + box.width <= result.x + result.width
        and result.y <= box.y
        and box.y + box.height <= result.y + result.height)
  }

  claim if boxes.all(box => box.is_empty()) {
    result == Rect { x: 0, y: 0, width: 0, height: 0 }
  } else {
    boxes.any(box => not box.is_empty() and box.x == result.x)
      and boxes.any(box => not box.is_empty() and box.y == result.y)
      and boxes.any(box => not box.is_empty() and box.x + box.width == result.x + result.width)
      and boxes.any(box => not box.is_empty() and box.y + box.height == result.y + result.height)
  }

  first = boxes.first_where(box => not box.is_empty()) else return bounds([])
  var left = first.x, right = first.right(), bottom = first.y, top = first.top()
  for box in boxes {
    if box.is_empty() { continue }
    left = min(left, box.x)
    right = max(right, box.right())
    bottom = min(bottom, box.y)
    top = max(top, box.top())
  }

  Rect { x: left, y: bottom, width: right - left, height: top - bottom }
}

test bounds {
  []                      => Rect { x: 0, y: 0, width: 0, height: 0 }
  [Point { x: 2, y: -1 }] => Rect { x: 2, y: -1, width: 1, height: 1 }
  [Point { x: 2, y: -1 }, Point { x: -1, y: 3 }] => Rect { x: -1, y: -1, width: 4, height: 5 }
}
