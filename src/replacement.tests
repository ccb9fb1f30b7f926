import ./sketches { sketch_glyph }

// Each pair is a glyph's DWIDTH and SWIDTH.
fn swidth_beside(widths: [(Int, Int?)]) -> Int? {
  var source = Map<Char, Glyph>()
  for at, (in_pixels, scalable) in widths {
    source[Char(u8(at))] = Glyph {
      ..sketch_glyph("#"),
      advance: Point { x: in_pixels, y: 0 },
      scalable_advance: scalable.map(x => Point { x, y: 0 }),
    }
  }

  hollow_box(source).scalable_advance?.x
}

test swidth_beside {
  [(1, 106), (6, 640), (9, none)] => 533
  [(6, none)]                     => none
  [(0, 0)]                        => none
  [(1, 32_767)]                   => none
  []                              => none
}
