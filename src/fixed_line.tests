import ./sketches { sketch_glyph }

fn misfit_in(ascent: Size?, descent: Size?) -> Misfit? {
  glyphs = Map.of_pairs([
    (' ', sketch_glyph(".", y: 9)),
    ('a', sketch_glyph("#/#/#", y: -1)),
    ('b', sketch_glyph("#/#/#")),
    ('g', sketch_glyph("#/#/#", y: -2)),
  ])

  FixedLine { ascent, descent }.refuse_misfits(glyphs) catch misfit { return misfit }
  none
}

test misfit_in {
  none, none => none
  3, 2       => none
  2, 2       => Misfit { code: 'b', side: :ascent, rows: 3 }
  0, none    => Misfit { code: 'b', side: :ascent, rows: 3 }
  3, 1       => Misfit { code: 'g', side: :descent, rows: 2 }
  none, 0    => Misfit { code: 'g', side: :descent, rows: 2 }
}
