import ./sketches { sketch_glyph }

// Each recipe is shown as its letter, a * if it puts a mark over its dot, and its marks in hex.
fn recipes_in(font_codes: Str, character: Str) -> Text {
  index = Index.of(Map.of(font_codes.char_list(), code => (code, sketch_glyph("#"))))
  index.recipes(character).map(describe).join(" ")
}

fn describe(recipe: Recipe) -> Text {
  star = if recipe.puts_mark_over_dot { "*" } else { "" }
  "{recipe.letter}{star}" + recipe.marks.map(mark => "+{Int(mark).hex(3)}").join("")
}

test recipes_in {
  "a", "é"                  => ""
  "eé", "e\u{301}"          => "é e+301"
  "eẹèé", "ẹ\u{301}"        => "é+323 ẹ+301 e+323+301"
  "eẹèé", "e\u{301}\u{323}" => "é+323 ẹ+301 e+323+301"
  "eé", "e\u{304}\u{301}"   => "e+304+301"
  "eé", "e\u{301}\u{301}"   => "é+301 e+301+301"
  "eẹę", "ę\u{323}"         => "ę+323 e+328+323"
  "ẹ", "ę\u{323}"           => ""
  "\u{2126}", "\u{3a9}"     => "\u{2126}"
  "\u{1100}", "\u{ac00}"    => ""
}

test "only an i's first mark above goes over its dot" {
  expect recipes_in("iıịí", "ị\u{301}") == "í+323 ı+323+301 ị*+301 i*+323+301"
  expect recipes_in("iı", "ị") == "i+323"
  expect recipes_in("í", "í\u{304}") == "í+304"
  expect recipes_in("I", "Í") == "I+301"
}
