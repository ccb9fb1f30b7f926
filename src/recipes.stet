// Works out which of a font's glyphs a character can be made from.
import unicode
import ./characters { is_mark }
import ./font { Glyph }
import ./marks

// A glyph to start from, and the marks that it still lacks.
pub data Recipe { letter: Char, marks: List<Char>, must_lose_dot: Bool = false }

// A font's codes, filed under the letter that each is based on, so that e leads to e, é and ẹ.
pub type Index { by_letter: Map<Char, List<Char>> }

pub fn Index.of(glyphs: Map<Char, Glyph>) -> Index {
  var by_letter = Map<Char, List<Char>>()
  for code, _ in glyphs {
    by_letter.get_or_insert(decompose("{code}")[0], []).push(code)
  }

  Index { by_letter }
}

pub fn decompose(character: Str) -> List<Char> { unicode.nfd(character).char_list() }

// These lose their dot under a mark, and the second of each pair is the letter without it.
table dotless_form(letter: Char) -> Char? {
  'i' or '\u{456}' => 'ı'
  'j' or '\u{458}' => 'ȷ'
  else             => none
}

// Every way to make the character, best first. The more of it that the font's designer drew, the
// better, and that matters most above the letter, where room is short.
pub fn Index.recipes(self, character: Str) -> List<Recipe> {
  require not character.is_empty()

  parts = decompose(character)
  var found = List<Recipe>()
  if @by_letter.get(parts[0]) is some(codes) {
    found = codes.filter_map(code => starting_from(code, parts))
  }

  if dotless_form(parts[0]) is some(dotless)
      and @by_letter.has(dotless)
      and count_above(parts) > 0 {
    found.push(Recipe { letter: dotless, marks: parts[1..] })
  }

  found.sort_by(recipe => {
    (recipe.must_lose_dot, recipe.marks.size, count_above(recipe.marks), recipe.letter)
  })

  found
}

// Returns none unless the letter and some further marks spell the same character as `parts`. Marks
// on one side can't change places, so é isn't a start for an e with a macron under its acute.
fn starting_from(letter: Char, parts: [Char]) -> Recipe? {
  drawn = decompose("{letter}")
  var lacking = copy parts
  for part in drawn { _ = lacking.remove(try lacking.find(part)) }
  if not lacking.all(is_mark) { return none }

  var spelling = "{letter}"
  for mark in lacking { spelling.push_char(mark) }
  if decompose(spelling) != parts { return none }

  has_dot = dotless_form(drawn[0]) is not none and count_above(drawn) == 0
  Recipe { letter, marks: lacking, must_lose_dot: has_dot and count_above(lacking) > 0 }
}

fn count_above(parts: [Char]) -> Int { parts.count(part => marks.side_of(part) == :above) }
