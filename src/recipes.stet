// Works out which of a font's glyphs a character can be made from.
import unicode
import unicode/forms
import ./characters { form_of, form_of_text, is_mark }
import ./font { Glyph }
import ./marks

// A glyph to start from, and the marks that it still lacks. `puts_mark_over_dot` says that the
// glyph is an i or a j that gets its first mark above. That goes by spelling alone. Whether its dot
// is then cut depends on its pixels, which letter_shape.stet judges.
pub data Recipe { letter: Char, marks: List<Char>, puts_mark_over_dot: Bool = false }

// Following the recipe gives the character that has this form, and no other.
pub spec fn Recipe.spells(self, form: [Int]) -> Bool {
  opaque
  starts_from_itself = form_of([@letter] + @marks) == form
    and hanging(form_of([@letter]) + @marks.map(mark => Int(u32(mark)))) == hanging(form)
    and @puts_mark_over_dot == (spells_plain_i_or_j(form_of([@letter])) and goes_above(@marks))

  // A dotless letter stands for the dotted one, but only under a mark.
  starts_from_dotless = form.size > 0
    and ((@letter == 'ı' and is_i(form[0])) or (@letter == 'ȷ' and is_j(form[0])))
    and form[1..] == @marks.map(mark => Int(u32(mark)))
    and goes_above(@marks)
    and not @puts_mark_over_dot

  starts_from_itself or starts_from_dotless
}

// The marks under a letter, from the nearest outward. Unicode lets a cedilla and a dot be spelled
// in either order, but there's only one way to draw them.
spec fn hanging(parts: [Int]) -> List<Int> {
  parts.filter(part => any mark: Char {
    Int(u32(mark)) == part and marks.side_of(mark) is :attached | :below
  })
}

// Each is Latin or Cyrillic.
spec fn is_i(code: Int) -> Bool { code == 0x69 or code == 0x456 }
spec fn is_j(code: Int) -> Bool { code == 0x6a or code == 0x458 }

// It's spelled with no mark above, so whatever is drawn above its stem is its dot.
spec fn spells_plain_i_or_j(form: [Int]) -> Bool {
  form.size > 0 and (is_i(form[0]) or is_j(form[0])) and every mark: Char {
    if form.has(Int(u32(mark))) { marks.side_of(mark) != :above }
  }
}

spec fn goes_above(parts: [Char]) -> Bool { parts.any(part => marks.side_of(part) == :above) }

// A font's codes, filed under the letter that each is based on, so that e leads to e, é and ẹ.
pub type Index { by_letter: Map<Char, List<Char>> }

pub fn Index.of(glyphs: Map<Char, Glyph>) -> Index {
  var by_letter = Map<Char, List<Char>>()
  for code, _ in glyphs {
    by_letter.get_or_insert(decompose("{code}")[0], []).push(code)
  }

  Index { by_letter }
}

pub fn decompose(character: Str) -> List<Char> {
  claim result.map(code => Int(u32(code))) == form_of_text(character)

  proof forms.form_matches_spec(:nfd, character)
  unicode.nfd(character).char_list()
}

// Under a mark, these are written without their dot.
table dotless_form(letter: Char) -> Char? {
  'i' or '\u{456}' => 'ı'
  'j' or '\u{458}' => 'ȷ'
  else             => none
}

// Every way to make the character, best first. The more of it that the font's designer drew, the
// better, and that matters most above the letter, where room is short.
pub fn Index.recipes(self, character: Str) -> List<Recipe> {
  require not character.is_empty()
  claim every recipe in result { recipe.spells(form_of_text(character)) }

  parts = decompose(character)
  var found = List<Recipe>()
  if @by_letter.get(parts[0]) is some(codes) {
    found = codes.filter_map(code => starting_from(code, parts))
  }

  if dotless_form(parts[0]) is some(dotless)
      and @by_letter.has(dotless)
      and count_above(parts[1..]) > 0 {
    found.push(Recipe { letter: dotless, marks: parts[1..] })
  }

  found.sort_by(recipe => {
    (recipe.puts_mark_over_dot, recipe.marks.size, count_above(recipe.marks), recipe.letter)
  })

  found
}

// Returns none unless the letter and some further marks spell the same character as `parts`. Marks
// on one side can't change places, so é isn't a start for an e with a macron under its acute, nor ẹ
// for one with a cedilla above its dot.
fn starting_from(letter: Char, parts: [Char]) -> Recipe? {
  claim if result is some(recipe) { recipe.spells(parts.map(code => Int(u32(code)))) }

  drawn = decompose("{letter}")
  var lacking = copy parts
  for part in drawn { _ = lacking.remove(try lacking.find(part)) }
  if not lacking.all(is_mark) { return none }

  var spelling = "{letter}"
  for at, mark in lacking {
    invariant utf8_chars(spelling) == ([letter] + lacking[..at]).map(code => Int(u32(code)))

    spelling.push_char(mark)
  }

  if decompose(spelling) != parts or under(drawn + lacking) != under(parts) { return none }

  is_plain_i_or_j = dotless_form(drawn[0]) is not none and count_above(drawn) == 0
  prove is_plain_i_or_j == spells_plain_i_or_j(form_of([letter]))
  Recipe {
    letter,
    marks: lacking,
    puts_mark_over_dot: is_plain_i_or_j and count_above(lacking) > 0,
  }
}

fn under(parts: [Char]) -> List<Char> {
  claim result.map(code => Int(u32(code))) == hanging(parts.map(code => Int(u32(code))))

  parts.filter(part => marks.side_of(part) is :attached | :below)
}

fn count_above(parts: [Char]) -> Int {
  claim result >= 0 and (result > 0) == goes_above(parts)

  parts.count(part => marks.side_of(part) == :above)
}
