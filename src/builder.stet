// Builds the glyph for a character that the font lacks.
import ./bitmap { Bitmap }
import ./characters { is_mark }
import ./code_points { label }
import ./font { Glyph }
import ./letter_shape
import ./marks
import ./pixels { Point }
import ./recipes { Recipe, decompose }
import ./stacking { Gaps, Mark, Stack }
import ./tightening { Spacing }

// Why a character can't be built.
pub type Reason =
  | no_glyph
  | no_letter(Char)
  | blank_letter(Char)
  | no_mark(Char)
  | cannot_stack(Char)
  | too_large
  | sticks_out
  | no_free_code

pub fn Reason.message(self) -> Text {
  match self {
    :no_glyph => "the font has no glyph for it"
    :no_letter(code) => "the font has no glyph for the letter {label(code)}"
    :blank_letter(code) => "the letter {label(code)} has no ink or no width"
    :no_mark(code) => "the font has no shape for the mark {label(code)}"
    :cannot_stack(code) => "the mark {label(code)} doesn't stack above or below"
    :too_large => "it would be too large for a font"
    :sticks_out => "it would stick out of the line, even with no gaps"
    :no_free_code => "every private-use code is taken"
  }
}

// The glyphs of the source font that went into a built one, and what was done to make them fit.
pub data Ingredients { letter: Char, lost_dot: Bool, shapes: List<Char>, is_tightened: Bool }

pub data Built { glyph: Glyph, ingredients: Ingredients }

// The glyph was built from a letter and marks that spell the character with this form.
pub spec fn is_built_as(
  form: [Int],
  glyph: Glyph,
  used: Ingredients,
  source: Map<Char, Glyph>,
  spacing: Spacing,
) -> Bool {
  opaque
  any recipe: Recipe {
    recipe.spells(form) and follows(glyph, used, recipe, source, spacing)
  }
}

// The glyph is a stack of the recipe's letter and every one of its marks, as the source draws them.
pub spec fn follows(
  glyph: Glyph,
  used: Ingredients,
  recipe: Recipe,
  source: Map<Char, Glyph>,
  spacing: Spacing,
) -> Bool {
  opaque
  base = source.get(recipe.letter) else return false
  loses_dot = recipe.puts_mark_over_dot and letter_shape.has_dot_to_cut(base.bitmap)
  used.letter == recipe.letter and used.lost_dot == loses_dot and any letter: Bitmap {
    is_the_letter = if loses_dot {
      letter_shape.is_all_but_dot(letter, base.bitmap)
    } else {
      letter == base.bitmap
    }

    is_the_letter and not letter.is_blank() and any added: List<Mark> {
      are_the_marks(added, used.shapes, recipe.marks, source) and any gaps: Gaps {
        spacing.allows(gaps, letter.box, added)
          and used.is_tightened == (gaps.above < spacing.gap or gaps.below < spacing.gap)
          and any stack: Stack {
            stack.is_made_of(letter, base.advance.x, added, gaps)
              and glyph.bitmap == stack.bitmap
              and glyph.advance.x == stack.advance
          }
      }
    }
  }
}

spec fn are_the_marks(
  added: [Mark],
  shapes: [Char],
  wanted: [Char],
  source: Map<Char, Glyph>,
) -> Bool {
  added.size == wanted.size and shapes.size == wanted.size and every i, mark in wanted {
    marks.side_of(mark) == added[i].side
      and marks.can_draw(shapes[i], mark)
      and source.get(shapes[i])?.bitmap == added[i].bitmap
      and not added[i].bitmap.is_blank()
  }
}

// A letter that fits is drawn as if there were no line. That's tried first, since tightening could
// rescue a better recipe that's too large for a font, and so change the letter.
pub fn build(
  character: Str,
  options: [Recipe],
  source: Map<Char, Glyph>,
  spacing: Spacing,
) -> Built {
  claim if succeeds {
    not result.glyph.bitmap.is_blank() and spacing.line.holds(result.glyph.bitmap)
  }

  claim if succeeds {
    any recipe in options {
      follows(result.glyph, result.ingredients, recipe, source, spacing)
    }
  }

  loose = follow_first(character, options, source, Spacing { gap: spacing.gap }) catch _ {
    return follow_first(character, options, source, spacing)
  }

  if spacing.line.has_room_for(loose.glyph.bitmap) { return loose }
  follow_first(character, options, source, spacing)
}

// Follows the first recipe that works. If none does, it fails as the best one did.
fn follow_first(
  character: Str,
  options: [Recipe],
  source: Map<Char, Glyph>,
  spacing: Spacing,
) -> Built {
  claim if succeeds {
    not result.glyph.bitmap.is_blank() and spacing.line.holds(result.glyph.bitmap)
  }

  claim if succeeds {
    any recipe in options {
      follows(result.glyph, result.ingredients, recipe, source, spacing)
    }
  }

  var first_reason: Reason? = none
  for recipe in options {
    built = follow(recipe, source, spacing) catch reason {
      if first_reason is none { first_reason = reason }
      continue
    }

    return built
  }

  fail first_reason else why_no_recipe(decompose(character))
}

fn why_no_recipe(parts: [Char]) -> Reason {
  if parts.size > 1 and parts[1..].all(is_mark) { :no_letter(parts[0]) } else { :no_glyph }
}

fn follow(recipe: Recipe, source: Map<Char, Glyph>, spacing: Spacing) -> Built {
  claim if succeeds {
    not result.glyph.bitmap.is_blank() and spacing.line.holds(result.glyph.bitmap)
  }

  claim if succeeds {
    follows(result.glyph, result.ingredients, recipe, source, spacing)
  }

  base = source[recipe.letter]
  if base.bitmap.is_blank() or base.advance.x <= 0 { fail Reason.blank_letter(recipe.letter) }

  var shapes = List<Char>(), added = List<Mark>()
  for at, mark in recipe.marks {
    invariant are_the_marks(added, shapes, recipe.marks[..at], source)

    side = marks.side_of(mark) else fail Reason.cannot_stack(mark)
    shape = marks.shape_of(mark, source) else fail Reason.no_mark(mark)
    shapes.push(shape)
    added.push(Mark { side, bitmap: source[shape].bitmap })
  }

  letter = if recipe.puts_mark_over_dot {
    letter_shape.without_dot(base.bitmap)
  } else {
    base.bitmap
  }

  gaps = spacing.gaps_for(letter.box, added) else fail Reason.sticks_out
  stack = stacking.stack(letter, base.advance.x, added, gaps) else fail Reason.too_large
  Built {
    glyph: Glyph { ..widened(base, stack.advance), bitmap: stack.bitmap },
    ingredients: Ingredients {
      letter: recipe.letter,
      lost_dot: letter != base.bitmap,
      shapes,
      is_tightened: min(gaps.above, gaps.below) < spacing.gap,
    },
  }
}

fn widened(glyph: Glyph, advance: Int) -> Glyph {
  var wide = Glyph { ..glyph, advance: Point { ..glyph.advance, x: advance } }
  if edit wide.scalable_advance is some(scalable) {
    scalable.x = scalable.x * advance / glyph.advance.x
    if not font.is_metric(scalable.x) { fail Reason.too_large }
  }

  wide
}
