// Decides what the new font holds for each character that the app uses.
import unicode
import ./builder { Built, Ingredients, Reason, is_built_as }
import ./characters { codes_of, form_of, form_of_text, is_character, single_code }
import ./font { Glyph }
import ./private_codes { PrivateCodes, is_private }
import ./recipes { Index }
import ./replacement { hollow_box, replacement_code }
import ./tightening { Spacing }

pub type Subset {
  pub readonly glyphs: Map<Char, Glyph> = Map(),
  pub readonly codes: Map<Text, Char> = Map(),  // the glyph for each spelling in the text
  pub readonly built: Map<Char, Ingredients> = Map(),
  pub readonly missing: Map<Text, Reason> = Map(),
  has_hollow_box: Bool = false,
}
  // No spelling leads to a glyph that isn't there.
  claim every _, code in @codes { @glyphs.has(code) }
  claim every character, _ in @missing { @codes.get(character) == replacement_code }

// The hollow box is neither kept nor built.
pub fn Subset.kept_count(self) -> Int {
  @glyphs.size - @built.size - if @has_hollow_box { 1 } else { 0 }
}

pub fn Subset.tightened_count(self) -> Int { @built.count((_, used) => used.is_tightened) }

// Whatever has one of the source's codes is the source's glyph, untouched.
pub spec fn is_faithful(glyphs: Map<Char, Glyph>, source: Map<Char, Glyph>) -> Bool {
  every code, glyph in glyphs { not source.has(code) or source.get(code) == glyph }
}

// If the source has the character as it's spelled, it's shown by the glyph with its own code.
pub spec fn Subset.keeps(self, character: Text, source: Map<Char, Glyph>) -> Bool {
  if single_code(character) is some(code) and source.has(code) {
    @codes.get(character) == code and not @missing.has(character)
  } else {
    true
  }
}

// The glyph with this code is the character with this form: the source's own glyph for it, or else
// a stack of its letter and marks.
pub spec fn Subset.shows(
  self,
  code: Char,
  form: [Int],
  source: Map<Char, Glyph>,
  spacing: Spacing,
) -> Bool {
  glyph = @glyphs.get(code) else return false
  if source.has(code) {
    source.get(code) == glyph and form_of([code]) == form
  } else {
    @built.get(code) is some(used) and is_built_as(form, glyph, used, source, spacing)
  }
}

// Each spelling leads to its own letter, unless it's listed as missing.
pub spec fn Subset.has_right_letters(self, source: Map<Char, Glyph>, spacing: Spacing) -> Bool {
  every character, code in @codes {
    @missing.has(character) or @shows(code, form_of_text(character), source, spacing)
  }
}

// So does a code point that's drawn without the table. Each glyph is what its code says, unless
// it's the hollow box, or has a private code which the text doesn't use.
pub spec fn Subset.has_right_codes(
  self,
  source: Map<Char, Glyph>,
  wanted: [Text],
  spacing: Spacing,
) -> Bool {
  every code, _ in @glyphs {
    @shows(code, form_of([code]), source, spacing)
      or is_spare(code, wanted)
      or (code == replacement_code and @has_hollow_box)
  }
}

spec fn is_spare(code: Char, wanted: [Text]) -> Bool {
  opaque
  is_private(code) and every character in wanted { not codes_of(character).has(code) }
}

pub spec fn Subset.has_only_characters(self) -> Bool {
  every character, _ in @codes { is_character(codes_of(character)) }
}

pub fn make(source: Map<Char, Glyph>, wanted: [Text], spacing: Spacing) -> Subset {
  claim is_faithful(result.glyphs, source)
  claim every character in wanted { result.codes.has(character) }
  claim every character in wanted { result.keeps(character, source) }
  claim result.has_right_letters(source, spacing)
  claim result.has_right_codes(source, wanted, spacing)

  // A blank glyph can only come from the source.
  claim every code, glyph in result.glyphs { source.has(code) or not glyph.bitmap.is_blank() }

  // The table has only the text's own spellings.
  claim every character, _ in result.codes { wanted.has(character) }

  taken = source.keys() + wanted.flat_map(character => character.char_list())
  var supplier = Supplier {
    index: Index.of(source),
    spacing,
    private: PrivateCodes.avoiding(Set.of(taken)),
  }

  var subset = Subset {}

  // The order makes the private codes depend on which characters are used, and not on where.
  in_order = wanted.sorted_by(character => unicode.nfd(character))
  for at, character in in_order {
    invariant every done in in_order[..at] { subset.codes.has(done) }
    invariant every done, _ in subset.codes { subset.keeps(done, source) }
    invariant supplier.spacing == spacing
    invariant every code: Char {
      if is_private(code) and not supplier.private.taken.has(code) { is_spare(code, wanted) }
    }

    invariant every code, glyph in subset.glyphs { source.has(code) or not glyph.bitmap.is_blank() }
    invariant subset.has_right_letters(source, spacing)
    invariant subset.has_right_codes(source, wanted, spacing)
    invariant every form, code in supplier.built_forms {
      subset.shows(code, form_of_text(form), source, spacing)
    }

    invariant every done, _ in subset.codes { wanted.has(done) }

    if subset.codes.has(character) { continue }

    spec before = subset
    supply = supplier.supply(character, source)
    subset.add(character, supply, source)
    prove every done, code in before.codes {
      subset.codes.get(done) == code and subset.missing.has(done) == before.missing.has(done)
    }

    prove subset.keeps(character, source)
    prove every done, code in before.codes {
      before.missing.has(done) or subset.shows(code, form_of_text(done), source, spacing)
    }

    prove every code, _ in before.glyphs {
      subset.shows(code, form_of([code]), source, spacing)
        or is_spare(code, wanted)
        or (code == replacement_code and subset.has_hollow_box)
    }

    prove if supply is :built(code, _) {
      subset.shows(code, form_of_text(character), source, spacing)
    }

    prove if supply is :kept(code) { subset.shows(code, form_of_text(character), source, spacing) }
    prove if supply is :built_earlier(code) {
      subset.shows(code, form_of_text(character), source, spacing)
    }
  }

  subset
}

// How a character will be shown.
type Supply = kept(Char) | built(Char, Built) | built_earlier(Char) | missing(Reason)

fn Subset.add(edit self, character: Text, supply: Supply, source: Map<Char, Glyph>) {
  proved require not @codes.has(character)
  claim if is_faithful(old @glyphs, source) { is_faithful(@glyphs, source) }
  claim @missing.has(character) == (supply is :missing(_))
  claim @has_hollow_box or not old @has_hollow_box
  claim @codes.get(character) == match supply {
    :kept(code) | :built(code, _) | :built_earlier(code) => code
    :missing(_) => replacement_code
  }

  // A built glyph is never replaced, and no glyph is removed.
  claim every code, glyph in old @glyphs {
    @glyphs.has(code)
      and (source.has(code)
        or (@glyphs.get(code) == glyph and @built.get(code) == (old @built).get(code)))
  }

  claim if supply is :kept(code) { source.has(code) and @glyphs.has(code) }
  claim if supply is :built(code, built) {
    not source.has(code)
      and @glyphs.get(code) == built.glyph
      and @built.get(code) == built.ingredients
  }

  claim every code, glyph in @glyphs {
    (old @glyphs).has(code)
      or source.has(code)
      or (supply is :built(added, _) and added == code)
      or (code == replacement_code and @has_hollow_box and not glyph.bitmap.is_blank())
  }

  claim every other: Text {
    other == character
      or (@codes.get(other) == (old @codes).get(other)
        and @missing.has(other) == (old @missing).has(other))
  }

  match supply {
    :kept(code) => {
      @glyphs[code] = source[code]
      @codes[character] = code
    }
    :built(code, built) => {
      if source.has(code) or @glyphs.has(code) or code == replacement_code {
        panic("a built glyph has a code of its own")
      }

      @glyphs[code] = built.glyph
      @built[code] = built.ingredients
      @codes[character] = code
    }
    :built_earlier(code) => {
      if not @glyphs.has(code) { panic("each built glyph is added") }
      @codes[character] = code
    }
    :missing(reason) => {
      if not @glyphs.has(replacement_code) {
        @glyphs[replacement_code] = source.get(replacement_code) else hollow_box(source)
        if not source.has(replacement_code) { @has_hollow_box = true }
      }

      @codes[character] = replacement_code
      @missing[character] = reason
    }
  }
}

type Supplier {
  index: Index,
  spacing: Spacing,
  private: PrivateCodes,
  built_forms: Map<Text, Char> = Map(),
}

fn Supplier.supply(edit self, character: Str, source: Map<Char, Glyph>) -> Supply {
  claim if single_code(character) is some(code) and source.has(code) { result == :kept(code) }
  claim if result is :built(_, built) { not built.glyph.bitmap.is_blank() }
  claim @spacing == old @spacing and identical(@private.taken, old @private.taken)
  claim match result {
    :kept(code) => form_of([code]) == form_of_text(character)
    :built(code, built) => is_built_as(
      form_of_text(character),
      built.glyph,
      built.ingredients,
      source,
      @spacing,
    )
      and (form_of([code]) == form_of_text(character)
        or (is_private(code) and not @private.taken.has(code)))
    :built_earlier(code) => any form, earlier in old @built_forms {
      earlier == code and form_of_text(form) == form_of_text(character)
    }
    :missing(_) => true
  }

  claim every form, code in @built_forms {
    (old @built_forms).get(form) == code
      or (result is :built(added, _)
        and added == code
        and form_of_text(form) == form_of_text(character))
  }

  if single_code(character) is some(code) and source.has(code) { return :kept(code) }

  options = @index.recipes(character)
  if options.first_where(recipe => recipe.marks.is_empty()) is some(whole) {
    return :kept(whole.letter)
  }

  form = characters.composed(character)
  if @built_forms.get(form) is some(code) { return :built_earlier(code) }

  built = builder.build(character, options, source, @spacing) catch reason {
    return :missing(reason)
  }

  code = single_code(form) else @private.take_next() else return :missing(:no_free_code)
  @built_forms[form] = code
  :built(code, Built { ..built, glyph: Glyph { ..built.glyph, name: glyph_name(code) } })
}

// Follows the Adobe Glyph List's convention.
fn glyph_name(code: Char) -> Text {
  digits = Int(code).hex(4).upper_ascii()
  if digits.size == 4 { "uni{digits}" } else { "u{digits}" }
}
