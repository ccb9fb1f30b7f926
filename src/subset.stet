// Decides what the new font holds for each character that the app uses.
import unicode
import ./builder { Built, Ingredients, Reason }
import ./characters { single_code }
import ./font { Glyph }
import ./private_codes { PrivateCodes }
import ./recipes { Index }

pub type Subset {
  pub readonly glyphs: Map<Char, Glyph> = Map(),
  pub readonly codes: Map<Text, Char> = Map(),  // the glyph for each spelling in the text
  pub readonly built: Map<Char, Ingredients> = Map(),
  pub readonly missing: Map<Text, Reason> = Map(),
}
  // No spelling leads to a glyph that isn't there.
  claim every _, code in @codes { @glyphs.has(code) }

// Whatever has one of the source's codes is the source's glyph, untouched.
spec fn is_faithful(glyphs: Map<Char, Glyph>, source: Map<Char, Glyph>) -> Bool {
  every code, glyph in glyphs { not source.has(code) or source.get(code) == glyph }
}

spec fn Subset.accounts_for(self, character: Text) -> Bool {
  @codes.has(character) or @missing.has(character)
}

// If the source has the character as it's spelled, it's shown by the glyph with its own code.
spec fn Subset.keeps(self, character: Text, source: Map<Char, Glyph>) -> Bool {
  if single_code(character) is some(code) and source.has(code) {
    @codes.get(character) == code
  } else {
    true
  }
}

pub fn make(source: Map<Char, Glyph>, wanted: [Text], gap: Size) -> Subset {
  claim is_faithful(result.glyphs, source)
  claim every character in wanted { result.accounts_for(character) }
  claim every character in wanted { result.keeps(character, source) }

  taken = source.keys() + wanted.flat_map(character => character.char_list())
  var supplier = Supplier {
    index: Index.of(source),
    gap,
    private: PrivateCodes.avoiding(Set.of(taken)),
  }

  var subset = Subset {}

  // The order makes the private codes depend on which characters are used, and not on where.
  in_order = wanted.sorted_by(character => unicode.nfd(character))
  for at, character in in_order {
    invariant every done in in_order[..at] {
      subset.accounts_for(done) and subset.keeps(done, source)
    }

    subset.add(character, supplier.supply(character, source), source)
  }

  subset
}

// How a character will be shown.
type Supply = kept(Char) | built(Char, Built) | built_earlier(Char) | missing(Reason)

fn Subset.add(edit self, character: Text, supply: Supply, source: Map<Char, Glyph>) {
  claim if is_faithful(old @glyphs, source) { is_faithful(@glyphs, source) }
  claim @accounts_for(character)
  claim if supply is :kept(code) { @codes.get(character) == code }
  claim every other: Text {
    other == character or @codes.get(other) == (old @codes).get(other)
  }

  claim every other: Text {
    if (old self).accounts_for(other) { @accounts_for(other) }
  }

  match supply {
    :kept(code) => {
      @glyphs[code] = source[code]
      @codes[character] = code
    }
    :built(code, built) => {
      if source.has(code) or @glyphs.has(code) { panic("a built glyph has a code of its own") }
      @glyphs[code] = Glyph { ..built.glyph, name: glyph_name(code) }
      @built[code] = built.ingredients
      @codes[character] = code
    }
    :built_earlier(code) => {
      if not @glyphs.has(code) { panic("each built glyph is added") }
      @codes[character] = code
    }
    :missing(reason) => {
      @missing[character] = reason

      // With its parts, an app can still show something of a combination that couldn't be built.
      for code in character.chars {
        if source.get(code) is some(glyph) { @glyphs[code] = glyph }
      }
    }
  }
}

type Supplier {
  index: Index,
  gap: Size,
  private: PrivateCodes,
  built_forms: Map<Text, Char> = Map(),
}

fn Supplier.supply(edit self, character: Str, source: Map<Char, Glyph>) -> Supply {
  claim if single_code(character) is some(code) and source.has(code) { result == :kept(code) }

  if single_code(character) is some(code) and source.has(code) { return :kept(code) }

  options = @index.recipes(character)
  if options.first_where(recipe => recipe.marks.is_empty()) is some(whole) {
    return :kept(whole.letter)
  }

  form = unicode.nfc(character)
  if @built_forms.get(form) is some(code) { return :built_earlier(code) }

  built = builder.build(character, options, source, @gap) catch reason { return :missing(reason) }
  code = single_code(form) else @private.take_next() else return :missing(:no_free_code)
  @built_forms[form] = code
  :built(code, built)
}

// Follows the Adobe Glyph List's convention.
fn glyph_name(code: Char) -> Text {
  digits = Int(code).hex(4).upper_ascii()
  if digits.size == 4 { "uni{digits}" } else { "u{digits}" }
}
