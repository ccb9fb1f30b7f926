// Tells whether the character set that a font names has Unicode's codes.
import ./font { Font }
import ./font_name { field_of, last_two_fields }

data Charset { registry: Text, encoding: Text }

// Returns none if the font names no character set.
fn charset_of(font: Font) -> Charset? {
  if font.property("CHARSET_REGISTRY") is some(registry) and not registry.is_empty() {
    return Charset { registry, encoding: field_of(font, :encoding) }
  }

  (registry, encoding) = try last_two_fields(font)
  if registry.is_empty() { none } else { Charset { registry, encoding } }
}

// Both are in capitals, and the registry has no dashes or leading ISO. Latin-1 and ASCII are part
// of Unicode.
table has_unicode_codes(registry: Str, encoding: Str) -> Bool {
  "10646" or "UNICODE" | _     => true
  "ASCII" or "USASCII" | _     => true
  "8859"               | "1"   => true
  "646.1991"           | "IRV" => true
  _                    | _     => false
}

// The font's character set, if it names one whose codes aren't Unicode's.
pub fn foreign_charset(font: Font) -> Text? {
  Charset { registry, encoding } = try charset_of(font)
  spelling = registry.upper_ascii().replace("-", "")
  if has_unicode_codes(spelling.trim_prefix("ISO"), encoding.upper_ascii()) { return none }
  "{registry}-{encoding}"
}
