// An X font name, such as -Misc-Fixed-Medium-R-Normal--13-120-75-75-C-60-ISO10646-1, repeats some
// properties between its fourteen dashes.
//
// A dash in the family's name makes an extra field, so a name is taken apart in two ways, and both
// are meant. `last_two_fields` allows extra dashes, since such a name still ends with its character
// set, and missing that would give wrong letters. `exact_fields` doesn't, since a field is only
// read or rewritten by its position if that's certain.
import ./font { Font }

pub table NameField | property: Str      | position: Int {
  spacing           | "SPACING"          | 11
  registry          | "CHARSET_REGISTRY" | 13
  encoding          | "CHARSET_ENCODING" | 14
}

const dash_count = 14

// Returns none unless the name has exactly fourteen dashes. The first field is the empty one.
fn exact_fields(font: Font) -> List<Text>? {
  fields: List<Text> = font.name.split('-').map(field => "{field}")
  if fields.size == dash_count + 1 and fields[0].is_empty() { fields } else { none }
}

// Returns none unless the name has fourteen dashes or more.
pub fn last_two_fields(font: Font) -> (Text, Text)? {
  if not font.name.starts_with("-") or font.name.count("-") < dash_count { return none }
  [.., next_to_last, last] = font.name.split('-').list() else panic("the name has dashes")
  (next_to_last, last)
}

// The property's value, or failing that the name's. It's empty if neither has one.
pub fn field_of(font: Font, field: NameField) -> Text {
  if font.property(field.property) is some(value) { return value }
  (exact_fields(font) else return "")[field.position]
}

// Sets the property, and the name's copy of it.
pub fn set_field(edit font: Font, field: NameField, value: Str) {
  claim identical(font.glyphs, (old font).glyphs)
  claim every name: Text {
    every number: Int {
      if name != field.property and (old font).declares(name, number) {
        font.declares(name, number)
      }
    }
  }

  font.set_property(field.property, "\"{value}\"")
  var fields = exact_fields(font) else return
  fields[field.position] = value
  font.name = fields.join("-")
}
