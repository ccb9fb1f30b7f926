// Finds the strings in an Android resource file.
import scan
import ./app_text { AppString }
import ./ascii_sets { white_space }
import ./damage { Damage }
import ./escape_decoder { read_escape }
import ./excerpt { Excerpt }
import ./xml_reader { Tag }

const escape_letters = ['n', 't']

const name_bytes = ascii_set_where(byte => {
  byte is 'a'..='z' | 'A'..='Z' | '0'..='9' | '_' | '.' | ':' | '*' | '+' | '/'
})

// What an element is, as far as strings go.
type Role = root | list_of_strings | string | in_string | other

fn role_of(tag: Tag, parent: Role?) -> Role {
  match (parent, tag.name[..]) {
    (none, _) => :root
    (some(:root), "string") => :string
    (some(:root), "item") if tag.attributes.get("type") == "string" => :string
    (some(:root), "string-array" | "array" | "plurals") => :list_of_strings
    (some(:list_of_strings), "item") => :string
    (some(:string | :in_string), _) => :in_string
    else => :other
  }
}

pub fn read(file: Str) -> List<AppString> {
  var strings = List<AppString>(), open = List<Role>(), contents = Excerpt(), start_line = 0
  xml_reader.read(file, (event, line_number) => {
    match event {
      :start_tag(tag) => {
        if open.is_empty() and tag.name != "resources" {
          problem = "the root has to be <resources>, and not <{tag.name}>"
          fail Damage { line_number, problem }
        }

        open.push(role_of(tag, open.last()))
        if open.last() == :string {
          contents = Excerpt()
          start_line = line_number
        }
      }
      :text(text) => if open.last() is some(:string | :in_string) {
        contents.add(text, line_number)
      }
      :end_tag => {
        if open.pop() == :string and not names_a_resource(contents.text) {
          strings.push(AppString { line_number: start_line, text: decode(contents) })
        }
      }
    }
  })

  strings
}

// Anything else that starts with @ is a sentence, such as "@%s likes this".
fn names_a_resource(contents: Str) -> Bool {
  name = contents.trim_chars(white_space).strip_prefix("@") else return false
  name is "null" | "empty" or (name.has('/') and name.skip(0, name_bytes) == name.size)
}

fn decode(contents: Excerpt) -> Text {
  var scanner = scan.new(contents.text), decoded = "", is_quoted = false, is_after_space = false
  while not scanner.is_at_end() {
    if scanner.eat(`"`) {
      is_quoted = not is_quoted
    } else if not is_quoted and not scanner.eat_while(white_space).is_empty() {
      is_after_space = true
    } else {
      next = if scanner.rest.starts_with(`\`) {
        read_escape(edit scanner, escape_letters) catch e {
          fail contents.damage_at(e.offset, e.message)
        }
      } else {
        scanner.next()
      }

      // A run of white space only counts once there's text on both sides of it.
      code = next else break
      if is_after_space and not decoded.is_empty() { decoded.push(' ') }
      decoded.push_char(code)
      is_after_space = false
    }
  }

  decoded
}
