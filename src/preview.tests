import ./app_text { AppString }
import ./sketches { sketch_glyph }
import ./tightening { Spacing }

fn subset_for(text: Str) -> Subset {
  source = Map.of_pairs([
    ('o', sketch_glyph("###/#.#/###")),
    ('j', sketch_glyph("..#/..#/##.", x: -1, y: -2)),
    (' ', sketch_glyph(".")),
    ('.', sketch_glyph("#")),
  ])

  subset.make(source, characters.split(text), Spacing { gap: 1 })
}

test "shows each built letter once, and then the text" {
  text = "jọ?\no\u{323}"
  var out = List<u8>()
  write(subset_for(text), [:plain(text)], 128, piece => out.extend(piece))
  expect out.utf8_lossy() == """
    BUILT LETTERS

    ọ  U+1ECD
    ###
    #.#
    ### _
    ...
    .#.

    TEXT

    jọ?
             ####
             #  #
             #  #
         ### #  #
         # # #  #
      #  ### ####
      #
    ##    #

    o\u{323}
    ###
    # #
    ###

     #

    """
}

test "each string starts a row, even on one line of its file" {
  strings = ["o", "", "o\nj"].map(text => AppString { line_number: 1, text })
  var of_strings = List<u8>(), of_lines = List<u8>()
  write(subset_for("oj"), [:strings(strings)], 128, piece => of_strings.extend(piece))
  write(subset_for("oj"), [:plain("o\no\nj")], 128, piece => of_lines.extend(piece))
  expect of_strings == of_lines
}

fn wrapped(text: Str, width: Int) -> Text {
  wrap(characters.split(text), subset_for(text), width).map(row => row.join("")).join("|")
}

test wrapped {
  "oo oo", 18 => "oo oo"
  "oo oo", 17 => "oo |oo"
  "oo  o", 8  => "oo  |o"
  "ooooo", 8  => "oo|oo|o"
  "oo", 1     => "o|o"
}
