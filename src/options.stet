// The command line. The comments on Options and its fields are what --help prints.
import cli

type TextFiles = List<cli.File> where it.size > 0
type Rows = Int where 0 <= it <= 32_767, "has to be from 0 to 32767"
type Width = Int where it >= 1, "has to be at least 1"

// Cuts a BDF font down to the characters that an app's text uses, and builds the accented letters
// that it lacks.
pub data Options {
  font: cli.File,        // the BDF font to cut down
  texts: TextFiles,      // the app's text, in UTF-8
  out: cli.File,         // the folder to write to
  gap: Rows = 1,         // blank rows between a letter and its mark
  ascent: Rows?,         // rows that a line of text has above its baseline
  descent: Rows?,        // rows that it has below
  width: Width = 128,    // pixels in a row of the preview
  assume_unicode: Bool,  // read the font's codes as Unicode, whatever it says
  strings: Bool,         // use only the strings of each .json, .xml or .properties TEXT
}

pub Options is cli.Cli { font as "FONT", texts as "TEXT", out as "-o --out DIR" }
