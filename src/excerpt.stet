// A string's text is joined from pieces of its file before its backslashes are read. This keeps
// each piece's line, so that a bad escape can be reported where it stands.
import ./damage { Damage }

type Piece { start: Size, line_number: Int }

pub type Excerpt { pub readonly text: Text = "", pieces: List<Piece> = [] }

pub fn Excerpt.new() -> Excerpt { Excerpt {} }

// The line is the one that the piece starts on.
pub fn Excerpt.add(edit self, piece: Str, line_number: Int) {
  @pieces.push(Piece { start: @text.size, line_number })
  @text.add(piece)
}

// The file's line for a byte of the text.
pub fn Excerpt.line_at(self, at: Size) -> Int {
  piece = @pieces.last_where(piece => piece.start <= at) else panic("the text is made of pieces")
  piece.line_number + @text[piece.start..at].count("\n")
}

pub fn Excerpt.damage_at(self, at: Size, problem: Str) -> Damage {
  Damage { line_number: @line_at(at), problem }
}

test "each byte has the line that it came from" {
  var excerpt = Excerpt()
  excerpt.add("", 1)
  excerpt.add("a\nb", 2)
  excerpt.add("\n", 7)
  excerpt.add("c", 7)
  expect List.filled_by(5, at => excerpt.line_at(at)) == [2, 2, 3, 7, 7]
}
