// Draws a report on a small terminal, to see that its marks land under the span.
import spans { Note, Registry }

// These take different numbers of bytes, of columns and of cells on the screen.
table Piece | text: Str {
  letter    | "a"
  space     | " "
  tab       | "\t"
  accent    | "é"
  combining | "e\u{301}"
  wide      | "設"
  emoji     | "😀"
}

// Returns what a terminal shows in each cell of a row. It only knows the pieces' characters.
fn cells_of(row: Str) -> List<Char> {
  var cells = List<Char>()
  for char in row.chars {
    match char {
      '\t' => cells.grow_by(8 - cells.size % 8, ' ')
      '\u{301}' => {}
      '設' | '😀' => cells.grow_by(2, char)
      else => cells.push(char)
    }
  }

  cells
}

fn text_of(pieces: [Piece]) -> Text { pieces.map(piece => piece.text).join("") }

test "on a terminal, the marks are under just the span" (before: List<Piece>, inside: List<Piece>) {
  var sources = Registry<Text>.new()
  line = "{text_of(before)}<{text_of(inside)}>"
  file = sources.add("first\n{line} rest\n", "f")
  span = sources.slice(file, "first\n".size + text_of(before).size, "first\n{line}".size)
  report = sources.report([Note { span, message: "message" }], label => label, label => label)

  rows = report.lines().map(row => cells_of(row))
  expect rows[2].find('^') == try rows[1].find('<')

  // A long line is cut after 120 code points, of which up to 40 are before the span.
  is_cut = line.char_count() > max(120, text_of(before).char_count() + 80)
  last_cell = if is_cut { rows[1].size - "...".size - 1 } else { try rows[1].find('>') }
  expect rows[2].find_last_where(cell => cell == '^') == last_cell
}
