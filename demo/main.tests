import system { FakeLog, FakeStdout }

test "it explains the cycle, and says where each value was last set" {
  var stdout = FakeStdout.new()
  code = with Console = edit stdout, Log = FakeLog.new() { main() }
  expect code == 0
  expect stdout.out.utf8_lossy().lines() == [
    "local.conf:2:11: app.conf would include itself",
    "  |   include app.conf",
    "  |           ^^^^^^^^",
    "  included from site.conf:2:9",
    "  included from app.conf:3:9",
    "name is Café Otter, set at app.conf:1:8",
    "port is 8080, set at local.conf:1:8",
    "theme is dark, set at site.conf:3:9",
  ]
}

test "a bad line is quoted without its ending, and an accented letter gets one mark" {
  var stdout = FakeStdout.new(), loader = Loader { sources: Registry.new() }
  with Console = edit stdout { loader.load("bad.conf", "a = 1\r\n café\r\ninclude é.conf") }
  expect stdout.out.utf8_lossy().split('\n').list() == [
    "bad.conf:2:2: expected a setting or an include",
    "  |  café",
    "  |  ^^^^",
    "bad.conf:3:9: there's no such file",
    "  | include é.conf",
    "  |         ^^^^^^",
    "",
  ]
}

test "the marks are under the bad text after a tab, and under all of a wide character" {
  var stdout = FakeStdout.new(), loader = Loader { sources: Registry.new() }
  with Console = edit stdout { loader.load("bad.conf", "\toops\ninclude 設定.conf") }
  expect stdout.out.utf8_lossy().lines() == [
    "bad.conf:1:2: expected a setting or an include",
    "  |     oops",
    "  |     ^^^^",
    "bad.conf:2:9: there's no such file",
    "  | include 設定.conf",
    "  |         ^^^^^^^^^",
  ]
}

// These take different numbers of bytes, of columns and of cells on the screen.
table Piece | text: Str {
  letter    | "a"
  space     | " "
  tab       | "\t"
  accent    | "é"
  combining | "e\u{301}"
  wide      | "設"
  emoji     | "😀"
}

// Returns what a terminal shows in each cell of a row. It only knows the pieces' characters.
fn cells_of(row: Str) -> List<Char> {
  var cells = List<Char>()
  for char in row.chars {
    match char {
      '\t' => cells.grow_by(8 - cells.size % 8, ' ')
      '\u{301}' => {}
      '設' | '😀' => cells.grow_by(2, char)
      else => cells.push(char)
    }
  }

  cells
}

fn text_of(pieces: [Piece]) -> Text { pieces.map(piece => piece.text).join("") }

test "on a terminal, the marks are under just the span" (before: List<Piece>, inside: List<Piece>) {
  var stdout = FakeStdout.new(), loader = Loader { sources: Registry.new() }
  line = "{text_of(before)}<{text_of(inside)}>"
  file = loader.sources.add("first\n{line} rest\n", "any.conf")
  span = loader.sources.slice(file, "first\n".size + text_of(before).size, "first\n{line}".size)
  with Console = edit stdout { loader.report(span, "message") }

  rows = stdout.out.utf8_lossy().lines().map(row => cells_of(row))
  expect rows[2].find('^') == try rows[1].find('<')
  expect rows[2].find_last_where(cell => cell == '^') == try rows[1].find('>')
}
