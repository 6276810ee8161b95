// Compares reports with a model that's written from the rules alone. It walks every code point from
// the top of the text, and has its own idea of a terminal, which only knows the pieces' characters.
import spans { ColumnUnit, LineEndings, Note, Registry, Span }

table Piece | text: Str {
  letter    | "a"
  space     | " "
  tab       | "\t"
  accent    | "\u{301}"
  wide      | "名"
  joined    | "👩\u{200d}👩"
  escape    | "\u{1b}"
  override  | "\u{202e}"
  invisible | "\u{200b}"
  bom       | "\u{feff}"
  lf        | "\n"
  cr        | "\r"
  crlf      | "\r\n"
  lines     | "\n\nb\n\n"
  long_run  | "0123456789e\u{301}名\t👩\u{200d}👩0123456789e\u{301}名\t👩\u{200d}👩0123456789e\u{301}名\t👩\u{200d}👩"
}

// Picks a text, and two places between its code points.
data Pick { text: u8, from: u16, to: u16 }

// A text's origin is usually in the one before it, so that chains get long.
type Origin = nowhere | anywhere(Pick) | previous(u16, u16)

data Addition { pieces: List<Piece>, origin: Origin }

// `start` and `end` count code points.
data Place { span: Span, text: Int, start: Int, end: Int }
data ModelText { chars: List<Char>, whole: Span, origin: Place? }
data Model { unit: ColumnUnit, endings: LineEndings, texts: List<ModelText> }

// The line's characters are start..end, without its ending.
data Line { start: Int, end: Int }

test "a report agrees with a plain model, before and after more texts are added" (
  unit: ColumnUnit,
  endings: LineEndings,
  first: List<Piece>,
  additions: List<Addition>,
  picks: List<Pick>,
  message: List<Piece>,
) {
  var registry = Registry<Int>.new(unit, endings)
  var model = Model { unit, endings, texts: [] }
  add(edit registry, edit model, Addition { pieces: first, origin: :nowhere })
  for addition in additions { add(edit registry, edit model, addition) }

  places = picks.map(pick => place_of(registry, model, pick))
  notes = places.map(place => Note { span: place.span, message: text_of(message) })
  expected = expected_report(model, places, text_of(message))
  expect registry.report(notes, name_of, phrase_of) == expected

  for addition in additions { add(edit registry, edit model, addition) }
  expect registry.report(notes, name_of, phrase_of) == expected
}

// Every run has chains that are long enough to leave origins out.
test "a report agrees with the model on every text of deep chains that branch" (gaps: [u8; 40]) {
  var registry = Registry<Int>.new()
  var model = Model { unit: :characters, endings: :lf_crlf_cr, texts: [] }
  for n, gap in gaps {
    // Each origin is one to three texts back, so there may be several roots.
    origin: Origin = match u8.of(n - 1 - gap % 3) {
      some(text) => :anywhere(Pick { text, from: gap, to: u16(n) })
      none => :nowhere
    }

    add(edit registry, edit model, Addition { pieces: [:letter, :wide, :letter], origin })
  }

  places = List.filled_by(gaps.size, text => place_in(registry, model, text, 0, 1))
  notes = places.map(place => Note { span: place.span, message: "deep" })
  expect registry.report(notes, name_of, phrase_of) == expected_report(model, places, "deep")
}

fn name_of(label: Int) -> Text { "t{label}" }
fn phrase_of(label: Int) -> Text { "brings in {label}" }
fn text_of(pieces: [Piece]) -> Text { pieces.map(piece => piece.text).join("") }

fn add(edit registry: Registry<Int>, edit model: Model, addition: Addition) {
  origin: Place? = match addition.origin {
    :nowhere => none
    :anywhere(pick) => place_of(registry, model, pick)
    :previous(from, to) => place_in(registry, model, model.texts.size - 1, from, to)
  }

  text = text_of(addition.pieces)
  whole = registry.add(text, model.texts.size, origin?.span)
  model.texts.push(ModelText { chars: text.char_list(), whole, origin })
}

fn place_of(registry: Registry<Int>, model: Model, pick: Pick) -> Place {
  place_in(registry, model, Int(pick.text) % model.texts.size, pick.from, pick.to)
}

fn place_in(registry: Registry<Int>, model: Model, text: Int, from: u16, to: u16) -> Place {
  ModelText { chars, whole, .. } = model.texts[text]
  (a, b) = (Int(from) % (chars.size + 1), Int(to) % (chars.size + 1))
  (start, end) = (min(a, b), max(a, b))
  span =
    registry.slice(whole, Text.from_chars(chars[..start]).size, Text.from_chars(chars[..end]).size)
  Place { span, text, start, end }
}

fn expected_report(model: Model, places: [Place], message: Str) -> Text {
  var rows = List<Text>()
  for i, place in places {
    rows += block_of(model, place, message.char_list().map(shown).join(""))
    if places[..i].any(earlier => earlier.text == place.text) { continue }

    var blocks = List<List<Text>>(), inner = place
    while model.texts[inner.text].origin is some(origin) {
      blocks.push(block_of(model, origin, phrase_of(inner.text)))
      inner = origin
    }

    for n, block in blocks {
      if n < 4 or n >= blocks.size - 4 {
        rows += block
      } else if n == 4 {
        rows.push("... {blocks.size - 8} more")
      }
    }
  }

  rows.map(row => "{row.trim_end()}\n").join("")
}

fn block_of(model: Model, place: Place, words: Str) -> List<Text> {
  chars = model.texts[place.text].chars
  lines = lines_of(chars, model.endings)
  first = lines.count(line => line.start <= place.start)
  last = if place.start == place.end { first } else { lines.count(line => line.start < place.end) }
  before = Text.from_chars(chars[lines[first - 1].start..place.start])
  width = match model.unit {
    :characters => before.char_count()
    :utf16 => before.utf16_size()
    :bytes => before.size
  }

  var rows: List<Text> = ["{name_of(place.text)}:{first}:{width + 1}: {words}"]
  for number in first..=last {
    if number < first + 3 or number > last - 3 {
      (quoted, marks) = quote_of(chars, lines[number - 1], place)
      rows.push("{"{number}".pad_start("{last}".size)} | {quoted}")
      rows.push("{"".pad_start("{last}".size)} | {marks}")
    } else if number == first + 3 {
      rows.push("...")
    }
  }

  rows
}

fn lines_of(chars: [Char], endings: LineEndings) -> List<Line> {
  var lines = List<Line>(), start = 0
  for at, char in chars {
    is_lone_cr = char == '\r' and chars.get(at + 1) != '\n'
    if char == '\n' or (is_lone_cr and endings == :lf_crlf_cr) {
      is_crlf = char == '\n' and chars.get(at - 1) == '\r'
      lines.push(Line { start, end: if is_crlf { at - 1 } else { at } })
      start = at + 1
    }
  }

  lines + [Line { start, end: chars.size }]
}

fn quote_of(chars: [Char], line: Line, place: Place) -> (Text, Text) {
  part = min(max(place.start, line.start), line.end)
  left = max(line.start, min(part - 40, line.end - 120))
  right = min(left + 120, line.end)
  var quoted = if left > line.start { "..." } else { "" }

  // Each code point is drawn on these cells, which it may share with those before it.
  var cells = List<Int>(), next_cell = quoted.size, marked = Set<Int>(), part_cell: Int? = none
  var first_char = left
  for at in left..right {
    char = chars[at]
    if at == left or not joins(chars[first_char..at], char) {
      first_char = at
      cells = List.filled_by(cells_of(char), n => next_cell + n)
      next_cell += cells.size
    }

    if at == part { part_cell = next_cell - cells.size }
    if place.start <= at < place.end { marked.extend(cells) }
    quoted.add(shown(char))
  }

  if right < line.end { quoted.add("...") }
  if marked.is_empty() { marked.add(part_cell else next_cell) }
  (quoted, List.filled_by(next_cell + 1, cell => if marked.has(cell) { "^" } else { " " }).join(""))
}

// Whether a reader sees `char` as more of the character that `so_far` began.
fn joins(so_far: [Char], char: Char) -> Bool {
  if char is '\u{301}' | '\u{200d}' { return shown(so_far[0]) == "{so_far[0]}" }
  char == '👩' and so_far.first() == '👩' and so_far.last() == '\u{200d}'
}

fn cells_of(char: Char) -> Int {
  match char {
    '\u{301}' | '\u{200d}' => 0
    '名' | '👩' => 2
    else => shown(char).size
  }
}

fn shown(char: Char) -> Text {
  match char {
    '\t' => "    "
    '\n' => "<U+000A>"
    '\r' => "<U+000D>"
    '\u{1b}' => "<U+001B>"
    '\u{202e}' => "<U+202E>"
    '\u{200b}' => "<U+200B>"
    '\u{feff}' => "<U+FEFF>"
    else => "{char}"
  }
}
