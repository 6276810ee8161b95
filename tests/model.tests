// Compares the registry with a model that keeps a text's number in every span, and counts from the
// top of the text for every position. It sees only what a user of the package would.
import spans { ColumnUnit, LineColumn, LineEndings, Position, Registry, Span }

table Piece | text: Str {
  letter    | "a"
  accent    | "é"
  euro      | "€"
  emoji     | "😀"
  tab       | "\t"
  lf        | "\n"
  cr        | "\r"
  crlf      | "\r\n"
  long_run  | "😀😀😀😀😀😀😀😀€€€€€€€€éééééééé😀😀😀😀😀😀😀😀€€€€€€€€éééééééé!"
}

// A u8 picks one of the spans issued so far, or one of a span's character boundaries.
type Step = add(List<Piece>, u8?) | slice(u8, u8, u8) | join(u8, u8)

data Issued { span: Span, text_number: Int, start: Int, end: Int }
data ModelText { characters: Text, whole: Span, origin: Issued? }
data Model { unit: ColumnUnit, endings: LineEndings, texts: List<ModelText>, issued: List<Issued> }

test "the registry agrees with a plain model" (
  unit: ColumnUnit,
  endings: LineEndings,
  first: List<Piece>,
  steps: List<Step>,
) {
  var registry = Registry<Int>.new(unit, endings)
  var model = Model { unit, endings, texts: [], issued: [] }
  take_step(edit registry, edit model, :add(first, none))
  for step in steps {
    take_step(edit registry, edit model, step)
    check_span(registry, model, try model.issued.last())
  }

  // Everything is asked again, now that later texts have been added.
  for issued in model.issued { check_span(registry, model, issued) }
  for text in model.texts {
    expected = lines_of(text.characters, endings)
    for i, line in expected {
      expect registry.text(try registry.line(text.whole, i + 1)) == line
    }

    expect registry.line(text.whole, expected.size + 1) is none
  }

  expect registry.size() == model.texts.size
}

fn take_step(edit registry: Registry<Int>, edit model: Model, step: Step) {
  match step {
    :add(pieces, origin_pick) => {
      characters = pieces.map(piece => piece.text).join("")
      origin = origin_pick.map(n => pick(model.issued, n))
      text_number = model.texts.size
      whole = registry.add(characters, text_number, origin?.span)
      model.issued.push(Issued { span: whole, text_number, start: 0, end: characters.size })
      model.texts.push(ModelText { characters, whole, origin })
    }
    :slice(span_pick, a, b) => {
      outer = pick(model.issued, span_pick)
      var boundaries: List<Int> = [outer.start]
      characters = model.texts[outer.text_number].characters
      for at in outer.start + 1..=outer.end {
        if characters.is_boundary(at) { boundaries.push(at) }
      }

      start = min(pick(boundaries, a), pick(boundaries, b))
      end = max(pick(boundaries, a), pick(boundaries, b))
      span = registry.slice(outer.span, start - outer.start, end - outer.start)
      model.issued.push(Issued { ..outer, span, start, end })
    }
    :join(a_pick, b_pick) => {
      a = pick(model.issued, a_pick)
      b = pick(model.issued, b_pick)
      if a.text_number != b.text_number {
        expect registry.join(a.span, b.span) fails :different_texts(_, _)
        return
      }

      span = registry.join(a.span, b.span)
      expect registry.join(b.span, a.span) == span
      model.issued.push(Issued { ..a, span, start: min(a.start, b.start), end: max(a.end, b.end) })
    }
  }
}

fn pick<T: Copy>(choices: [T], n: u8) -> T { choices[Int(n) % choices.size] }

fn check_span(registry: Registry<Int>, model: Model, issued: Issued) {
  Issued { span, text_number, start, end } = issued
  text = model.texts[text_number]
  expect registry.text(span) == text.characters[start..end] and span.size() == end - start
  expect registry.label(span) == text_number and registry.whole(span) == text.whole
  expect registry.locate(span).start == position_of(model, text.characters, start)
  expect registry.locate(span).end == position_of(model, text.characters, end)
  if not (splits_crlf(text.characters, start) or splits_crlf(text.characters, end)) {
    location = registry.locate(span)
    for name in [span, text.whole] {
      expect registry.between(name, line_column(location.start), line_column(location.end)) == span
    }
  }

  var chain = List<Span>(), link = text.origin
  while link is some(origin) {
    chain.push(origin.span)
    link = model.texts[origin.text_number].origin
  }

  expect registry.origins(span) == chain and registry.origin(span) == chain.first()
}

fn line_column(position: Position) -> LineColumn {
  LineColumn { line: position.line, column: position.column }
}

fn splits_crlf(text: Str, offset: Int) -> Bool {
  text[..offset].ends_with("\r") and text[offset..].starts_with("\n")
}

fn position_of(model: Model, text: Str, offset: Int) -> Position {
  // Between a CR and its LF, the ending hasn't finished, so the CR is one more column.
  before = if splits_crlf(text, offset) { "{text[..offset - 1]}?" } else { "{text[..offset]}" }
  lines = lines_of(before, model.endings)
  Position { offset, line: lines.size, column: units_in(lines[lines.size - 1], model.unit) + 1 }
}

fn units_in(text: Str, unit: ColumnUnit) -> Int {
  match unit {
    :characters => text.char_list().size
    :utf16 => text.to_utf16().size
    :bytes => text.size
  }
}

fn lines_of(text: Str, endings: LineEndings) -> List<Text> {
  var plain = text.replace("\r\n", "\n")
  if endings == :lf_crlf_cr { plain = plain.replace("\r", "\n") }
  plain.split('\n').map(line => "{line}")
}

test "any lines and columns get the model's span or error" (
  unit: ColumnUnit,
  endings: LineEndings,
  pieces: List<Piece>,
  picks: List<(u8, u16)>,
) {
  text = pieces.map(piece => piece.text).join("")
  var registry = Registry<Int>.new(unit, endings)
  _ = registry.add("other\nlines", 0)
  whole = registry.add(text, 1)

  // These reach a little beyond the text on every side.
  lines = lines_of(text, endings)
  places = picks.map(((line_pick, column_pick)) => {
    line = Int(line_pick) % (lines.size + 2)
    width = units_in(lines.get(line - 1) else "", unit)
    LineColumn { line, column: Int(column_pick) % (width + 5) }
  })

  for start in places {
    for end in places {
      (from, to) = offsets_between(text, unit, endings, start, end) catch error {
        expect registry.between(whole, start, end) fails error
        continue
      }

      expect registry.between(whole, start, end) == registry.slice(whole, from, to)
    }
  }
}

fn offsets_between(
  text: Str,
  unit: ColumnUnit,
  endings: LineEndings,
  start: LineColumn,
  end: LineColumn,
) -> (Int, Int) fails spans.Error {
  offsets = (offset_of(text, unit, endings, start), offset_of(text, unit, endings, end))
  if end.line < start.line or (end.line == start.line and end.column < start.column) {
    fail :end_before_start(start, end)
  }

  offsets
}

// Walks down the lines, and then along the characters.
fn offset_of(text: Str, unit: ColumnUnit, endings: LineEndings, place: LineColumn) -> Int
    fails spans.Error {
  lines = lines_of(text, endings)
  if place.line < 1 or place.line > lines.size or place.column < 1 { fail :no_such_place(place) }

  var offset = 0, column = 1
  for line in lines[..place.line - 1] {
    offset += line.size
    offset += if text[offset..].starts_with("\r\n") { 2 } else { 1 }
  }

  for character in lines[place.line - 1].chars {
    if column >= place.column { break }
    offset += character.utf8_size()
    column += units_in("{character}", unit)
  }

  if column > place.column { fail :splits_character(place) }
  offset
}
