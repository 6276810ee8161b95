// Puts a report together, from a block for each note and for each origin that's shown.
part of spans

const origins_at_each_end = 4

// Explains each note with the lines that its span is on, and then those of its origins, in a text
// that's safe to send to a terminal. Given a text's label, `name` returns that text's name, and
// `phrase` says how it came in, such as "included here".
pub fn Registry.report(
  self,
  notes: [Note],
  name: fn(Label) -> Text,
  phrase: fn(Label) -> Text,
) -> Text fails Error {
  claim if succeeds { is_rows(result) and result.is_empty() == notes.is_empty() }
  claim succeeds == every note in notes { @knows(note.span) }
  claim every n, note in notes {
    if not @knows(note.span) and every earlier in notes[..n] { @knows(earlier.span) } {
      fails :unknown_span(note.span)
    }
  }

  var rows = List<Text>(), traced = Set<Size>()
  for n, note in notes {
    invariant rows.size >= n and (n > 0 or rows.is_empty())

    rows.append(@block(note.span, name(@label(note.span)), note.message))
    if traced.add(@find(note.span)) { rows.append(@origin_blocks(note.span, name, phrase)) }
  }

  written(rows)
}

fn Registry.origin_blocks(
  self,
  span: Span,
  name: fn(Label) -> Text,
  phrase: fn(Label) -> Text,
) -> List<Text> fails Error {
  var rows = List<Text>()
  for entry in abridged(@origin_count(span), origins_at_each_end) {
    match entry {
      :kept(n) => {
        (brought_in, origin) = (@outward(span, n), @outward(span, n + 1))
        rows.append(@block(origin, name(@label(origin)), phrase(@label(brought_in))))
      }
      :left_out(count) => rows.push("... {count} more")
    }
  }

  rows
}

// Returns a span's rows in a report.
fn Registry.block(self, span: Span, name: Str, words: Str) -> List<Text> fails Error {
  Location { start, end } = @locate(span)
  source = @sources[@find(span)]
  ["{name}:{start}: {words}"] + quotes.quote(source.text, source.lines, start.offset, end.offset)
}
