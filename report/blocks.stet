// Puts a report together, from a block for each note and for each origin that's shown.
part of spans

const origins_at_each_end = 4

// Explains each note with the lines that its span is on, and then those of its origins, in a text
// that's safe to send to a terminal. Given a text's label, `name` returns that text's name, and
// `phrase` says how it came in, such as "included here".
pub fn Registry.report(
  self,
  notes: [Note],
  name: fn(Label) -> Text,
  phrase: fn(Label) -> Text,
) -> Text fails Error {
  claim if succeeds { is_rows(result) and result.is_empty() == notes.is_empty() }
  claim succeeds == every note in notes { @knows(note.span) }
  claim every n, note in notes {
    if not @knows(note.span) and every earlier in notes[..n] { @knows(earlier.span) } {
      fails :unknown_span(note.span)
    }
  }

  var rows = List<Text>(), traced = Set<Size>()
  for n, note in notes {
    invariant rows.size >= n and (n > 0 or rows.is_empty())

    i = @find(note.span)
    rows.append(@block(i, note.span, name(@sources[i].label), note.message))
    if traced.add(i) { rows.append(@origin_blocks(i, name, phrase)) }
  }

  written(rows)
}

// Returns the rows for the origins of text number i.
fn Registry.origin_blocks(
  self,
  i: Size,
  name: fn(Label) -> Text,
  phrase: fn(Label) -> Text,
) -> List<Text> {
  proved require i < @size()

  var rows = List<Text>()
  for entry in abridged(@depth(i), origins_at_each_end) {
    match entry {
      :kept(n) => {
        brought_in = @sources[@outward(i, n)]
        Origin { span, text_number, .. } = brought_in.origin else never
        outer = @sources[text_number]
        rows.append(@block(text_number, span, name(outer.label), phrase(brought_in.label)))
      }
      :left_out(count) => rows.push("... {count} more")
    }
  }

  rows
}

// Returns the heading and the quoted lines for a span of text number i.
fn Registry.block(self, i: Size, span: Span, name: Str, words: Str) -> List<Text> {
  proved require @holds(i, span)

  source = @sources[i]
  (start, end) = (span.start - @starts[i], span.end - @starts[i])
  ["{name}:{@position(i, start)}: {words}"] + quotes.quote(source.text, source.lines, start, end)
}
