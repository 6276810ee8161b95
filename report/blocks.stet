// Puts a report together, from a block for each note and for each origin that's shown.
part of spans

const origins_at_each_end = 4

// Explains each note with the lines that its span is on, and then those of its origins, in a text
// that's safe to send to a terminal. Given a text's label, `name` returns that text's name, and
// `phrase` says how it came in, such as "included here".
pub fn Registry.report(
  self,
  notes: [Note],
  name: fn(Label) -> Text,
  phrase: fn(Label) -> Text,
) -> Text fails Error {
  claim if succeeds { is_rows(result) and result.is_empty() == notes.is_empty() }
  claim succeeds == every note in notes { @knows(note.span) }
  claim every n, note in notes {
    if not @knows(note.span) and every earlier in notes[..n] { @knows(earlier.span) } {
      fails :unknown_span(note.span)
    }
  }

  var rows = List<Text>(), traced = Set<Size>()
  for n, note in notes {
    invariant rows.size >= n and (n > 0 or rows.is_empty())

    i = @find(note.span)
    rows.append(@block(i, note.span, name(@label_of(i)), note.message))
    if traced.add(i) { rows.append(@origin_blocks(i, name, phrase)) }
  }

  written(rows)
}

// Returns the rows for the origins of text number i.
fn Registry.origin_blocks(
  self,
  i: Size,
  name: fn(Label) -> Text,
  phrase: fn(Label) -> Text,
) -> List<Text> {
  proved require i < @size()

  var rows = List<Text>()
  for entry in abridged(@depth(i), origins_at_each_end) {
    match entry {
      :kept(n) => {
        inner = @outward(i, n)
        origin = @came_in_at(inner)
        outer = origin.text_number
        rows.append(@block(outer, origin.span, name(@label_of(outer)), phrase(@label_of(inner))))
      }
      :left_out(count) => rows.push("... {count} more")
    }
  }

  rows
}

// Returns the heading and the quoted lines for a span of text number i.
fn Registry.block(self, i: Size, span: Span, name: Str, words: Str) -> List<Text> {
  proved require @holds(i, span)

  source = @sources[i]
  (start, end) = (span.start - @starts[i], span.end - @starts[i])
  ["{name}:{@position(i, start)}: {words}"] + quotes.quote(source.text, source.lines, start, end)
}

// This and came_in_at keep their guards out of the functions above that take a user's closures,
// where `stet add` would refuse them.
fn Registry.label_of(self, i: Size) -> read Label {
  proved require i < @size()

  @sources[i].label
}

// Returns the origin of a text that has one.
fn Registry.came_in_at(self, i: Size) -> Origin {
  proved require i < @size() and @depth(i) > 0

  @sources[i].origin else never
}
