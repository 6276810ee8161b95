// Laws about several calls, in four sections: spans and their order, later additions, lines and
// columns, and `between`. This file is only here for its proofs, and users can't import it.
import ./columns
import ./spans { LineColumn, Note, Registry, Span }

// ---- Spans and their order ----

pub proof fn no_span_is_in_two_texts(registry: Registry<Int>, span: Span, i: Int, j: Int) {
  claim if registry.holds(i, span) and registry.holds(j, span) { i == j }
}

pub proof fn join_ignores_order(registry: Registry<Int>, a: Span, b: Span) {
  claim if registry.join(a, b) returns joined { registry.join(b, a) == joined }
}

pub proof fn spans_sort_by_text_then_start_then_end(
  registry: Registry<Int>,
  a: Span,
  b: Span,
  text_of_a: Int,
  text_of_b: Int,
) {
  require registry.holds(text_of_a, a), registry.holds(text_of_b, b)

  claim (a < b) == ((text_of_a, a.start, a.end) < (text_of_b, b.start, b.end))
}

// ---- Later additions ----

pub data Addition { text: Text, label: Int, origin: Span? }

// Whatever is added, and whichever additions are refused, what was there stays as it was.
pub fn add_all(edit registry: Registry<Int>, additions: [Addition]) {
  claim registry.extends(old registry)

  for addition in additions {
    _ = registry.add(addition.text, addition.label, addition.origin) catch _ { continue }
  }
}

// Any stretch of whole characters can be given a span, which reads them back after any additions.
pub fn reads_back(
  edit registry: Registry<Int>,
  text: Str,
  label: Int,
  start: Int,
  end: Int,
  later: [Addition],
) -> Bool {
  require start <= end, text.is_boundary(start), text.is_boundary(end)

  claim succeeds and result

  whole = registry.add(text, label)
  span = registry.slice(whole, start, end)
  add_all(edit registry, later)
  registry.text(span) == text[start..end]
    and span.size() == end - start
    and registry.label(span) == label
    and registry.whole(span) == whole
    and registry.locate(span).start.offset == start
    and registry.locate(span).end.offset == end
}

pub proof fn answers_never_change(before: Registry<Int>, after: Registry<Int>, span: Span, n: Int) {
  require after.extends(before), before.knows(span)

  claim after.knows(span)
  claim after.text(span) == before.text(span)
  claim after.label(span) == before.label(span)
  claim after.whole(span) == before.whole(span)
  claim after.locate(span) == before.locate(span)
  claim after.line(span, n) == before.line(span, n)
  claim after.origin(span) == before.origin(span)
}

pub proof fn slices_never_change(
  before: Registry<Int>,
  after: Registry<Int>,
  span: Span,
  start: Int,
  end: Int,
) {
  require after.extends(before), before.knows(span)

  claim if before.slice(span, start, end) returns part {
    after.slice(span, start, end) == part
  } else {
    after.slice(span, start, end) fails _
  }
}

pub proof fn joins_never_change(before: Registry<Int>, after: Registry<Int>, a: Span, b: Span) {
  require after.extends(before), before.knows(a), before.knows(b)

  claim if before.join(a, b) returns joined {
    after.join(a, b) == joined
  } else {
    after.join(a, b) fails :different_texts(a, b)
  }
}

pub proof fn places_never_change(
  before: Registry<Int>,
  after: Registry<Int>,
  span: Span,
  start: LineColumn,
  end: LineColumn,
) {
  require after.extends(before), before.knows(span)

  claim if before.between(span, start, end) returns found {
    after.between(span, start, end) == found
  }

  claim every error: spans.Error {
    if before.between(span, start, end) fails error { after.between(span, start, end) fails error }
  }
}

pub proof fn origins_never_change(before: Registry<Int>, after: Registry<Int>, span: Span) {
  require after.extends(before), before.knows(span)

  claim after.origins(span) == before.origins(span)

  chains_agree(before, after, span, before.origins(span), after.origins(span))
}

proof fn chains_agree(
  before: Registry<Int>,
  after: Registry<Int>,
  span: Span,
  a: [Span],
  b: [Span],
) {
  require after.extends(before), before.knows(span)
  require before.is_chain(span, a), after.is_chain(span, b)
  decreases a.size

  claim a == b

  prove a.get(0) == b.get(0)

  if a.size > 0 { chains_agree(before, after, a[0], a[1..], b[1..]) }
}

pub proof fn reports_never_change(
  before: Registry<Int>,
  after: Registry<Int>,
  notes: [Note],
  name: fn(Int) -> Text,
  phrase: fn(Int) -> Text,
) {
  require after.extends(before), every note in notes { before.knows(note.span) }

  claim if before.report(notes, name, phrase) returns a
      and after.report(notes, name, phrase) returns b {
    a == b
  }

  spans.reports_agree(before, after, notes, name, phrase)
}

// ---- Lines and columns ----

// A message quotes the line whose number `locate` gave, and points at the column. That line always
// exists and has the place on it, and the column is the width of what the line has before it.
pub proof fn located_line_has_the_place(registry: Registry<Int>, i: Int, span: Span) {
  require registry.holds(i, span)

  spec location = registry.locate(span)

  claim registry.line(span, location.start.line) is some(line)
    and registry.is_on_line(i, line, span.start, location.start.column)
  claim registry.line(span, location.end.line) is some(line)
    and registry.is_on_line(i, line, span.end, location.end.column)
}

// The other way around, all of a line is located on it, and it starts at column 1.
pub proof fn line_is_located_on_itself(registry: Registry<Int>, span: Span, n: Int, part: Span) {
  require registry.knows(span), registry.knows(part)

  claim if registry.line(span, n) is some(line) and line.covers(part) {
    registry.locate(part).start.line == n
      and registry.locate(part).end.line == n
      and registry.locate(line).start.column == 1
  }
}

// A column is one more than std's own count of the characters that are before it on its line.
pub proof fn columns_are_stds_counts(registry: Registry<Int>, i: Int, n: Int, before: Span) {
  require registry.holds(i, before)
  require registry.line(before, n) is some(line)
    and line.start == before.start
    and line.covers(before)

  claim registry.locate(before).end.column
    == 1 + match registry.unit() {
      :characters => registry.text(before).char_count()
      :utf16 => registry.text(before).utf16_size()
      :bytes => registry.text(before).size
    }

  line_is_located_on_itself(registry, before, n, before)
  located_line_has_the_place(registry, i, before)
  columns.utf16_width_is_the_encoders(registry.text(before))
}

// ---- `between` ----

pub proof fn between_undoes_locate(registry: Registry<Int>, i: Int, span: Span, name: Span) {
  require registry.holds(i, span), registry.holds(i, name)
  require not registry.splits_crlf(i, span.start), not registry.splits_crlf(i, span.end)

  spec location = registry.locate(span)
  spec start = LineColumn { line: location.start.line, column: location.start.column }
  spec end = LineColumn { line: location.end.line, column: location.end.column }

  claim registry.between(name, start, end) == span

  prove registry.is_place(i, span.start, start) and registry.is_place(i, span.end, end)
  if end < start {
    registry.places_are_in_order(i, span.end, end, span.start, start)
  }
}

pub proof fn any_span_names_its_text(
  registry: Registry<Int>,
  i: Int,
  a: Span,
  b: Span,
  start: LineColumn,
  end: LineColumn,
) {
  require registry.holds(i, a), registry.holds(i, b)

  claim if registry.between(a, start, end) returns found {
    registry.between(b, start, end) == found
  }

  claim every error: spans.Error {
    if registry.between(a, start, end) fails error { registry.between(b, start, end) fails error }
  }
}

// Selecting from column 1 to the line's end or beyond is never refused, and takes none of its
// ending.
pub proof fn a_far_column_selects_the_line(
  registry: Registry<Int>,
  span: Span,
  n: Int,
  column: Int,
) {
  require registry.knows(span)

  claim if registry.line(span, n) is some(line) and column >= registry.locate(line).end.column {
    registry.between(span, LineColumn { line: n, column: 1 }, LineColumn { line: n, column })
      == line
  }
}
