// A registry that gives many texts compact spans.
//
// Each text gets its own range of offsets, so a span is just two integers. The registry resolves a
// span to its characters, its line and column, and the inclusions or expansions that led to it.

pub module

must only panic explicitly

part origins, report/blocks, definitions
part proofs/chains, proofs/places, proofs/reports

import ./columns { Columns, width_of }
import ./lines { Lines, line_of, line_start_of }
import ./report/abridging { abridged }
import ./report/quotes
import ./report/rows { is_rows, written }

// A stretch of whole characters in one text, from `start` up to but not including `end`. These are
// the registry's offsets, and not positions in the text. Nothing ties a span to one registry, so
// use it only with the one that issued it.
pub type Span { pub readonly start: Size, pub readonly end: Size } where start <= end

pub Span is Equal, Ordered

// The span's length in bytes.
pub fn Span.size(self) -> Size { @end - @start }

// Whether all of `inner` lies within this span. An empty span at either end counts.
pub fn Span.covers(self, inner: Span) -> Bool {
  claim result == every offset in inner.start..=inner.end { @start <= offset <= @end }

  @start <= inner.start and inner.end <= @end
}

// A place in a text. `offset` counts bytes from the text's start, and lines and columns start at 1.
pub data Position { offset: Size, line: Size, column: Size }

Position is Shown {
  fn text(self) -> Text { "{@line}:{@column}" }
}

// `end` is just after the span's last character, so for an empty span it equals `start`.
pub data Location { start: Position, end: Position }

// A place as an editor or another tool gives it, which the text needn't have.
pub data LineColumn { line: Int, column: Int }

pub LineColumn is Ordered

LineColumn is Shown {
  fn text(self) -> Text { "{@line}:{@column}" }
}

// What a report has to say about one span.
pub data Note { span: Span, message: Text }

pub type ColumnUnit = columns.ColumnUnit
pub type LineEndings = lines.LineEndings

pub type Error =
  | unknown_span(Span)  // This registry can't have issued the span.
  | out_of_range(Int, Int)  // The two offsets are backward, or reach outside the span.
  | inside_character(Int)  // The offset would cut a character in two.
  | different_texts(Span, Span)  // No span covers both, so they can't be joined.
  | no_such_place(LineColumn)  // The text has no such line, or the column is below 1.
  | splits_character(LineColumn)  // The column would cut a character in two.
  | end_before_start(LineColumn, LineColumn)  // These are the start and the end, as given.

Error is Shown {
  fn text(self) -> Text {
    match self {
      :unknown_span(span) => "the span {span.start}..{span.end} isn't from this registry"
      :out_of_range(start, end) => "{start}..{end} isn't a range of bytes within the span"
      :inside_character(offset) => "byte {offset} of the span is inside a character"
      :different_texts(_, _) => "spans from different texts can't be joined"
      :no_such_place(place) => "{place} isn't a line and column of the text"
      :splits_character(place) => "{place} is inside a character"
      :end_before_start(start, end) => "the end {end} is before the start {start}"
    }
  }
}

type Source<Label> { text: Text, label: Label, origin: Origin?, lines: Lines, columns: Columns }

// Text number i has the offsets from starts[i] to starts[i] + its size, inclusive. That last one is
// what keeps an empty span at a text's end from being taken for the start of the next text.
//
// It's `unique` because a copy would issue the same offsets for other texts, and each would misread
// the other's spans. No proof notices if that word goes, but test/no_copies.sh does.
pub unique type Registry<Label> {
  starts: List<Size>,  // These are kept apart from the sources, so a search reads little memory.
  sources: List<Source<Label>>,
  next_start: Size,
  column_unit: ColumnUnit,
  line_endings: LineEndings,
}
  claim @starts.size == @sources.size
  claim @next_start == @sources.sum(source => source.text.size + 1)
  claim every i in 0..@starts.size { @starts[i] + @sources[i].text.size < @next_start }
  claim every j in 0..@starts.size {
    every i in 0..j { @starts[i] + @sources[i].text.size < @starts[j] }
  }

  claim every source in @sources { source.lines.describes(source.text, @line_endings) }
  claim every source in @sources { source.columns.describes(source.text, @column_unit) }

  // An origin is always in an earlier text, which is why chains end.
  claim every i, source in @sources {
    if source.origin is some(origin) {
      origin.text_number < i and @holds(origin.text_number, origin.span)
    }
  }

  // A text's depth and shortcut follow from those of its origin's text.
  claim every i, source in @sources {
    if source.origin is some(origin) {
      outer = @sources[origin.text_number].origin
      origin.depth == (outer?.depth else 0) + 1
        and origin.depth <= i
        and origin.shortcut == if origin.depth > shortcut_depth { outer?.shortcut } else { some(i) }
    }
  }

  // No method changes or removes a text. That includes any method that's written later.
  claim every pub method { @extends(old self) }

pub fn Registry.new(
  column_unit: ColumnUnit = :characters,
  line_endings: LineEndings = :lf_crlf_cr,
) -> Registry<Label> {
  claim result.size() == 0
  claim result.column_unit == column_unit and result.line_endings == line_endings

  Registry { starts: [], sources: [], next_start: 0, column_unit, line_endings }
}

// The number of texts.
pub fn Registry.size(self) -> Size { @sources.size }

// Returns the number of the one text that holds the span.
fn Registry.find(self, span: Span) -> Size fails Error {
  claim if @knows(span) { succeeds } else { fails :unknown_span(span) }
  claim if succeeds { result < @size() and @holds(result, span) }
  claim every i in 0..@size() {
    if @holds(i, span) { succeeds and result == i }
  }

  i = @starts.partition_point(start => start <= span.start) - 1
  if i < 0 { fail :unknown_span(span) }

  // An offset that's past the end of a text isn't a boundary either.
  text = @sources[i].text
  if not (text.is_boundary(span.start - @starts[i]) and text.is_boundary(span.end - @starts[i])) {
    fail :unknown_span(span)
  }

  i
}

// Keeps a text, and returns the span of all of it. `origin` is the span that included or expanded
// it. This only fails if that isn't one of this registry's spans.
pub fn Registry.add(edit self, take text: Text, take label: Label, origin: Span? = none) -> Span
    fails Error {
  spec added = old @size()

  claim never panics except [out_of_offsets]
  claim before out_of_offsets() { old @next_start + old text.size + 1 >= 1 << 56 }
  claim fails == (origin is some(span) and not (old self).knows(span))
  claim if fails and origin is some(span) { fails :unknown_span(span) }
  claim if fails { identical(self, old self) }
  claim @extends(old self)
  claim if succeeds { @size() == added + 1 and @is_whole(added, result) }
  claim if succeeds {
    @sources[added].text == old text and @origin_of(added) == origin
  }

  claim if succeeds { identical(@sources[added].label, old label) }

  checked_origin = origin.map(span => @origin_for_new_text(span))
  start = @next_start
  @next_start = Size.of(start + text.size + 1) else out_of_offsets()
  whole = Span { start, end: start + text.size }
  @starts.push(start)
  @sources.push(Source {
    lines: Lines.new(text, @line_endings),
    columns: Columns.new(text, @column_unit),
    text,
    label,
    origin: checked_origin,
  })

  whole
}

fn out_of_offsets() -> never { panic("every text is held in memory") }

// Returns a part of a span. `start` and `end` count bytes from the span's own start, so for the
// span that `add` returned they're offsets in the text.
pub fn Registry.slice(self, span: Span, start: Int, end: Int) -> Span fails Error {
  claim never panics
  claim never allocates
  claim if not @knows(span) { fails :unknown_span(span) }
  claim every i in 0..@size() {
    if @holds(i, span) {
      succeeds
        == (start <= end
          and @characters(i, span).is_boundary(start)
          and @characters(i, span).is_boundary(end))
    }
  }

  // A bad range is reported before a cut character, and the start before the end.
  claim every i in 0..@size() {
    if fails and @holds(i, span) {
      if start < 0 or end < start or span.start + end > span.end {
        fails :out_of_range(start, end)
      } else if @characters(i, span).is_boundary(start) {
        fails :inside_character(end)
      } else {
        fails :inside_character(start)
      }
    }
  }

  claim if succeeds {
    result.start == span.start + start and result.end == span.start + end
  }

  claim every i in 0..@size() {
    if succeeds and @holds(i, span) { @holds(i, result) }
  }

  text = @text(span)
  if not 0 <= start <= end <= text.size { fail :out_of_range(start, end) }
  if not text.is_boundary(start) { fail :inside_character(start) }
  if not text.is_boundary(end) { fail :inside_character(end) }
  Span { start: span.start + start, end: span.start + end }
}

// Returns the smallest span that covers two spans of one text, including whatever lies between
// them.
pub fn Registry.join(self, a: Span, b: Span) -> Span fails Error {
  claim never panics
  claim never allocates
  claim succeeds == any i in 0..@size() { @holds(i, a) and @holds(i, b) }
  claim if not @knows(a) { fails :unknown_span(a) }
  claim if @knows(a) and not @knows(b) { fails :unknown_span(b) }
  claim if fails and @knows(a) and @knows(b) { fails :different_texts(a, b) }
  claim every i in 0..@size() {
    if succeeds and @holds(i, a) { @holds(i, result) }
  }

  claim if succeeds { result.covers(a) and result.covers(b) }
  claim every other: Span {
    if succeeds and other.covers(a) and other.covers(b) { other.covers(result) }
  }

  if @find(a) != @find(b) { fail :different_texts(a, b) }
  Span { start: min(a.start, b.start), end: max(a.end, b.end) }
}

// Returns the span's original characters, without copying them.
pub fn Registry.text(self, span: Span) -> Str fails Error {
  claim never panics
  claim never allocates
  claim if @knows(span) { succeeds } else { fails :unknown_span(span) }
  claim every i in 0..@size() {
    if succeeds and @holds(i, span) { result.bytes == @characters(i, span) }
  }

  i = @find(span)
  @sources[i].text[span.start - @starts[i]..span.end - @starts[i]]
}

// Returns the label of the span's text, without copying it.
pub fn Registry.label(self, span: Span) -> read Label fails Error {
  claim never panics
  claim never allocates
  claim if @knows(span) { succeeds } else { fails :unknown_span(span) }
  claim every i in 0..@size() {
    if succeeds and @holds(i, span) { identical(result, @sources[i].label) }
  }

  @sources[@find(span)].label
}

// Returns the span of the whole text that a span is in, which is the one that `add` returned. So it
// identifies the text, even if other texts have the same label and characters.
pub fn Registry.whole(self, span: Span) -> Span fails Error {
  claim never panics
  claim never allocates
  claim if @knows(span) { succeeds } else { fails :unknown_span(span) }
  claim every i in 0..@size() {
    if succeeds and @holds(i, span) { @is_whole(i, result) }
  }

  i = @find(span)
  Span { start: @starts[i], end: @starts[i] + @sources[i].text.size }
}

// Returns where a span starts and ends in its text.
pub fn Registry.locate(self, span: Span) -> Location fails Error {
  claim never panics
  claim never allocates
  claim if @knows(span) { succeeds } else { fails :unknown_span(span) }
  claim every i in 0..@size() {
    if succeeds and @holds(i, span) {
      @is_position(i, span.start, result.start) and @is_position(i, span.end, result.end)
    }
  }

  i = @find(span)
  Location {
    start: @position(i, span.start - @starts[i]),
    end: @position(i, span.end - @starts[i]),
  }
}

// Returns the position of a byte offset in text number i. It's `inline` to keep `locate` fast.
inline fn Registry.position(self, i: Size, offset: Size) -> Position {
  proved require i < @size() and offset <= @sources[i].text.size

  claim @is_position(i, @starts[i] + offset, result)

  source = @sources[i]
  line = source.lines.number_at(offset)
  proof lines.index_agrees(source.lines, source.text, @line_endings, offset, line)
  line_start = source.lines.start(line)
  Position { offset, line, column: source.columns.width(source.text, line_start, offset) + 1 }
}

// Returns the span from one line and column up to another. `span` only says which text is meant. A
// column that's past the end of its line means that end, just before the line's ending.
pub fn Registry.between(self, span: Span, start: LineColumn, end: LineColumn) -> Span fails Error {
  claim never panics
  claim never allocates
  claim if not @knows(span) { fails :unknown_span(span) }
  claim every i in 0..@size() {
    if @holds(i, span) {
      if not @is_in_range(i, start) {
        fails :no_such_place(start)
      } else if not @has_place(i, start) {
        fails :splits_character(start)
      } else if not @is_in_range(i, end) {
        fails :no_such_place(end)
      } else if not @has_place(i, end) {
        fails :splits_character(end)
      } else if (end.line, end.column) < (start.line, start.column) {
        fails :end_before_start(start, end)
      } else {
        succeeds
      }
    }
  }

  claim every i in 0..@size() {
    if succeeds and @holds(i, span) {
      @holds(i, result) and @is_place(i, result.start, start) and @is_place(i, result.end, end)
    }
  }

  i = @find(span)
  start_offset = @offset_at(i, start)
  end_offset = @offset_at(i, end)

  // The offsets can't tell, since they're equal if both columns are past the line's end.
  if end < start { fail :end_before_start(start, end) }
  proof @places_are_in_order(i, start_offset, start, end_offset, end)
  Span { start: start_offset, end: end_offset }
}

// Returns the registry's offset for a place in text number i.
fn Registry.offset_at(self, i: Size, place: LineColumn) -> Size fails Error {
  proved require i < @size()

  claim if not @is_in_range(i, place) { fails :no_such_place(place) }
  claim if fails and @is_in_range(i, place) { fails :splits_character(place) }
  claim if succeeds { @is_place(i, result, place) }
  claim every offset: Int {
    if @is_place(i, offset, place) { succeeds and result == offset }
  }

  source = @sources[i]
  if not 1 <= place.line <= source.lines.count() or place.column < 1 { fail :no_such_place(place) }
  (start, end) = source.lines.content(source.text, place.line)

  // Without this step, the last two claims are only proved by a long search.
  proof @places_are_on_their_line(i, place, start, end)
  at = source.columns.advance(source.text, start, end, place.column - 1)
    else fail :splits_character(place)
  @starts[i] + at
}

// Returns a line of the span's text, without its ending, or none if there's no such line. A text
// has one more line than it has endings, so its last line may be empty.
pub fn Registry.line(self, span: Span, number: Int) -> Span? fails Error {
  claim never panics
  claim never allocates
  claim if @knows(span) { succeeds } else { fails :unknown_span(span) }
  claim every i in 0..@size() {
    if succeeds and @holds(i, span) { (result is not none) == (1 <= number <= @line_count(i)) }
  }

  claim every i in 0..@size() {
    if succeeds and @holds(i, span) and result is some(line) {
      @holds(i, line) and @is_line(i, number, line)
    }
  }

  i = @find(span)
  source = @sources[i]
  if not 1 <= number <= source.lines.count() { return none }
  (start, end) = source.lines.content(source.text, number)
  Span { start: @starts[i] + start, end: @starts[i] + end }
}
