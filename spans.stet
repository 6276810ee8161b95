// A registry that gives many texts compact spans.
//
// Each text gets its own range of offsets, so a span is just two integers. The registry resolves a
// span to its characters, its line and column, and the inclusions or expansions that led to it.

pub module

must only panic explicitly

part proofs/chains, proofs/places, proofs/reports

import ./columns { Columns, width_of }
import ./lines { Lines, line_of, line_start_of }
import ./quotes
import ./rows { is_rows, written }

// A stretch of whole characters in one text, from `start` up to but not including `end`. These are
// the registry's offsets, and not positions in the text. Nothing ties a span to one registry, so
// use it only with the one that issued it.
pub type Span { pub readonly start: Size, pub readonly end: Size } where start <= end

pub Span is Equal, Ordered

// The span's length in bytes.
pub fn Span.size(self) -> Size { @end - @start }

// Whether all of `inner` lies within this span. An empty span at either end counts.
pub fn Span.covers(self, inner: Span) -> Bool {
  claim result == every offset in inner.start..=inner.end { @start <= offset <= @end }

  @start <= inner.start and inner.end <= @end
}

// A place in a text. `offset` counts bytes from the text's start, and lines and columns start at 1.
pub data Position { offset: Size, line: Size, column: Size }

Position is Shown {
  fn text(self) -> Text { "{@line}:{@column}" }
}

// `end` is just after the span's last character, so for an empty span it equals `start`.
pub data Location { start: Position, end: Position }

// A place as an editor or another tool gives it, which the text needn't have.
pub data LineColumn { line: Int, column: Int }

pub LineColumn is Ordered

LineColumn is Shown {
  fn text(self) -> Text { "{@line}:{@column}" }
}

// What a report has to say about one span.
pub data Note { span: Span, message: Text }

pub type ColumnUnit = columns.ColumnUnit
pub type LineEndings = lines.LineEndings

pub type Error =
  | unknown_span(Span)  // This registry can't have issued the span.
  | out_of_range(Int, Int)  // The two offsets are backward, or reach outside the span.
  | inside_character(Int)  // The offset would cut a character in two.
  | different_texts(Span, Span)  // No span covers both, so they can't be joined.
  | no_such_place(LineColumn)  // The text has no such line, or the column is below 1.
  | splits_character(LineColumn)  // The column would cut a character in two.
  | end_before_start(LineColumn, LineColumn)  // These are the start and the end, as given.

Error is Shown {
  fn text(self) -> Text {
    match self {
      :unknown_span(span) => "the span {span.start}..{span.end} isn't from this registry"
      :out_of_range(start, end) => "{start}..{end} isn't a range of bytes within the span"
      :inside_character(offset) => "byte {offset} of the span is inside a character"
      :different_texts(_, _) => "spans from different texts can't be joined"
      :no_such_place(place) => "{place} isn't a line and column of the text"
      :splits_character(place) => "{place} is inside a character"
      :end_before_start(start, end) => "the end {end} is before the start {start}"
    }
  }
}

type Source<Label> { text: Text, label: Label, origin: Origin?, lines: Lines, columns: Columns }

// A text's origin, and what a report needs to know about the rest of its chain.
type Origin {
  span: Span,
  source: Size,    // The number of the span's text, so that following a chain takes no searches.
  depth: Size,     // How many origins the text has, including this one.
  shortcut: Size,  // The first text, from this one outward, that's no deeper than shortcut_depth.
}

const origins_at_each_end = 4

// A report needs the origin before the last ones that it shows, for the first of their phrases.
const shortcut_depth = origins_at_each_end + 1

// Text number i has the offsets from starts[i] to starts[i] + its size, inclusive. That last one is
// what keeps an empty span at a text's end from being taken for the start of the next text.
//
// It's `unique` because a copy would issue the same offsets for other texts, and each would misread
// the other's spans. No proof notices if that word goes, but test/no_copies.sh does.
pub unique type Registry<Label> {
  starts: List<Size>,  // These are kept apart from the sources, so a search reads little memory.
  sources: List<Source<Label>>,
  next_start: Size,
  column_unit: ColumnUnit,
  line_endings: LineEndings,
}
  claim @starts.size == @sources.size
  claim @next_start == @sources.sum(source => source.text.size + 1)
  claim every i in 0..@starts.size { @starts[i] + @sources[i].text.size < @next_start }
  claim every j in 0..@starts.size {
    every i in 0..j { @starts[i] + @sources[i].text.size < @starts[j] }
  }

  claim every source in @sources { source.lines.describes(source.text, @line_endings) }
  claim every source in @sources { source.columns.describes(source.text, @column_unit) }

  // An origin is always in an earlier text, which is why chains end.
  claim every i, source in @sources {
    if source.origin is some(origin) { origin.source < i and @holds(origin.source, origin.span) }
  }

  // A text's depth and shortcut follow from those of its origin's text.
  claim every i, source in @sources {
    if source.origin is some(origin) {
      outer = @sources[origin.source].origin
      origin.depth == (outer?.depth else 0) + 1
        and origin.depth <= i
        and origin.shortcut == if origin.depth > shortcut_depth { outer?.shortcut } else { some(i) }
    }
  }

  // No method changes or removes a text. That includes any method that's written later.
  claim every pub method { @extends(old self) }

pub fn Registry.new(
  column_unit: ColumnUnit = :characters,
  line_endings: LineEndings = :lf_crlf_cr,
) -> Registry<Label> {
  claim result.size() == 0
  claim result.column_unit == column_unit and result.line_endings == line_endings

  Registry { starts: [], sources: [], next_start: 0, column_unit, line_endings }
}

// The number of texts.
pub fn Registry.size(self) -> Size { @sources.size }

// Keeps a text, and returns the span of all of it. `origin` is the span that included or expanded
// it. This only fails if that isn't one of this registry's spans.
pub fn Registry.add(edit self, take text: Text, take label: Label, origin: Span? = none) -> Span
    fails Error {
  spec added = old @size()

  claim never panics except [out_of_offsets]
  claim before out_of_offsets() { old @next_start + old text.size + 1 >= 1 << 56 }
  claim fails == (origin is some(span) and not (old self).knows(span))
  claim if fails and origin is some(span) { fails :unknown_span(span) }
  claim if fails { identical(self, old self) }
  claim @extends(old self)
  claim if succeeds { @size() == added + 1 and @is_whole(added, result) }
  claim if succeeds {
    @sources[added].text == old text and @origin_of(added) == origin
  }

  claim if succeeds { identical(@sources[added].label, old label) }

  checked_origin = origin.map(span => @next_origin(span))
  start = @next_start
  @next_start = Size.of(start + text.size + 1) else out_of_offsets()
  whole = Span { start, end: start + text.size }
  @starts.push(start)
  @sources.push(Source {
    lines: Lines.new(text, @line_endings),
    columns: Columns.new(text, @column_unit),
    text,
    label,
    origin: checked_origin,
  })

  whole
}

// Returns the origin for the text that's about to be added.
fn Registry.next_origin(self, span: Span) -> Origin fails Error {
  source = @find(span)
  shortcut = match @sources[source].origin {
    some(outer) if outer.depth >= shortcut_depth => outer.shortcut
    else => @size()
  }

  Origin { span, source, depth: @depth(source) + 1, shortcut }
}

// Returns how many origins text number i has.
fn Registry.depth(self, i: Size) -> Size {
  proved require i < @size()

  @sources[i].origin?.depth else 0
}

fn out_of_offsets() -> never { panic("every text is held in memory") }

// Returns a part of a span. `start` and `end` count bytes from the span's own start, so for the
// span that `add` returned they're offsets in the text.
pub fn Registry.slice(self, span: Span, start: Int, end: Int) -> Span fails Error {
  claim never panics
  claim never allocates
  claim if not @knows(span) { fails :unknown_span(span) }
  claim every i in 0..@size() {
    if @holds(i, span) {
      succeeds
        == (start <= end
          and @characters(i, span).is_boundary(start)
          and @characters(i, span).is_boundary(end))
    }
  }

  // A bad range is reported before a cut character, and the start before the end.
  claim every i in 0..@size() {
    if fails and @holds(i, span) {
      if start < 0 or end < start or span.start + end > span.end {
        fails :out_of_range(start, end)
      } else if @characters(i, span).is_boundary(start) {
        fails :inside_character(end)
      } else {
        fails :inside_character(start)
      }
    }
  }

  claim if succeeds {
    result.start == span.start + start and result.end == span.start + end
  }

  claim every i in 0..@size() {
    if succeeds and @holds(i, span) { @holds(i, result) }
  }

  text = @text(span)
  if not 0 <= start <= end <= text.size { fail :out_of_range(start, end) }
  if not text.is_boundary(start) { fail :inside_character(start) }
  if not text.is_boundary(end) { fail :inside_character(end) }
  Span { start: span.start + start, end: span.start + end }
}

// Returns the smallest span that covers two spans of one text, including whatever lies between
// them.
pub fn Registry.join(self, a: Span, b: Span) -> Span fails Error {
  claim never panics
  claim never allocates
  claim succeeds == any i in 0..@size() { @holds(i, a) and @holds(i, b) }
  claim if not @knows(a) { fails :unknown_span(a) }
  claim if @knows(a) and not @knows(b) { fails :unknown_span(b) }
  claim if fails and @knows(a) and @knows(b) { fails :different_texts(a, b) }
  claim every i in 0..@size() {
    if succeeds and @holds(i, a) { @holds(i, result) }
  }

  claim if succeeds { result.covers(a) and result.covers(b) }
  claim every other: Span {
    if succeeds and other.covers(a) and other.covers(b) { other.covers(result) }
  }

  if @find(a) != @find(b) { fail :different_texts(a, b) }
  Span { start: min(a.start, b.start), end: max(a.end, b.end) }
}

// Returns the span's original characters, without copying them.
pub fn Registry.text(self, span: Span) -> Str fails Error {
  claim never panics
  claim never allocates
  claim if @knows(span) { succeeds } else { fails :unknown_span(span) }
  claim every i in 0..@size() {
    if succeeds and @holds(i, span) { result.bytes == @characters(i, span) }
  }

  i = @find(span)
  @sources[i].text[span.start - @starts[i]..span.end - @starts[i]]
}

// Returns the label of the span's text, without copying it.
pub fn Registry.label(self, span: Span) -> read Label fails Error {
  claim never panics
  claim never allocates
  claim if @knows(span) { succeeds } else { fails :unknown_span(span) }
  claim every i in 0..@size() {
    if succeeds and @holds(i, span) { identical(result, @sources[i].label) }
  }

  @sources[@find(span)].label
}

// Returns the span of the whole text that a span is in, which is the one that `add` returned. So it
// identifies the text, even if other texts have the same label and characters.
pub fn Registry.whole(self, span: Span) -> Span fails Error {
  claim never panics
  claim never allocates
  claim if @knows(span) { succeeds } else { fails :unknown_span(span) }
  claim every i in 0..@size() {
    if succeeds and @holds(i, span) { @is_whole(i, result) }
  }

  i = @find(span)
  Span { start: @starts[i], end: @starts[i] + @sources[i].text.size }
}

// Returns where a span starts and ends in its text.
pub fn Registry.locate(self, span: Span) -> Location fails Error {
  claim never panics
  claim never allocates
  claim if @knows(span) { succeeds } else { fails :unknown_span(span) }
  claim every i in 0..@size() {
    if succeeds and @holds(i, span) {
      @is_position(i, span.start, result.start) and @is_position(i, span.end, result.end)
    }
  }

  i = @find(span)
  Location {
    start: @position(i, span.start - @starts[i]),
    end: @position(i, span.end - @starts[i]),
  }
}

fn Registry.position(self, i: Size, offset: Size) -> Position {
  proved require i < @size() and offset <= @sources[i].text.size

  claim @is_position(i, @starts[i] + offset, result)

  source = @sources[i]
  line = source.lines.number_at(offset)
  proof lines.index_agrees(source.lines, source.text, @line_endings, offset, line)
  line_start = source.lines.start(line)
  Position { offset, line, column: source.columns.width(source.text, line_start, offset) + 1 }
}

// Returns the span from one line and column up to another. `span` only says which text is meant. A
// column that's past the end of its line means that end, just before the line's ending.
pub fn Registry.between(self, span: Span, start: LineColumn, end: LineColumn) -> Span fails Error {
  claim never panics
  claim never allocates
  claim if not @knows(span) { fails :unknown_span(span) }
  claim every i in 0..@size() {
    if @holds(i, span) {
      if not @is_in_range(i, start) {
        fails :no_such_place(start)
      } else if not @has_place(i, start) {
        fails :splits_character(start)
      } else if not @is_in_range(i, end) {
        fails :no_such_place(end)
      } else if not @has_place(i, end) {
        fails :splits_character(end)
      } else if (end.line, end.column) < (start.line, start.column) {
        fails :end_before_start(start, end)
      } else {
        succeeds
      }
    }
  }

  claim every i in 0..@size() {
    if succeeds and @holds(i, span) {
      @holds(i, result) and @is_place(i, result.start, start) and @is_place(i, result.end, end)
    }
  }

  i = @find(span)
  start_offset = @offset_at(i, start)
  end_offset = @offset_at(i, end)

  // The offsets can't tell, since they're equal if both columns are past the line's end.
  if end < start { fail :end_before_start(start, end) }
  proof @places_are_in_order(i, start_offset, start, end_offset, end)
  Span { start: start_offset, end: end_offset }
}

// Returns the registry's offset for a place in text number i.
fn Registry.offset_at(self, i: Size, place: LineColumn) -> Size fails Error {
  proved require i < @size()

  claim if not @is_in_range(i, place) { fails :no_such_place(place) }
  claim if fails and @is_in_range(i, place) { fails :splits_character(place) }
  claim if succeeds { @is_place(i, result, place) }
  claim every offset: Int {
    if @is_place(i, offset, place) { succeeds and result == offset }
  }

  source = @sources[i]
  if not 1 <= place.line <= source.lines.count() or place.column < 1 { fail :no_such_place(place) }
  (start, end) = source.lines.content(source.text, place.line)

  // Without this step, the last two claims are only proved by a long search.
  proof @places_are_on_their_line(i, place, start, end)
  at = source.columns.advance(source.text, start, end, place.column - 1)
    else fail :splits_character(place)
  @starts[i] + at
}

// Returns a line of the span's text, without its ending, or none if there's no such line. A text
// has one more line than it has endings, so its last line may be empty.
pub fn Registry.line(self, span: Span, number: Int) -> Span? fails Error {
  claim never panics
  claim never allocates
  claim if @knows(span) { succeeds } else { fails :unknown_span(span) }
  claim every i in 0..@size() {
    if succeeds and @holds(i, span) { (result is not none) == (1 <= number <= @line_count(i)) }
  }

  claim every i in 0..@size() {
    if succeeds and @holds(i, span) and result is some(line) {
      @holds(i, line) and @is_line(i, number, line)
    }
  }

  i = @find(span)
  source = @sources[i]
  if not 1 <= number <= source.lines.count() { return none }
  (start, end) = source.lines.content(source.text, number)
  Span { start: @starts[i] + start, end: @starts[i] + end }
}

// Returns the span that included or expanded a span's text, or none if it was added without one.
pub fn Registry.origin(self, span: Span) -> Span? fails Error {
  claim never panics
  claim never allocates
  claim if @knows(span) { succeeds } else { fails :unknown_span(span) }
  claim if succeeds { @has_origin(span, result) }
  claim if succeeds and result is some(origin) { @knows(origin) and origin.end < span.start }

  @sources[@find(span)].origin?.span
}

// Returns a span's origin, that one's origin and so on, ending in a text that has none. The span
// itself isn't in the list.
pub fn Registry.origins(self, span: Span) -> List<Span> fails Error {
  claim never panics
  claim terminates
  claim if @knows(span) { succeeds } else { fails :unknown_span(span) }
  claim if succeeds { @is_chain(span, result) and result.size < @size() }

  var chain = List<Span>(), i = @find(span)
  while @sources[i].origin is some(origin) {
    decreases i
    invariant 0 <= i and i + chain.size < @size() and @holds(i, chain.last() else span)
    invariant chain.is_empty() or @has_origin(span, chain[0])
    invariant every link in chain { @knows(link) }

    // Each link is the origin of the one before it.
    invariant every n in 1..chain.size { @has_origin(chain[n - 1], chain[n]) }

    chain.push(origin.span)
    i = origin.source
  }

  chain
}

// Explains each note with the lines that its span is on, and then those of its origins, in a text
// that's safe to send to a terminal. Given a text's label, `name` returns that text's name, and
// `phrase` says how it came in, such as "included here".
pub fn Registry.report(
  self,
  notes: [Note],
  name: fn(Label) -> Text,
  phrase: fn(Label) -> Text,
) -> Text fails Error {
  claim if succeeds { is_rows(result) and result.is_empty() == notes.is_empty() }
  claim succeeds == every note in notes { @knows(note.span) }
  claim every n, note in notes {
    if not @knows(note.span) and every earlier in notes[..n] { @knows(earlier.span) } {
      fails :unknown_span(note.span)
    }
  }

  var rows = List<Text>(), traced = Set<Size>()
  for n, note in notes {
    invariant rows.size >= n and (n > 0 or rows.is_empty())

    rows.append(@block(note.span, name(@label(note.span)), note.message))
    if traced.add(@find(note.span)) { rows.append(@origin_blocks(note.span, name, phrase)) }
  }

  written(rows)
}

fn Registry.origin_blocks(
  self,
  span: Span,
  name: fn(Label) -> Text,
  phrase: fn(Label) -> Text,
) -> List<Text> fails Error {
  count = @origin_count(span)
  var rows = List<Text>()
  for index in quotes.abridged(count, origins_at_each_end) {
    if index is some(n) {
      (brought_in, origin) = (@outward(span, n), @outward(span, n + 1))
      rows.append(@block(origin, name(@label(origin)), phrase(@label(brought_in))))
    } else {
      rows.push("... {count - 2 * origins_at_each_end} more")
    }
  }

  rows
}

fn Registry.origin_count(self, span: Span) -> Size fails Error {
  claim succeeds == @knows(span)
  claim if succeeds { result == @origins(span).size }

  i = @find(span)
  proof @depth_and_shortcut_agree(span, @origins(span), 0, i)
  @depth(i)
}

// Returns the span that's `steps` origins outward from this one. Near either end of the chain, that
// takes only a few steps, however long the chain is.
fn Registry.outward(self, span: Span, steps: Size) -> Span fails Error {
  proved require @knows(span) and steps <= @origins(span).size

  spec chain = @origins(span)
  spec path = [span] + chain

  claim succeeds and result == path[steps]

  var reached = span, i = @find(span)
  proof @depth_and_shortcut_agree(span, chain, 0, i)
  depth = @depth(i) - steps
  if depth < shortcut_depth and @sources[i].origin is some(origin) { i = origin.shortcut }
  while @sources[i].origin is some(origin) and origin.depth > depth {
    decreases i
    invariant 0 <= i < @size() and depth <= @depth(i) <= chain.size
    invariant @holds(i, path[chain.size - @depth(i)])
    invariant @depth(i) > depth or reached == path[steps]

    reached = origin.span
    i = origin.source
  }

  reached
}

// Returns a span's rows in a report.
fn Registry.block(self, span: Span, name: Str, words: Str) -> List<Text> fails Error {
  Location { start, end } = @locate(span)
  source = @sources[@find(span)]
  ["{name}:{start}: {words}"] + quotes.quote(source.text, source.lines, start.offset, end.offset)
}

// Returns the number of the one text that holds the span.
fn Registry.find(self, span: Span) -> Size fails Error {
  claim if @knows(span) { succeeds } else { fails :unknown_span(span) }
  claim if succeeds { result < @size() and @holds(result, span) }
  claim every i in 0..@size() {
    if @holds(i, span) { succeeds and result == i }
  }

  i = @starts.partition_point(start => start <= span.start) - 1
  if i < 0 { fail :unknown_span(span) }

  // An offset that's past the end of a text isn't a boundary either.
  text = @sources[i].text
  if not (text.is_boundary(span.start - @starts[i]) and text.is_boundary(span.end - @starts[i])) {
    fail :unknown_span(span)
  }

  i
}

// The claims above are written in terms of these definitions, which are never compiled.

// Whether the span is a stretch of whole characters in text number i.
pub spec fn Registry.holds(self, i: Int, span: Span) -> Bool {
  0 <= i < @sources.size
    and @starts[i] <= span.start
    and span.end <= @starts[i] + @sources[i].text.size
    and @sources[i].text.is_boundary(span.start - @starts[i])
    and @sources[i].text.is_boundary(span.end - @starts[i])
}

pub spec fn Registry.knows(self, span: Span) -> Bool {
  any i in 0..@sources.size { @holds(i, span) }
}

pub spec fn Registry.is_whole(self, i: Int, span: Span) -> Bool {
  @holds(i, span) and span.end - span.start == @sources[i].text.size
}

pub spec fn Registry.characters(self, i: Int, span: Span) -> [u8] {
  require @holds(i, span)

  @sources[i].text.bytes[span.start - @starts[i]..span.end - @starts[i]]
}

// Whether `position` is what counting from the top of text number i gives for the registry's
// offset.
pub spec fn Registry.is_position(self, i: Int, offset: Int, position: Position) -> Bool {
  require 0 <= i < @sources.size

  text = @sources[i].text.bytes
  at = offset - @starts[i]
  0 <= at <= text.size
    and position.offset == at
    and position.line == line_of(text, at, @line_endings)
    and position.column
      == 1 + width_of(text[line_start_of(text, at, @line_endings)..at], @column_unit)
}

// Whether a caller's `place` means this offset of the registry, counting from the top of text
// number i. It's never inside a character or a line's ending, and it only has a lower column than
// the one asked for if the line ends there.
pub spec fn Registry.is_place(self, i: Int, offset: Int, place: LineColumn) -> Bool {
  require 0 <= i < @sources.size

  text = @sources[i].text.bytes
  at = offset - @starts[i]
  if not text.is_boundary(at) or @splits_crlf(i, offset) { return false }
  column = 1 + width_of(text[line_start_of(text, at, @line_endings)..at], @column_unit)
  ends_line = at == text.size or lines.ending_size(text, at, @line_endings) > 0
  place.line == line_of(text, at, @line_endings)
    and (place.column == column or (place.column > column and ends_line))
}

pub spec fn Registry.has_place(self, i: Int, place: LineColumn) -> Bool {
  require 0 <= i < @sources.size

  any offset: Int { @is_place(i, offset, place) }
}

pub spec fn Registry.is_in_range(self, i: Int, place: LineColumn) -> Bool {
  require 0 <= i < @sources.size

  1 <= place.line <= @line_count(i) and place.column >= 1
}

pub spec fn Registry.splits_crlf(self, i: Int, offset: Int) -> Bool {
  require 0 <= i < @sources.size

  text = @sources[i].text.bytes
  at = offset - @starts[i]
  text.get(at - 1) == '\r' and text.get(at) == '\n'
}

// Whether `line` is the line with this number in text number i, without its ending.
pub spec fn Registry.is_line(self, i: Int, number: Int, line: Span) -> Bool {
  require 0 <= i < @sources.size

  text = @sources[i].text.bytes
  lines.is_line(text, number, line.start - @starts[i], line.end - @starts[i], @line_endings)
}

// Whether an offset is at this column of a line in text number i. The only place that can be past
// the line's end is the one between its CR and LF.
internal spec fn Registry.is_on_line(self, i: Int, line: Span, offset: Int, column: Int) -> Bool {
  require 0 <= i < @sources.size

  text = @sources[i].text.bytes
  at = offset - @starts[i]
  splits_crlf = text.get(at - 1) == '\r' and text.get(at) == '\n'
  @holds(i, line)
    and line.start <= offset
    and (if splits_crlf { offset == line.end + 1 } else { offset <= line.end })
    and column == 1 + width_of(text[line.start - @starts[i]..at], @column_unit)
}

// The number of the last line of text number i, by counting from the top.
pub spec fn Registry.line_count(self, i: Int) -> Int {
  require 0 <= i < @sources.size

  line_of(@sources[i].text, @sources[i].text.size, @line_endings)
}

internal spec fn Registry.unit(self) -> ColumnUnit { @column_unit }

pub spec fn Registry.origin_of(self, i: Int) -> Span? { (try @sources.get(i)).origin?.span }

// Whether `origin` is what the span's text was added with.
pub spec fn Registry.has_origin(self, span: Span, origin: Span?) -> Bool {
  every i in 0..@sources.size {
    if @holds(i, span) { @origin_of(i) == origin }
  }
}

// Whether each link is the origin of the one before it, starting from the span, and the last has
// none.
pub spec fn Registry.is_chain(self, span: Span, links: [Span]) -> Bool {
  @has_origin(span, links.get(0))
    and every n, link in links { @knows(link) and @has_origin(link, links.get(n + 1)) }
}

// Whether this has all of an earlier registry's texts, just as they were.
pub spec fn Registry.extends(self, earlier: Registry<Label>) -> Bool {
  @column_unit == earlier.column_unit
    and @line_endings == earlier.line_endings
    and earlier.sources.size <= @sources.size
    and every i in 0..earlier.sources.size {
      @starts[i] == earlier.starts[i] and identical(@sources[i], earlier.sources[i])
    }
}
