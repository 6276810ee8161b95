// The terms that the registry's claims are written in. None of this is compiled.
part of spans

// Whether the span is a stretch of whole characters in text number i.
pub spec fn Registry.holds(self, i: Int, span: Span) -> Bool {
  0 <= i < @sources.size
    and @starts[i] <= span.start
    and span.end <= @starts[i] + @sources[i].text.size
    and @sources[i].text.is_boundary(span.start - @starts[i])
    and @sources[i].text.is_boundary(span.end - @starts[i])
}

pub spec fn Registry.knows(self, span: Span) -> Bool {
  any i in 0..@sources.size { @holds(i, span) }
}

pub spec fn Registry.is_whole(self, i: Int, span: Span) -> Bool {
  @holds(i, span) and span.end - span.start == @sources[i].text.size
}

pub spec fn Registry.characters(self, i: Int, span: Span) -> [u8] {
  require @holds(i, span)

  @sources[i].text.bytes[span.start - @starts[i]..span.end - @starts[i]]
}

// Whether `position` is what counting from the top of text number i gives for the registry's
// offset.
pub spec fn Registry.is_position(self, i: Int, offset: Int, position: Position) -> Bool {
  require 0 <= i < @sources.size

  text = @sources[i].text.bytes
  at = offset - @starts[i]
  0 <= at <= text.size
    and position.offset == at
    and position.line == line_of(text, at, @line_endings)
    and position.column
      == 1 + width_of(text[line_start_of(text, at, @line_endings)..at], @column_unit)
}

// Whether a caller's `place` means this offset of the registry, counting from the top of text
// number i. It's never inside a character or a line's ending, and it only has a lower column than
// the one asked for if the line ends there.
pub spec fn Registry.is_place(self, i: Int, offset: Int, place: LineColumn) -> Bool {
  require 0 <= i < @sources.size

  text = @sources[i].text.bytes
  at = offset - @starts[i]
  if not text.is_boundary(at) or @splits_crlf(i, offset) { return false }
  column = 1 + width_of(text[line_start_of(text, at, @line_endings)..at], @column_unit)
  ends_line = at == text.size or lines.ending_size(text, at, @line_endings) > 0
  place.line == line_of(text, at, @line_endings)
    and (place.column == column or (place.column > column and ends_line))
}

pub spec fn Registry.has_place(self, i: Int, place: LineColumn) -> Bool {
  require 0 <= i < @sources.size

  any offset: Int { @is_place(i, offset, place) }
}

pub spec fn Registry.is_in_range(self, i: Int, place: LineColumn) -> Bool {
  require 0 <= i < @sources.size

  1 <= place.line <= @line_count(i) and place.column >= 1
}

pub spec fn Registry.splits_crlf(self, i: Int, offset: Int) -> Bool {
  require 0 <= i < @sources.size

  text = @sources[i].text.bytes
  at = offset - @starts[i]
  text.get(at - 1) == '\r' and text.get(at) == '\n'
}

// Whether `line` is the line with this number in text number i, without its ending.
pub spec fn Registry.is_line(self, i: Int, number: Int, line: Span) -> Bool {
  require 0 <= i < @sources.size

  text = @sources[i].text.bytes
  lines.is_line(text, number, line.start - @starts[i], line.end - @starts[i], @line_endings)
}

// Whether an offset is at this column of a line in text number i. The only place that can be past
// the line's end is the one between its CR and LF.
internal spec fn Registry.is_on_line(self, i: Int, line: Span, offset: Int, column: Int) -> Bool {
  require 0 <= i < @sources.size

  text = @sources[i].text.bytes
  at = offset - @starts[i]
  @holds(i, line)
    and line.start <= offset
    and (if @splits_crlf(i, offset) { offset == line.end + 1 } else { offset <= line.end })
    and column == 1 + width_of(text[line.start - @starts[i]..at], @column_unit)
}

// The number of the last line of text number i, by counting from the top.
pub spec fn Registry.line_count(self, i: Int) -> Int {
  require 0 <= i < @sources.size

  line_of(@sources[i].text, @sources[i].text.size, @line_endings)
}

internal spec fn Registry.unit(self) -> ColumnUnit { @column_unit }

pub spec fn Registry.origin_of(self, i: Int) -> Span? { (try @sources.get(i)).origin?.span }

// Whether `origin` is what the span's text was added with.
pub spec fn Registry.has_origin(self, span: Span, origin: Span?) -> Bool {
  every i in 0..@sources.size {
    if @holds(i, span) { @origin_of(i) == origin }
  }
}

// Whether each link is the origin of the one before it, starting from the span, and the last has
// none.
pub spec fn Registry.is_chain(self, span: Span, links: [Span]) -> Bool {
  @has_origin(span, links.get(0))
    and every n, link in links { @knows(link) and @has_origin(link, links.get(n + 1)) }
}

// The text that's reached by following `steps` origins from text number i, one at a time.
spec fn Registry.walk_outward(self, i: Int, steps: Int) -> Int {
  if steps > 0 and @sources.get(i)?.origin is some(origin) {
    @walk_outward(origin.text_number, steps - 1)
  } else {
    i
  }
}

// Whether this has all of an earlier registry's texts, just as they were.
pub spec fn Registry.extends(self, earlier: Registry<Label>) -> Bool {
  @column_unit == earlier.column_unit
    and @line_endings == earlier.line_endings
    and earlier.sources.size <= @sources.size
    and every i in 0..earlier.sources.size {
      @starts[i] == earlier.starts[i] and identical(@sources[i], earlier.sources[i])
    }
}
