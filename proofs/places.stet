// The steps for the claims of `between`.
part of spans

// Counting from the top finds the same place as going along its line from `start` to `end`.
proof fn Registry.places_are_on_their_line(self, i: Int, place: LineColumn, start: Int, end: Int) {
  require 0 <= i < @size(), lines.is_line(@sources[i].text, place.line, start, end, @line_endings)

  spec text = @sources[i].text.bytes

  claim every offset: Int {
    if @is_place(i, offset, place) {
      columns.stops_at(text, start, end, place.column - 1, @column_unit, offset - @starts[i])
    }
  } by {
    lines.lines_grow(text, @line_endings, start, offset - @starts[i])
  }

  claim every at: Int {
    if columns.stops_at(text, start, end, place.column - 1, @column_unit, at) {
      @is_place(i, @starts[i] + at, place)
    }
  } by {
    lines.lines_grow(text, @line_endings, start, at)
  }
}

// `between` only compares the numbers that it was given, and yet its span is never backward.
internal proof fn Registry.places_are_in_order(
  self,
  i: Int,
  from: Int,
  start: LineColumn,
  to: Int,
  end: LineColumn,
) {
  require 0 <= i < @size(), @is_place(i, from, start), @is_place(i, to, end), start <= end

  claim from <= to

  text = @sources[i].text.bytes
  (a, b) = (to - @starts[i], from - @starts[i])

  // If `to` came first, it would be on the same line at a lower column.
  lines.lines_grow(text, @line_endings, a, b)
  columns.widths_grow(text, line_start_of(text, a, @line_endings), a, b, @column_unit)

  // It would then be that line's end, and no place on a line is after that.
  lines.lines_grow(text, @line_endings, a + lines.ending_size(text, a, @line_endings), b)
}
