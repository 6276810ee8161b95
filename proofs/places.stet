// Shows that `between` never makes a span that's backward, though it only compares the numbers that
// it was given.
part of spans

internal proof fn Registry.places_are_in_order(
  self,
  i: Int,
  from: Int,
  start: LineColumn,
  to: Int,
  end: LineColumn,
) {
  require 0 <= i < @size(), @is_place(i, from, start), @is_place(i, to, end), start <= end

  claim from <= to

  // If `to` came first, it would be on the same line at a lower column. It would then be that
  // line's end, and no place on a line is after that.
  text = @sources[i].text.bytes
  (a, b) = (to - @starts[i], from - @starts[i])
  lines.lines_grow(text, @line_endings, a, b)
  columns.widths_grow(text, line_start_of(text, a, @line_endings), a, b, @column_unit)
  lines.lines_grow(text, @line_endings, a + lines.ending_size(text, a, @line_endings), b)
}
