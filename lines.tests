fn starts(text: Str, endings: LineEndings) -> List<Size> {
  lines = Lines.new(text, endings)
  List.filled_by(lines.count(), i => lines.start(i + 1))
}

expect starts("", :lf_crlf_cr) == [0]
expect starts("a\n", :lf_crlf_cr) == [0, 2]
expect starts("a\nb\r\nc\rd", :lf_crlf_cr) == [0, 2, 5, 7]
expect starts("a\nb\r\nc\rd", :lf_crlf) == [0, 2, 5]
expect starts("\n\r\r\n\r", :lf_crlf_cr) == [0, 1, 2, 4, 5]
expect starts("\n\r\r\n\r", :lf_crlf) == [0, 1, 4]

// Vertical tab, form feed, next line, line separator and paragraph separator.
expect starts("\u{b}\u{c}\u{85}\u{2028}\u{2029}", :lf_crlf_cr) == [0]

test "an ending is on the line that it ends" {
  lines = Lines.new("a\r\nb\n", :lf_crlf_cr)
  expect List.filled_by(6, offset => lines.number_at(offset)) == [1, 1, 1, 2, 2, 3]
}
