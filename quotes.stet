// Quotes the lines that a span is on, and marks its characters.

import unicode
import ./rows { shown }

// Both count code points.
const max_quoted = 120
const lead = 40

const ellipsis = "..."

// Returns what's quoted of a line, and the marks to go under it. The span's part of the line is
// line[start..end].
fn quote_line(line: Str, start: Size, end: Size) -> (Text, Text) {
  (left, right) = window(line, start)
  (indent, count) = marked_cells(line[left..right], start - left, min(end, right) - left)
  before = if left > 0 { ellipsis } else { "" }
  after = if right < line.size { ellipsis } else { "" }
  ("{before}{line[left..right]}{after}", " ".repeat(before.size + indent) + "^".repeat(count))
}

// Returns the offsets of the part of a line to quote, for a span whose part starts at `start`. The
// line may be huge, so this only walks outward from there.
fn window(line: Str, start: Size) -> (Size, Size) {
  ideal_left = step_back(line, start, lead)
  right = ideal_left + line[ideal_left..].first_chars(max_quoted).size
  (step_back(line, right, max_quoted), right)
}

// Returns the offset that's `count` code points before `at`, or 0 if there are fewer.
fn step_back(line: Str, at: Size, count: Size) -> Size {
  var rest = line[..at]
  for _ in 0..count { _ = rest.next_back() }
  rest.size
}

// Returns how many terminal cells come before the marks for text[start..end], and how many get one.
// A grapheme is what a reader sees as one character, so it's marked whole or not at all.
fn marked_cells(text: Str, start: Size, end: Size) -> (Int, Int) {
  var indent = 0, count = 0, at = 0
  for grapheme in unicode.graphemes(text) {
    width = unicode.display_width(shown(grapheme))
    next = at + grapheme.size
    if next <= start { indent += width } else if max(at, start) < min(next, end) { count += width }

    at = next
  }

  (indent, max(count, 1))
}
