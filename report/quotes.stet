// Quotes the lines that a span is on, and marks its characters.

import unicode
import ../lines { Lines }
import ./abridging { abridged }
import ./rows { shown }

const lines_at_each_end = 3

// Both count code points.
const max_quoted = 120
const lead = 40

const ellipsis = "..."

// Returns the rows that quote and mark text[start..end]. They're still to be escaped.
pub fn quote(text: Str, lines: Lines, start: Size, end: Size) -> List<Text> {
  proved require lines.describes(text, :lf_crlf) or lines.describes(text, :lf_crlf_cr)
  require start <= end, text.is_boundary(start), text.is_boundary(end)

  first = lines.number_at(start)
  last = lines.number_at(max(start, end - 1))
  digits = "{last}".size
  var rows = List<Text>()
  for entry in abridged(last - first + 1, lines_at_each_end) {
    match entry {
      :kept(n) => {
        (line_start, line_end) = lines.content(text, first + n)

        // A place in the line's ending counts as just after its last character.
        part_start = start.clamp(line_start, line_end) - line_start
        part_end = end.clamp(line_start, line_end) - line_start
        (quoted, marks) = quote_line(text[line_start..line_end], part_start, part_end)
        rows.push("{"{first + n}".pad_start(digits)} | {quoted}")
        rows.push("{" ".repeat(digits)} | {marks}")
      }
      :left_out(_) => rows.push(ellipsis)
    }
  }

  rows
}

// Returns what's quoted of a line, and the marks to go under it. The span's part of the line is
// line[start..end].
fn quote_line(line: Str, start: Size, end: Size) -> (Text, Text) {
  require start <= end, line.is_boundary(start), line.is_boundary(end)

  (left, right) = window(line, start)
  (indent, count) = marked_cells(line[left..right], start - left, min(end, right) - left)
  before = if left > 0 { ellipsis } else { "" }
  after = if right < line.size { ellipsis } else { "" }
  ("{before}{line[left..right]}{after}", " ".repeat(before.size + indent) + "^".repeat(count))
}

// Returns the offsets of the part of a line to quote, for a span whose part starts at `start`. The
// line may be huge, so this only walks outward from there.
fn window(line: Str, start: Size) -> (Size, Size) {
  require line.is_boundary(start)

  claim result.0 <= start <= result.1 and line.is_boundary(result.0) and line.is_boundary(result.1)
  claim result.1 - result.0 <= 4 * max_quoted  // A code point takes at most four bytes.

  // It has 120 code points, and starts 40 before the span's part unless it would then run off an
  // end of the line. The numbers are written out so that a slip in max_quoted or lead is caught.
  claim line[result.0..result.1].char_count() == min(line.char_count(), 120)
  claim line[..result.0].char_count()
    == max(0, min(line[..start].char_count() - 40, line.char_count() - 120))

  ideal_left = step_back(line, start, lead)
  right = ideal_left + line[ideal_left..].first_chars(max_quoted).size
  left = step_back(line, right, max_quoted)
  proof counts_add(line, ideal_left, right)
  proof counts_add(line, ideal_left, line.size)
  proof counts_add(line, start, left)
  proof counts_add(line, right, start)
  proof counts_add(line, left, right)
  (left, right)
}

// Returns the offset that's `count` code points before `at`, or 0 if there are fewer.
fn step_back(line: Str, at: Size, count: Size) -> Size {
  require line.is_boundary(at)

  claim result <= at and line.is_boundary(result)
  claim line[..result].char_count() == max(0, line[..at].char_count() - count)

  var rest = line[..at]
  for steps in 0..count {
    invariant rest.char_count() == max(0, line[..at].char_count() - steps)

    _ = rest.next_back()
  }

  rest.size
}

// Returns how many terminal cells come before the marks for text[start..end], and how many get one.
// A grapheme is what a reader sees as one character, so it's marked whole or not at all.
fn marked_cells(text: Str, start: Size, end: Size) -> (Int, Int) {
  proved require text.size <= 4 * max_quoted

  // This only shows that quote_line can add to the indent without overflow. It's a round number
  // above what the loop's invariant allows, which is 1 << 48 cells for each byte.
  claim 0 <= result.0 <= 1 << 58

  var indent = 0, count = 0, at = 0
  for grapheme in unicode.graphemes(text) {
    invariant at + _rest.rest.size == text.size

    // This is far more than they can be, but it's all that display_width promises.
    invariant 0 <= indent and 0 <= count and indent + count <= at * (1 << 48)

    width = unicode.display_width(shown(grapheme))
    next = at + grapheme.size
    if next <= start { indent += width } else if max(at, start) < min(next, end) { count += width }

    at = next
  }

  (indent, max(count, 1))
}

proof fn counts_add(line: [u8], a: Int, b: Int) {
  require line.is_boundary(a), line.is_boundary(b)

  claim if a <= b {
    line[..a].char_count() + line[a..b].char_count() == line[..b].char_count()
  }

  claim if a < b { line[..a].char_count() < line[..b].char_count() }
}
