// Where a text's lines start.

// Which characters end a line. CR LF is always a single ending.
pub type LineEndings =
  | lf_crlf_cr  // A CR by itself ends a line too, as in most editors and in language servers.
  | lf_crlf     // A CR by itself is an ordinary character, as in Go and Rust.

// An index of one text. It leaves out the first line, which always starts at 0, so that a one-line
// text such as a macro's expansion needs no memory for it.
pub type Lines { later_starts: List<Size> }
  claim every j in 0..@later_starts.size {
    every i in 0..j { @later_starts[i] < @later_starts[j] }
  }

const lf_or_cr = ascii_set("\n\r")

pub fn Lines.new(text: [u8], endings: LineEndings) -> Lines {
  claim result.describes(text, endings)

  var later_starts = List<Size>(), at = 0
  while text[at..].find_in(lf_or_cr) is some(distance) {
    decreases text.size - at
    invariant lists_starts(later_starts, text, at, endings)

    next = at + distance + 1
    if text[next - 1] == '\n' or (endings == :lf_crlf_cr and text.get(next) != '\n') {
      later_starts.push(next)
    }

    at = next
  }

  Lines { later_starts }
}

pub fn Lines.count(self) -> Size { @later_starts.size + 1 }

// Returns the offset at which a line starts. Lines are numbered from 1.
pub fn Lines.start(self, number: Int) -> Size {
  require 1 <= number <= @count()

  if number == 1 { 0 } else { @later_starts[number - 2] }
}

// Returns the offsets at which a line of the indexed text starts and ends, leaving out its ending.
pub fn Lines.content(self, text: Str, number: Int) -> (Size, Size) {
  require 1 <= number <= @count()
  proved require @describes(text, :lf_crlf) or @describes(text, :lf_crlf_cr)

  claim result.0 <= result.1 and text.is_boundary(result.0) and text.is_boundary(result.1)
  claim every endings: LineEndings {
    if @describes(text, endings) { is_line(text, number, result.0, result.1, endings) }
  }

  start = @start(number)
  if number == @count() { return (start, text.size) }
  next = @start(number + 1)
  is_crlf = next - start >= 2 and text[next - 2] == '\r' and text[next - 1] == '\n'
  (start, next - if is_crlf { 2 } else { 1 })
}

// Returns the number of the line that an offset is on. A line's ending is part of it.
pub fn Lines.number_at(self, offset: Size) -> Size {
  claim 1 <= result <= @count() and @start(result) <= offset
  claim result == @count() or offset < @start(result + 1)

  @later_starts.partition_point(start => start <= offset) + 1
}

// Whether a line ending finishes just before `at`.
pub spec fn follows_ending(text: [u8], at: Int, endings: LineEndings) -> Bool {
  if not 1 <= at <= text.size { return false }
  is_lone_cr = text[at - 1] == '\r' and (at == text.size or text[at] != '\n')
  text[at - 1] == '\n' or (is_lone_cr and endings == :lf_crlf_cr)
}

// The line that `at` is on, by counting from the top.
pub spec fn line_of(text: [u8], at: Int, endings: LineEndings) -> Int {
  claim result >= 1

  if at <= 0 {
    1
  } else {
    line_of(text, at - 1, endings) + Int(follows_ending(text, at, endings))
  }
}

// Where that line starts, by walking back to the last ending.
pub spec fn line_start_of(text: [u8], at: Int, endings: LineEndings) -> Int {
  claim 0 <= result <= max(at, 0)

  if at <= 0 { return 0 }
  if follows_ending(text, at, endings) { at } else { line_start_of(text, at - 1, endings) }
}

// The size of the ending that's read at `at`, or 0 if there's none. This looks forward where
// follows_ending looks back. Neither calls the other, so a slip in either one breaks the proofs.
pub spec fn ending_size(text: [u8], at: Int, endings: LineEndings) -> Int {
  if text.get(at) == '\r' and text.get(at + 1) == '\n' { return 2 }
  Int(text.get(at) == '\n' or (text.get(at) == '\r' and endings == :lf_crlf_cr))
}

// Whether text[start..end] is the line with this number, without its ending: it begins where that
// line does, and runs to the first ending from there, or else to the end of the text.
pub spec fn is_line(text: [u8], number: Int, start: Int, end: Int, endings: LineEndings) -> Bool {
  0 <= start <= end <= text.size
    and (start == 0 or follows_ending(text, start, endings))
    and line_of(text, start, endings) == number
    and (end == text.size or ending_size(text, end, endings) > 0)
    and every at in start..end { ending_size(text, at, endings) == 0 }
}

pub spec fn Lines.describes(self, text: [u8], endings: LineEndings) -> Bool {
  lists_starts(@later_starts, text, text.size, endings)
}

// Whether `starts` has all the lines after the first that start by `end`, and nothing else.
spec fn lists_starts(starts: [Size], text: [u8], end: Int, endings: LineEndings) -> Bool {
  starts.size + 1 == line_of(text, end, endings) and every i, start in starts {
    start <= end and follows_ending(text, start, endings) and line_of(text, start, endings) == i + 2
  }
}

// A search of the index gives the same line as counting does.
pub proof fn index_agrees(lines: Lines, text: [u8], endings: LineEndings, at: Int, number: Int) {
  require lines.describes(text, endings), 0 <= at <= text.size, 1 <= number <= lines.count()
  require lines.start(number) <= at, number == lines.count() or at < lines.start(number + 1)

  claim line_of(text, at, endings) == number
  claim line_start_of(text, at, endings) == lines.start(number)
}

// A later offset is on a later line, or else on the same one.
pub proof fn lines_grow(text: [u8], endings: LineEndings, a: Int, b: Int) {
  decreases max(b - a, 0)

  claim if 0 <= a <= b {
    line_of(text, a, endings) < line_of(text, b, endings)
      or (line_of(text, a, endings) == line_of(text, b, endings)
        and line_start_of(text, a, endings) == line_start_of(text, b, endings))
  }

  if 0 <= a < b { lines_grow(text, endings, a, b - 1) }
}
