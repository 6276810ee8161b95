// Going from lines and columns to a span, as a user of the package sees it.
import spans { ColumnUnit, LineColumn, LineEndings, Registry }

fn at(line: Int, column: Int) -> LineColumn { LineColumn { line, column } }

// Returns the span between two places, in bytes of its text.
fn bytes_between(
  text: Str,
  start: LineColumn,
  end: LineColumn,
  unit: ColumnUnit = :characters,
  endings: LineEndings = :lf_crlf_cr,
) -> (Int, Int) {
  var registry = Registry<Int>.new(unit, endings)
  _ = registry.add("earlier\nlines", 1)
  whole = registry.add(text, 2)
  _ = registry.add("later\nlines\n\n", 3)
  span = registry.between(whole, start, end)
  expect registry.whole(span) == whole
  (span.start - whole.start, span.end - whole.start)
}

test "any span of the text can say which text is meant" {
  var registry = Registry<Int>.new()
  whole = registry.add("let a = 1\nlet b = twice!(c)\n", 1)
  name = each(whole, registry.slice(whole, 14, 15), registry.slice(whole, 28, 28))
  call = registry.between(name, at(2, 9), at(2, 18))
  expect call == registry.slice(whole, 18, 27) and registry.text(call) == "twice!(c)"
  across = registry.between(name, at(1, 9), at(2, 4))
  expect across == registry.slice(whole, 8, 13) and registry.text(across) == "1\nlet"
}

test "a column past the end of its line means just before the ending" {
  expect bytes_between("ab\r\ncd", at(1, 2), at(1, each(99, Int.max_value()))) == (1, 2)
  expect bytes_between("ab\r\ncd", at(1, 4), at(1, 4)) == (2, 2)
  expect bytes_between("ab\r\ncd", at(1, 1), at(2, 1)) == (0, 4)
  expect bytes_between("ab\r\ncd", at(2, 1), at(2, 99)) == (4, 6)
  expect bytes_between("a\né😀\n", at(1, 99), at(2, Int.max_value()), each(ColumnUnit.all))
    == (1, 8)
}

test "a place between a CR and its LF comes back as the end of its line" {
  var registry = Registry<Text>.new()
  file = registry.add("ab\r\ncd", "f")
  location = registry.locate(registry.slice(file, 3, 5))
  expect "{location.start} to {location.end}" == "1:4 to 2:2"
  expect registry.between(file, at(1, 4), at(2, 2)) == registry.slice(file, 2, 5)
}

test "columns are in the registry's unit" {
  (unit, column) = each((ColumnUnit.characters, 3), (:utf16, 4), (:bytes, 7))
  expect bytes_between("é😀x = 1", at(1, column), at(1, column + 1), unit) == (6, 7)
}

test "an empty last line is a line, and there's none after it" {
  expect bytes_between("a\n", at(2, 1), at(2, 1)) == (2, 2)
  expect bytes_between("a\n", at(1, 1), at(3, 1)) fails :no_such_place(at(3, 1))
  expect bytes_between("", at(1, 1), at(1, 1)) == (0, 0)
}

test "lines go by the registry's endings" {
  expect bytes_between("a\rb", at(2, 1), at(2, 2)) == (2, 3)
  expect bytes_between("a\rb", at(2, 1), at(2, 2), endings: :lf_crlf) fails :no_such_place(at(2, 1))
  expect bytes_between("a\rb", at(1, 3), at(1, 4), endings: :lf_crlf) == (2, 3)
}

test "a bad start comes before a bad end, and that before an end that's before the start" {
  expect bytes_between("ab\ncd", at(1, 0), at(9, 1)) fails :no_such_place(at(1, 0))
  expect bytes_between("ab\ncd", at(2, 1), at(0, 1)) fails :no_such_place(at(0, 1))

  far = each(at(Int.min_value(), 1), at(Int.max_value(), 1), at(1, Int.min_value()))
  expect bytes_between("ab\ncd", far, at(1, 1)) fails :no_such_place(far)
}

test "an end before the start is refused, even if both are past the line's end" {
  (start, end) = each((at(2, 1), at(1, 2)), (at(1, 50), at(1, 40)))
  expect bytes_between("ab\ncd", start, end) fails :end_before_start(start, end)
}

test "an unknown span comes before any other error" {
  var registry = Registry<Int>.new(), other = Registry<Int>.new()
  _ = registry.add("ab\ncd", 1)
  foreign = other.add("abcdefgh", 1)
  expect registry.between(foreign, at(0, 0), at(0, 0)) fails :unknown_span(foreign)
}

test "a column inside a character is a bad start or a bad end" {
  (unit, column) = each((ColumnUnit.utf16, 3), (:bytes, 2), (:bytes, 4), (:bytes, 6))
  text = each("é😀", "é😀x")
  inside = at(1, column)
  end = each(inside, at(1, 99), at(9, 1), at(1, 1))
  expect bytes_between(text, inside, end, unit) fails :splits_character(inside)
  expect bytes_between(text, at(1, each(1, 99)), inside, unit) fails :splits_character(inside)
  expect bytes_between(text, at(1, 0), inside, unit) fails :no_such_place(at(1, 0))
}

expect bytes_between("😀x", at(1, 2), at(1, 3), :utf16) fails :splits_character(at(1, 2))

// Returns what's between two columns of a text's first line.
fn read_between(text: Str, start: Int, end: Int, unit: ColumnUnit = :characters) -> Text {
  (from, to) = bytes_between(text, at(1, start), at(1, end), unit)
  text[from..to]
}

test "a byte order mark takes a column, unless the caller removes it" {
  text = "\u{feff}fn main() \{ oops; }"
  expect read_between(text, 14, 18) == "oops" and read_between(text, 13, 17) == " oop"
  expect read_between(text, 16, 20, :bytes) == "oops"
  expect read_between(text.trim_prefix("\u{feff}"), 13, 17) == "oops"
}

test "after a tab, a tool's columns in bytes fit, and its screen cells don't" {
  text = "int main() \{ \toops; }"
  expect read_between(text, 15, 19, :bytes) == "oops"
  expect read_between(text, 17, 21, each(ColumnUnit.all)) == "ps; "
}

// A combining mark has a column of its own, so the place before it isn't inside a character.
expect bytes_between("e\u{301}", at(1, 2), at(1, 3)) == (1, 3)

test "a column may be millions of units along its line" {
  expect bytes_between("é😀".repeat(1_000_000), at(1, 2_999_998), at(1, 3_000_001), :utf16)
    == (5_999_994, 6_000_000)
}

fn message_of(start: LineColumn, end: LineColumn) -> Text {
  found = bytes_between("é\ncd", start, end, :bytes) catch error { return "{error}" }
  "accepted, as {found}"
}

expect message_of(at(1, 1), at(3, 1)) == "3:1 isn't a line and column of the text"
expect message_of(at(1, 1), at(1, 2)) == "1:2 is inside a character"
expect message_of(at(2, 1), at(1, 3)) == "the end 1:3 is before the start 2:1"
expect "{at(2, 9)}" == "2:9"
