test "a span reads back its own characters and label" {
  var registry = Registry<Text>.new()
  first = registry.add("let x = 1", "a.src")
  second = registry.add("let café = 2", "b.src")
  name = registry.slice(second, 4, 9)
  expect registry.size() == 2 and registry.text(first) == "let x = 1"
  expect registry.text(name) == "café" and name.size() == 5
  expect registry.label(name) == "b.src" and registry.whole(name) == second
  expect registry.text(registry.slice(name, 1, 3)) == "af"
}

test "an empty span at a text's end stays in that text" {
  var registry = Registry<Int>.new()
  text = each("", "ab", "é")
  first = registry.add(text, 1)
  end = registry.slice(first, text.size, text.size)
  second = registry.add(each("", "cd"), 2)
  start = registry.slice(second, 0, 0)
  expect end != start and registry.text(end) == "" and registry.text(start) == ""
  expect registry.label(end) == 1 and registry.label(start) == 2
}

test "a span covers the empty spans at its ends, and nothing beyond them or in another text" {
  var registry = Registry<Text>.new()
  first = registry.add("abcd", "f")
  second = registry.add("abcd", "g")
  middle = registry.slice(first, 1, 3)
  expect middle.covers(registry.slice(first, 1, 1))
  expect middle.covers(registry.slice(first, 3, 3))
  expect not middle.covers(registry.slice(first, 4, 4))
  expect not middle.covers(registry.slice(first, 2, 4))
  expect not middle.covers(registry.slice(second, 1, 3))
  expect not first.covers(registry.slice(second, 0, 0))
}

test "spans can be sorted, and used as keys" {
  var registry = Registry<Int>.new()
  first = registry.add("ab", 1)
  a = registry.slice(first, 0, 1)
  b = registry.slice(first, 1, 2)
  second = registry.add("", 2)
  expect [second, b, first, a].sorted() == [a, first, b, second]
  expect Set.of([a, b, first, registry.join(a, b)]).size == 3
}

test "a slice has to be whole characters within its span" {
  var registry = Registry<Int>.new()
  word = registry.slice(registry.add("an été", 1), 3, 8)
  expect registry.slice(word, -1, 2) fails :out_of_range(-1, 2)
  expect registry.slice(word, 3, 2) fails :out_of_range(3, 2)
  expect registry.slice(word, 0, 6) fails :out_of_range(0, 6)
  expect registry.slice(word, Int.min_value(), Int.max_value()) fails :out_of_range(_, _)
  expect registry.slice(word, 1, 2) fails :inside_character(1)
  expect registry.slice(word, 0, 4) fails :inside_character(4)

  // These are wrong in two ways.
  expect registry.slice(word, 1, 6) fails :out_of_range(1, 6)
  expect registry.slice(word, 4, 1) fails :out_of_range(4, 1)
  expect registry.slice(word, 1, 4) fails :inside_character(1)
}

test "a span that this registry can't have issued is refused" {
  var other = Registry<Int>.new(), registry = Registry<Int>.new()
  long = other.add("0123456789", 0)
  expect registry.text(other.slice(long, 0, 0)) fails :unknown_span(_)

  _ = registry.add("é", 1)
  own = registry.add("ab", 2)

  // These start in a character, end in one, cross texts, overrun the last text and lie beyond it.
  (start, end) = each((1, 2), (0, 1), (2, 3), (3, 6), (6, 6))
  foreign = other.slice(long, start, end)
  expect registry.text(foreign) fails :unknown_span(_)
  expect registry.label(foreign) fails :unknown_span(_)
  expect registry.whole(foreign) fails :unknown_span(_)
  expect registry.slice(foreign, 0, 0) fails :unknown_span(_)
  expect registry.join(foreign, own) fails :unknown_span(_)
  expect registry.join(own, foreign) fails :unknown_span(_)
  expect registry.origin(foreign) fails :unknown_span(_)
  expect registry.origins(foreign) fails :unknown_span(_)
  expect registry.locate(foreign) fails :unknown_span(_)
  expect registry.line(foreign, 1) fails :unknown_span(_)
  top = LineColumn { line: 1, column: 1 }
  expect registry.between(foreign, top, top) fails :unknown_span(_)
}

// This is the limit that README.md warns of.
test "another registry's span is refused only if it fits no text" {
  var issuer = Registry<Int>.new(), shorter = Registry<Int>.new(), longer = Registry<Int>.new()
  span = issuer.add("abc", 1)
  _ = shorter.add("x", 2)
  _ = longer.add("wxyz", 3)
  expect shorter.text(span) fails :unknown_span(span)
  expect longer.text(span) == "wxy"
}

unique type Ticket { number: Int }

test "a label needn't be copyable" {
  var registry = Registry<Ticket>.new()
  span = registry.add("text", Ticket { number: 7 })
  expect registry.label(span).number == 7
}

test "a label may be a borrow" {
  path = "src/" + "main.src"
  var registry = Registry<Str>.new()
  span = registry.add("text", path)
  expect registry.label(span) == "src/main.src"
}

test "a join covers both spans and the gap between them, in either order" {
  var registry = Registry<Int>.new()
  _ = registry.add("another text", 1)
  digits = registry.add("0123456789", 2)
  a = registry.slice(digits, 2, 5)
  (start, end, expected) = each(
    (7, 9, "2345678"),
    (5, 6, "2345"),
    (0, 3, "01234"),
    (3, 4, "234"),
    (2, 5, "234"),
    (10, 10, "23456789"),
  )

  b = registry.slice(digits, start, end)
  joined = registry.join(a, b)
  expect registry.text(joined) == expected and registry.join(b, a) == joined
  expect joined.covers(a) and joined.covers(b) and not joined.covers(digits)
}

test "spans of different texts can't be joined, even if the texts and labels are equal" {
  var registry = Registry<Int>.new()
  text = each("", "same")
  end = registry.slice(registry.add(text, 1), text.size, text.size)
  start = registry.slice(registry.add(text, 1), 0, 0)
  expect registry.join(end, start) fails :different_texts(end, start)
  expect registry.join(start, end) fails :different_texts(start, end)
}

fn message_of(call: fn() -> Span fails Error) -> Text {
  span = call() catch error { return "{error}" }
  "accepted, as {span.start}..{span.end}"
}

test "each error's message says what was wrong" {
  var other = Registry<Int>.new(), registry = Registry<Int>.new()
  foreign = other.slice(other.add("x".repeat(30), 0), 20, 25)
  first = registry.add("ab", 1)

  // The word isn't at offset 0, so the messages show that they count from the span's own start.
  word = registry.slice(registry.add("an été", 2), 3, 8)
  expect message_of(() => registry.whole(foreign)) == "the span 20..25 isn't from this registry"
  expect message_of(() => registry.slice(word, -1, 2))
    == "-1..2 isn't a range of bytes within the span"
  expect message_of(() => registry.slice(word, 0, 4)) == "byte 4 of the span is inside a character"
  expect message_of(() => registry.join(first, word))
    == "spans from different texts can't be joined"
}

test "origins lead outward, and pass over unrelated texts" {
  var registry = Registry<Text>.new()
  main = registry.add("include lib", "main")
  include = registry.slice(main, 0, 11)
  lib = registry.add("x = twice!(y)", "lib", include)
  _ = registry.add("unrelated", "other", include)
  call = registry.slice(lib, 4, 13)
  plus = registry.slice(registry.add("y + y", "twice!", call), 2, 3)
  expect registry.origin(plus) == call and registry.origins(plus) == [call, include]
  expect registry.origin(main) is none and registry.origins(main).is_empty()
}

test "a text can't be made its own origin by borrowing the span that it's about to get" {
  var registry = Registry<Int>.new(), twin = Registry<Int>.new()
  _ = registry.add("first", 1)
  _ = twin.add("first", 1)
  upcoming = twin.add("second", 2)
  expect registry.add("second", 2, upcoming) fails :unknown_span(_)
  expect registry.size() == 1 and registry.add("second", 2) == upcoming
}

test "a chain may be far deeper than the stack" {
  var registry = Registry<Int>.new()
  root = registry.add("", 0)
  var span = root
  for depth in 1..=100_000 { span = registry.add("", depth, span) }
  chain = registry.origins(span)
  expect chain.size == 100_000 and chain.last() == root
}

test "offsets and lines count from the top of the span's own text" {
  var registry = Registry<Int>.new()
  _ = registry.add("other\nlines\n", 1)
  text = registry.add("one\r\ntwo\nthree\n", 2)
  Location { start, end } = registry.locate(registry.slice(text, 6, 15))
  expect (start.offset, start.line) == (6, 2) and (end.offset, end.line) == (15, 4)
}

fn all_lines(text: Str, endings: LineEndings) -> List<Text> {
  var registry = Registry<Int>.new(line_endings: endings), found = List<Text>()
  _ = registry.add("other\nlines", 1)
  span = registry.add(text, 2)
  expect registry.line(span, each(0, -1, Int.min_value(), Int.max_value())) is none
  while registry.line(span, found.size + 1) is some(line) { found.push(registry.text(line)) }
  found
}

expect all_lines("", :lf_crlf_cr) == [""]
expect all_lines("é\r\nb\n\nc", :lf_crlf_cr) == ["é", "b", "", "c"]
expect all_lines("a\r\r\n\rb\r", :lf_crlf_cr) == ["a", "", "", "b", ""]
expect all_lines("a\r\r\n\rb\r", :lf_crlf) == ["a\r", "\rb\r"]

test "equal lines have their own spans, whichever span of the text is asked" {
  var registry = Registry<Int>.new()
  _ = registry.add("other\nlines", 1)
  text = registry.add("a\r\na\n\n", 2)
  span = each(text, registry.slice(text, 3, 4), registry.slice(text, 6, 6))
  (number, start, end) = each((1, 0, 1), (2, 3, 4), (3, 5, 5), (4, 6, 6))
  expect registry.line(span, number) == registry.slice(text, start, end)
}

test "the line that a place is located on can be quoted" {
  var registry = Registry<Int>.new()
  text = registry.add("é\r\nb\rc\n", 1)

  // Offset 3 is between the CR and its LF.
  (offset, quoted) = each((0, "é"), (2, "é"), (3, "é"), (4, "b"), (5, "b"), (6, "c"), (8, ""))
  place = registry.slice(text, offset, offset)
  expect registry.text(try registry.line(place, registry.locate(place).start.line)) == quoted
}

test "columns count in the registry's unit, from the start of the line" {
  (unit, expected) = each((ColumnUnit.characters, "2:4"), (:utf16, "2:5"), (:bytes, "2:8"))
  var registry = Registry<Int>.new(column_unit: unit)
  text = registry.add("é\n\té😀x", 1)
  expect "{registry.locate(registry.slice(text, 10, 11)).start}" == expected
}

fn position_in(text: Str, offset: Int) -> Text {
  var registry = Registry<Int>.new()
  span = registry.slice(registry.add(text, 1), offset, offset)
  "{registry.locate(span).start}"
}

expect position_in("", 0) == "1:1"
expect position_in("é😀", 6) == "1:3"
expect position_in("a\n", 2) == "2:1"
expect position_in("a\rb", 2) == "2:1"
expect position_in("a\r\nb", 2) == "1:3"
expect position_in("\u{feff}a", 3) == "1:2"

// A combining mark takes a column of its own, and a tab takes just one.
expect position_in("e\u{301}\tx", 4) == "1:4"

test "a text is kept exactly as it was given" {
  var registry = Registry<Int>.new()
  text = "\u{feff} e\u{301}\u{0}\u{b}\u{c}\u{85}\u{2028}\u{2029} "
  span = registry.add("{text}\r\n", 1)
  expect registry.text(span) == "{text}\r\n" and registry.text(try registry.line(span, 1)) == text
}
