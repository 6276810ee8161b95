// Reports, as a user of the package sees them.
import spans { Note, Registry, Span }

fn report_of(sources: Registry<Text>, notes: [(Span, Str)]) -> Text {
  sources.report(notes.map(((span, message)) => Note { span, message }), label => label)
}

// Reports one span of a text that's named f.
fn report_in(text: Str, start: Int, end: Int, message: Str) -> Text {
  var sources = Registry<Text>.new()
  span = sources.slice(sources.add(text, "f"), start, end)
  report_of(sources, [(span, message)])
}

fn rows(all: [Str]) -> Text { all.map(row => "{row}\n").join("") }

test "a span that finishes with an ending doesn't quote the next line" {
  expect report_in("\n".repeat(8) + "f(a,\r\n\r\n  b)\r\nnext", 9, 22, "bad call") == rows([
    "f:9:2: bad call",
    " 9 | f(a,",
    "   |  ^^^",
    "10 |",
    "   | ^",
    "11 |   b)",
    "   | ^^^^",
  ])

  // Nor does that line's number widen the others.
  expect report_in("\n".repeat(8) + "a\nb", 8, 10, "x") == rows(["f:9:1: x", "9 | a", "  | ^"])
}

test "an empty span gets one mark, even inside an ending or after the last one" {
  var sources = Registry<Text>.new()
  file = sources.add("ab\r\n", "f")
  notes = [
    (sources.slice(file, 1, 1), "x"),
    (sources.slice(file, 3, 3), "y"),
    (sources.slice(file, 4, 4), "z"),
  ]

  expect report_of(sources, notes) == rows([
    "f:1:2: x",
    "1 | ab",
    "  |  ^",
    "f:1:4: y",
    "1 | ab",
    "  |   ^",
    "f:2:1: z",
    "2 |",
    "  | ^",
  ])
}

test "the heading counts in the registry's unit, and the marks in cells" {
  var sources = Registry<Text>.new(column_unit: :utf16)
  file = sources.add("\t\u{1f600} e\u{301}\u{540d} = 1", "f")
  expect report_of(sources, [(sources.slice(file, 7, 12), "bad name")])
    == rows(["f:1:6: bad name", "1 |     \u{1f600} e\u{301}\u{540d} = 1", "  |        ^^^"])
}

test "control characters are escaped in texts and names" {
  var sources = Registry<Text>.new(line_endings: :lf_crlf)
  file = sources.add("a\u{1b}\rb", "f\n")
  expect report_of(sources, [(sources.slice(file, 2, 4), "odd")])
    == rows(["f<U+000A>:1:3: odd", "1 | a<U+001B><U+000D>b", "  |          ^^^^^^^^^"])
}

test "a message is escaped too, and no row ends with a space" {
  expect report_in("a \t", 1, 3, "b\n\t") == rows(["f:1:2: b<U+000A>", "1 | a", "  |  ^^^^^"])
  expect report_in("", 0, 0, "") == rows(["f:1:1:", "1 |", "  | ^"])
}

test "a long line is cut around the span" {
  text = "a".repeat(5000) + "BAD" + "z".repeat(5000)
  expect report_in(text, 5000, 5003, "here") == rows([
    "f:1:5001: here",
    "1 | ...{"a".repeat(40)}BAD{"z".repeat(77)}...",
    "  | {" ".repeat(43)}^^^",
  ])

  expect report_in(text, 10_003, 10_003, "here")
    == rows(["f:1:10004: here", "1 | ...{"z".repeat(120)}", "  | {" ".repeat(123)}^"])
}

test "six lines are all quoted, and the middle one of seven is left out" {
  text = "a\nb\nc\nd\ne\nf\ng"
  expect report_in(text, 0, 12, "x").lines().filter(row => not row.ends_with("^"))
    == ["f:1:1: x", "1 | a", "2 | b", "3 | c", "4 | d", "5 | e", "6 | f"]
  expect report_in(text, 0, 13, "x").lines().filter(row => not row.ends_with("^"))
    == ["f:1:1: x", "1 | a", "2 | b", "3 | c", "...", "5 | e", "6 | f", "7 | g"]
}

test "an empty list gives an empty text, and the first unknown span is refused" {
  var sources = Registry<Text>.new(), second = Registry<Text>.new(), third = Registry<Text>.new()
  x = sources.add("x", "x")
  abc = second.add("abc", "abc")
  abcd = third.add("abcd", "abcd")
  expect report_of(sources, []) == ""
  expect report_of(sources, [(x, "a"), (abc, "b"), (abcd, "c")]) fails :unknown_span(abc)
}
