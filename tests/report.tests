// Reports, as a user of the package sees them.
import spans { Note, Registry, Span }

fn report_of(sources: Registry<Text>, notes: [(Span, Str)]) -> Text {
  sources.report(
    notes.map(((span, message)) => Note { span, message }),
    name: label => label,
    phrase: label => "{label} comes in here",
  )
}

// Reports one span of a text that's named f.
fn report_in(text: Str, start: Int, end: Int, message: Str) -> Text {
  var sources = Registry<Text>.new()
  span = sources.slice(sources.add(text, "f"), start, end)
  report_of(sources, [(span, message)])
}

fn rows(all: [Str]) -> Text { all.map(row => "{row}\n").join("") }

test "a span that finishes with an ending doesn't quote the next line" {
  expect report_in("\n".repeat(8) + "f(a,\r\n\r\n  b)\r\nnext", 9, 22, "bad call") == rows([
    "f:9:2: bad call",
    " 9 | f(a,",
    "   |  ^^^",
    "10 |",
    "   | ^",
    "11 |   b)",
    "   | ^^^^",
  ])

  // Nor does that line's number widen the others.
  expect report_in("\n".repeat(8) + "a\nb", 8, 10, "x") == rows(["f:9:1: x", "9 | a", "  | ^"])
}

test "an empty span gets one mark, even inside an ending or after the last one" {
  var sources = Registry<Text>.new()
  file = sources.add("ab\r\n", "f")
  notes = [
    (sources.slice(file, 1, 1), "x"),
    (sources.slice(file, 3, 3), "y"),
    (sources.slice(file, 4, 4), "z"),
  ]

  expect report_of(sources, notes) == rows([
    "f:1:2: x",
    "1 | ab",
    "  |  ^",
    "f:1:4: y",
    "1 | ab",
    "  |   ^",
    "f:2:1: z",
    "2 |",
    "  | ^",
  ])
}

test "a span that starts between a CR and its LF is marked at that line's end" {
  expect report_in("ab\r\ncd", 3, 5, "odd")
    == rows(["f:1:4: odd", "1 | ab", "  |   ^", "2 | cd", "  | ^"])
}

test "the heading counts in the registry's unit, and the marks in cells" {
  var sources = Registry<Text>.new(column_unit: :utf16)
  file = sources.add("\t\u{1f600} e\u{301}\u{540d} = 1", "f")
  expect report_of(sources, [(sources.slice(file, 7, 12), "bad name")])
    == rows(["f:1:6: bad name", "1 |     \u{1f600} e\u{301}\u{540d} = 1", "  |        ^^^"])
}

test "columns in bytes don't move the marks" {
  var sources = Registry<Text>.new(column_unit: :bytes)
  file = sources.add("\u{e9}\u{540d}x", "f")
  expect report_of(sources, [(sources.slice(file, 5, 6), "here")])
    == rows(["f:1:6: here", "1 | \u{e9}\u{540d}x", "  |    ^"])
}

test "control characters are escaped in texts and names" {
  var sources = Registry<Text>.new(line_endings: :lf_crlf)
  file = sources.add("a\u{1b}\rb", "f\n")
  expect report_of(sources, [(sources.slice(file, 2, 4), "odd")])
    == rows(["f<U+000A>:1:3: odd", "1 | a<U+001B><U+000D>b", "  |          ^^^^^^^^^"])
}

test "a message is escaped too, and no row ends with a space" {
  expect report_in("a \t", 1, 3, "b\n\t") == rows(["f:1:2: b<U+000A>", "1 | a", "  |  ^^^^^"])
  expect report_in("", 0, 0, "") == rows(["f:1:1:", "1 |", "  | ^"])
}

test "a stray invisible character is shown, in the span or outside it" {
  expect report_in("let a\u{200b}b = 1", 5, 8, "stray")
    == rows(["f:1:6: stray", "1 | let a<U+200B>b = 1", "  |      ^^^^^^^^"])
  expect report_in("let a\u{200b}b = 1", 8, 9, "next")
    == rows(["f:1:7: next", "1 | let a<U+200B>b = 1", "  |              ^"])
}

test "a byte order mark is shown even at a text's start, and still reads back" {
  var sources = Registry<Text>.new()
  file = sources.add("\u{feff}port = 80", "f")
  expect report_of(sources, [(sources.slice(file, 10, 12), "bad")])
    == rows(["f:1:9: bad", "1 | <U+FEFF>port = 80", "  |                ^^"])
  expect sources.text(file) == "\u{feff}port = 80"
}

test "invisible characters are shown in names and messages too" {
  var sources = Registry<Text>.new()
  file = sources.add("\u{ad}\u{61c}\u{180e}\u{200f}\u{2060}\u{206f}x", "f\u{200e}")
  expect report_of(sources, [(sources.slice(file, 16, 17), "no a\u{200b}b")]) == rows([
    "f<U+200E>:1:7: no a<U+200B>b",
    "1 | <U+00AD><U+061C><U+180E><U+200F><U+2060><U+206F>x",
    "  |                                                 ^",
  ])
}

test "the joiners that words and emoji need aren't escaped" {
  text = "a\u{200c}b\u{1f469}\u{200d}\u{1f4bb}x"
  expect report_in(text, 16, 17, "here") == rows(["f:1:7: here", "1 | {text}", "  |     ^"])
}

test "a long line is cut around the span" {
  text = "a".repeat(5000) + "BAD" + "z".repeat(5000)
  expect report_in(text, 5000, 5003, "here") == rows([
    "f:1:5001: here",
    "1 | ...{"a".repeat(40)}BAD{"z".repeat(77)}...",
    "  | {" ".repeat(43)}^^^",
  ])

  expect report_in(text, 10_003, 10_003, "here")
    == rows(["f:1:10004: here", "1 | ...{"z".repeat(120)}", "  | {" ".repeat(123)}^"])
}

test "each long line of a span is cut by itself" {
  expect report_in("a".repeat(200) + "\n" + "b".repeat(200), 195, 206, "here") == rows([
    "f:1:196: here",
    "1 | ...{"a".repeat(120)}",
    "  | {" ".repeat(118)}^^^^^",
    "2 | {"b".repeat(120)}...",
    "  | ^^^^^",
  ])
}

test "an escape counts as one code point in the cut" {
  expect report_in("\u{200b}".repeat(121), 3, 6, "here")
    == rows(["f:1:2: here", "1 | {"<U+200B>".repeat(120)}...", "  |         ^^^^^^^^"])
}

test "six lines are all quoted, and the middle one of seven is left out" {
  text = "a\nb\nc\nd\ne\nf\ng"
  expect report_in(text, 0, 12, "x").lines().filter(row => not row.ends_with("^"))
    == ["f:1:1: x", "1 | a", "2 | b", "3 | c", "4 | d", "5 | e", "6 | f"]
  expect report_in(text, 0, 13, "x").lines().filter(row => not row.ends_with("^"))
    == ["f:1:1: x", "1 | a", "2 | b", "3 | c", "...", "5 | e", "6 | f", "7 | g"]
}

test "an empty list gives an empty text, and the first unknown span is refused" {
  var sources = Registry<Text>.new(), second = Registry<Text>.new(), third = Registry<Text>.new()
  x = sources.add("x", "x")
  abc = second.add("abc", "abc")
  abcd = third.add("abcd", "abcd")
  expect report_of(sources, []) == ""
  expect report_of(sources, [(x, "a"), (abc, "b"), (abcd, "c")]) fails :unknown_span(abc)
}

test "origins follow the first span of each text" {
  var sources = Registry<Text>.new()
  file = sources.add("let a = 1\nlet b = twice!(c)\n", "main.src")
  expansion = sources.add("c + c", "twice!", origin: sources.slice(file, 18, 27))
  notes = [
    (sources.slice(expansion, 2, 3), "can't add these"),
    (sources.slice(expansion, 4, 5), "this is a list"),
    (sources.slice(file, 4, 5), "did you mean this?"),
  ]

  expect report_of(sources, notes) == rows([
    "twice!:1:3: can't add these",
    "1 | c + c",
    "  |   ^",
    "main.src:2:9: twice! comes in here",
    "2 | let b = twice!(c)",
    "  |         ^^^^^^^^^",
    "twice!:1:5: this is a list",
    "1 | c + c",
    "  |     ^",
    "main.src:1:5: did you mean this?",
    "1 | let a = 1",
    "  |     ^",
  ])
}

test "an origin may be empty and at its text's end" {
  var sources = Registry<Text>.new()
  end = sources.slice(sources.add("a\n", "f"), 2, 2)
  included = sources.add("x", "g", origin: end)
  expect sources.origins(included) == [end]
  expect report_of(sources, [(included, "bad")])
    == rows(["g:1:1: bad", "1 | x", "  | ^", "f:2:1: g comes in here", "2 |", "  | ^"])
}

test "each block has its own width for line numbers" {
  var sources = Registry<Text>.new()
  file = sources.add("\n".repeat(8) + "m!(a,\n b)", "f")
  call = sources.join(sources.slice(file, 16, 17), sources.slice(file, 8, 10))
  expansion = sources.add("a + b", "m!", origin: call)
  expect report_of(sources, [(sources.slice(expansion, 2, 3), "bad")]) == rows([
    "m!:1:3: bad",
    "1 | a + b",
    "  |   ^",
    "f:9:1: m! comes in here",
    " 9 | m!(a,",
    "   | ^^^^^",
    "10 |  b)",
    "   | ^^^",
  ])
}

// The rows that don't quote or mark a line.
fn headings(report: Str) -> List<Text> {
  report.lines().filter(row => not row.contains(" |")).map(row => "{row}")
}

test "only an earlier span of the list, in the very same text, leaves origins out" {
  var sources = Registry<Text>.new()
  top = sources.add("x", "top")
  middle = sources.add("x", "middle", top)
  twin = sources.add("x", "middle", top)
  inner = sources.add("x", "inner", middle)
  notes = [(inner, "a"), (middle, "b"), (twin, "c"), (inner, "d")]
  expect headings(report_of(sources, notes)) == [
    "inner:1:1: a",
    "middle:1:1: inner comes in here",
    "top:1:1: middle comes in here",
    "middle:1:1: b",
    "top:1:1: middle comes in here",
    "middle:1:1: c",
    "top:1:1: middle comes in here",
    "inner:1:1: d",
  ]
}

// Reports the last of t1, t2 and so on, each of which has all of the one before as its origin.
fn report_at_depth(depth: Int, first_text: Str) -> Text {
  var sources = Registry<Text>.new()
  var last = sources.add(first_text, "t0")
  for n in 1..=depth { last = sources.add("x", "t{n}", last) }
  report_of(sources, [(last, "deep")])
}

fn block_of_x(heading: Str) -> Text { rows([heading, "1 | x", "  | ^"]) }

test "of ten origins, the first four and the last four get blocks" {
  expect report_at_depth(10, "a\nb\nc\nd\ne\nf\ng")
    == [
      block_of_x("t10:1:1: deep"),
      block_of_x("t9:1:1: t10 comes in here"),
      block_of_x("t8:1:1: t9 comes in here"),
      block_of_x("t7:1:1: t8 comes in here"),
      block_of_x("t6:1:1: t7 comes in here"),
      "... 2 more\n",
      block_of_x("t3:1:1: t4 comes in here"),
      block_of_x("t2:1:1: t3 comes in here"),
      block_of_x("t1:1:1: t2 comes in here"),
      "t0:1:1: t1 comes in here\n",
      rows(["1 | a", "  | ^", "2 | b", "  | ^", "3 | c", "  | ^"]),
      "...\n",
      rows(["5 | e", "  | ^", "6 | f", "  | ^", "7 | g", "  | ^"]),
    ].join("")
}

test "eight origins all get blocks, and the middle one of nine is left out" {
  expect headings(report_at_depth(8, "x")).map(row => row.first_bytes(2)).join(" ")
    == "t8 t7 t6 t5 t4 t3 t2 t1 t0"
  expect headings(report_at_depth(9, "x"))[4..7]
    == ["t5:1:1: t6 comes in here", "... 1 more", "t3:1:1: t4 comes in here"]
}

test "where chains branch, each note gets its own origins" {
  var sources = Registry<Text>.new()
  t1 = sources.add("x", "t1", sources.add("x", "t0"))
  var t = t1, u = t1
  for n in 2..=10 { t = sources.add("x", "t{n}", t) }
  for n in 2..=9 { u = sources.add("x", "u{n}", u) }
  expect headings(report_of(sources, [(t, "a"), (u, "b")])) == [
    "t10:1:1: a",
    "t9:1:1: t10 comes in here",
    "t8:1:1: t9 comes in here",
    "t7:1:1: t8 comes in here",
    "t6:1:1: t7 comes in here",
    "... 2 more",
    "t3:1:1: t4 comes in here",
    "t2:1:1: t3 comes in here",
    "t1:1:1: t2 comes in here",
    "t0:1:1: t1 comes in here",
    "u9:1:1: b",
    "u8:1:1: u9 comes in here",
    "u7:1:1: u8 comes in here",
    "u6:1:1: u7 comes in here",
    "u5:1:1: u6 comes in here",
    "... 1 more",
    "u3:1:1: u4 comes in here",
    "u2:1:1: u3 comes in here",
    "t1:1:1: u2 comes in here",
    "t0:1:1: t1 comes in here",
  ]
}

unique type Include { path: Text, how: Text }

test "a label can be of any type, even one that can't be copied, and its phrase is escaped" {
  var sources = Registry<Include>.new()
  file = sources.add("x", Include { path: "a", how: "never shown" })
  span = sources.add("x", Include { path: "b", how: "read\u{7}here" }, file)
  expect sources.report([Note { span, message: "bad" }], label => label.path, label => label.how)
    == block_of_x("b:1:1: bad") + block_of_x("a:1:1: read<U+0007>here")
}
