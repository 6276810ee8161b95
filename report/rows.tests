expect shown("a\tb\t") == "a    b    "

// The ends of each range that's escaped.
expect shown("\u{0}\u{1f}\u{7f}\u{9f}") == "<U+0000><U+001F><U+007F><U+009F>"
expect shown("\u{2028}\u{202e}\u{2060}\u{206f}") == "<U+2028><U+202E><U+2060><U+206F>"

// The characters just outside those ranges.
expect shown(" ~\u{a0}\u{2027}\u{202f}\u{205f}\u{2070}")
  == " ~\u{a0}\u{2027}\u{202f}\u{205f}\u{2070}"

// These are inside the last range, and would reorder a row.
expect shown("\u{2066}\u{2069}") == "<U+2066><U+2069>"

expect written([]) == ""
expect written([" a \t ", "  ", "b\u{a0}"]) == " a\n\nb\u{a0}\n"
expect written(["a\r\nb\n"]) == "a<U+000D><U+000A>b<U+000A>\n"

test "the only control characters are the LFs that end the rows" (rows: List<Text>) {
  parts = written(rows).split('\n').map(part => "{part}")
  expect parts.size == rows.size + 1 and parts.last() == ""
  expect not parts.any(part => part.has_controls())
}
