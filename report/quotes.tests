// Quotes a line that's given as what's before the span, in it and after it.
fn quoted(before: Str, inside: Str, after: Str) -> (Text, Text) {
  quote_line("{before}{inside}{after}", before.size, before.size + inside.size)
}

fn marks(before: Str, inside: Str, after: Str) -> Text { quoted(before, inside, after).1 }

test "a mark goes under each cell of the span as it's shown" {
  expect quoted("a ", "bc", " d") == ("a bc d", "  ^^")
  expect marks("\t", "\t", "x") == "    ^^^^"
  expect marks("名", "名é", "x") == "  ^^^"
  expect marks("\u{1b}", "\u{202e}", "x") == "        ^^^^^^^^"
}

test "what a reader sees as one character is marked whole" {
  expect marks("ae", "\u{301}", "b") == " ^"
  expect marks("a👨\u{200d}", "👩", "\u{200d}👧b") == " ^^"
  expect marks("👨\u{200d}👩\u{200d}👧", "b", "") == "  ^"
  expect marks("🇫🇷🇩", "🇪🇮", "🇹🇪🇸") == "  ^^^^"
  expect marks("a", "❤", "\u{fe0f}b") == " ^^"
}

test "where terminals differ, an emoji takes two cells and U+06DD takes none" {
  emoji = each("⚠\u{fe0f}", "👍🏽")
  expect marks("warn(\"{emoji}\") + ", "X", "") == " ".repeat(6 + 2 + 5) + "^"
  expect marks("\u{6dd} ", "X", "") == " ^"
}

test "a line that would have no mark gets one where the span starts" {
  expect marks("", "", "") == "^"
  expect marks("名", "", "名") == "  ^"
  expect marks("ab", "", "") == "  ^"
  expect marks("a", "\u{1d173}", "b") == " ^"  // This is invisible, and isn't escaped.
  expect marks("a👨", "", "\u{200d}👩") == " ^"
}

test "an accent isn't part of a tab or an escaped character" {
  expect marks("\t", "\u{301}b", "") == "    ^"
  expect marks("\u{1b}", "\u{301}", "b") == "        ^"
}

test "a line is cut only if it has over 120 code points" {
  piece = each("a", "é", "😀", "\t")
  expect quoted(piece.repeat(119), "x", "").0 == "{piece.repeat(119)}x"
  expect quoted(piece.repeat(120), "x", "").0 == "...{piece.repeat(119)}x"
  expect quoted("", "x", piece.repeat(119)).0 == "x{piece.repeat(119)}"
  expect quoted("", "x", piece.repeat(120)).0 == "x{piece.repeat(119)}..."
}

test "a long line is quoted from 40 before the span, and the dots get no marks" {
  expect quoted("a".repeat(40), "x".repeat(200), "")
    == ("a".repeat(40) + "x".repeat(80) + "...", " ".repeat(40) + "^".repeat(80))
  expect quoted("é".repeat(41), "x".repeat(200), "")
    == ("..." + "é".repeat(40) + "x".repeat(80) + "...", " ".repeat(43) + "^".repeat(80))
}

test "a cut through a character leaves the marks where a terminal shows the span" {
  // The 40 that are left of these accents take no cells.
  expect marks("e" + "\u{301}".repeat(100), "x", "z".repeat(100)) == "   ^"

  // The cut takes half of a flag, so the rest pair up differently.
  expect marks("🇫🇷".repeat(100), "🇩🇪", "z") == " ".repeat(3 + 116) + "^^^"
}
