// Which characters a report escapes. The invisible ones come from Unicode's own tables, so each has
// to be either shown or left alone on purpose.
import spans { Note, Registry }
import unicode

fn must_be_escaped(char: Char) -> Bool {
  if unicode.is_default_ignorable(char) { return not stays_invisible(char) }
  char != '\t' and unicode.category(char).label is "Cc" | "Zl" | "Zp"
}

fn stays_invisible(char: Char) -> Bool {
  match Int(char) {
    0x034f | 0x200c | 0x200d => true  // Joiners.
    0x180b..=0x180d | 0x180f | 0xfe00..=0xfe0f => true  // Variation selectors.
    0xe0000..=0xe0fff => true  // Tags, and more variation selectors.
    0x115f | 0x1160 | 0x3164 | 0xffa0 | 0x17b4 | 0x17b5 => true  // Hangul fillers and Khmer vowels.
    0x1bca0..=0x1bca3 | 0x1d173..=0x1d17a => true  // The layout of shorthand and music.
    0xfff0..=0xfff8 => true  // Unassigned.
    else => false
  }
}

fn chars_of_plane(plane: Int) -> List<Char> {
  List.filled_by(0x10000, n => plane * 0x10000 + n).filter_map(code => Char.of(u32(code)))
}

// A line can't have an LF in it. It can have a CR, with the endings that are chosen below.
fn escaped_in_lines(plane: Int) -> List<Char> {
  chars_of_plane(plane).filter(char => char != '\n' and must_be_escaped(char))
}

// Reports all of a text that's also the message, each name and the phrase.
fn report_made_of(text: Str) -> List<Text> {
  var sources = Registry<Text>.new(line_endings: :lf_crlf)
  span = sources.add(text, text, origin: sources.add("", text))
  report = sources.report([Note { span, message: text }], label => label, label => label)
  report.lines().map(row => "{row}")
}

// Returns the marks for a line that's given as what's before the span, in it and after it.
fn marks(before: Str, inside: Str, after: Str) -> Text {
  var sources = Registry<Text>.new(line_endings: :lf_crlf)
  file = sources.add("{before}{inside}{after}", "f")
  note = Note { span: sources.slice(file, before.size, before.size + inside.size), message: "" }
  sources.report([note], label => label, label => label).lines()[2].trim_prefix("  | ")
}

test "each control or invisible character is shown in texts, names, messages and phrases" {
  for char in escaped_in_lines(each(0..=16)) {
    escape = "<U+{Int(char).hex(4).upper_ascii()}>"
    heading = "{escape}:1:1: {escape}"
    expect report_made_of("{char}")
      == [heading, "1 | {escape}", "  | ^^^^^^^^", heading, "1 |", "  | ^"]
  }
}

test "no other character is escaped" {
  others = chars_of_plane(each(0..=16)).filter(char => char != '\t' and not must_be_escaped(char))
  for chars in others.chunks(120) {
    text = Text.from_chars(chars)
    report = report_made_of(text)
    expect report[0] == "{text}:1:1: {text}" and report[1] == "1 | {text}"
    expect report[3] == report[0]
  }
}

test "an escape is marked by itself, even between characters that would join" {
  (before, cells, after) = each(
    ("e", 1, "\u{301}"),
    ("👩\u{200d}", 2, "\u{200d}👩"),
    ("👍", 2, "🏽"),
    ("\u{d4e}", 1, "\u{d15}"),  // The first joins whatever letter comes after it.
  )

  for char in escaped_in_lines(0) {
    expect marks(before, "{char}", after) == " ".repeat(cells) + "^^^^^^^^"
    expect marks("", before, "{char}{after}") == "^".repeat(cells)
    expect marks("{before}{char}", after, "").starts_with(" ".repeat(cells + 8) + "^")
  }
}
