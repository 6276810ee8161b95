// Turns a report's rows into a text that's safe to send to a terminal.

// Returns the rows as they're shown, each with an LF in place of any spaces at its end.
pub fn written(rows: [Text]) -> Text {
  claim is_rows(result) and result.bytes.count_of('\n') == rows.size

  var output = ""
  for n, row in rows {
    invariant is_rows(output) and output.bytes.count_of('\n') == n

    output.add(shown(row).trim_end_chars(" "))
    output.push('\n')
  }

  output
}

// Replaces each character that would move the cursor, send a command, reorder the row or hide in
// it.
pub fn shown(text: Str) -> Text {
  claim every at in 0..result.size { not needs_escape_at(result, at) }

  var output = ""
  for char in text.chars {
    if char == '\t' {
      output.add("    ")
    } else if is_escaped(Int(char)) {
      output.add("<U+{Int(char).hex(4).upper_ascii()}>")
    } else {
      output.push_char(char)
    }
  }

  output
}

// Not every invisible character belongs here. Words and emoji need U+200C, U+200D, variation
// selectors and tags.
table is_escaped(code: Int) -> Bool {
  0x20..=0x7e                => false  // Most characters are these, so this row saves time.
  0x00..=0x1f or 0x7f..=0x9f => true
  0xad or 0x061c or 0x180e   => true
  0x200b or 0x200e or 0x200f => true
  0x2028..=0x202e            => true
  0x2060..=0x206f            => true
  0xfeff                     => true
  else                       => false
}

// Whether the UTF-8 at this offset is a character that a report mustn't pass on. That's a control
// character, one that breaks or reorders a line, or one of the invisible ones that README.md lists.
pub spec fn needs_escape_at(text: [u8], at: Int) -> Bool {
  require 0 <= at < text.size

  if not utf8_whole(text, at) { return false }
  code = utf8_point(text, at)
  code is 0x00..=0x1f | 0x7f..=0x9f | 0x2028..=0x202e
    or code is 0xad | 0x061c | 0x180e | 0x200b | 0x200e | 0x200f | 0x2060..=0x206f | 0xfeff
}

// Whether the text is whole rows, each of which ends with an LF, has no space before that, and has
// nothing else that needs an escape.
pub spec fn is_rows(text: [u8]) -> Bool {
  (text.size == 0 or text[text.size - 1] == '\n') and every at in 0..text.size {
    if needs_escape_at(text, at) { text[at] == '\n' and text.get(at - 1) != ' ' }
  }
}
