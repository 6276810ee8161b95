// Turns a report's rows into a text that's safe to send to a terminal.

// Returns the rows as they're shown, each with an LF in place of any spaces at its end.
pub fn written(rows: [Text]) -> Text {
  var output = ""
  for row in rows {
    output.add(shown(row).trim_end_chars(" "))
    output.push('\n')
  }

  output
}

// Replaces each character that would move the cursor, send a command or reorder the row.
pub fn shown(text: Str) -> Text {
  var output = ""
  for char in text.chars {
    match Int(char) {
      0x09 => output.add("    ")
      0x00..=0x1f | 0x7f..=0x9f | 0x2028..=0x202e | 0x2066..=0x2069 => {
        output.add("<U+{Int(char).hex(4).upper_ascii()}>")
      }
      else => output.push_char(char)
    }
  }

  output
}
