// These take 11 bytes in all, so that a block's edge falls at a different place in each repeat.
const pattern = "aé€😀\t"

test "every stretch of a text is as wide as std says, across the edges of blocks" {
  text = each(pattern.repeat(40), "x".repeat(2 * block_size), "é".repeat(block_size), pattern, "")
  unit = each(ColumnUnit.all)
  index = Columns.new(text, unit)
  for start in 0..=text.size {
    for end in start..=text.size {
      part = text.slice(start, end) else continue
      expected = match unit {
        :characters => part.char_count()
        :utf16 => part.utf16_size()
        :bytes => part.size
      }

      expect index.width(text, start, end) == expected
    }
  }
}

test "an ASCII text needs no index" {
  expect Columns.new("x".repeat(1000), each(ColumnUnit.all)).widths.is_empty()
}
