// These take 11 bytes in all, so that a block's edge falls at a different place in each repeat.
const pattern = "aé€😀\t"

fn stds_width(text: Str, unit: ColumnUnit) -> Int {
  match unit {
    :characters => text.char_count()
    :utf16 => text.utf16_size()
    :bytes => text.size
  }
}

test "every stretch of a text is as wide as std says, across the edges of blocks" {
  text = each(pattern.repeat(40), "x".repeat(2 * block_size), "é".repeat(block_size), pattern, "")
  unit = each(ColumnUnit.all)
  index = Columns.new(text, unit)
  for start in 0..=text.size {
    for end in start..=text.size {
      part = text.slice(start, end) else continue
      expect index.width(text, start, end) == stds_width(part, unit)
    }
  }
}

test "advancing reaches each character, never lands inside one, and stops at the end" {
  text = each(pattern.repeat(40), "x".repeat(2 * block_size), "😀".repeat(block_size), pattern, "")
  unit = each(ColumnUnit.all)
  index = Columns.new(text, unit)
  start = text.first_chars(each(0, 1, 3, 70)).size
  end = start + text[start..].first_chars(each(0, 4, 1000)).size
  var offsets = Map<Int, Int>()
  for at in start..=end {
    if text.slice(start, at) is some(part) { offsets[stds_width(part, unit)] = at }
  }

  total = stds_width(text[start..end], unit)
  for units in 0..=total {
    expect index.advance(text, start, end, units) == offsets.get(units)
  }

  for units in [total + 1, Int.max_value()] { expect index.advance(text, start, end, units) == end }
}

test "an ASCII text needs no index" {
  expect Columns.new("x".repeat(1000), each(ColumnUnit.all)).widths.is_empty()
}
