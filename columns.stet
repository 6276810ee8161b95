// How wide a stretch of a text is, and where it reaches a given width, without counting along it.
// That would make it quadratic to locate every token of a minified file.

// What a column counts. A tab, a combining mark and a byte order mark each count as any other
// character does.
pub type ColumnUnit =
  | characters  // Unicode code points.
  | utf16       // UTF-16 code units, as JavaScript and language servers count.
  | bytes       // Bytes of UTF-8.

const block_size = 128

// An index of one text. widths[k] is the width of its first k + 1 blocks. There are none if the
// unit is :bytes, which is the unit for any ASCII text, since they all agree there.
pub type Columns { unit: ColumnUnit, widths: List<Size> }

pub fn Columns.new(text: [u8], unit: ColumnUnit) -> Columns {
  claim result.describes(text, unit)

  if unit == :bytes or text.is_ascii() { return Columns { unit: :bytes, widths: [] } }

  var widths = List<Size>(), total = 0
  for block in 0..text.size / block_size {
    invariant widths.size == block and total == width_of(text[..block * block_size], unit)

    proof widths_add(text, block * block_size, (block + 1) * block_size, unit)
    total += count_width(text[block * block_size..(block + 1) * block_size], unit)
    widths.push(total)
  }

  Columns { unit, widths }
}

// Returns the width of text[start..end], where `text` is the one that was indexed.
pub fn Columns.width(self, text: [u8], start: Size, end: Size) -> Size {
  require start <= end <= text.size
  require @unit == :bytes or @widths.size == text.size / block_size
  proved require @has_blocks_of(text)

  claim never panics
  claim terminates
  claim every unit: ColumnUnit {
    if @describes(text, unit) { result == width_of(text[start..end], unit) }
  }

  proof units_agree_on_ascii(text[start..end])
  if @unit == :bytes { return end - start }
  if end - start <= block_size { return count_width(text[start..end], @unit) }
  proof widths_add(text, start, end, @unit)
  @width_before(text, end) - @width_before(text, start)
}

// Returns the offset that's `units` past `start`, or `end` if that comes first. It's none if that
// would be inside a character. `text` is the one that was indexed.
pub fn Columns.advance(self, text: Str, start: Size, end: Size, units: Int) -> Size? {
  require start <= end, text.is_boundary(end), units >= 0
  require @unit == :bytes or @widths.size == text.size / block_size
  proved require @has_blocks_of(text)

  claim every unit: ColumnUnit {
    if @describes(text, unit) and result is some(at) { stops_at(text, start, end, units, unit, at) }
  }

  claim every unit: ColumnUnit {
    every at in start..=end {
      if @describes(text, unit) and stops_at(text, start, end, units, unit, at) { result == at }
    }
  }

  // This is the last offset that isn't too far. Unless the unit is :bytes, all of a character's
  // width is in its first byte, so the first offset that's far enough could be inside one.
  at = start + (end - start).partition_point(n => @width(text, start, start + n + 1) <= units)
  prove @width(text, start, at) returns _
  prove at == end or @width(text, start, at + 1) returns _
  prove @width(text, start, at) <= units
  prove at == end or @width(text, start, at + 1) > units
  prove every unit: ColumnUnit {
    every other in start..=end {
      if @describes(text, unit) and stops_at(text, start, end, units, unit, other) { other == at }
    }
  } by {
    widths_grow(text, start, other, at, unit)
    widths_grow(text, start, at + 1, other, unit)
  }

  if at == end or (text.is_boundary(at) and @width(text, start, at) == units) { at } else { none }
}

fn Columns.width_before(self, text: [u8], at: Size) -> Size {
  proved require at <= text.size and @unit != :bytes and @has_blocks_of(text)

  claim result == width_of(text[..at], @unit)

  blocks = at / block_size
  proof widths_add(text, blocks * block_size, at, @unit)
  rest = count_width(text[blocks * block_size..at], @unit)
  if blocks == 0 { rest } else { @widths[blocks - 1] + rest }
}

// A block may begin or end inside a character, which counts in the block that has its first byte.
fn count_width(text: [u8], unit: ColumnUnit) -> Size {
  claim result == width_of(text, unit)

  proof counts_characters(text)

  match unit {
    :characters => text.count(byte => (byte & 0xc0) != 0x80)
    :utf16 => text.count(byte => (byte & 0xc0) != 0x80) + text.count(byte => byte >= 0xf0)
    :bytes => text.size
  }
}

// In UTF-16, a character takes two units just if it takes four bytes, which start with 0xf0 or
// more.
pub spec fn width_of(text: [u8], unit: ColumnUnit) -> Int {
  match unit {
    :characters => text.char_count()
    :utf16 => text.char_count() + text.count(byte => byte >= 0xf0)
    :bytes => text.size
  }
}

// Whether going `units` past `start`, but no further than `end`, stops between characters at `at`.
pub spec fn stops_at(
  text: [u8],
  start: Int,
  end: Int,
  units: Int,
  unit: ColumnUnit,
  at: Int,
) -> Bool {
  if not (0 <= start <= at <= end and text.is_boundary(at)) { return false }
  width = width_of(text[start..at], unit)
  width == units or (width < units and at == end)
}

pub spec fn Columns.describes(self, text: [u8], unit: ColumnUnit) -> Bool {
  @has_blocks_of(text)
    and (@unit == unit or (@unit == :bytes and every byte in text { byte < 128 }))
}

pub spec fn Columns.has_blocks_of(self, text: [u8]) -> Bool {
  @unit == :bytes
    or (@widths.size == text.size / block_size
      and every k, width in @widths { width == width_of(text[..(k + 1) * block_size], @unit) })
}

proof fn widths_add(text: [u8], start: Int, end: Int, unit: ColumnUnit) {
  require 0 <= start <= end <= text.size

  claim width_of(text[..start], unit) + width_of(text[start..end], unit)
    == width_of(text[..end], unit)
}

// A longer stretch is no narrower, and it's wider if it has another character.
pub proof fn widths_grow(text: [u8], start: Int, a: Int, b: Int, unit: ColumnUnit) {
  claim if 0 <= start <= a <= b <= text.size {
    width_of(text[start..a], unit) + Int(a < b and text.is_boundary(a))
      <= width_of(text[start..b], unit)
  }
}

proof fn counts_characters(text: [u8]) {
  decreases text.size

  claim text.char_count() == text.count(byte => (byte & 0xc0) != 0x80)

  if text.size > 0 { counts_characters(text[..text.size - 1]) }
}

proof fn units_agree_on_ascii(text: [u8]) {
  decreases text.size

  claim if every byte in text { byte < 128 } {
    width_of(text, :characters) == text.size and width_of(text, :utf16) == text.size
  }

  if text.size > 0 { units_agree_on_ascii(text[..text.size - 1]) }
}

// width_of counts UTF-16 by a shortcut. This shows that std's encoder gives that many units.
pub proof fn utf16_width_is_the_encoders(text: [u8]) {
  require is_utf8(text)
  decreases text.size

  claim width_of(text, :utf16) == utf16_of_utf8(text).size

  if text.size > 0 {
    size = utf8_width(text[0])
    utf16_width_is_the_encoders(text[size..])
    widths_add(text, size, text.size, :utf16)

    // The rest agrees by induction, which leaves the first character.
    prove width_of(text[..size], :utf16) == utf16_of(utf8_point(text, 0)).size
  }
}
