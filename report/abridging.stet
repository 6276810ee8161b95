// Leaves out the middle of a long list, such as a span's lines or a text's origins.

pub type Entry =
  | kept(Size)      // The index of an item to show.
  | left_out(Size)  // How many items are missing here.

// Returns what to show of `count` items, in order.
pub fn abridged(count: Size, at_each_end: Size) -> List<Entry> {
  claim every entry in result {
    if entry is :kept(index) { index < count }
  }

  excess = count - 2 * at_each_end
  if excess <= 0 { return List.filled_by(count, n => Entry.kept(n)) }
  List.filled_by(2 * at_each_end + 1, n => {
    if n < at_each_end {
      Entry.kept(n)
    } else if n == at_each_end {
      Entry.left_out(excess)
    } else {
      Entry.kept(n - 1 + excess)
    }
  })
}
