test "it counts as a scan would, at every size and position" {
  for size in 0..40 {
    offsets = List.filled_by(size, i => Size(2 * i + 1))
    for at in 0..=2 * size + 1 {
      expect count_up_to(offsets, at) == offsets.count(offset => offset <= at)
    }
  }
}
