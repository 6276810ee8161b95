// The binary search that finds both texts and lines. std's can't be proved to take less than 64
// steps, whatever the size of the list, and this one is as fast.

import cost

// Returns how many of the offsets are at or before `at`.
pub fn count_up_to(offsets: [Size], at: Size) -> Size {
  proved require is_rising(offsets)

  claim result <= offsets.size
  claim every i, offset in offsets { (i < result) == (offset <= at) }
  claim cost.steps() <= binary_digits(offsets.size)

  var low = 0, count = offsets.size
  while count > 0 {
    invariant 0 <= low and low + count <= offsets.size
    invariant cost.steps() + binary_digits(count) <= binary_digits(offsets.size)

    // Only the `count` offsets from `low` on are still undecided.
    invariant (every i in 0..low { offsets[i] <= at })
      and every i in low + count..offsets.size { at < offsets[i] }

    // Multiplying avoids a branch that the processor couldn't predict.
    half = count / 2
    low += (count - half) * Int(offsets[low + half] <= at)
    count = half
  }

  low
}

pub spec fn is_rising(offsets: [Size]) -> Bool {
  every j in 0..offsets.size {
    every i in 0..j { offsets[i] < offsets[j] }
  }
}

// The base-2 logarithm of n + 1, rounded up.
pub spec fn binary_digits(n: Int) -> Int {
  claim result >= 0

  if n <= 0 { 0 } else { 1 + binary_digits(n / 2) }
}
