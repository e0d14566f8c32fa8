// Sizes that go up in steps, so that what grows a little at a time is seldom copied, and yet never
// has much to spare.

// Returns the first step that's at least this size. From 8 on they go 10, 12, 14, 16, 20, 24 and so
// on.
pub fn step_for(size: Size) -> Size {
  claim size <= result <= size + size / 4

  size.round_up(1 << max(size.bit_width() - 3, 0))
}

// Reserves capacity for this many more items. A list that's left to itself doubles its capacity.
pub fn reserve_in_steps<T: Any>(edit list: List<T>, more: Size) {
  require list.size + more <= Size.largest()
  claim identical(list, old list)

  list.reserve_exact(step_for(list.size + more) - list.size)
}
