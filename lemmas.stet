// Steps in the proofs that presence.stet's word-wide queries equal plain.stet's loops.

part of presence

// Whether this mask has just those days of block n that are in `from..to`.
spec fn selects(mask: u64, n: Int, from: Int, to: Int) -> Bool {
  every bit in 0..64 { has_bit(mask, bit) == (from <= 64 * n + bit < to) }
}

// One popcount adds the days of block n that are in `from..to`.
proof fn Presence.popcount_adds_days(self, trap: Size, from: Size, to: Size, n: Int, mask: u64) {
  require from <= to <= @days, 0 <= n < @blocks.size, selects(mask, n, from, to)
  claim @days_held(trap, from, min(64 * n + 64, to))
    == @days_held(trap, from, min(64 * n, to)) + (@blocks[n].word(trap) & mask).count_ones()

  spec seen = @blocks[n].word(trap) & mask
  popcount_counts_bits(seen)
  @bits_add_days(trap, from, to, 64 * n, seen, 64)
}

// The same for a word's lowest `bits` bits, by induction.
proof fn Presence.bits_add_days(
  self,
  trap: Int,
  from: Int,
  to: Int,
  start: Int,
  seen: u64,
  bits: Int,
) {
  require 0 <= bits <= 64
  require every bit in 0..64 {
    has_bit(seen, bit) == (from <= start + bit < to and @holds(trap, start + bit))
  }

  decreases bits
  claim @days_held(trap, from, min(start + bits, to))
    == @days_held(trap, from, min(start, to)) + ones_below(seen, bits)

  if bits > 0 { @bits_add_days(trap, from, to, start, seen, bits - 1) }
}

spec fn ones_below(word: u64, end: Int) -> Int {
  range_list(0, end).count(bit => has_bit(word, bit))
}

proof fn popcount_counts_bits(word: u64) { claim word.count_ones() == ones_below(word, 64) }

// A scan of block n stops on its first day in `from..to` with a sighting, or at its end.
proof fn Presence.scan_finds_first_day(self, from: Size, to: Size, n: Int, mask: u64) {
  require from <= to <= @days, 0 <= n < @blocks.size, selects(mask, n, from, to)

  spec seen = @blocks[n].anywhere & mask
  spec stop = 64 * n + seen.trailing_zeros()
  claim if seen != 0 { from <= stop < to and @is_anywhere(stop) }
  claim every day in max(from, 64 * n)..min(stop, to) { not @is_anywhere(day) }
}

// A trap is occupied by the end of block n if it was before that block, or is in it.
proof fn Presence.one_more_block(self, trap: Int, from: Size, to: Size, n: Int, mask: u64) {
  require from <= to <= @days, 0 <= 64 * n < to, selects(mask, n, from, to)
  claim @is_occupied(trap, from, min(64 * n + 64, to))
    == (@is_occupied(trap, from, 64 * n) or @blocks[n].holds_any(trap, mask))

  prove every bit in 0..64 {
    (has_bit(mask, bit) and @blocks[n].holds(trap, bit))
      == (from <= 64 * n + bit < to and @holds(trap, 64 * n + bit))
  }
}

// Whether `left` has a bit for just the occupied traps from `next` on, of the 64 from `first_trap`.
spec fn Presence.are_traps_left(
  self,
  left: u64,
  first_trap: Int,
  next: Int,
  from: Int,
  to: Int,
) -> Bool {
  every k in 0..64 {
    has_bit(left, k) == (first_trap + k >= next and @is_occupied(first_trap + k, from, to))
  }
}

// The first trap in `left` is the next one on the list.
proof fn Presence.take_first_trap(
  self,
  left: u64,
  first_trap: Size,
  next: Int,
  from: Int,
  to: Int,
) {
  require left != 0, first_trap <= next, @are_traps_left(left, first_trap, next, from, to)

  spec trap = first_trap + masks.first_set_bit(left)
  claim next <= trap < min(first_trap + 64, @traps)
  claim @occupied_below(trap + 1, from, to) == @occupied_below(next, from, to) + [trap]
  claim @are_traps_left(masks.clear_first_set_bit(left), first_trap, trap + 1, from, to)

  @skip_empty_traps(left, first_trap, next, trap, from, to)
}

// The traps in `next..end` add nothing to the list, since their bits in `left` are clear.
proof fn Presence.skip_empty_traps(
  self,
  left: u64,
  first_trap: Size,
  next: Int,
  end: Int,
  from: Int,
  to: Int,
) {
  require first_trap <= next <= end <= first_trap + masks.first_set_bit(left)
  require @are_traps_left(left, first_trap, next, from, to)
  decreases end - next
  claim @occupied_below(end, from, to) == @occupied_below(next, from, to)

  if next < end {
    @skip_empty_traps(left, first_trap, next, end - 1, from, to)
    prove not has_bit(left, end - 1 - first_trap)
  }
}
