// Steps in the proofs that presence.stet's word-wide queries equal plain.stet's loops.

part of presence

// Whether this mask has just those days of block n that are in `from..to`.
spec fn selects(mask: u64, n: Int, from: Int, to: Int) -> Bool {
  every bit in 0..64 { has_bit(mask, bit) == (from <= 64 * n + bit < to) }
}

// One popcount adds the days of block n that are in `from..to`.
proof fn Presence.popcount_adds_days(self, trap: Size, from: Size, to: Size, n: Int, mask: u64) {
  require from <= to <= @days, 0 <= n < @blocks.size, selects(mask, n, from, to)
  claim @days_held(trap, from, min(64 * n + 64, to))
    == @days_held(trap, from, min(64 * n, to)) + (@blocks[n].word(trap) & mask).count_ones()

  spec seen = @blocks[n].word(trap) & mask
  popcount_counts_bits(seen)
  @bits_add_days(trap, from, to, 64 * n, seen, 64)
}

// The same for a word's lowest `bits` bits, by induction.
proof fn Presence.bits_add_days(
  self,
  trap: Int,
  from: Int,
  to: Int,
  start: Int,
  seen: u64,
  bits: Int,
) {
  require 0 <= bits <= 64
  require every bit in 0..64 {
    has_bit(seen, bit) == (from <= start + bit < to and @holds(trap, start + bit))
  }

  decreases bits
  claim @days_held(trap, from, min(start + bits, to))
    == @days_held(trap, from, min(start, to)) + ones_below(seen, bits)

  if bits > 0 {
    @bits_add_days(trap, from, to, start, seen, bits - 1)
    @one_more_day(trap, from, start + bits - 1)
    one_more_bit(seen, bits - 1)
  }
}

proof fn Presence.one_more_day(self, trap: Int, from: Int, day: Int) {
  claim @days_held(trap, from, day + 1)
    == @days_held(trap, from, day) + Int(from <= day and @holds(trap, day))
}

spec fn ones_below(word: u64, end: Int) -> Int {
  range_list(0, end).count(bit => has_bit(word, bit))
}

proof fn one_more_bit(word: u64, bit: Int) {
  require 0 <= bit
  claim ones_below(word, bit + 1) == ones_below(word, bit) + Int(has_bit(word, bit))
}

proof fn popcount_counts_bits(word: u64) { claim word.count_ones() == ones_below(word, 64) }

// A scan of block n stops on its first day in `from..to` with a sighting, or at its end.
proof fn Presence.scan_finds_first_day(self, from: Size, to: Size, n: Int, mask: u64) {
  require from <= to <= @days, 0 <= n < @blocks.size, selects(mask, n, from, to)

  spec seen = @blocks[n].anywhere & mask
  spec stop = 64 * n + seen.trailing_zeros()
  claim if seen != 0 { from <= stop < to and @is_anywhere(stop) }
  claim every day in max(from, 64 * n)..min(stop, to) { not @is_anywhere(day) }

  prove every bit in 0..64 {
    has_bit(@blocks[n].anywhere, bit) == any trap in 0..@traps { @blocks[n].holds(trap, bit) }
  }

  prove every bit in 0..64 {
    has_bit(seen, bit) == (from <= 64 * n + bit < to and @is_anywhere(64 * n + bit))
  }

  prove seen == 0 or has_bit(seen, seen.trailing_zeros())
  prove every bit in 0..seen.trailing_zeros() { not has_bit(seen, bit) }
  prove every day in max(from, 64 * n)..min(stop, to) { not has_bit(seen, day - 64 * n) }
}
