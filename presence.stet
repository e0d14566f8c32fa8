// Where and when one species was seen, as one bit for each trap and day.
//
// Traps and days are taken to be in range here. trapbits.stet refuses those that aren't.

part plain, lemmas

import masks
import ./block { Block, all_bits, bits_below, bits_from }

// Block n has the days from 64 * n to 64 * n + 63.
pub type Presence { pub readonly traps: Size, pub readonly days: Size, blocks: List<Block> }
  where blocks.size == (days + 63) / 64
  claim every each_block in @blocks { each_block.by_trap.size <= @traps }

// Whether this trap had the species on this day.
pub spec fn Presence.holds(self, trap: Int, day: Int) -> Bool {
  0 <= day < @days and @blocks[day / 64].holds(trap, day % 64)
}

// The number of days in `from..to` on which this trap had the species.
pub spec fn Presence.days_held(self, trap: Int, from: Int, to: Int) -> Int {
  range_list(from, to).count(day => @holds(trap, day))
}

// Whether any trap had the species on this day.
pub spec fn Presence.is_anywhere(self, day: Int) -> Bool {
  any trap in 0..@traps { @holds(trap, day) }
}

// Whether this trap had the species on any day in `from..to`.
pub spec fn Presence.is_occupied(self, trap: Int, from: Int, to: Int) -> Bool {
  any day in from..to { @holds(trap, day) }
}

// The traps below `end` that had the species on any day in `from..to`.
pub spec fn Presence.occupied_below(self, end: Int, from: Int, to: Int) -> [Int] {
  range_list(0, end).filter(trap => @is_occupied(trap, from, to))
}

pub fn Presence.new(traps: Size, days: Size) -> Presence {
  claim result.traps == traps and result.days == days
  claim every trap: Int, day: Int { not result.holds(trap, day) }

  Presence { traps, days, blocks: List.filled((days + 63) / 64, Block.new()) }
}

pub fn Presence.has(self, trap: Size, day: Size) -> Bool {
  require day < @days
  claim result == @holds(trap, day)

  @blocks[day / 64].has(trap, day % 64)
}

pub fn Presence.set(edit self, trap: Size, day: Size, is_present: Bool) {
  require trap < @traps, day < @days
  claim @traps == old @traps and @days == old @days
  claim every t: Int, d: Int {
    @holds(t, d) == if t == trap and d == day { is_present } else { (old self).holds(t, d) }
  }

  if is_present {
    @blocks[day / 64].add(trap, day % 64, @traps)
  } else {
    @blocks[day / 64].remove(trap, day % 64)
  }
}

// Counts the days in `from..to` on which this trap had the species.
pub fn Presence.count_days(self, trap: Size, from: Size, to: Size) -> Int {
  require from <= to <= @days
  claim same as Presence.plain_count_days
  claim result == @days_held(trap, from, to)

  // At each day, this is what the day-by-day loop has counted so far.
  prove every day in from..to + 1 {
    Presence.plain_count_days.after(day - from).count == @days_held(trap, from, day)
  }

  var count = 0, mask = bits_from(from % 64)
  for n in from / 64..to / 64 {
    invariant mask == bits_from(max(from - 64 * n, 0))
    invariant count == @days_held(trap, from, 64 * n)

    proof @popcount_adds_days(trap, from, to, n, mask)
    count += (@blocks[n].word(trap) & mask).count_ones()
    mask = all_bits
  }

  if to % 64 == 0 { return count }
  mask &= bits_below(to % 64)
  proof @popcount_adds_days(trap, from, to, to / 64, mask)
  count + (@blocks[to / 64].word(trap) & mask).count_ones()
}

// Returns the earliest day in `from..to` on which any trap had the species.
pub fn Presence.first_day(self, from: Size, to: Size) -> Int? {
  require from <= to <= @days
  claim same as Presence.plain_first_day
  claim if result is some(day) { from <= day < to and @is_anywhere(day) }
  claim every day in from..(result else to) { not @is_anywhere(day) }

  var mask = bits_from(from % 64)
  for n in from / 64..to / 64 {
    invariant mask == bits_from(max(from - 64 * n, 0))
    invariant every day in from..64 * n { not @is_anywhere(day) }

    proof @scan_finds_first_day(from, to, n, mask)
    seen = @blocks[n].anywhere & mask

    // The day-by-day loop gets as far as this scan does.
    prove every day in from..64 * n + seen.trailing_zeros() + 1 {
      Presence.plain_first_day.reaches(day - from)
    }

    if seen != 0 { return 64 * n + seen.trailing_zeros() }
    mask = all_bits
  }

  if to % 64 == 0 { return none }
  mask &= bits_below(to % 64)
  proof @scan_finds_first_day(from, to, to / 64, mask)
  seen = @blocks[to / 64].anywhere & mask

  // It does so in the last block too.
  prove every day in from..min(to / 64 * 64 + seen.trailing_zeros(), to) + 1 {
    Presence.plain_first_day.reaches(day - from)
  }

  if seen != 0 { to / 64 * 64 + seen.trailing_zeros() } else { none }
}

// Writes the traps that had the species on any day in `from..to` at the start of `found`, in order,
// and returns how many there are.
pub simd fn Presence.list_occupied(self, from: Size, to: Size, edit found: [Int]) -> Size {
  require from <= to <= @days, found.size >= @traps
  claim same as Presence.plain_list_occupied
  claim result <= @traps and found[..result] == @occupied_below(@traps, from, to)
  claim every i in result..found.size { found[i] == (old found)[i] }

  var count: Size = 0, first_trap: Size = 0
  while first_trap < @traps {
    invariant found[..count] == @occupied_below(min(first_trap, @traps), from, to)

    count = @append_occupied(first_trap, from, to, edit found, count)
    first_trap += 64
  }

  count
}

// Adds the occupied ones of the 64 traps from `first_trap` on to the `listed` traps that `found`
// has already, and returns the new total.
inline fn Presence.append_occupied(
  self,
  first_trap: Size,
  from: Size,
  to: Size,
  edit found: [Int],
  listed: Size,
) -> Size {
  require from <= to <= @days, listed <= first_trap < @traps <= found.size
  proved require found[..listed] == @occupied_below(first_trap, from, to)

  spec end = min(first_trap + 64, @traps)
  claim listed <= result <= first_trap + 64 and result <= @traps
  claim found[..result] == @occupied_below(end, from, to)
  claim every i in result..found.size { found[i] == (old found)[i] }

  var count = listed, left = @occupied(first_trap, from, to)
  spec var next = first_trap
  while left != 0 {
    // The occupied traps before `next` have been listed, and the others are still in `left`.
    invariant found[..count] == @occupied_below(next, from, to)
    invariant @are_traps_left(left, first_trap, next, from, to)

    trap = first_trap + masks.first_set_bit(left)
    proof @take_first_trap(left, first_trap, next, from, to)
    spec next = trap + 1
    found[count] = trap
    count += 1
    left = masks.clear_first_set_bit(left)
  }

  proof @skip_empty_traps(left, first_trap, next, end, from, to)
  count
}

// Looks at the 64 traps from `first_trap` on, and returns a bit for each, which is set if that trap
// had the species on any day in `from..to`.
inline fn Presence.occupied(self, first_trap: Size, from: Size, to: Size) -> u64 {
  require from <= to <= @days
  claim every k in 0..64 { has_bit(result, k) == @is_occupied(first_trap + k, from, to) }

  var traps: u64 = 0, mask = bits_from(from % 64)
  for n in from / 64..to / 64 {
    invariant mask == bits_from(max(from - 64 * n, 0))
    invariant every k in 0..64 {
      has_bit(traps, k) == @is_occupied(first_trap + k, from, 64 * n)
    }

    prove every k in 0..64 {
      @is_occupied(first_trap + k, from, 64 * n + 64)
        == (has_bit(traps, k) or @blocks[n].holds_any(first_trap + k, mask))
    } by {
      @one_more_block(first_trap + k, from, to, n, mask)
    }

    traps |= @blocks[n].occupied(first_trap, mask)
    mask = all_bits
  }

  if to % 64 == 0 { return traps }
  mask &= bits_below(to % 64)
  prove every k in 0..64 {
    @is_occupied(first_trap + k, from, to)
      == (has_bit(traps, k) or @blocks[to / 64].holds_any(first_trap + k, mask))
  } by {
    @one_more_block(first_trap + k, from, to, to / 64, mask)
  }

  traps | @blocks[to / 64].occupied(first_trap, mask)
}
