// Where and when one species was seen, as one bit for each trap and day.
//
// Traps and days are taken to be in range here. trapbits.stet refuses those that aren't.

part plain

import masks
import ./block { Block, mask_between }

// Block n has the days from 64 * n to 64 * n + 63.
pub type Presence { pub readonly traps: Size, pub readonly days: Size, blocks: List<Block> }
  where blocks.size == (days + 63) / 64
  claim every each_block in @blocks { each_block.by_trap.size <= @traps }

pub fn Presence.new(traps: Size, days: Size) -> Presence {
  Presence { traps, days, blocks: List.filled((days + 63) / 64, Block.new()) }
}

pub fn Presence.has(self, trap: Size, day: Size) -> Bool {
  require day < @days

  @blocks[day / 64].has(trap, day % 64)
}

pub fn Presence.set(edit self, trap: Size, day: Size, is_present: Bool) {
  require trap < @traps, day < @days

  if is_present {
    @blocks[day / 64].add(trap, day % 64, @traps)
  } else {
    @blocks[day / 64].remove(trap, day % 64)
  }
}

// Counts the days in `from..to` on which this trap had the species.
pub fn Presence.count_days(self, trap: Size, from: Size, to: Size) -> Int {
  require from <= to <= @days
  tested claim same as Presence.plain_count_days

  var count = 0, day = from
  while day < to {
    (mask, end) = days_in_block(day, to)
    count += (@blocks[day / 64].word(trap) & mask).count_ones()
    day = end
  }

  count
}

// Returns the earliest day in `from..to` on which any trap had the species.
pub fn Presence.first_day(self, from: Size, to: Size) -> Int? {
  require from <= to <= @days
  tested claim same as Presence.plain_first_day

  var day = from
  while day < to {
    (mask, end) = days_in_block(day, to)
    seen = @blocks[day / 64].anywhere & mask
    if seen != 0 { return day / 64 * 64 + seen.trailing_zeros() }
    day = end
  }

  none
}

// Writes the traps that had the species on any day in `from..to` at the start of `found`, in order,
// and returns how many there are.
pub simd fn Presence.list_occupied(self, from: Size, to: Size, edit found: [Int]) -> Size {
  require from <= to <= @days, found.size >= @traps
  tested claim same as Presence.plain_list_occupied

  var count: Size = 0, first_trap: Size = 0
  while first_trap < @traps {
    var left = @occupied(first_trap, from, to)
    while left != 0 {
      found[count] = first_trap + masks.first_set_bit(left)
      count += 1
      left = masks.clear_first_set_bit(left)
    }

    first_trap += 64
  }

  count
}

// Looks at the 64 traps from `first_trap` on, and returns a bit for each, which is set if that trap
// had the species on any day in `from..to`.
inline fn Presence.occupied(self, first_trap: Size, from: Size, to: Size) -> u64 {
  require from <= to <= @days

  var traps: u64 = 0, day = from
  while day < to {
    (mask, end) = days_in_block(day, to)
    traps |= @blocks[day / 64].occupied(first_trap, mask)
    day = end
  }

  traps
}

// Returns a mask of the days in `from..to` that are in `from`'s block, and the day after them.
inline fn days_in_block(from: Size, to: Size) -> (u64, Size) {
  require from < to

  start = from / 64 * 64
  end = min(start + 64, to)
  (mask_between(from % 64, end - start), end)
}
