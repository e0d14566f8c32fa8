// Where and when one species was seen, as one bit for each trap and day.
//
// Traps and days are taken to be in range here. trapbits.stet refuses those that aren't.

import ./block { Block }

// Block n has the days from 64 * n to 64 * n + 63.
pub type Presence { pub readonly traps: Size, pub readonly days: Size, blocks: List<Block> }
  where blocks.size == (days + 63) / 64

pub fn Presence.new(traps: Size, days: Size) -> Presence {
  Presence { traps, days, blocks: List.filled((days + 63) / 64, Block.new()) }
}

pub fn Presence.has(self, trap: Size, day: Size) -> Bool {
  require day < @days

  @blocks[day / 64].has(trap, day % 64)
}

pub fn Presence.set(edit self, trap: Size, day: Size, is_present: Bool) {
  require trap < @traps, day < @days

  if is_present {
    @blocks[day / 64].add(trap, day % 64, @traps)
  } else {
    @blocks[day / 64].remove(trap, day % 64)
  }
}
