// One species' records for 64 days in a row, at every trap of a region.
//
// A trap's 64 days are one word, with the earliest day in the lowest bit. The traps' words lie side
// by side, so a question about the whole region reads memory in order.

import masks

// A day's place in its block.
pub type Bit = Int where 0 <= it < 64

pub type Block {
  // This stays empty until the species is first seen, so a winter or a rare species is cheap.
  pub readonly by_trap: List<u64>,
  // The days on which any trap had the species, so that a first detection reads no trap's word.
  pub readonly anywhere: u64,
}
  claim every bit in 0..64 {
    has_bit(@anywhere, bit) == any word in @by_trap { has_bit(word, bit) }
  }

// Whether this trap had the species on this day of the block.
pub spec fn Block.holds(self, trap: Int, bit: Int) -> Bool {
  0 <= trap < @by_trap.size and has_bit(@by_trap[trap], bit)
}

// Whether this trap had the species on any of the days in this mask.
pub spec fn Block.holds_any(self, trap: Int, days: u64) -> Bool {
  any bit in 0..64 { has_bit(days, bit) and @holds(trap, bit) }
}

pub fn Block.new() -> Block { Block { by_trap: [], anywhere: 0 } }

// Returns the days on which this trap had the species.
pub fn Block.word(self, trap: Int) -> u64 { @by_trap.get(trap) else 0 }

pub fn Block.has(self, trap: Size, bit: Bit) -> Bool {
  claim result == @holds(trap, bit)

  is_set(@word(trap), bit)
}

// Looks at the 64 traps from `first_trap` on, and returns a bit for each, which is set if that trap
// had the species on any of `days`.
pub inline fn Block.occupied(self, first_trap: Size, days: u64) -> u64 {
  claim every k in 0..64 { has_bit(result, k) == @holds_any(first_trap + k, days) }

  if @anywhere & days == 0 { return 0 }

  // With no bounds to test, this becomes a few vector instructions.
  if first_trap + 64 <= @by_trap.size {
    return masks.bitmask_x64(k => @by_trap[first_trap + k] & days != 0)
  }

  masks.bitmask_x64(k => @word(first_trap + k) & days != 0)
}

// `traps` is the number of traps in the region.
pub fn Block.add(edit self, trap: Size, bit: Bit, traps: Size) {
  require trap < traps
  claim @by_trap.size == max(old @by_trap.size, traps)
  claim every t: Int {
    every b in 0..64 {
      @holds(t, b) == ((old self).holds(t, b) or t == trap and b == bit)
    }
  }

  @by_trap.grow_to(traps, 0)
  @by_trap[trap] |= u64(1) << bit
  @anywhere |= u64(1) << bit
}

pub fn Block.remove(edit self, trap: Size, bit: Bit) {
  claim @by_trap.size == old @by_trap.size
  claim every t: Int {
    every b in 0..64 {
      @holds(t, b) == ((old self).holds(t, b) and not (t == trap and b == bit))
    }
  }

  if not @has(trap, bit) { return }
  @by_trap[trap] &= ~(u64(1) << bit)
  if not @by_trap.any(word => is_set(word, bit)) { @anywhere &= ~(u64(1) << bit) }
}

pub const all_bits = u64.max_value()

// Returns a mask of this bit and all that are above it.
pub fn bits_from(bit: Bit) -> u64 { all_bits <<% bit }

pub fn bits_below(bit: Bit) -> u64 { ~bits_from(bit) }

fn is_set(word: u64, bit: Bit) -> Bool { (word >> bit) & 1 == 1 }
