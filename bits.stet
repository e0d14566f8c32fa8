// Single bits and masks of a word. Bit 0 is the lowest.

pub type Bit = Int where 0 <= it < 64

pub const all_bits = u64.max_value()

pub fn only_bit(bit: Bit) -> u64 { u64(1) << bit }

// Returns a mask of this bit and all that are above it.
pub fn bits_from(bit: Bit) -> u64 { all_bits <<% bit }

pub fn bits_below(bit: Bit) -> u64 { ~bits_from(bit) }

// Returns a mask of this bit and all that are below it.
pub fn bits_through(bit: Bit) -> u64 { all_bits >> (63 - bit) }

pub fn is_set(word: u64, bit: Bit) -> Bool { (word >> bit) & 1 == 1 }
