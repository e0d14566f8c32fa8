// Lemmas about the bits of a word.

part of bits

// The number of bits that are set below this one.
pub spec fn ones_below(word: u64, end: Int) -> Int {
  opaque

  range_list(0, end).count(bit => has_bit(word, bit))
}

pub proof fn one_more_bit(word: u64, bit: Int) {
  require 0 <= bit
  claim ones_below(word, bit + 1) == ones_below(word, bit) + Int(has_bit(word, bit))
}

pub proof fn popcount_counts_bits(word: u64) {
  claim ones_below(word, 0) == 0 and ones_below(word, 64) == word.count_ones()
}

pub proof fn masked_popcount_counts_bits(word: u64, end: Bit) {
  claim (word & bits_below(end)).count_ones() == ones_below(word, end)

  spec low = word & bits_below(end)
  popcount_counts_bits(low)
  popcount_counts_bits(word)
  prove every bit in 0..64 { has_bit(low, bit) == (bit < end and has_bit(word, bit)) }
  prove every n in 0..65 { ones_below(low, n) == ones_below(word, min(n, end)) } by {
    if n > 0 {
      one_more_bit(low, n - 1)
      one_more_bit(word, n - 1)
    }
  }
}

// The lowest bit that's set, of those that are left after `from`, comes next.
pub proof fn first_bit_is_next(word: u64, left: u64, from: Int) {
  require 0 <= from <= 64
  require every bit in 0..64 { has_bit(left, bit) == (from <= bit and has_bit(word, bit)) }

  spec first = masks.first_set_bit(left)
  claim from <= first and ones_below(word, first) == ones_below(word, from)
  claim if ones_below(word, from) < word.count_ones() {
    first < 64
      and has_bit(word, first)
      and ones_below(word, first + 1) == ones_below(word, from) + 1
  }

  popcount_counts_bits(word)
  one_more_bit(word, first)
  prove every n in from..first + 1 { ones_below(word, n) == ones_below(word, from) } by {
    if n > 0 { one_more_bit(word, n - 1) }
  }
}

// A byte's row of the table starts with the numbers of its bits.
proof fn row_lists_bits(byte: u8, k: Int) {
  require 0 <= k < byte.count_ones()

  spec bit = bit_numbers[byte][k]
  claim bit < 8 and is_nth_bit(byte, k, bit)

  prove bit < 8 and has_bit(byte, bit) and (u64(byte) & bits_below(bit)).count_ones() == k

  masked_popcount_counts_bits(byte, bit)
}

proof fn popcount_is_the_most(word: u64, end: Int) {
  require 0 <= end <= 64
  decreases 64 - end
  claim ones_below(word, end) <= word.count_ones()

  if end < 64 { popcount_is_the_most(word, end + 1) } else { popcount_counts_bits(word) }
}

// Whether this is the word's nth byte.
spec fn is_byte_of(word: u64, n: Int, byte: u8) -> Bool {
  0 <= n < 8 and every bit in 0..8 { has_bit(byte, bit) == has_bit(word, 8 * n + bit) }
}

proof fn byte_ranks_bits(word: u64, n: Int, byte: u8, bits: Int) {
  require is_byte_of(word, n, byte), 0 <= bits <= 8
  decreases bits
  claim ones_below(word, 8 * n + bits) == ones_below(word, 8 * n) + ones_below(byte, bits)

  if bits > 0 { byte_ranks_bits(word, n, byte, bits - 1) }
}

// The table's row for a word's nth byte lists the bits that come next.
proof fn byte_adds_bits(word: u64, n: Int, byte: u8) {
  require is_byte_of(word, n, byte)

  spec before = ones_below(word, 8 * n)
  claim ones_below(word, 8 * n + 8) == before + byte.count_ones() <= word.count_ones()
  claim every k in 0..byte.count_ones() {
    is_nth_bit(word, before + k, 8 * n + bit_numbers[byte][k])
  } by {
    row_lists_bits(byte, k)
    byte_ranks_bits(word, n, byte, bit_numbers[byte][k])
  }

  byte_ranks_bits(word, n, byte, 8)
  popcount_is_the_most(word, 8 * n + 8)
}
