// Single bits and masks of a word. Bit 0 is the lowest.

part proofs/bits

import masks

pub type Bit = Int where 0 <= it < 64

pub const all_bits = u64.max_value()

pub fn only_bit(bit: Bit) -> u64 { u64(1) << bit }

// Returns a mask of this bit and all that are above it.
pub fn bits_from(bit: Bit) -> u64 { all_bits <<% bit }

pub fn bits_below(bit: Bit) -> u64 { ~bits_from(bit) }

// Returns a mask of this bit and all that are below it.
pub fn bits_through(bit: Bit) -> u64 { all_bits >> (63 - bit) }

// Returns a mask of the bits in `low..high`.
pub fn bits_between(low: Size, high: Size) -> u64 {
  require low <= high <= 64
  claim result.count_ones() == high - low by bits
  claim every bit in 0..64 { has_bit(result, bit) == (low <= bit < high) }

  if low == high { 0 } else { bits_from(low) & bits_through(high - 1) }
}

pub fn is_set(word: u64, bit: Bit) -> Bool { (word >> bit) & 1 == 1 }

// Returns the word with each bit that's set widened upward, to `width` bits in a row. Each pass
// doubles the width, so there are six at most.
pub fn widen_bits(word: u64, width: Size) -> u64 {
  require 1 <= width <= 64
  claim every bit in 0..64 {
    has_bit(result, bit) == has_bit_in(word, bit + 1 - width, bit + 1)
  }

  var wide = word, done = 1
  while done < width {
    // So far each bit has been widened to `done` in a row.
    invariant every bit in 0..64 {
      has_bit(wide, bit) == has_bit_in(word, bit + 1 - done, bit + 1)
    }

    decreases width - done

    step = min(done, width - done)
    wide |= wide <<% step
    done += step
  }

  wide
}

// Whether any bit in `low..high` is set.
pub spec fn has_bit_in(word: u64, low: Int, high: Int) -> Bool {
  any bit in low..high { has_bit(word, bit) }
}

// For each byte, the numbers of the bits that it has set, in order and then padded.
const bit_numbers: List<[u8; 8]> = List.filled_by(256, byte => {
  var numbers = [u8(0); 8], left = u64(byte)
  for edit number in numbers {
    number = u8(masks.first_set_bit(left))
    left = masks.clear_first_set_bit(left)
  }

  numbers
})

// Whether this bit is set, and has n that are set below it.
pub spec fn is_nth_bit(word: u64, n: Int, bit: Int) -> Bool {
  has_bit(word, bit) and ones_below(word, bit) == n
}

// Writes `offset + bit` for each bit that's set in `word`, in order from `out[start]` on, and
// returns where they end. The rest of `out` is left as it was.
pub inline fn write_bit_numbers(word: u64, offset: Size, edit out: [Int], start: Size) -> Size {
  proved require start + word.count_ones() <= out.size
  claim result == start + word.count_ones()
  claim every i in start..result { is_nth_bit(word, i - start, out[i] - offset) }
  claim every i in 0..out.size { start <= i < result or out[i] == (old out)[i] }

  proof popcount_counts_bits(word)
  end = start + word.count_ones()

  // The package's own proof finds this unaided, but a caller's needs it.
  prove end <= out.size
  if end - start < 8 or end + 8 > out.size {
    var left = word
    spec var from = 0
    for n, edit number in out[start..end] {
      // The bits below `from` have been written, and the others are still in `left`.
      invariant every bit in 0..64 { has_bit(left, bit) == (from <= bit and has_bit(word, bit)) }
      invariant 0 <= from <= 64 and ones_below(word, from) == n
      invariant every i in start..start + n { is_nth_bit(word, i - start, out[i] - offset) }

      proof first_bit_is_next(word, left, from)
      spec from = masks.first_set_bit(left) + 1
      number = offset + masks.first_set_bit(left)
      left = masks.clear_first_set_bit(left)
    }

    return end
  }

  // Each byte writes eight numbers, and the next one overwrites the padding. What the last one's
  // padding overwrites is put back.
  var kept = [0; 8], at = start
  for k in 0..8 { kept[k] = out[end + k] }
  for n in 0..8 {
    invariant at == start + ones_below(word, 8 * n) and start <= at <= end
    invariant every i in start..at { is_nth_bit(word, i - start, out[i] - offset) }
    invariant every i in 0..out.size { start <= i < end + 8 or out[i] == (old out)[i] }

    byte = u8.wrap(word >> (8 * n))
    proof byte_adds_bits(word, n, byte)
    numbers = bit_numbers[byte]
    edit eight = out[at..at + 8]
    for k in 0..8 { eight[k] = offset + 8 * n + Int(numbers[k]) }
    at += byte.count_ones()
  }

  for k in 0..8 { out[end + k] = kept[k] }
  end
}
