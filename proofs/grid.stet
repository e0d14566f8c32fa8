// Lemmas that tie a Grid's words to its single bits.

part of grid

// One popcount adds the columns of band n that are in `from..to`.
proof fn Grid.popcount_adds_columns(self, slot: Int, from: Int, to: Int, n: Int, word: u64) {
  require every bit in 0..64 {
    has_bit(word, bit) == (from <= 64 * n + bit < to and @holds(slot, 64 * n + bit))
  }

  claim @columns_held(slot, from, min(64 * n + 64, to))
    == @columns_held(slot, from, min(64 * n, to)) + word.count_ones()

  popcount_counts_bits(word)
  prove every bits in 0..65 {
    @columns_held(slot, from, min(64 * n + bits, to))
      == @columns_held(slot, from, min(64 * n, to)) + ones_below(word, bits)
  } by {
    if bits > 0 { one_more_bit(word, bits - 1) }
  }
}
