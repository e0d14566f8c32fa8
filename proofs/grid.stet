// Lemmas that tie a Grid's words to its single bits.

part of grid

// One popcount adds the columns of band n that are in `from..to`.
proof fn Grid.popcount_adds_columns(self, slot: Int, from: Int, to: Int, n: Int, word: u64) {
  require every bit in 0..64 {
    has_bit(word, bit) == (from <= 64 * n + bit < to and @holds(slot, 64 * n + bit))
  }

  claim @columns_held(slot, from, min(64 * n + 64, to))
    == @columns_held(slot, from, min(64 * n, to)) + word.count_ones()

  popcount_counts_bits(word)
  prove every bits in 0..65 {
    @columns_held(slot, from, min(64 * n + bits, to))
      == @columns_held(slot, from, min(64 * n, to)) + ones_below(word, bits)
  } by {
    if bits > 0 { one_more_bit(word, bits - 1) }
  }
}

// A slot is occupied by the end of band n if it was before that band, or is in it.
proof fn Grid.one_more_band(self, first: Size, from: Rank, to: Rank, n: Int, mask: u64) {
  require 0 <= 64 * n < to <= @columns()
  require every bit in 0..64 { has_bit(mask, bit) == (from <= 64 * n + bit < to) }
  claim every k in 0..64 {
    @is_occupied(first + k, from, min(64 * n + 64, to))
      == (@is_occupied(first + k, from, 64 * n) or overlaps(@band(n), first + k, mask))
  } by {
    @band_shows_slot(first + k, from, to, n, mask)
  }
}

proof fn Grid.band_shows_slot(self, slot: Int, from: Rank, to: Rank, n: Int, mask: u64) {
  require 0 <= 64 * n < to <= @columns()
  require every bit in 0..64 { has_bit(mask, bit) == (from <= 64 * n + bit < to) }
  claim @is_occupied(slot, from, min(64 * n + 64, to))
    == (@is_occupied(slot, from, 64 * n) or overlaps(@band(n), slot, mask))

  if 0 <= slot < @slots() {
    spec seen = @band(n)[slot] & mask
    prove every bit in 0..64 {
      has_bit(seen, bit) == (from <= 64 * n + bit < to and @holds(slot, 64 * n + bit))
    }
  }
}

pub proof fn Grid.one_more_slot(self, slot: Int, from: Int, to: Int) {
  require 0 <= slot
  claim @occupied_count_below(0, from, to) == 0
  claim @occupied_count_below(slot + 1, from, to)
    == @occupied_count_below(slot, from, to) + Int(@is_occupied(slot, from, to))
}

proof fn Grid.more_slots_list_more(self, fewer: Size, more: Size, from: Int, to: Int) {
  require fewer <= more
  decreases more
  claim @occupied_count_below(fewer, from, to) <= @occupied_count_below(more, from, to)

  if fewer < more { @more_slots_list_more(fewer, more - 1, from, to) }
}

// A word with a bit for each occupied slot from `first` on ranks them as the grid does.
proof fn Grid.word_adds_slots(self, word: u64, first: Size, from: Rank, to: Rank) {
  require first < @slots()
  require every k in 0..64 { has_bit(word, k) == @is_occupied(first + k, from, to) }

  spec before = @occupied_count_below(first, from, to)
  spec end = min(first + 64, @slots())
  claim @occupied_count_below(end, from, to) == before + word.count_ones() <= before + end - first
  claim every k in 0..64 {
    if has_bit(word, k) {
      @is_nth_occupied(before + ones_below(word, k), first + k, from, to)
    }
  }

  popcount_counts_bits(word)
  prove every k in 0..64 {
    if has_bit(word, k) { first + k < end }
  }

  prove every k in 0..65 {
    @occupied_count_below(min(first + k, end), from, to) == before + ones_below(word, k)
      and ones_below(word, k) <= min(k, end - first)
  } by {
    if k > 0 {
      one_more_bit(word, k - 1)
      @one_more_slot(first + k - 1, from, to)
    }
  }
}
