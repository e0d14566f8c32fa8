// A table of bits, with a slot for each trap and a column for each day that a species needs.
//
// A slot's 64 columns in a row are one word, with the first in the lowest bit. A band has that word
// for every slot, side by side, so that one day's records are close together in memory.

part proofs/grid

import masks
import ./bits {
  Bit, all_bits, bits_below, bits_from, bits_through, is_set, one_more_bit, ones_below, only_bit,
  popcount_counts_bits, write_bit_numbers,
}
import ./ranked { Rank }
import ./steps { reserve_in_steps }

// Band n has the columns from 64 * n to 64 * n + 63. The last band is the one that's usually being
// written, so it's kept where it takes the fewest steps to reach.
pub type Grid { earlier: List<List<u64>>, last: List<u64> }
  claim every band in @earlier { band.size == @last.size }

// Returns a grid of 64 columns and no slots.
pub fn Grid.new() -> Grid {
  claim result.slots() == 0 and result.columns() == 64

  Grid { earlier: [], last: [] }
}

pub spec fn Grid.slots(self) -> Size { @last.size }

pub spec fn Grid.columns(self) -> Int { 64 * @earlier.size + 64 }

pub fn Grid.has_column(self, column: Rank) -> Bool { column / 64 <= @earlier.size }

pub fn Grid.is_in_last_band(self, column: Rank) -> Bool { column / 64 >= @earlier.size }

fn Grid.band(self, n: Int) -> edit [u64] {
  if n < @earlier.size { @earlier[n] } else { @last }
}

// Whether this slot has a bit in this column.
pub spec fn Grid.holds(self, slot: Int, column: Int) -> Bool {
  opaque

  words = if 0 <= column / 64 < @earlier.size { @earlier[column / 64] } else { @last }
  0 <= slot < words.size and 0 <= column < @columns() and has_bit(words[slot], column % 64)
}

pub spec fn Grid.has_shape_of(self, other: Grid) -> Bool {
  @slots() == other.slots() and @columns() == other.columns()
}

pub fn Grid.has(self, slot: Rank, column: Rank) -> Bool {
  proved require slot < @slots(), column < @columns()
  claim result == @holds(slot, column)

  is_set(@band(column / 64)[slot], column % 64)
}

pub fn Grid.add(edit self, slot: Rank, column: Rank) {
  proved require slot < @slots(), column < @columns()
  claim @has_shape_of(old self)
  claim every s: Int, c: Int {
    @holds(s, c) == (s == slot and c == column or (old self).holds(s, c))
  }

  @band(column / 64)[slot] |= only_bit(column % 64)
}

// Sets these bits of a slot's word in the last band, or returns false if there's no such slot.
pub inline fn Grid.try_add_to_last_band(edit self, slot: Int, bits: u64) -> Bool {
  claim result == (0 <= slot < @slots()) and @has_shape_of(old self)
  claim if not result { identical(self, old self) }
  claim if result {
    every s: Int, c: Int {
      @holds(s, c) == (s == slot and has_bit(bits, c - (@columns() - 64)) or (old self).holds(s, c))
    }
  }

  if not 0 <= slot < @last.size { return false }
  @last[slot] |= bits
  true
}

pub fn Grid.remove(edit self, slot: Rank, column: Rank) {
  proved require slot < @slots(), column < @columns()
  claim @has_shape_of(old self)
  claim every s: Int, c: Int {
    @holds(s, c) == ((s != slot or c != column) and (old self).holds(s, c))
  }

  @band(column / 64)[slot] &= ~only_bit(column % 64)
}

// Returns whether any slot has a bit in this column, given a slot that has just lost its own.
//
// A column that's well used has a bit in the first few slots, which are likely to be in the cache.
// Otherwise the search widens from `near`, so emptying a column costs little in any order.
pub simd fn Grid.is_in_use(self, column: Rank, near: Rank) -> Bool {
  require near < @last.size
  proved require column < @columns()
  claim result == any slot in 0..@slots() { @holds(slot, column) }

  band = @band(column / 64)
  bit = column % 64
  prove every slot in 0..band.size { @holds(slot, column) == has_bit(band[slot], bit) }
  if band.size >= 64 and is_set(union(band[..64]), bit) { return true }

  var reach: Size = 16
  loop {
    if is_set(union(band[max(near - reach, 0)..min(near + reach, band.size)]), bit) { return true }
    if reach >= band.size { return false }
    reach *= 4
  }
}

inline fn union(words: [u64]) -> u64 {
  claim every bit in 0..64 {
    has_bit(result, bit) == any word in words { has_bit(word, bit) }
  }

  var all: u64 = 0
  for word in words { all |= word }

  all
}

// Makes 64 empty columns in front of band n, or at the end if n is the number of bands.
pub fn Grid.insert_band(edit self, n: Size) {
  proved require 64 * n <= @columns()
  claim @slots() == (old self).slots() and @columns() == (old self).columns() + 64
  claim every s: Int, c: Int {
    @holds(s, c)
      == if c < 64 * n {
        (old self).holds(s, c)
      } else {
        c >= 64 * n + 64 and (old self).holds(s, c - 64)
      }
  }

  empty = List.filled(@last.size, u64(0))
  if n <= @earlier.size {
    @earlier.insert(n, empty)
  } else {
    @earlier.push(replace(edit @last, empty))
  }
}

// Makes an empty column in front of this one. The later columns move up, and the last is dropped.
pub fn Grid.insert_column(edit self, column: Rank) {
  proved require column < @columns()
  claim @has_shape_of(old self)
  claim every s: Int, c: Int {
    @holds(s, c)
      == if c < column {
        (old self).holds(s, c)
      } else {
        column < c < @columns() and (old self).holds(s, c - 1)
      }
  }

  // The later bands go from last to first, so that each reads the one before it as it was.
  first = column / 64
  if first < @earlier.size { shift_up(edit @last, @earlier[@earlier.size - 1]) }
  for n in reverse first + 1..@earlier.size {
    invariant @is_shifted_from(old self, 64 * max(n, first + 1))

    shift_up(edit @earlier[n], @earlier[n - 1])
  }

  spec before = self
  insert_bit(edit @band(first), column % 64)
  prove every s: Int, c: Int {
    if c / 64 != first { @holds(s, c) == before.holds(s, c) }
  }
}

// Whether this is `before` with each column from `start` on holding what the one below it did.
spec fn Grid.is_shifted_from(self, before: Grid, start: Int) -> Bool {
  @has_shape_of(before) and every s: Int, c: Int {
    @holds(s, c)
      == if c < start { before.holds(s, c) } else { c < @columns() and before.holds(s, c - 1) }
  }
}

// Moves each word's bits up by one, and brings in the top bit of its slot in the band before.
simd fn shift_up(edit band: [u64], before: [u64]) {
  require band.size == before.size
  claim every slot in 0..band.size {
    every bit in 0..64 {
      has_bit(band[slot], bit)
        == if bit == 0 { has_bit(before[slot], 63) } else { has_bit((old band)[slot], bit - 1) }
    }
  }

  for slot, top in before { band[slot] = (band[slot] <<% 1) | (top >> 63) }
}

// Makes this bit of each word empty, by moving it and those above it up by one.
simd fn insert_bit(edit band: [u64], bit: Bit) {
  claim every slot in 0..band.size {
    every b in 0..64 {
      has_bit(band[slot], b)
        == if b < bit {
          has_bit((old band)[slot], b)
        } else {
          b > bit and has_bit((old band)[slot], b - 1)
        }
    }
  }

  for edit word in band {
    word = (word & bits_below(bit)) | ((word & bits_from(bit)) <<% 1)
  }
}

// Returns whether the grid has at least this many bits set.
pub simd fn Grid.has_bits(self, count: Size) -> Bool {
  var left: Int = count
  for n in 0..@earlier.size + 1 {
    left -= @band(n).sum(word => word.count_ones())
    if left <= 0 { return true }
  }

  false
}

// Makes an empty slot in front of this one.
pub fn Grid.insert_slot(edit self, slot: Rank) {
  proved require slot <= @slots()
  claim @slots() == (old self).slots() + 1 and @columns() == (old self).columns()
  claim every s: Int, c: Int {
    @holds(s, c)
      == if s < slot { (old self).holds(s, c) } else { s > slot and (old self).holds(s - 1, c) }
  }

  for edit band in @earlier { insert_word(edit band, slot) }
  insert_word(edit @last, slot)
}

fn insert_word(edit band: List<u64>, slot: Rank) {
  proved require slot <= band.size

  reserve_in_steps(edit band, 1)
  band.insert(slot, 0)
}

// A grid of up to this many words is only 8 KB, which is quick to copy for each new slot.
const small_grid_words = 1024

// A grid of up to this many slots counts as small however many bands it has. So a very long season
// doesn't give spare slots to a species that lives at a handful of traps.
const small_grid_slots = 16

// Returns how many slots to add at one end, beyond those that are needed. A small grid gets none.
//
// An eighth of the slots, spare ones included, leaves each end with at most a seventh of those that
// are needed. The allocator's rounding can take that to one and a half times, which is the limit.
pub fn Grid.slots_to_spare(self) -> Size {
  bands = @earlier.size + 1
  if @last.size <= max(small_grid_words / bands, small_grid_slots) { 0 } else { @last.size / 8 }
}

// Adds empty slots at each end.
pub fn Grid.pad_slots(edit self, before: Size, after: Size) {
  claim @slots() == before + (old self).slots() + after and @columns() == (old self).columns()
  claim every s: Int, c: Int { @holds(s, c) == (old self).holds(s - before, c) }

  for n, edit band in @earlier {
    // The package's own proof finds this unaided, but a caller's needs it.
    invariant every i in 0..n { is_padded(@earlier[i], (old @earlier)[i], before, after) }

    pad(edit band, before, after)
  }

  pad(edit @last, before, after)
}

// Whether `wider` is this band with this many empty words at each end.
spec fn is_padded(wider: [u64], band: [u64], before: Int, after: Int) -> Bool {
  wider.size == before + band.size + after
    and every slot, word in wider { word == (band.get(slot - before) else 0) }
}

fn pad(edit band: List<u64>, before: Size, after: Size) {
  claim is_padded(band, old band, before, after)

  band.reserve_exact(before + after)
  if before > 0 { band.replace_range(0, 0, List.filled(before, u64(0))) }
  band.grow_by(after, 0)
}

// Drops all but these slots.
pub fn Grid.keep_slots(edit self, slots: [Rank]) {
  proved require every slot in slots { slot < @slots() }
  claim @slots() == slots.size and @columns() == (old self).columns()
  claim every s: Int, c: Int {
    @holds(s, c) == (0 <= s < slots.size and (old self).holds(slots[s], c))
  }

  for edit band in @earlier { band = slots.map(slot => band[slot]) }
  @last = slots.map(slot => @last[slot])
}

// Whether these are in ascending order with no repeats, and all in `0..end`.
pub spec fn are_places(places: [Int], end: Int) -> Bool {
  every j in 0..places.size {
    0 <= places[j] < end and every i in 0..j { places[i] < places[j] }
  }
}

// Changes the number of slots, and moves each old one to where `new_slots` says.
pub fn Grid.spread_slots(edit self, slots: Size, new_slots: [Int]) {
  proved require new_slots.size == @slots(), are_places(new_slots, slots)
  claim @slots() == slots and @columns() == (old self).columns()
  claim every from, to in new_slots {
    every c: Int { @holds(to, c) == (old self).holds(from, c) }
  }

  claim every s: Int, c: Int {
    if @holds(s, c) { new_slots.has(s) }
  }

  for edit band in @earlier { band = spread(band, slots, new_slots) }
  @last = spread(@last, slots, new_slots)
}

fn spread(band: [u64], slots: Size, new_slots: [Int]) -> List<u64> {
  proved require new_slots.size == band.size, are_places(new_slots, slots)
  claim result.size == slots
  claim every from, to in new_slots { result[to] == band[from] }
  claim every slot, word in result { word == 0 or new_slots.has(slot) }

  var wider = List.filled(slots, u64(0))
  for slot, word in band { wider[new_slots[slot]] = word }
  wider
}

// Changes the number of bands, and moves each old column to where `new_columns` says.
pub fn Grid.spread_columns(edit self, bands: Size, new_columns: [Rank]) {
  proved require 0 < bands, new_columns.size <= @columns(), are_places(new_columns, 64 * bands)
  claim @slots() == (old self).slots() and @columns() == 64 * bands
  claim every from, to in new_columns {
    every s: Int { @holds(s, to) == (old self).holds(s, from) }
  }

  claim every s: Int, c: Int {
    if @holds(s, c) { new_columns.has(c) }
  }

  empty = List.filled(@last.size, u64(0))
  var longer = Grid { earlier: List.filled(bands - 1, empty), last: empty }
  for from, to in new_columns {
    // The earlier columns are in their new places, and the rest of the new grid is empty.
    invariant every i in 0..from {
      every s: Int { longer.holds(s, new_columns[i]) == @holds(s, i) }
    }

    invariant every s: Int, c: Int {
      if longer.holds(s, c) { new_columns[..from].has(c) }
    }

    spec before = longer
    copy_bit(@band(from / 64), from % 64, edit longer.band(to / 64), to % 64)

    // Only column `to` has changed.
    prove every s: Int, c: Int {
      longer.holds(s, c) == (before.holds(s, c) or c == to and @holds(s, from))
    }
  }

  self = longer
}

simd fn copy_bit(from: [u64], from_bit: Bit, edit to: [u64], to_bit: Bit) {
  require from.size == to.size
  claim every slot in 0..to.size {
    every bit in 0..64 {
      has_bit(to[slot], bit)
        == (has_bit((old to)[slot], bit) or bit == to_bit and has_bit(from[slot], from_bit))
    }
  }

  for slot, word in from { to[slot] |= ((word >> from_bit) & 1) <<% to_bit }
}

// The number of columns in `from..to` in which this slot has a bit.
pub spec fn Grid.columns_held(self, slot: Int, from: Int, to: Int) -> Int {
  range_list(from, to).count(column => @holds(slot, column))
}

// Counts this slot's bits in the columns `from..to`.
pub fn Grid.count(self, slot: Rank, from: Rank, to: Rank) -> Int {
  proved require slot < @slots(), to <= @columns()
  claim result == @columns_held(slot, from, to)

  if from >= to { return 0 }

  end = to - 1
  var count = 0, n = from / 64
  var word = @band(n)[slot] & bits_from(from % 64)
  while n != end / 64 {
    invariant from / 64 <= n <= end / 64 and count == @columns_held(slot, from, 64 * n)
    invariant every bit in 0..64 {
      has_bit(word, bit) == (from <= 64 * n + bit and @holds(slot, 64 * n + bit))
    }

    proof @popcount_adds_columns(slot, from, to, n, word)
    count += word.count_ones()
    n += 1
    word = @band(n)[slot]
  }

  proof @popcount_adds_columns(slot, from, to, n, word & bits_through(end % 64))
  count + (word & bits_through(end % 64)).count_ones()
}

// Whether this slot has a bit in the columns `from..to`.
pub spec fn Grid.is_occupied(self, slot: Int, from: Int, to: Int) -> Bool {
  opaque

  any column in from..to { @holds(slot, column) }
}

// The number of slots below `end` that have a bit in the columns `from..to`.
pub spec fn Grid.occupied_count_below(self, end: Int, from: Int, to: Int) -> Int {
  opaque

  range_list(0, end).count(slot => @is_occupied(slot, from, to))
}

// Whether this slot has a bit in the columns `from..to`, and so do n of the slots below it.
pub spec fn Grid.is_nth_occupied(self, n: Int, slot: Int, from: Int, to: Int) -> Bool {
  0 <= slot < @slots()
    and @is_occupied(slot, from, to)
    and @occupied_count_below(slot, from, to) == n
}

// Writes the slots that have a bit in the columns `from..to` at the start of `found`, in order and
// with `offset` added to each, and returns how many there are.
pub simd fn Grid.list_occupied(
  self,
  from: Rank,
  to: Rank,
  offset: Size,
  edit found: [Int],
) -> Size {
  proved require to <= @columns(), offset + @slots() <= 1 << 56
  proved require @occupied_count_below(@slots(), from, to) <= found.size
  claim result == @occupied_count_below(@slots(), from, to) <= @slots()
  claim every n in 0..result { @is_nth_occupied(n, found[n] - offset, from, to) }
  claim every i in result..found.size { found[i] == (old found)[i] }

  if from >= to { return 0 }

  var count: Size = 0
  for first in 0..@last.size by 64 {
    // The occupied slots below `first` have been listed.
    invariant every n in 0..count { @is_nth_occupied(n, found[n] - offset, from, to) }
    invariant count == @occupied_count_below(min(first, @slots()), from, to) <= min(first, @slots())

    slots = @occupied_mask(first, from, to)
    proof @word_adds_slots(slots, first, from, to)
    proof @more_slots_list_more(min(first + 64, @slots()), @slots(), from, to)
    count = write_bit_numbers(slots, offset + first, edit found, count)
  }

  count
}

// Looks at the 64 slots from `first` on, and returns a bit for each, which is set if that slot has
// a bit in the columns `from..to`.
inline fn Grid.occupied_mask(self, first: Size, from: Rank, to: Rank) -> u64 {
  proved require first < @slots(), from < to <= @columns()
  claim every k in 0..64 { has_bit(result, k) == @is_occupied(first + k, from, to) }

  end = to - 1
  var slots: u64 = 0, mask = bits_from(from % 64)
  for done, band in @earlier[from / 64..end / 64] {
    spec n = from / 64 + done

    invariant mask == bits_from(max(from - 64 * n, 0))
    invariant every k in 0..64 { has_bit(slots, k) == @is_occupied(first + k, from, 64 * n) }

    proof @one_more_band(first, from, to, n, mask)
    slots |= overlapping(band, first, mask)
    mask = all_bits
  }

  proof @one_more_band(first, from, to, end / 64, mask & bits_through(end % 64))
  slots | overlapping(@band(end / 64), first, mask & bits_through(end % 64))
}

// Whether the band has this slot, and its word has a bit of `mask`.
spec fn overlaps(band: [u64], slot: Int, mask: u64) -> Bool {
  0 <= slot < band.size and band[slot] & mask != 0
}

// Returns a bit for each of the 64 words from `first` on, which is set if that word is there and
// has a bit of `mask`.
inline fn overlapping(band: [u64], first: Size, mask: u64) -> u64 {
  require first < band.size
  claim every k in 0..64 { has_bit(result, k) == overlaps(band, first + k, mask) }

  var found: u64 = 0
  if band.size < 64 {
    for k, word in band[first..] {
      invariant every j in 0..64 {
        has_bit(found, j) == (j < k and overlaps(band, first + j, mask))
      }

      found |= u64(word & mask != 0) << k
    }

    return found
  }

  // Near the end this starts early, so that it's always the same few vector instructions.
  start = min(first, band.size - 64)
  for n in 0..4 {
    invariant every j in 0..64 {
      has_bit(found, j) == (j < 16 * n and overlaps(band, start + j, mask))
    }

    found |= u64(masks.bitmask_x16(k => band[start + 16 * n + k] & mask != 0)) << (16 * n)
  }

  found >> (first - start)
}
