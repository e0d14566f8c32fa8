// Where and when one species was seen, as one bit for each trap and day.
//
// Most species are absent from most traps for most of the year, so the bits are kept in a Grid that
// only has slots for some traps and columns for some days. Both are in order, so a trap's slot and
// a day's column are their ranks among those that have one, and a range of days is a range of
// columns.
//
// Traps and days are taken to be in range here. trapbits.stet refuses those that aren't.

part plain, proofs/presence

import ./bits { all_bits, bits_below, bits_from, has_bit_in, is_set, only_bit, widen_bits }
import ./grid { Grid, are_places }
import ./ranked { Rank, RankedSet }
import ./steps { step_for }

// Slots are given out one at a time to this many traps at most, since each moves the later ones.
const most_scattered = 256

// This goes by the same steps as a growing region's room for traps, so that a region has the same
// limit whether it was made, grown or opened.
fn scatter_limit(traps: Size) -> Int { min(1 + step_for(traps) / 32, most_scattered) }

// A species is rare until it has this many sightings. A rare one takes longer to record out of
// order, so that it needn't take more room.
const rare_sightings = 1000

// Counting a species' sightings takes longer than making room for a late day, so a species that's
// found to be rare gets this many more late days before it's counted again.
const late_days_per_count = 31

// The day that was last recorded, if it's in the grid's last band. Sightings mostly come a day at a
// time, and another one on this day then only has to set `bit`, in the slot that's its distance
// from `first_trap`.
data OpenDay { day: Int = no_day, first_trap: Size = 0, bit: u64 = 0 }

const no_day = -1

pub type Presence {
  pub readonly traps: Size,
  pub readonly days: Size,
  // At first these are just the traps that have had the species. Once there are many, they're a
  // stretch of traps with no gaps, and `stretch_start` is the first of them.
  slot_traps: RankedSet,
  stretch_start: Size?,
  // At first these are just the days that have had the species. Once a common species gets a day
  // out of order, they come 64 at a time, so that making room never shifts bits between words.
  column_days: RankedSet,
  has_single_days: Bool,
  late_days_left: Size,
  grid: Grid,
  // A bit for each day on which any trap had the species, so that a first detection needn't read
  // the grid.
  anywhere: List<u64>,
  open: OpenDay,
} where anywhere.size == (days + 63) / 64

// Whether the fields agree with each other. The steps of `set` break this for a while, so it's a
// claim on the Region that holds a Presence, and not on the Presence itself.
//
// Neither this nor any `proved require` may call a `fn` that isn't `spec`. The package would still
// be proved, but a caller's `must not panic` wouldn't. slow/caller.sh checks that.
pub spec fn Presence.is_valid(self) -> Bool {
  @is_laid_out() and @is_anywhere_valid() and @is_open_day_valid()
}

spec fn Presence.is_laid_out(self) -> Bool { @are_slots_valid() and @are_columns_valid() }

spec fn Presence.are_slots_valid(self) -> Bool {
  @grid.slots() == @slot_traps.size == @slot_traps.below(@traps)
    and if @stretch_start is some(start) {
      @grid.slots() > 0 and @slot_traps.is_range(start, start + @grid.slots())
    }
}

spec fn Presence.are_columns_valid(self) -> Bool {
  if not @has_single_days {
    return @grid.columns() == @column_days.size and @column_days.has_whole_words()
  }

  @grid.columns() - 64 <= @column_days.size <= @grid.columns() and every slot: Int, column: Int {
    if @grid.holds(slot, column) { column < @column_days.size }
  }
}

spec fn Presence.is_anywhere_valid(self) -> Bool {
  every day in 0..64 * @anywhere.size { @is_marked(day) == @is_anywhere(day) }
}

// Whether `anywhere` has this day's bit.
spec fn Presence.is_marked(self, day: Int) -> Bool {
  0 <= day < 64 * @anywhere.size and has_bit(@anywhere[day / 64], day % 64)
}

spec fn Presence.is_open_day_valid(self) -> Bool {
  column = @column_days.below(@open.day)
  @open.day == no_day
    or @is_marked(@open.day)
      and @column_days.holds(@open.day)
      and @stretch_start == @open.first_trap
      and @grid.columns() - 64 <= column
      and every bit in 0..64 { has_bit(@open.bit, bit) == (bit == column % 64) }
}

// Whether this trap had the species on this day.
pub spec fn Presence.holds(self, trap: Int, day: Int) -> Bool {
  opaque

  0 <= trap < @traps
    and @slot_traps.holds(trap)
    and @column_days.holds(day)
    and @grid.holds(@slot_traps.below(trap), @column_days.below(day))
}

// Whether every sighting is among this many traps and days.
pub spec fn Presence.lies_within(self, traps: Int, days: Int) -> Bool {
  every trap: Int, day: Int {
    if @holds(trap, day) { trap < traps and day < days }
  }
}

// Whether this is `before` with one trap's record of one day set, and no other changed.
pub spec fn Presence.is_after_set(
  self,
  before: Presence,
  trap: Int,
  day: Int,
  is_present: Bool,
) -> Bool {
  @traps == before.traps and @days == before.days and every t: Int, d: Int {
    @holds(t, d) == if t == trap and d == day { is_present } else { before.holds(t, d) }
  }
}

// Whether this is valid, has this many traps and days, and has the same records as `before`.
pub spec fn Presence.is_grown_from(self, before: Presence, traps: Int, days: Int) -> Bool {
  @traps == traps
    and @days == days
    and @is_valid()
    and every t: Int, d: Int { @holds(t, d) == before.holds(t, d) }
}

// Whether this has the same records as `before`, though perhaps in other slots and columns.
spec fn Presence.is_rearranged(self, before: Presence) -> Bool {
  @traps == before.traps
    and @days == before.days
    and @anywhere == before.anywhere
    and @is_laid_out()
    and every t: Int, d: Int { @holds(t, d) == before.holds(t, d) }
}

// The number of days in `from..to` on which this trap had the species.
pub spec fn Presence.days_held(self, trap: Int, from: Int, to: Int) -> Int {
  range_list(from, to).count(day => @holds(trap, day))
}

// Whether any trap had the species on this day.
pub spec fn Presence.is_anywhere(self, day: Int) -> Bool {
  any trap in 0..@traps { @holds(trap, day) }
}

// Whether no trap had the species on any day in `from..to`.
pub spec fn Presence.is_quiet(self, from: Int, to: Int) -> Bool {
  every day in from..to { not @is_anywhere(day) }
}

// Whether `found` is the day after the first `wait` quiet days in a row in `from..to`, or is none
// because there aren't so many in a row.
pub spec fn Presence.is_lifting_day(self, found: Int?, from: Int, to: Int, wait: Int) -> Bool {
  (if found is some(day) { from + wait <= day <= to and @is_quiet(day - wait, day) })
    and every day in from + wait..(found else to + 1) { not @is_quiet(day - wait, day) }
}

// Whether this trap had the species on any day in `from..to`.
pub spec fn Presence.is_occupied(self, trap: Int, from: Int, to: Int) -> Bool {
  any day in from..to { @holds(trap, day) }
}

// The traps below `end` that had the species on any day in `from..to`.
pub spec fn Presence.occupied_below(self, end: Int, from: Int, to: Int) -> [Int] {
  range_list(0, end).filter(trap => @is_occupied(trap, from, to))
}

pub fn Presence.new(traps: Size, days: Size) -> Presence {
  claim result.traps == traps and result.days == days
  claim every trap: Int, day: Int { not result.holds(trap, day) }
  claim result.is_valid()

  Presence {
    traps,
    days,
    slot_traps: RankedSet.new(),
    stretch_start: none,
    column_days: RankedSet.new(),
    has_single_days: true,
    late_days_left: 0,
    grid: Grid.new(),
    anywhere: List.filled((days + 63) / 64, u64(0)),
    open: OpenDay {},
  }
}

pub fn Presence.grow(edit self, traps: Size, days: Size) {
  proved require @traps <= traps, @days <= days, @is_valid(), @lies_within(@traps, @days)
  claim @is_grown_from(old self, traps, days)

  has_higher_limit = scatter_limit(traps) > scatter_limit(@traps)
  @anywhere.grow_to((days + 63) / 64, 0)
  @traps = traps
  @days = days

  // The new traps have no slots, and the new days have no sightings and aren't marked.
  proof @slot_traps.ranks_are_in_order(old @traps, traps)
  prove every t: Int, d: Int { @holds(t, d) == (old self).holds(t, d) }
  prove every d: Int { @is_anywhere(d) == (old self).is_anywhere(d) }
  prove every d: Int { @is_marked(d) == (old self).is_marked(d) }

  // A stretch that was cheap in a narrow region could spread across a wide one for a few sightings.
  if has_higher_limit and @stretch_start is not none {
    homes = @occupied(0, days)
    if homes.size <= scatter_limit(traps) { @scatter(homes) }
  }
}

// Leaves a slot for just these traps, which have all of the sightings.
fn Presence.scatter(edit self, homes: [Int]) {
  proved require @is_valid(), are_places(homes, @traps)
  proved require every trap in homes { @slot_traps.holds(trap) }
  proved require every t: Int, d: Int {
    if @holds(t, d) { homes.has(t) }
  }

  claim @is_grown_from(old self, old @traps, old @days)

  var kept = RankedSet.new()
  for n, trap in homes {
    invariant every t: Int { kept.holds(t) == homes[..n].has(t) }

    kept.add(trap)
  }

  proof kept.all_are_below(@traps)
  old_slots = List.filled_by(kept.size, slot => @slot_traps.rank(kept.member(slot)))
  prove every t: Int {
    if kept.holds(t) { old_slots[kept.below(t)] == @slot_traps.below(t) }
  }

  @grid.keep_slots(old_slots)
  @slot_traps = kept
  @stretch_start = none
  @open.day = no_day
  prove @is_rearranged(old self)
  prove every d: Int { @is_anywhere(d) == (old self).is_anywhere(d) }
}

pub fn Presence.has(self, trap: Size, day: Size) -> Bool {
  require day < @days
  proved require @is_valid()
  claim result == @holds(trap, day)

  @slot_traps.find(trap) is some(slot)
    and @column_days.find(day) is some(column)
    and @grid.has(slot, column)
}

pub inline fn Presence.set(edit self, trap: Size, day: Size, is_present: Bool) {
  proved require trap < @traps, day < @days, @is_valid()
  claim @is_after_set(old self, trap, day, is_present)
  claim @is_valid()

  if not is_present {
    @remove(trap, day)
  } else if day != @open.day or not @grid.try_add_to_last_band(trap - @open.first_trap, @open.bit) {
    @add(trap, day)
  }
}

// This, `remove` and `count_in_grid` are `simd` to get the newer processors' bit instructions.
simd fn Presence.add(edit self, trap: Size, day: Size) {
  proved require trap < @traps, day < @days, @is_valid()
  claim @is_after_set(old self, trap, day, true)
  claim @is_valid()

  if @slot_traps.find(trap) is some(slot) and @column_days.find(day) is some(column) {
    @add_at(slot, column, proof_only(trap), day)
  } else {
    @make_room_and_add(trap, day)
  }
}

fn Presence.make_room_and_add(edit self, trap: Size, day: Size) {
  require trap < @traps, day < @days
  proved require @is_valid()
  claim @is_after_set(old self, trap, day, true)
  claim @is_valid()

  if not @slot_traps.has(trap) { @make_slot(trap) }
  if not @column_days.has(day) { @make_column(day) }
  @add_at(@slot_traps.rank(trap), @column_days.rank(day), proof_only(trap), day)
}

inline fn Presence.add_at(edit self, slot: Rank, column: Rank, trap: ProofOnly<Size>, day: Size) {
  proved require trap < @traps, day < @days, @is_laid_out(), @is_anywhere_valid()
  proved require @slot_traps.holds(trap), slot == @slot_traps.below(trap)
  proved require @column_days.holds(day), column == @column_days.below(day)
  claim @is_after_set(old self, trap, day, true)
  claim @is_valid()

  @grid.add(slot, column)
  @anywhere[day / 64] |= only_bit(day % 64)

  // The day is now marked, and has a sighting. The other days are as they were.
  prove @is_after_set(old self, trap, day, true) and @holds(trap, day)
  prove every d: Int { @is_marked(d) == (d == day or (old self).is_marked(d)) }
  prove every d: Int { @is_anywhere(d) == (d == day or (old self).is_anywhere(d)) }
  if @grid.is_in_last_band(column) and @stretch_start is some(first_trap) {
    @open = OpenDay { day, first_trap, bit: only_bit(column % 64) }
  } else {
    @open.day = no_day
  }
}

simd fn Presence.remove(edit self, trap: Size, day: Size) {
  proved require trap < @traps, day < @days, @is_valid()
  claim @is_after_set(old self, trap, day, false)
  claim @is_valid()

  slot = @slot_traps.find(trap) else return
  column = @column_days.find(day) else return
  if not @grid.has(slot, column) { return }
  @grid.remove(slot, column)
  prove @is_after_set(old self, trap, day, false)

  proof @column_shows_day(day)
  if not @grid.is_in_use(column, near: slot) {
    @anywhere[day / 64] &= ~only_bit(day % 64)
    @open.day = no_day
  }
}

fn Presence.make_slot(edit self, trap: Size) {
  require trap < @traps
  proved require @is_laid_out(), not @slot_traps.holds(trap)
  claim @is_rearranged(old self) and @slot_traps.holds(trap)

  if @stretch_start is none and @slot_traps.size < scatter_limit(@traps) {
    @grid.insert_slot(@slot_traps.rank(trap))
    @slot_traps.add(trap)
    proof @slot_traps.range_raises_ranks((old self).slot_traps, trap, trap + 1)
  } else {
    @stretch_to(trap)
  }
}

// Gives a slot to this trap, and to each that lies between it and those that have one.
fn Presence.stretch_to(edit self, trap: Size) {
  require trap < @traps
  proved require @is_laid_out(), @grid.slots() > 0
  claim @is_rearranged(old self) and @slot_traps.holds(trap)

  spare = @grid.slots_to_spare()
  first = @slot_traps.member(0)
  last = @slot_traps.member(@slot_traps.size - 1)
  proof @slot_traps.members_lie_between(first, last)
  start = if trap < first { max(trap - spare, 0) } else { first }
  end = if trap > last { min(trap + 1 + spare, @traps) } else { last + 1 }

  if @stretch_start is none { @make_stretch(start, end) } else { @widen_stretch(first, start, end) }
}

// Widens the stretch that begins at `first`, so that it has each trap in `start..end`.
fn Presence.widen_stretch(edit self, first: Size, start: Size, end: Size) {
  proved require @is_laid_out(), @stretch_start == first
  proved require start <= first, first + @grid.slots() <= end <= @traps
  claim @is_rearranged(old self) and @slot_traps.is_range(start, end)

  @grid.pad_slots(before: first - start, after: end - first - @slot_traps.size)
  @slot_traps = RankedSet.of_range(start, end)
  @stretch_start = start
}

// Moves the scattered traps' slots into a stretch that has one for each trap in `start..end`.
fn Presence.make_stretch(edit self, start: Size, end: Size) {
  proved require start < end <= @traps, @is_laid_out()
  proved require every t: Int {
    if @slot_traps.holds(t) { start <= t < end }
  }

  claim @is_rearranged(old self) and @slot_traps.is_range(start, end)

  new_slots = List.filled_by(@slot_traps.size, slot => @slot_traps.member(slot) - start)
  @grid.spread_slots(end - start, new_slots)
  @slot_traps = RankedSet.of_range(start, end)
  @stretch_start = start

  // Each trap that had a slot still has that slot's bits, and no other trap has any.
  spec before = (old self).slot_traps
  prove every t: Int {
    if before.holds(t) {
      @slot_traps.holds(t) and new_slots[before.below(t)] == @slot_traps.below(t)
    }
  }

  prove every slot in new_slots { before.holds(start + slot) }
}

fn Presence.make_column(edit self, day: Size) {
  proved require @is_laid_out(), not @column_days.holds(day)
  claim @is_rearranged(old self) and @column_days.holds(day)
  claim identical(@slot_traps, old @slot_traps)

  if @has_single_days and @column_days.rank(day) < @column_days.size {
    if @late_days_left > 0 {
      @late_days_left -= 1
    } else if @is_rare() {
      @late_days_left = late_days_per_count
    } else {
      @give_days_whole_words()
    }
  }

  if @has_single_days {
    @make_single_column(day)
  } else if not @column_days.has(day) {
    @make_band(day)
  }
}

fn Presence.is_rare(self) -> Bool { not @grid.has_bits(rare_sightings) }

// Gives a column to this day alone.
fn Presence.make_single_column(edit self, day: Size) {
  proved require @is_laid_out(), @has_single_days, not @column_days.holds(day)
  claim @is_rearranged(old self) and @column_days.holds(day)
  claim identical(@slot_traps, old @slot_traps)

  column = @column_days.rank(day)
  if not @grid.has_column(@column_days.size) { @grid.insert_band(@column_days.size / 64) }
  if column < @column_days.size { @grid.insert_column(column) }
  @column_days.add(day)
  proof @column_days.range_raises_ranks((old self).column_days, day, day + 1)
}

// Gives a column to this day, and to the 63 others that share its word.
inline fn Presence.make_band(edit self, day: Size) {
  proved require @is_laid_out(), not @has_single_days, not @column_days.holds(day)
  claim @is_rearranged(old self) and @column_days.holds(day)

  spec first = day / 64 * 64
  proof @column_days.whole_words_align_ranks(day)
  @grid.insert_band(@column_days.rank(day) / 64)
  @column_days.add_whole_word(day)
  proof @column_days.range_raises_ranks((old self).column_days, first, first + 64)

  // The new days get the new band, which is empty.
  spec start = (old self).column_days.below(day)
  prove every d in first..first + 64 { @column_days.below(d) == start + d - first } by {
    (old self).column_days.whole_words_align_ranks(d)
  }

  prove every t: Int, d: Int {
    if first <= d < first + 64 { not @holds(t, d) and not (old self).holds(t, d) }
  }

  // Earlier days keep their columns.
  prove every t: Int, d: Int {
    if d < first { @holds(t, d) == (old self).holds(t, d) }
  }

  // Later days' ranks go up by 64, as their columns do.
  prove every t: Int, d: Int {
    if d >= first + 64 { @holds(t, d) == (old self).holds(t, d) }
  }
}

fn Presence.give_days_whole_words(edit self) {
  proved require @is_laid_out(), @has_single_days, @column_days.size > 0
  claim @is_rearranged(old self) and not @has_single_days

  days = List.filled_by(@column_days.size, column => @column_days.member(column))
  prove every d: Int {
    if @column_days.holds(d) { days[@column_days.below(d)] == d }
  }

  for at, day in days {
    invariant every d: Int {
      @column_days.holds(d)
        == ((old self).column_days.holds(d) or 0 <= d and any i in 0..at { days[i] / 64 == d / 64 })
    }

    @column_days.add_whole_word(day)
  }

  proof @column_days.whole_words_align_size()
  columns = days.map(day => @column_days.rank(day))
  @grid.spread_columns(@column_days.size / 64, columns)
  @has_single_days = false
  prove @is_laid_out()
  prove every t: Int, d: Int {
    if (old self).column_days.holds(d) { @holds(t, d) == (old self).holds(t, d) }
  }

  // A day that's only there to fill a word has an empty column.
  prove every s: Int, d: Int {
    if @column_days.holds(d) and @grid.holds(s, @column_days.below(d)) {
      (old self).column_days.holds(d)
    }
  } by {
    if columns.find(@column_days.below(d)) is some(i) { prove days[i] == d }
  }
}

// Counts the days in `from..to` on which this trap had the species.
pub inline fn Presence.count_days(self, trap: Size, from: Size, to: Size) -> Int {
  proved require from <= to <= @days, @is_valid()
  claim same as Presence.plain_count_days
  claim result == @days_held(trap, from, to)

  // At each day, this is what the day-by-day loop has counted so far.
  prove every day in from..to + 1 {
    Presence.plain_count_days.after(day - from).count == @days_held(trap, from, day)
  }

  // Only this test is inlined, which keeps a caller's loop over many traps small.
  if not @slot_traps.has(trap) { return 0 }
  @count_in_grid(trap, from, to)
}

simd fn Presence.count_in_grid(self, trap: Size, from: Size, to: Size) -> Int {
  proved require from <= to <= @days, @is_valid(), @slot_traps.holds(trap)
  claim result == @days_held(trap, from, to)

  proof @columns_count_days(trap, from, to)
  @grid.count(@slot_traps.rank(trap), @column_days.rank(from), @column_days.rank(to))
}

// Returns the earliest day in `from..to` on which any trap had the species.
pub fn Presence.first_day(self, from: Size, to: Size) -> Int? {
  require from <= to <= @days
  proved require @is_valid()
  claim same as Presence.plain_first_day
  claim if result is some(day) { from <= day < to and @is_anywhere(day) }
  claim every day in from..(result else to) { not @is_anywhere(day) }

  var mask = bits_from(from % 64)
  for n in from / 64..to / 64 {
    invariant mask == bits_from(max(from - 64 * n, 0))
    invariant every day in from..64 * n { not @is_marked(day) }

    proof @scan_finds_first_day(from, to, n, mask)
    seen = @anywhere[n] & mask
    if seen != 0 { return 64 * n + seen.trailing_zeros() }
    mask = all_bits
  }

  if to % 64 == 0 { return none }
  mask &= bits_below(to % 64)
  proof @scan_finds_first_day(from, to, to / 64, mask)
  seen = @anywhere[to / 64] & mask
  if seen != 0 { to / 64 * 64 + seen.trailing_zeros() } else { none }
}

// A scan of word n stops on its first marked day in `from..to`, or at its end.
proof fn Presence.scan_finds_first_day(self, from: Size, to: Size, n: Int, mask: u64) {
  require from <= to <= @days, 0 <= n < @anywhere.size
  require every bit in 0..64 { has_bit(mask, bit) == (from <= 64 * n + bit < to) }

  spec seen = @anywhere[n] & mask
  spec stop = 64 * n + seen.trailing_zeros()
  claim if seen != 0 { from <= stop < to and @is_marked(stop) }
  claim every day in max(from, 64 * n)..min(stop, to) { not @is_marked(day) }
}

// Returns the day after the first `wait` quiet days in a row in `from..to`, if there are so many.
pub fn Presence.lifting_day(self, from: Size, to: Size, wait: Size) -> Int? {
  require from + wait <= to <= @days
  proved require @is_valid()
  claim same as Presence.plain_lifting_day
  claim @is_lifting_day(result, from, to, wait)

  if wait == 0 { return from }

  // The wait's last day, if there's no catch after the words that have been read.
  var last = from + wait - 1, mask = bits_from(from % 64)
  for n in from / 64..(to + 63) / 64 {
    invariant mask == bits_from(max(from - 64 * n, 0))
    invariant @is_still_waiting(from, wait, 64 * n, last)

    seen = @anywhere[n] & mask
    prove @is_word_of_catches(seen, from, n)
    if last < 64 * n + 64 {
      // The wait can't end on a catch, or fewer than `wait` days after one.
      ends = bits_from(last - 64 * n) & ~widen_bits(seen, min(wait, 64))
      proof @word_ends_waits(from, wait, n, last, seen, ends)
      if ends != 0 {
        day = 64 * n + ends.trailing_zeros() + 1
        return if day <= to { day } else { none }
      }
    } else {
      proof @word_ends_waits(from, wait, n, last, seen, 0)
    }

    if seen != 0 { last = 64 * n + 63 - seen.leading_zeros() + wait }
    mask = all_bits
  }

  none
}

// Writes the traps that had the species on any day in `from..to` at the start of `found`, in order,
// and returns how many there are. All of the sightings have to be among the first `traps`.
pub fn Presence.list_occupied(self, traps: Size, from: Size, to: Size, edit found: [Int]) -> Size {
  require from <= to <= @days, traps <= @traps, found.size >= traps
  proved require @is_valid(), @lies_within(traps, @days)
  claim same as Presence.plain_list_occupied
  claim result <= traps and found[..result] == @occupied_below(traps, from, to)
  claim every i in result..found.size { found[i] == (old found)[i] }

  proof @spare_traps_are_empty(traps, @traps, from, to)
  @write_occupied(from, to, edit found)
}

// Returns the same traps as a list, without needing room for all of the region's.
pub fn Presence.occupied(self, from: Size, to: Size) -> List<Int> {
  require from <= to <= @days
  proved require @is_valid()
  claim are_places(result, @traps)
  claim every trap: Int { result.has(trap) == @is_occupied(trap, from, to) }

  var found = List.filled(@slot_traps.size, 0)
  proof @slots_list_traps(@traps, from, to)
  count = @write_occupied(from, to, edit found)
  found.truncate(count)
  found
}

inline fn Presence.write_occupied(self, from: Size, to: Size, edit found: [Int]) -> Size {
  proved require from <= to <= @days, @is_valid()
  proved require found.size >= @occupied_below(@traps, from, to).size
  claim result <= found.size and found[..result] == @occupied_below(@traps, from, to)
  claim every i in result..found.size { found[i] == (old found)[i] }

  columns = (@column_days.rank(from), @column_days.rank(to))
  proof @slots_list_traps(@traps, from, to)
  count = @grid.list_occupied(columns.0, columns.1, offset: @stretch_start else 0, edit found)
  if @stretch_start is none {
    spec slots = found
    for n, edit slot in found[..count] {
      // The package's own proof finds this unaided, but a caller's needs it.
      prove slot == slots[n] and 0 <= slot < @slot_traps.size

      slot = @slot_traps.member(slot)
    }
  }

  prove every n in 0..count {
    @slot_traps.holds(found[n])
      and @grid.is_nth_occupied(n, @slot_traps.below(found[n]), columns.0, columns.1)
  }

  count
}
