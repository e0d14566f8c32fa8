// Lemmas that tie a Presence's traps and days to its grid's slots and columns.

part of presence

// A day's column has a bit just if some trap had the species on that day.
proof fn Presence.column_shows_day(self, day: Size) {
  require @is_laid_out(), day < @day_room, @column_days.holds(day)

  spec column = @column_days.below(day)
  claim @is_anywhere(day) == any slot in 0..@grid.slots() { @grid.holds(slot, column) }

  prove every slot in 0..@grid.slots() {
    if @grid.holds(slot, column) { @is_anywhere(day) }
  } by {
    @slot_traps.rank_has_member(slot, @trap_room)
    prove @holds(@slot_traps.ranked(slot, @trap_room), day)
  }
}

// A trap's days in a range are its slot's bits in those days' columns.
proof fn Presence.columns_count_days(self, trap: Size, from: Size, to: Size) {
  require @is_laid_out(), from <= to <= @day_room, @slot_traps.holds(trap)
  decreases to
  claim @days_held(trap, from, to)
    == @grid.columns_held(@slot_traps.below(trap), @column_days.below(from), @column_days.below(to))

  if from < to {
    @columns_count_days(trap, from, to - 1)
    @column_days.one_more_number(to - 1)
  }
}

// A trap is occupied on some days just if its slot is occupied in their columns.
proof fn Presence.slot_shows_trap(self, trap: Size, from: Size, to: Size) {
  require @is_laid_out(), from <= to <= @day_room, @slot_traps.holds(trap)
  decreases to

  spec slot = @slot_traps.below(trap)
  spec (first, end) = (@column_days.below(from), @column_days.below(to))
  claim @is_occupied(trap, from, to) == @grid.is_occupied(slot, first, end)

  if from < to { @slot_shows_trap(trap, from, to - 1) }
}

// The nth occupied trap is the one in the nth occupied slot.
proof fn Presence.slots_list_traps(self, end: Size, from: Size, to: Size) {
  require @is_laid_out(), from <= to <= @day_room
  decreases end

  spec traps = @traps_seen_below(end, from, to)
  spec (first, last) = (@column_days.below(from), @column_days.below(to))
  claim traps.size == @grid.occupied_count_below(@slot_traps.below(end), first, last)
  claim every trap in 0..end {
    spec slot = @slot_traps.below(trap)
    spec n = @grid.occupied_count_below(slot, first, last)
    if @slot_traps.holds(trap) and @grid.is_occupied(slot, first, last) {
      0 <= n < traps.size and traps[n] == trap
    }
  }

  if end > 0 {
    @slots_list_traps(end - 1, from, to)
    @slot_traps.one_more_number(end - 1)
    @grid.one_more_slot(@slot_traps.below(end - 1), first, last)
    if @slot_traps.holds(end - 1) { @slot_shows_trap(end - 1, from, to) }
  } else {
    @slot_traps.none_below_zero(0)
    @grid.one_more_slot(0, first, last)
  }
}

// The traps beyond those that have sightings add nothing to a list.
proof fn Presence.spare_traps_are_empty(self, traps: Size, end: Size, from: Size, to: Size) {
  require traps <= end, @lies_within(traps, @day_room)
  decreases end
  claim @traps_seen_below(end, from, to) == @traps_seen_below(traps, from, to)

  if traps < end { @spare_traps_are_empty(traps, end - 1, from, to) }
}

// A scan of word n stops on its first marked day in `from..to`, or at its end.
proof fn Presence.scan_finds_first_day(self, from: Size, to: Size, n: Int, mask: u64) {
  require from <= to <= @day_room, 0 <= n < @anywhere.size
  require every bit in 0..64 { has_bit(mask, bit) == (from <= 64 * n + bit < to) }

  spec seen = @anywhere[n] & mask
  spec stop = 64 * n + seen.trailing_zeros()
  claim if seen != 0 { from <= stop < to and @is_marked(stop) }
  claim every day in max(from, 64 * n)..min(stop, to) { not @is_marked(day) }
}

// Whether no wait is over by day `now`, and the one that's running then would end on day `last`.
spec fn Presence.is_still_waiting(self, from: Int, wait: Int, now: Int, last: Int) -> Bool {
  start = last + 1 - wait
  now <= last
    and (start == from or from < start <= now and @is_anywhere(start - 1))
    and @is_quiet(start, now)
    and every day in from + wait..now + 1 { not @is_quiet(day - wait, day) }
}

// Whether `seen` has just the days of word n, from day `from` on, that aren't quiet.
spec fn Presence.is_word_of_catches(self, seen: u64, from: Int, n: Int) -> Bool {
  every day in 64 * n..64 * n + 64 {
    has_bit(seen, day - 64 * n) == (from <= day and @is_anywhere(day))
  }
}

// The lowest bit of `ends` is the first wait's last day. If there's none, the wait starts again
// after the word's last catch.
proof fn Presence.word_ends_waits(
  self,
  from: Size,
  wait: Size,
  n: Size,
  last: Int,
  seen: u64,
  ends: u64,
) {
  require wait > 0, from < 64 * n + 64
  require @is_still_waiting(from, wait, 64 * n, last), @is_word_of_catches(seen, from, n)
  require every bit in 0..64 {
    has_bit(ends, bit)
      == (last <= 64 * n + bit and not has_bit_in(seen, bit + 1 - min(wait, 64), bit + 1))
  }

  spec stop = 64 * n + ends.trailing_zeros() + 1
  spec next = if seen == 0 { last } else { 64 * n + 63 - seen.leading_zeros() + wait }
  claim every day in from + wait..stop { not @is_quiet(day - wait, day) }
  claim if ends != 0 { from + wait <= stop and @is_quiet(stop - wait, stop) }
  claim if ends == 0 { @is_still_waiting(from, wait, 64 * n + 64, next) }

  prove every day in 64 * n + 1..64 * n + 65 {
    has_bit(ends, day - 1 - 64 * n) == (from + wait <= day and @is_quiet(day - wait, day))
  }
}
