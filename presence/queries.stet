// The queries, which go through their days a word at a time. plain.stet has them by single days.

part of presence

pub fn Presence.has(self, trap: Size, day: Size) -> Bool {
  require day < @day_room
  proved require @is_valid()
  claim result == @holds(trap, day)

  @slot_traps.find(trap) is some(slot)
    and @column_days.find(day) is some(column)
    and @grid.has(slot, column)
}

// Counts the days in `from..to` on which this trap had the species.
pub inline fn Presence.count_days(self, trap: Size, from: Size, to: Size) -> Int {
  proved require from <= to <= @day_room, @is_valid()
  claim same as Presence.plain_count_days
  claim result == @days_held(trap, from, to)

  // At each day, this is what the day-by-day loop has counted so far.
  prove every day in from..to + 1 {
    Presence.plain_count_days.after(day - from).count == @days_held(trap, from, day)
  }

  // Only this test is inlined, which keeps a caller's loop over many traps small.
  if not @slot_traps.has(trap) { return 0 }
  @count_in_grid(trap, from, to)
}

simd fn Presence.count_in_grid(self, trap: Size, from: Size, to: Size) -> Int {
  proved require from <= to <= @day_room, @is_valid(), @slot_traps.holds(trap)
  claim result == @days_held(trap, from, to)

  proof @columns_count_days(trap, from, to)
  @grid.count(@slot_traps.rank(trap), @column_days.rank(from), @column_days.rank(to))
}

// Returns the earliest day in `from..to` on which any trap had the species.
pub fn Presence.first_day(self, from: Size, to: Size) -> Int? {
  require from <= to <= @day_room
  proved require @is_valid()
  claim same as Presence.plain_first_day
  claim if result is some(day) { from <= day < to and @is_anywhere(day) }
  claim every day in from..(result else to) { not @is_anywhere(day) }

  var mask = bits_from(from % 64)
  for n in from / 64..to / 64 {
    invariant mask == bits_from(max(from - 64 * n, 0))
    invariant every day in from..64 * n { not @is_marked(day) }

    proof @scan_finds_first_day(from, to, n, mask)
    seen = @anywhere[n] & mask
    if seen != 0 { return 64 * n + seen.trailing_zeros() }
    mask = all_bits
  }

  if to % 64 == 0 { return none }
  mask &= bits_below(to % 64)
  proof @scan_finds_first_day(from, to, to / 64, mask)
  seen = @anywhere[to / 64] & mask
  if seen != 0 { to / 64 * 64 + seen.trailing_zeros() } else { none }
}

// Returns the day after the first `wait` quiet days in a row in `from..to`, if there are so many.
pub fn Presence.lifting_day(self, from: Size, to: Size, wait: Size) -> Int? {
  require from + wait <= to <= @day_room
  proved require @is_valid()
  claim same as Presence.plain_lifting_day
  claim @is_lifting_day(result, from, to, wait)

  if wait == 0 { return from }

  // The wait's last day, if there's no catch after the words that have been read.
  var last = from + wait - 1, mask = bits_from(from % 64)
  for n in from / 64..(to + 63) / 64 {
    invariant mask == bits_from(max(from - 64 * n, 0))
    invariant @is_still_waiting(from, wait, 64 * n, last)

    seen = @anywhere[n] & mask
    prove @is_word_of_catches(seen, from, n)
    if last < 64 * n + 64 {
      // The wait can't end on a catch, or fewer than `wait` days after one.
      ends = bits_from(last - 64 * n) & ~widen_bits(seen, min(wait, 64))
      proof @word_ends_waits(from, wait, n, last, seen, ends)
      if ends != 0 {
        day = 64 * n + ends.trailing_zeros() + 1
        return if day <= to { day } else { none }
      }
    } else {
      proof @word_ends_waits(from, wait, n, last, seen, 0)
    }

    if seen != 0 { last = 64 * n + 63 - seen.leading_zeros() + wait }
    mask = all_bits
  }

  none
}

// Writes the traps that had the species on any day in `from..to` at the start of `found`, in order,
// and returns how many there are. `traps` is the region's total, which is all that `found` needs.
pub fn Presence.list_occupied(self, traps: Size, from: Size, to: Size, edit found: [Int]) -> Size {
  require from <= to <= @day_room, traps <= @trap_room, found.size >= traps
  proved require @is_valid(), @lies_within(traps, @day_room)
  claim same as Presence.plain_list_occupied
  claim result <= traps and found[..result] == @traps_seen_below(traps, from, to)
  claim every i in result..found.size { found[i] == (old found)[i] }

  proof @spare_traps_are_empty(traps, @trap_room, from, to)
  @write_occupied(from, to, edit found)
}

// Returns the same traps as a new list, for a caller that has no buffer for all of the region's.
pub fn Presence.traps_seen(self, from: Size, to: Size) -> List<Int> {
  require from <= to <= @day_room
  proved require @is_valid()
  claim are_places(result, @trap_room)
  claim every trap: Int { result.has(trap) == @is_occupied(trap, from, to) }

  var found = List.filled(@slot_traps.size, 0)
  proof @slots_list_traps(@trap_room, from, to)
  count = @write_occupied(from, to, edit found)
  found.truncate(count)
  found
}

inline fn Presence.write_occupied(self, from: Size, to: Size, edit found: [Int]) -> Size {
  proved require from <= to <= @day_room, @is_valid()
  proved require found.size >= @traps_seen_below(@trap_room, from, to).size
  claim result <= found.size and found[..result] == @traps_seen_below(@trap_room, from, to)
  claim every i in result..found.size { found[i] == (old found)[i] }

  columns = (@column_days.rank(from), @column_days.rank(to))
  proof @slots_list_traps(@trap_room, from, to)
  count = @grid.list_occupied(columns.0, columns.1, offset: @stretch_start else 0, edit found)
  if @stretch_start is none {
    spec slots = found
    for n, edit slot in found[..count] {
      // The package's own proof finds this unaided, but a caller's needs it.
      prove slot == slots[n] and 0 <= slot < @slot_traps.size

      slot = @slot_traps.member(slot)
    }
  }

  prove every n in 0..count {
    @slot_traps.holds(found[n])
      and @grid.is_nth_occupied(n, @slot_traps.below(found[n]), columns.0, columns.1)
  }

  count
}
