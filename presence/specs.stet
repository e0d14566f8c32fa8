// The terms in which the claims about a Presence are written. They're never compiled.

part of presence

// Whether the fields agree with each other. The steps of `set` break this for a while, so it's a
// claim on the Region that holds a Presence, and not on the Presence itself.
//
// Neither this nor any `proved require` may call a `fn` that isn't `spec`. The package would still
// be proved, but a caller's `must not panic` wouldn't. slow/caller.sh checks that.
pub spec fn Presence.is_valid(self) -> Bool {
  @is_laid_out() and @is_anywhere_valid() and @is_current_day_valid()
}

spec fn Presence.is_laid_out(self) -> Bool { @are_slots_valid() and @are_columns_valid() }

spec fn Presence.are_slots_valid(self) -> Bool {
  @grid.slots() == @slot_traps.size == @slot_traps.below(@trap_room)
    and if @stretch_start is some(start) {
      @grid.slots() > 0 and @slot_traps.is_range(start, start + @grid.slots())
    }
}

spec fn Presence.are_columns_valid(self) -> Bool {
  if not @has_single_days {
    return @grid.columns() == @column_days.size and @column_days.has_whole_words()
  }

  @grid.columns() - 64 <= @column_days.size <= @grid.columns() and every slot: Int, column: Int {
    if @grid.holds(slot, column) { column < @column_days.size }
  }
}

spec fn Presence.is_anywhere_valid(self) -> Bool {
  every day in 0..64 * @anywhere.size { @is_marked(day) == @is_anywhere(day) }
}

// Whether `anywhere` has this day's bit.
spec fn Presence.is_marked(self, day: Int) -> Bool {
  0 <= day < 64 * @anywhere.size and has_bit(@anywhere[day / 64], day % 64)
}

spec fn Presence.is_current_day_valid(self) -> Bool {
  column = @column_days.below(@current.day)
  @current.day == no_day
    or @is_marked(@current.day)
      and @column_days.holds(@current.day)
      and @stretch_start == @current.first_trap
      and @grid.columns() - 64 <= column
      and every bit in 0..64 { has_bit(@current.bit, bit) == (bit == column % 64) }
}

// Whether this trap had the species on this day.
pub spec fn Presence.holds(self, trap: Int, day: Int) -> Bool {
  opaque

  0 <= trap < @trap_room
    and @slot_traps.holds(trap)
    and @column_days.holds(day)
    and @grid.holds(@slot_traps.below(trap), @column_days.below(day))
}

// Whether every sighting is among this many traps and days.
pub spec fn Presence.lies_within(self, traps: Int, days: Int) -> Bool {
  every trap: Int, day: Int {
    if @holds(trap, day) { trap < traps and day < days }
  }
}

// Whether this is `before` with one trap's record of one day set, and no other changed.
pub spec fn Presence.is_after_set(
  self,
  before: Presence,
  trap: Int,
  day: Int,
  is_present: Bool,
) -> Bool {
  @trap_room == before.trap_room and @day_room == before.day_room and every t: Int, d: Int {
    @holds(t, d) == if t == trap and d == day { is_present } else { before.holds(t, d) }
  }
}

// Whether this is valid, has this room, and has the same records as `before`.
pub spec fn Presence.is_grown_from(self, before: Presence, trap_room: Int, day_room: Int) -> Bool {
  @trap_room == trap_room
    and @day_room == day_room
    and @is_valid()
    and every t: Int, d: Int { @holds(t, d) == before.holds(t, d) }
}

// Whether this has the same records as `before`, though perhaps in other slots and columns.
spec fn Presence.is_rearranged(self, before: Presence) -> Bool {
  @trap_room == before.trap_room
    and @day_room == before.day_room
    and @anywhere == before.anywhere
    and @is_laid_out()
    and every t: Int, d: Int { @holds(t, d) == before.holds(t, d) }
}

// The number of days in `from..to` on which this trap had the species.
pub spec fn Presence.days_held(self, trap: Int, from: Int, to: Int) -> Int {
  range_list(from, to).count(day => @holds(trap, day))
}

// Whether any trap had the species on this day.
pub spec fn Presence.is_anywhere(self, day: Int) -> Bool {
  any trap in 0..@trap_room { @holds(trap, day) }
}

// Whether no trap had the species on any day in `from..to`.
pub spec fn Presence.is_quiet(self, from: Int, to: Int) -> Bool {
  every day in from..to { not @is_anywhere(day) }
}

// Whether `found` is the day after the first `wait` quiet days in a row in `from..to`, or is none
// because there aren't so many in a row.
pub spec fn Presence.is_lifting_day(self, found: Int?, from: Int, to: Int, wait: Int) -> Bool {
  (if found is some(day) { from + wait <= day <= to and @is_quiet(day - wait, day) })
    and every day in from + wait..(found else to + 1) { not @is_quiet(day - wait, day) }
}

// Whether this trap had the species on any day in `from..to`.
pub spec fn Presence.is_occupied(self, trap: Int, from: Int, to: Int) -> Bool {
  any day in from..to { @holds(trap, day) }
}

// The traps below `end` that had the species on any day in `from..to`.
pub spec fn Presence.traps_seen_below(self, end: Int, from: Int, to: Int) -> [Int] {
  range_list(0, end).filter(trap => @is_occupied(trap, from, to))
}
