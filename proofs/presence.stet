// Lemmas that tie a Presence's traps and days to its grid's slots and columns.

part of presence

// A day's column has a bit just if some trap had the species on that day.
proof fn Presence.column_shows_day(self, day: Size) {
  require @is_laid_out(), day < @days, @column_days.holds(day)

  spec column = @column_days.below(day)
  claim @is_anywhere(day) == any slot in 0..@grid.slots() { @grid.holds(slot, column) }

  prove every slot in 0..@grid.slots() {
    if @grid.holds(slot, column) { @is_anywhere(day) }
  } by {
    @slot_traps.rank_has_member(slot, @traps)
    prove @holds(@slot_traps.ranked(slot, @traps), day)
  }
}

// A trap's days in a range are its slot's bits in those days' columns.
proof fn Presence.columns_count_days(self, trap: Size, from: Size, to: Size) {
  require @is_laid_out(), from <= to <= @days, @slot_traps.holds(trap)
  decreases to
  claim @days_held(trap, from, to)
    == @grid.columns_held(@slot_traps.below(trap), @column_days.below(from), @column_days.below(to))

  if from < to {
    @columns_count_days(trap, from, to - 1)
    @column_days.one_more_number(to - 1)
  }
}

// A trap is occupied on some days just if its slot is occupied in their columns.
proof fn Presence.slot_shows_trap(self, trap: Size, from: Size, to: Size) {
  require @is_laid_out(), from <= to <= @days, @slot_traps.holds(trap)
  decreases to

  spec slot = @slot_traps.below(trap)
  spec (first, end) = (@column_days.below(from), @column_days.below(to))
  claim @is_occupied(trap, from, to) == @grid.is_occupied(slot, first, end)

  if from < to { @slot_shows_trap(trap, from, to - 1) }
}

// The nth occupied trap is the one in the nth occupied slot.
proof fn Presence.slots_list_traps(self, end: Size, from: Size, to: Size) {
  require @is_laid_out(), from <= to <= @days
  decreases end

  spec traps = @occupied_below(end, from, to)
  spec (first, last) = (@column_days.below(from), @column_days.below(to))
  claim traps.size == @grid.occupied_below(@slot_traps.below(end), first, last)
  claim every trap in 0..end {
    spec slot = @slot_traps.below(trap)
    spec n = @grid.occupied_below(slot, first, last)
    if @slot_traps.holds(trap) and @grid.is_occupied(slot, first, last) {
      0 <= n < traps.size and traps[n] == trap
    }
  }

  if end > 0 {
    @slots_list_traps(end - 1, from, to)
    @slot_traps.one_more_number(end - 1)
    @grid.one_more_slot(@slot_traps.below(end - 1), first, last)
    if @slot_traps.holds(end - 1) { @slot_shows_trap(end - 1, from, to) }
  } else {
    @slot_traps.none_below_zero(0)
    @grid.one_more_slot(0, first, last)
  }
}
