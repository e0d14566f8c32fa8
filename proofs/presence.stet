// Lemmas that tie a Presence's traps and days to its grid's slots and columns.

part of presence

// A day's column has a bit just if some trap had the species on that day.
proof fn Presence.column_shows_day(self, day: Size) {
  require @is_laid_out(), day < @days, @column_days.holds(day)

  spec column = @column_days.below(day)
  claim @is_anywhere(day) == any slot in 0..@grid.slots() { @grid.holds(slot, column) }

  prove every slot in 0..@grid.slots() {
    if @grid.holds(slot, column) { @is_anywhere(day) }
  } by {
    @slot_traps.rank_has_member(slot, @traps)
    prove @holds(@slot_traps.ranked(slot, @traps), day)
  }
}

// A trap's days in a range are its slot's bits in those days' columns.
proof fn Presence.columns_count_days(self, trap: Size, from: Size, to: Size) {
  require @is_laid_out(), from <= to <= @days, @slot_traps.holds(trap)
  decreases to
  claim @days_held(trap, from, to)
    == @grid.columns_held(@slot_traps.below(trap), @column_days.below(from), @column_days.below(to))

  if from < to {
    @columns_count_days(trap, from, to - 1)
    @column_days.one_more_number(to - 1)
  }
}
