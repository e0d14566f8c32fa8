// Lemmas that tie a Presence's traps and days to its grid's slots and columns.

part of presence

// A day's column has a bit just if some trap had the species on that day.
proof fn Presence.column_shows_day(self, day: Size) {
  require @is_laid_out(), day < @days, @column_days.holds(day)

  spec column = @column_days.below(day)
  claim @is_anywhere(day) == any slot in 0..@grid.slots() { @grid.holds(slot, column) }

  prove every slot in 0..@grid.slots() {
    if @grid.holds(slot, column) { @is_anywhere(day) }
  } by {
    @slot_traps.rank_has_member(slot, @traps)
    prove @holds(@slot_traps.ranked(slot, @traps), day)
  }
}
