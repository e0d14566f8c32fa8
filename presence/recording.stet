// Recording a sighting, and taking one back.

part of presence

// The day that was last recorded, if it's in the grid's last band. Sightings mostly come a day at a
// time, and another one on this day then only has to set `bit`, in the slot that's its distance
// from `first_trap`.
data CurrentDay { day: Int = no_day, first_trap: Size = 0, bit: u64 = 0 }

const no_day = -1

pub inline fn Presence.set(edit self, trap: Size, day: Size, is_present: Bool) {
  proved require trap < @trap_room, day < @day_room, @is_valid()
  claim @is_after_set(old self, trap, day, is_present)
  claim @is_valid()

  if not is_present {
    @remove(trap, day)
  } else if day != @current.day
      or not @grid.try_add_to_last_band(trap - @current.first_trap, @current.bit) {
    @add(trap, day)
  }
}

// This, `remove` and `count_in_grid` are `simd` to get the newer processors' bit instructions.
simd fn Presence.add(edit self, trap: Size, day: Size) {
  proved require trap < @trap_room, day < @day_room, @is_valid()
  claim @is_after_set(old self, trap, day, true)
  claim @is_valid()

  if @slot_traps.find(trap) is some(slot) and @column_days.find(day) is some(column) {
    @add_at(slot, column, proof_only(trap), day)
  } else {
    @extend_grid_and_add(trap, day)
  }
}

fn Presence.extend_grid_and_add(edit self, trap: Size, day: Size) {
  require trap < @trap_room, day < @day_room
  proved require @is_valid()
  claim @is_after_set(old self, trap, day, true)
  claim @is_valid()

  if not @slot_traps.has(trap) { @make_slot(trap) }
  if not @column_days.has(day) { @make_column(day) }
  @add_at(@slot_traps.rank(trap), @column_days.rank(day), proof_only(trap), day)
}

inline fn Presence.add_at(edit self, slot: Rank, column: Rank, trap: ProofOnly<Size>, day: Size) {
  proved require trap < @trap_room, day < @day_room, @is_laid_out(), @is_anywhere_valid()
  proved require @slot_traps.holds(trap), slot == @slot_traps.below(trap)
  proved require @column_days.holds(day), column == @column_days.below(day)
  claim @is_after_set(old self, trap, day, true)
  claim @is_valid()

  @grid.add(slot, column)
  @anywhere[day / 64] |= only_bit(day % 64)

  // The day is now marked, and has a sighting. The other days are as they were.
  prove @is_after_set(old self, trap, day, true) and @holds(trap, day)
  prove every d: Int { @is_marked(d) == (d == day or (old self).is_marked(d)) }
  prove every d: Int { @is_anywhere(d) == (d == day or (old self).is_anywhere(d)) }
  if @grid.is_in_last_band(column) and @stretch_start is some(first_trap) {
    @current = CurrentDay { day, first_trap, bit: only_bit(column % 64) }
  } else {
    @current.day = no_day
  }
}

simd fn Presence.remove(edit self, trap: Size, day: Size) {
  proved require trap < @trap_room, day < @day_room, @is_valid()
  claim @is_after_set(old self, trap, day, false)
  claim @is_valid()

  slot = @slot_traps.find(trap) else return
  column = @column_days.find(day) else return
  if not @grid.has(slot, column) { return }
  @grid.remove(slot, column)
  prove @is_after_set(old self, trap, day, false)

  proof @column_shows_day(day)
  if not @grid.is_in_use(column, near: slot) {
    @anywhere[day / 64] &= ~only_bit(day % 64)
    @current.day = no_day
  }
}
