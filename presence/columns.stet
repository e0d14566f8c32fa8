// Which days have a column in the grid.
//
// At first each day that has had the species gets a single column. A late day, which is one that's
// earlier than another with a column, then has to shift the later days' bits. A rare species puts
// up with that. A common one goes over to whole words, and its days then come 64 at a time.

part of presence

// A species is rare until it has this many sightings. A rare one takes longer to record out of
// order, so that it needn't take more memory.
const rare_sightings = 1000

// Counting a species' sightings takes longer than making a column for a late day, so a species
// that's found to be rare gets this many more late days before it's counted again.
const late_days_per_count = 31

// Decides how long a species keeps its single columns.
type Rarity { late_days_left: Size = 0 }

// Notes a late day, and returns whether the species whose grid this is still passes as rare.
fn Rarity.allows_late_day(edit self, grid: Grid) -> Bool {
  if @late_days_left > 0 {
    @late_days_left -= 1
    return true
  }

  is_rare = not grid.has_bits(rare_sightings)
  if is_rare { @late_days_left = late_days_per_count }
  is_rare
}

fn Presence.make_column(edit self, day: Size) {
  proved require @is_laid_out(), not @column_days.holds(day)
  claim @is_rearranged(old self) and @column_days.holds(day)
  claim identical(@slot_traps, old @slot_traps)

  if @has_single_days and @is_late(day) and not @rarity.allows_late_day(@grid) {
    @give_days_whole_words()
  }

  if @has_single_days {
    @make_single_column(day)
  } else if not @column_days.has(day) {
    @make_band(day)
  }
}

fn Presence.is_late(self, day: Size) -> Bool { @column_days.rank(day) < @column_days.size }

// Gives a column to this day alone.
fn Presence.make_single_column(edit self, day: Size) {
  proved require @is_laid_out(), @has_single_days, not @column_days.holds(day)
  claim @is_rearranged(old self) and @column_days.holds(day)
  claim identical(@slot_traps, old @slot_traps)

  column = @column_days.rank(day)
  if not @grid.has_column(@column_days.size) { @grid.insert_band(@column_days.size / 64) }
  if column < @column_days.size { @grid.insert_column(column) }
  @column_days.add(day)
  proof @column_days.range_raises_ranks((old self).column_days, day, day + 1)
}

// Gives a column to this day, and to the 63 others that share its word.
inline fn Presence.make_band(edit self, day: Size) {
  proved require @is_laid_out(), not @has_single_days, not @column_days.holds(day)
  claim @is_rearranged(old self) and @column_days.holds(day)

  spec first = day / 64 * 64
  proof @column_days.whole_words_align_ranks(day)
  @grid.insert_band(@column_days.rank(day) / 64)
  @column_days.add_whole_word(day)
  proof @column_days.range_raises_ranks((old self).column_days, first, first + 64)

  // The new days get the new band, which is empty.
  spec start = (old self).column_days.below(day)
  prove every d in first..first + 64 { @column_days.below(d) == start + d - first } by {
    (old self).column_days.whole_words_align_ranks(d)
  }

  prove every t: Int, d: Int {
    if first <= d < first + 64 { not @holds(t, d) and not (old self).holds(t, d) }
  }

  // Earlier days keep their columns.
  prove every t: Int, d: Int {
    if d < first { @holds(t, d) == (old self).holds(t, d) }
  }

  // Later days' ranks go up by 64, as their columns do.
  prove every t: Int, d: Int {
    if d >= first + 64 { @holds(t, d) == (old self).holds(t, d) }
  }
}

fn Presence.give_days_whole_words(edit self) {
  proved require @is_laid_out(), @has_single_days, @column_days.size > 0
  claim @is_rearranged(old self) and not @has_single_days

  days = List.filled_by(@column_days.size, column => @column_days.member(column))
  prove every d: Int {
    if @column_days.holds(d) { days[@column_days.below(d)] == d }
  }

  for at, day in days {
    invariant every d: Int {
      @column_days.holds(d)
        == ((old self).column_days.holds(d) or 0 <= d and any i in 0..at { days[i] / 64 == d / 64 })
    }

    @column_days.add_whole_word(day)
  }

  proof @column_days.whole_words_align_size()
  columns = days.map(day => @column_days.rank(day))
  @grid.spread_columns(@column_days.size / 64, columns)
  @has_single_days = false
  prove @is_laid_out()
  prove every t: Int, d: Int {
    if (old self).column_days.holds(d) { @holds(t, d) == (old self).holds(t, d) }
  }

  // A day that's only there to fill a word has an empty column.
  prove every s: Int, d: Int {
    if @column_days.holds(d) and @grid.holds(s, @column_days.below(d)) {
      (old self).column_days.holds(d)
    }
  } by {
    if columns.find(@column_days.below(d)) is some(i) { prove days[i] == d }
  }
}
