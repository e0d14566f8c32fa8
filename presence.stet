// Where and when one species was seen, as one bit for each trap and day.
//
// Most species are absent from most traps for most of the year, so the bits are kept in a Grid that
// only has slots for some traps and columns for some days. Both are in order, so a trap's slot and
// a day's column are their ranks among those that have one, and a range of days is a range of
// columns.
//
// Traps and days are taken to be in range here. trapbits.stet refuses those that aren't.

part presence/specs, presence/slots, presence/columns, presence/recording, presence/queries
part presence/plain, proofs/presence

import ./bits { all_bits, bits_below, bits_from, has_bit_in, only_bit, widen_bits }
import ./grid { Grid, are_places }
import ./ranked { Rank, RankedSet }
import ./steps { step_for }

pub type Presence {
  pub readonly traps: Size,
  pub readonly days: Size,
  // The traps that have a slot. If they're a stretch, `stretch_start` is the first of them.
  slot_traps: RankedSet,
  stretch_start: Size?,
  // The days that have a column, which come one at a time or in whole words.
  column_days: RankedSet,
  has_single_days: Bool,
  rarity: Rarity,
  grid: Grid,
  // A bit for each day on which any trap had the species, so that a first detection needn't read
  // the grid.
  anywhere: List<u64>,
  // The day that `set` can add to without finding its column.
  current: CurrentDay,
} where anywhere.size == (days + 63) / 64

pub fn Presence.new(traps: Size, days: Size) -> Presence {
  claim result.traps == traps and result.days == days
  claim every trap: Int, day: Int { not result.holds(trap, day) }
  claim result.is_valid()

  Presence {
    traps,
    days,
    slot_traps: RankedSet.new(),
    stretch_start: none,
    column_days: RankedSet.new(),
    has_single_days: true,
    rarity: Rarity {},
    grid: Grid.new(),
    anywhere: List.filled((days + 63) / 64, u64(0)),
    current: CurrentDay {},
  }
}

pub fn Presence.grow(edit self, traps: Size, days: Size) {
  proved require @traps <= traps, @days <= days, @is_valid(), @lies_within(@traps, @days)
  claim @is_grown_from(old self, traps, days)

  has_higher_limit = scatter_limit(traps) > scatter_limit(@traps)
  @anywhere.grow_to((days + 63) / 64, 0)
  @traps = traps
  @days = days

  // The new traps have no slots, and the new days have no sightings and aren't marked.
  proof @slot_traps.ranks_are_in_order(old @traps, traps)
  prove every t: Int, d: Int { @holds(t, d) == (old self).holds(t, d) }
  prove every d: Int { @is_anywhere(d) == (old self).is_anywhere(d) }
  prove every d: Int { @is_marked(d) == (old self).is_marked(d) }

  // A stretch that was cheap in a narrow region could spread across a wide one for a few sightings.
  if has_higher_limit and @stretch_start is not none {
    homes = @traps_seen(0, days)
    if homes.size <= scatter_limit(traps) { @scatter(homes) }
  }
}
