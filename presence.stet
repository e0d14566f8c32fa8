// Where and when one species was seen, as one bit for each trap and day.
//
// Most species are absent from most traps for most of the year, so the bits are kept in a Grid that
// only has slots for some traps and columns for some days. Both are in order, so a trap's slot and
// a day's column are their ranks among those that have one, and a range of days is a range of
// columns.
//
// Traps and days are taken to be in range here. trapbits.stet refuses those that aren't.

part presence/specs, presence/slots, presence/columns, presence/recording, presence/queries
part presence/plain, proofs/presence

import ./bits { all_bits, bits_below, bits_from, has_bit_in, only_bit, widen_bits }
import ./grid { Grid, are_places }
import ./ranked { Rank, RankedSet }
import ./steps { step_for }

pub type Presence {
  // These are the region's room (see room.stet), and may be more than its totals. A function that
  // needs a total takes it as `traps` or `days`.
  pub readonly trap_room: Size,
  pub readonly day_room: Size,
  // The traps that have a slot. If they're a stretch, `stretch_start` is the first of them.
  slot_traps: RankedSet,
  stretch_start: Size?,
  // The days that have a column, which come one at a time or in whole words.
  column_days: RankedSet,
  has_single_days: Bool,
  rarity: Rarity,
  grid: Grid,
  // A bit for each day on which any trap had the species, so that a first detection needn't read
  // the grid.
  anywhere: List<u64>,
  // The day that `set` can add to without finding its column.
  current: CurrentDay,
} where anywhere.size == (day_room + 63) / 64

pub fn Presence.new(trap_room: Size, day_room: Size) -> Presence {
  claim result.trap_room == trap_room and result.day_room == day_room
  claim every trap: Int, day: Int { not result.holds(trap, day) }
  claim result.is_valid()

  Presence {
    trap_room,
    day_room,
    slot_traps: RankedSet.new(),
    stretch_start: none,
    column_days: RankedSet.new(),
    has_single_days: true,
    rarity: Rarity {},
    grid: Grid.new(),
    anywhere: List.filled((day_room + 63) / 64, u64(0)),
    current: CurrentDay {},
  }
}

pub fn Presence.grow(edit self, trap_room: Size, day_room: Size) {
  proved require @trap_room <= trap_room, @day_room <= day_room
  proved require @is_valid(), @lies_within(@trap_room, @day_room)
  claim @is_grown_from(old self, trap_room, day_room)

  has_higher_limit = scatter_limit(trap_room) > scatter_limit(@trap_room)
  @anywhere.grow_to((day_room + 63) / 64, 0)
  @trap_room = trap_room
  @day_room = day_room

  // The new traps have no slots, and the new days have no sightings.
  proof @slot_traps.ranks_are_in_order(old @trap_room, trap_room)
  prove every t: Int, d: Int { @holds(t, d) == (old self).holds(t, d) }

  // So the same days have a sighting somewhere,
  prove every d: Int { @is_anywhere(d) == (old self).is_anywhere(d) }

  // and the same days are marked.
  prove every d: Int { @is_marked(d) == (old self).is_marked(d) }

  // A stretch that was cheap in a narrow region could spread across a wide one for a few sightings.
  if has_higher_limit and @stretch_start is not none {
    homes = @traps_seen(0, day_room)
    if homes.size <= scatter_limit(trap_room) { @scatter(homes) }
  }
}
