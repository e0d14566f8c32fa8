// Which traps have a slot in the grid.
//
// At first a species' traps are scattered, and each that has had it gets a slot. Once there are too
// many, they become a stretch, in which each trap from the lowest to the highest has one.

part of presence

// Slots are given out one at a time to this many traps at most, since each moves the later ones.
const most_scattered = 256

// A species stays scattered until it has about one in this many of the region's traps. A stretch is
// quicker to record and to list, but can have a slot for every trap. So this is about how many
// times larger its grid can get by becoming one.
const traps_per_scattered = 32

// This goes by the same steps as a growing region's room for traps, so that a region has the same
// limit whether it was made, grown or opened.
fn scatter_limit(trap_room: Size) -> Int {
  min(1 + step_for(trap_room) / traps_per_scattered, most_scattered)
}

fn Presence.make_slot(edit self, trap: Size) {
  require trap < @trap_room
  proved require @is_laid_out(), not @slot_traps.holds(trap)
  claim @is_rearranged(old self) and @slot_traps.holds(trap)

  if @stretch_start is none and @slot_traps.size < scatter_limit(@trap_room) {
    @grid.insert_slot(@slot_traps.rank(trap))
    @slot_traps.add(trap)
    proof @slot_traps.range_raises_ranks((old self).slot_traps, trap, trap + 1)
  } else {
    @stretch_to(trap)
  }
}

// Gives a slot to this trap, and to each that lies between it and those that have one.
fn Presence.stretch_to(edit self, trap: Size) {
  require trap < @trap_room
  proved require @is_laid_out(), @grid.slots() > 0
  claim @is_rearranged(old self) and @slot_traps.holds(trap)

  spare = @grid.slots_to_spare()
  first = @slot_traps.member(0)
  last = @slot_traps.member(@slot_traps.size - 1)
  proof @slot_traps.members_lie_between(first, last)
  start = if trap < first { max(trap - spare, 0) } else { first }
  end = if trap > last { min(trap + 1 + spare, @trap_room) } else { last + 1 }

  if @stretch_start is none { @make_stretch(start, end) } else { @widen_stretch(first, start, end) }
}

// Widens the stretch that begins at `first`, so that it has each trap in `start..end`.
fn Presence.widen_stretch(edit self, first: Size, start: Size, end: Size) {
  proved require @is_laid_out(), @stretch_start == first
  proved require start <= first, first + @grid.slots() <= end <= @trap_room
  claim @is_rearranged(old self) and @slot_traps.is_range(start, end)

  @grid.pad_slots(before: first - start, after: end - first - @slot_traps.size)
  @slot_traps = RankedSet.of_range(start, end)
  @stretch_start = start
}

// Moves the scattered traps' slots into a stretch that has one for each trap in `start..end`.
fn Presence.make_stretch(edit self, start: Size, end: Size) {
  proved require start < end <= @trap_room, @is_laid_out()
  proved require every t: Int {
    if @slot_traps.holds(t) { start <= t < end }
  }

  claim @is_rearranged(old self) and @slot_traps.is_range(start, end)

  new_slots = List.filled_by(@slot_traps.size, slot => @slot_traps.member(slot) - start)
  @grid.spread_slots(end - start, new_slots)
  @slot_traps = RankedSet.of_range(start, end)
  @stretch_start = start

  // Each trap that had a slot still has that slot's bits, and no other trap has any.
  spec before = (old self).slot_traps
  prove every t: Int {
    if before.holds(t) {
      @slot_traps.holds(t) and new_slots[before.below(t)] == @slot_traps.below(t)
    }
  }

  prove every slot in new_slots { before.holds(start + slot) }
}

// Leaves a slot for just these traps, which have all of the sightings.
fn Presence.scatter(edit self, homes: [Int]) {
  proved require @is_valid(), are_places(homes, @trap_room)
  proved require every trap in homes { @slot_traps.holds(trap) }
  proved require every t: Int, d: Int {
    if @holds(t, d) { homes.has(t) }
  }

  claim @is_grown_from(old self, old @trap_room, old @day_room)

  var kept = RankedSet.new()
  for n, trap in homes {
    invariant every t: Int { kept.holds(t) == homes[..n].has(t) }

    kept.add(trap)
  }

  proof kept.all_are_below(@trap_room)
  old_slots = List.filled_by(kept.size, slot => @slot_traps.rank(kept.member(slot)))
  prove every t: Int {
    if kept.holds(t) { old_slots[kept.below(t)] == @slot_traps.below(t) }
  }

  @grid.keep_slots(old_slots)
  @slot_traps = kept
  @stretch_start = none
  @current.day = no_day
  prove @is_rearranged(old self)
  prove every d: Int { @is_anywhere(d) == (old self).is_anywhere(d) }
}
