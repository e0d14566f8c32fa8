// Rules about several calls, as a caller sees them. Each function makes the real public calls on
// any region at all, and is proved to return true.

must not panic

import crc
import ./trapbits { Days, Region, Species }

// A sighting is never lost, whatever species is added after it, and whatever is recorded for
// another species, trap or day.
pub fn keeps_a_sighting(
  edit region: Region,
  species: Species,
  trap: Int,
  day: Int,
  later_code: Int,
  later: [(Species, Int, Int, Bool)],
) -> Bool {
  claim succeeds
    == ((old region).knows(species) and 0 <= trap < old region.traps and 0 <= day < old region.days)
  claim if succeeds { result }

  region.set(species, trap, day)
  _ = region.add_species(later_code)
  for (s, t, d, is_present) in later {
    invariant region.holds(species, trap, day)

    if s != species or t != trap or d != day {
      region.set(s, t, d, is_present) catch _ {}
    }
  }

  region.was_present(species, trap, day)
    and region.days_seen(species, trap, Days { first: day, count: 1 }) == 1
    and region.first_detection(species, region.season()) is some(first)
    and first <= day
}

// A species from the north never passes for one that has another code. The south takes its sighting
// just if it has the same code, and no other code's record changes.
pub fn keeps_species_apart(
  edit north: Region,
  edit south: Region,
  code: Int,
  trap: Int,
  day: Int,
) -> Bool {
  claim result
    == ((old south).knows(Species(code)) and 0 <= trap < south.traps and 0 <= day < south.days)
  claim if result { south.holds(Species(code), trap, day) }
  claim every other: Species, t: Int, d: Int {
    if Int(other) != code { south.holds(other, t, d) == (old south).holds(other, t, d) }
  }

  south.set(north.add_species(code), trap, day) catch _ { return false }
  true
}

// A first detection is never made up, as it would be if it outlived the sighting that's taken back.
pub fn detects_only_sightings(region: Region, species: Species, days: Days) -> Bool {
  claim if succeeds { result }

  day = region.first_detection(species, days) else return true
  for trap in 0..region.traps {
    if region.was_present(species, trap, day) { return true }
  }

  false
}

// A trap is never left off the list if it had the species on one of the days, nor put on it if not.
pub fn lists_a_trap_if_seen(region: Region, species: Species, trap: Int, days: Days) -> Bool {
  claim if succeeds { result }

  var buffer = List.filled(region.traps, 0)
  count = region.occupied_traps(species, days, edit buffer)
  seen = region.days_seen(species, trap, days)
  spec each_day = range_list(days.first, days.end())
  proof count_range(each_day, day => region.holds(species, trap, day))
  prove every day in days.first..days.end() { each_day[day - days.first] == day }
  prove (seen > 0) == any day in days.first..days.end() { region.holds(species, trap, day) }
  prove range_list(0, region.traps)[trap] == trap
  buffer[..count].has(trap) == (seen > 0)
}

// A quarantine is never lifted on the strength of a day that had a catch, or that the season
// doesn't have.
pub fn lifts_only_after_quiet_days(
  region: Region,
  species: Species,
  from: Int,
  wait: Int,
  trap: Int,
  days_before: Int,
) -> Bool {
  require 0 <= trap < region.traps, 1 <= days_before <= wait
  claim result

  lifting = region.lifting_day(species, from, wait) catch _ { return true }
  day = lifting - days_before
  from <= day and not (region.was_present(species, trap, day) catch _ { return false })
}

// Growers are never kept waiting: the query agrees with a caller who goes one day at a time and
// starts again after each catch, and is refused only if that caller is.
pub fn lifts_as_found_by_day(region: Region, species: Species, from: Size, wait: Size) -> Bool {
  require from <= region.days
  claim if region.knows(species) { succeeds and result }

  found = some(region.lifting_day(species, from, wait)) catch :past_season_end { none }
  var start = from
  for day in from..region.days {
    invariant from <= start <= day <= start + wait and region.is_quiet(species, start, day)
    invariant start == from or not region.is_quiet(species, start - 1, start)
    invariant every end in from + wait..day { not region.is_quiet(species, end - wait, end) }

    if day - start == wait { return found == day }
    if region.first_detection(species, Days { first: day, count: 1 }) is not none {
      start = day + 1
    }
  }

  found == if region.days - start == wait { some(region.days) } else { none }
}

// No day is dropped or counted twice where one report ends and the next begins.
pub fn counts_add_up(region: Region, species: Species, trap: Int, cut: Size) -> Bool {
  claim if succeeds { result }

  region.days_seen(species, trap, region.season())
    == region.days_seen(species, trap, Days { first: 0, count: cut })
      + region.days_seen(species, trap, Days { first: cut, count: region.days - cut })
}

// Growing never loses, moves or invents a sighting, as a caller finds by asking about any one.
pub fn grows_around_sightings(
  edit region: Region,
  traps: Int,
  days: Int,
  species: Species,
  trap: Int,
  day: Int,
) -> Bool {
  claim if succeeds { result }

  was_seen =
    0 <= trap < region.traps and 0 <= day < region.days and region.was_present(species, trap, day)
  region.grow(traps, days)
  region.was_present(species, trap, day) == was_seen
}

// What's saved always opens, and has the same records. Each query's answer is claimed in terms of
// those.
pub fn opens_what_was_saved(region: Region) -> ProofOnly<Bool> {
  claim succeeds and result

  opened = Region.open(region.save())
  proof_only(opened.has_records_of(region))
}

fn opens(bytes: [u8]) -> Bool {
  _ = Region.open(bytes) catch _ { return false }
  true
}

pub fn refuses_bytes_cut_short(region: Region, size: Size) -> Bool {
  claim result

  bytes = region.save()
  size >= bytes.size or not opens(bytes[..size])
}

pub fn refuses_added_bytes(region: Region, more: [u8]) -> Bool {
  claim result

  var bytes = region.save()
  bytes.extend(more)
  more.is_empty() or not opens(bytes)
}

pub fn refuses_a_changed_byte(region: Region, at: Size, byte: u8) -> Bool {
  claim result

  var bytes = region.save()
  if at >= bytes.size or bytes[at] == byte { return true }

  spec end = bytes.size - 4
  spec checked = bytes[..end]
  proof if at < end { crc.crc32_shows_change(0, checked, at, byte) }
  bytes[at] = byte
  not opens(bytes)
}

// Offices can compare their copies by the bytes.
pub fn saves_same_bytes_for_same_records(ours: Region, theirs: Region) -> Bool {
  claim succeeds and result == ours.has_records_of(theirs)

  (our_bytes, their_bytes) = (ours.save(), theirs.save())
  proof if ours.has_records_of(theirs) { ours.records_decide_bytes(our_bytes, theirs, their_bytes) }

  // If the bytes are the same, both regions have the records that opening them finds.
  _ = Region.open(our_bytes)
  our_bytes == their_bytes
}
