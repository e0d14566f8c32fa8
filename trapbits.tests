test "a record is kept until it's taken back" {
  var region = Region.new(traps: 3, days: 200)
  moth = region.add_species(1001)
  day = each(0, 63, 64, 199)
  expect not region.was_present(moth, 2, day)
  region.set(moth, 2, day)
  region.set(moth, 2, day)
  expect region.was_present(moth, 2, day)
  region.set(moth, 2, day, is_present: false)
  expect not region.was_present(moth, 2, day)
}

test "setting one day changes no other day, trap or species" {
  var region = Region.new(traps: 2, days: 130)
  all_species = [region.add_species(1001), region.add_species(2002)]
  background = each(false, true)
  for species in all_species {
    for trap in 0..2 {
      for day in 0..130 { region.set(species, trap, day, background) }
    }
  }

  changed = (all_species[1], 1, each(0, 1, 63, 64, 127, 128, 129))
  region.set(changed.0, changed.1, changed.2, not background)
  for species in all_species {
    for trap in 0..2 {
      for day in 0..130 {
        is_changed = (species, trap, day) == changed
        expect region.was_present(species, trap, day) == (background != is_changed)
      }
    }
  }
}

test "a day outside the season is refused, even if the last word has room for it" {
  var region = Region.new(traps: 1, days: 100)
  moth = region.add_species(1001)
  late = each(100, 127, 128, Int.max_value())
  expect region.set(moth, 0, late) fails :past_season_end
  expect region.was_present(moth, 0, late) fails :past_season_end
  early = each(-1, Int.min_value())
  expect region.set(moth, 0, early) fails :before_season
  expect region.was_present(moth, 0, early) fails :before_season
}

test "an unknown trap or species is refused" {
  var region = Region.new(traps: 1, days: 100)
  moth = region.add_species(1001)
  unknown = each(-1, 1, Int.max_value())
  expect region.set(moth, unknown, 0) fails :unknown_trap
  expect region.was_present(moth, unknown, 0) fails :unknown_trap
  expect region.set(Species(unknown), 0, 0) fails :unknown_species
  expect region.was_present(Species(unknown), 0, 0) fails :unknown_species
  expect region.days_seen(moth, unknown, region.season()) fails :unknown_trap
  expect region.days_seen(Species(unknown), 0, region.season()) fails :unknown_species
  expect region.first_detection(Species(unknown), region.season()) fails :unknown_species
  var buffer = [0]
  expect region.occupied_traps(Species(unknown), week_from(0), edit buffer) fails :unknown_species
}

test "days are counted over every range, wherever in a word it starts and ends" {
  var region = Region.new(traps: 2, days: 140)
  moth = region.add_species(1001)
  for day in 0..140 {
    region.set(moth, 0, day)
    region.set(moth, 1, day, is_present: day % 3 == 0)
  }

  for first in 0..=140 {
    for end in first..=140 {
      days = Days { first, count: end - first }
      expect region.days_seen(moth, 0, days) == days.count
      expect region.days_seen(moth, 1, days) == end.ceil_div(3) - first.ceil_div(3)
    }
  }
}

test "a lone sighting is the first detection of just the ranges that hold it" {
  var region = Region.new(traps: 2, days: 140)
  moth = region.add_species(1001)
  day = each(0, 1, 63, 64, 127, 128, 139)
  region.set(moth, 1, day)
  for first in 0..=140 {
    for end in first..=140 {
      expected = if first <= day < end { some(day) } else { none }
      expect region.first_detection(moth, Days { first, count: end - first }) == expected
    }
  }
}

test "a first detection stands until every trap's record of that day is taken back" {
  var region = Region.new(traps: 3, days: 200)
  moth = region.add_species(1001)
  expect region.first_detection(moth, region.season()) is none
  for (trap, day) in [(0, 150), (1, 70), (2, 70)] { region.set(moth, trap, day) }
  for (trap, day, expected) in [(0, 70, 70), (1, 70, 70), (2, 70, 150)] {
    region.set(moth, trap, day, is_present: false)
    expect region.first_detection(moth, region.season()) == expected
  }

  region.set(moth, 0, 150, is_present: false)
  expect region.first_detection(moth, region.season()) is none
}

test "each week lists its own traps, even if it spans two words" {
  var region = Region.new(traps: 150, days: 150)
  moth = region.add_species(1001)
  for trap in 0..150 { region.set(moth, trap, day: trap) }
  var buffer = List.filled(region.traps, 0)
  for first in 0..=143 {
    expect region.occupied_traps(moth, week_from(first), edit buffer) == 7
    expect buffer[..7] == List.filled_by(7, i => first + i)
  }

  expect region.occupied_traps(moth, week_from(144), edit buffer) fails :past_season_end
}

test "all of a region's traps can be occupied, or none" {
  traps = each(0, 1, 63, 64, 65, 128)
  var region = Region.new(traps, days: 14)
  moth = region.add_species(1001)
  all_traps = List.filled_by(traps, trap => trap)
  for trap in all_traps { region.set(moth, trap, day: 6) }
  var buffer = List.filled(traps, 0)
  expect region.occupied_traps(moth, week_from(0), edit buffer) == traps
  expect buffer == all_traps
  expect region.occupied_traps(moth, week_from(7), edit buffer) == 0
}

test "a small buffer is refused, even in a week whose traps would fit" {
  var region = Region.new(traps: 3, days: 7)
  moth = region.add_species(1001)
  region.set(moth, 1, 0)
  var buffer = [9, 9]
  expect region.occupied_traps(moth, week_from(0), edit buffer) fails :small_buffer
  expect buffer == [9, 9]
}

test "a buffer can be the middle of a longer list, and the rest of that is left alone" {
  var region = Region.new(traps: 10, days: 100), list = List.filled(30, -1)
  moth = region.add_species(1001)
  for trap in 0..9 { region.set(moth, trap, day: 63) }
  expected = List.filled(5, -1) + List.filled_by(9, trap => trap) + List.filled(16, -1)
  expect region.occupied_traps(moth, week_from(60), edit list[5..15]) == 9
  expect list == expected
  expect region.occupied_traps(moth, week_from(60), edit list[15..24]) fails :small_buffer
  expect list == expected
}

test "a season of no days has nothing in it" {
  var region = Region.new(traps: 1, days: 0), buffer = [0]
  moth = region.add_species(1001)
  expect region.days_seen(moth, 0, region.season()) == 0
  expect region.first_detection(moth, region.season()) is none
  expect region.occupied_traps(moth, region.season(), edit buffer) == 0
}

test "a range that isn't all inside the season is refused" {
  var region = Region.new(traps: 1, days: 100)
  moth = region.add_species(1001)
  (first, count, refusal) = each(
    (0, 101, Refusal.past_season_end),
    (94, 7, Refusal.past_season_end),
    (100, 1, Refusal.past_season_end),
    (101, 0, Refusal.past_season_end),
    (Int.max_value(), Int.max_value(), Refusal.past_season_end),
    (-1, 7, Refusal.before_season),
    (Int.min_value(), Int.max_value(), Refusal.before_season),
    (5, -1, Refusal.negative_count),
  )

  days = Days { first, count }
  expect refusal_of(() => region.days_seen(moth, 0, days)) == refusal
  expect refusal_of(() => region.first_detection(moth, days)) == refusal
  var buffer = [0]
  expect refusal_of(() => region.occupied_traps(moth, days, edit buffer)) == refusal
}

fn refusal_of<T: Owned>(query: fn() -> T fails Refusal) -> Refusal? {
  _ = query() catch refusal { return refusal }
  none
}

test "a day that was emptied is detected again once it has a new sighting" {
  var region = Region.new(traps: 3, days: 10)
  moth = region.add_species(1001)
  for trap in 0..3 { region.set(moth, trap, day: 5) }
  for trap in 0..3 { region.set(moth, trap, day: 5, is_present: false) }
  expect region.first_detection(moth, region.season()) is none
  region.set(moth, trap: 1, day: 5)
  expect region.first_detection(moth, region.season()) == 5
}

test "a day stays detected while one trap has it, however far that is from the others" {
  var region = Region.new(traps: 300, days: 10)
  moth = region.add_species(1001)
  for trap in 0..300 { region.set(moth, trap, day: 5) }
  kept = each(0, 63, 64, 150, 299)
  is_backward = each(false, true)
  for i in 0..300 {
    trap = if is_backward { 299 - i } else { i }
    if trap != kept { region.set(moth, trap, day: 5, is_present: false) }
    expect region.first_detection(moth, region.season()) == 5
  }

  region.set(moth, kept, day: 5, is_present: false)
  expect region.first_detection(moth, region.season()) is none
}

test "a call with several faults is refused for the first" {
  var region = Region.new(traps: 1, days: 100), no_room = List<Int>()
  moth = region.add_species(1001)
  expect region.days_seen(Species(1), 1, Days { first: -1, count: -1 }) fails :unknown_species
  expect region.days_seen(moth, 1, Days { first: -1, count: -1 }) fails :unknown_trap
  expect region.days_seen(moth, 0, Days { first: -1, count: -1 }) fails :before_season
  expect region.days_seen(moth, 0, Days { first: 200, count: -1 }) fails :negative_count
  expect region.occupied_traps(moth, week_from(99), edit no_room) fails :past_season_end
}

test "each refusal's message names its own fault" {
  expect Refusal.all.map(refusal => "{refusal.name}: {refusal}") == [
    "unknown_species: the species hasn't been added to this region",
    "unknown_trap: the region has no such trap",
    "before_season: a day is before the season's start",
    "past_season_end: a day is past the season's end",
    "negative_count: the number of days is negative",
    "small_buffer: the buffer doesn't have room for all of the region's traps",
    "smaller_total: a total is less than the region already has",
    "total_too_large: a total is over 2^56",
  ]
}
