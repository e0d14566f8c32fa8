// Gives regions more traps and days.

import trapbits { Days, Refusal, Region, week_from }
import /test_support/checks { occupied, size_of }
import /test_support/sightings { Sighting, moth, region_with, small_region }

test "a grown region's rules follow its new size" {
  var region = small_region(), buffer = List.filled(12, 0)
  expect region.occupied_traps(moth, week_from(98), edit buffer) fails :past_season_end
  region.grow(traps: 12, days: 130)
  expect region.season() == Days { first: 0, count: 130 }
  expect region.occupied_traps(moth, week_from(98), edit buffer) == 1 and buffer[0] == 9
  expect region.days_seen(moth, 11, region.season()) == 0

  new_days = Days { first: 100, count: 30 }
  expect region.first_detection(moth, new_days) is none
  region.set(moth, trap: 11, day: 129)
  expect region.first_detection(moth, new_days) == 129

  expect region.set(moth, trap: 0, day: 130) fails :past_season_end
  expect region.set(moth, trap: 12, day: 0) fails :unknown_trap
  expect region.occupied_traps(moth, week_from(98), edit buffer[..10]) fails :small_buffer
}

test "a total that's too small or too large is refused, and neither changes" {
  var region = small_region()
  (traps, days, refusal) = each(
    (9, 200, Refusal.smaller_total),
    (20, 99, Refusal.smaller_total),
    (-1, -1, Refusal.smaller_total),
    (9, Int.max_value(), Refusal.smaller_total),
    ((1 << 56) + 1, 200, Refusal.total_too_large),
    (20, Int.max_value(), Refusal.total_too_large),
  )

  var found: Refusal? = none
  region.grow(traps, days) catch e { found = e }
  expect found == refusal
  expect region.traps == 10 and region.days == 100 and region.save() == small_region().save()
}

test "the totals may stay as they are, or be the largest" {
  var region = small_region(), empty = Region.new(traps: 0, days: 0)
  region.grow(traps: 10, days: 100)
  expect region.traps == 10 and region.days == 100 and region.save() == small_region().save()
  empty.grow(traps: 1 << 56, days: 1 << 56)
  expect empty.traps == 1 << 56 and empty.days == 1 << 56
}

test "a common species whose days have whole words gains no sightings in the new days" {
  var region = Region.new(traps: 30, days: 100)
  _ = region.add_species(Int(moth))
  for day in reverse 0..100 {
    for trap in 0..30 { region.set(moth, trap, day) }
  }

  region.grow(traps: 31, days: each(101, 128, 129, 300))
  expect region.first_detection(moth, Days { first: 100, count: region.days - 100 }) is none
  region.set(moth, trap: 30, day: region.days - 1)
  for trap in 0..31 {
    expect region.days_seen(moth, trap, region.season()) == if trap < 30 { 100 } else { 1 }
  }
}

test "a buffer only needs room for the region's traps, however many a species has room for" {
  var region = Region.new(traps: 0, days: 1280)
  _ = region.add_species(Int(moth))
  for trap in 0..200 {
    region.grow(traps: trap + 1, days: 1280)
    for day in 0..1280 by 64 { region.set(moth, trap, day + trap % 64) }

    var buffer = List.filled(trap + 1, 0)
    expect region.occupied_traps(moth, region.season(), edit buffer) == trap + 1
    expect buffer == List.filled_by(trap + 1, n => n)
    expect region.set(moth, trap + 1, day: 0) fails :unknown_trap
  }
}

test "a grown region keeps the same traps scattered as it does once it's reopened" {
  set_time_limit(120s)

  // The limit for scattered traps is 33 at 1,024 traps, and 41 just after.
  (traps, homes) = (each(1000, 1024, 1025, 1280), each(32, 33, 34, 41, 42))
  var region = Region.new(traps: 0, days: 200)
  _ = region.add_species(Int(moth))
  for trap in 0..traps {
    region.grow(trap + 1, days: 200)
    if trap % 20 == 0 and trap / 20 < homes {
      for day in reverse 0..5 * trap / 21 { region.set(moth, trap, day) }
      region.set(moth, trap, day: 199)
    }
  }

  opened = Region.open(region.save())
  for trap in 0..traps {
    seen = if trap % 20 == 0 and trap / 20 < homes { 5 * trap / 21 + 1 } else { 0 }
    expect opened.days_seen(moth, trap, opened.season()) == seen
  }

  expect size_of(opened) <= 2 * size_of(region) and size_of(region) <= 2 * size_of(opened)
}

test "a species whose sightings were all taken back starts afresh in a grown region" {
  var region = Region.new(traps: 10, days: 100)
  _ = region.add_species(1001)
  for trap in 0..10 { region.set(moth, trap, day: 5) }
  for trap in 0..10 { region.set(moth, trap, day: 5, is_present: false) }
  region.grow(traps: 5000, days: 100)
  expect region.first_detection(moth, region.season()) is none

  sightings = [Sighting { trap: 4999, day: 5 }, Sighting { trap: 3, day: 4 }]
  for it in sightings { region.set(moth, it.trap, it.day) }
  expect region.first_detection(moth, region.season()) == 4
  expect occupied(region, moth, week_from(0)) == [3, 4999]
  expect region.days_seen(moth, 9, region.season()) == 0
  expect region.save().size == 40
  expect region.save() == region_with(traps: 5000, days: 100, sightings: sightings).save()
}

test "a species that's added after growing goes by the region's totals, and not by its room" {
  var region = Region.new(traps: 4096, days: 64)
  region.grow(traps: 4097, days: 65)
  pest = region.add_species(7)
  region.set(pest, trap: 4096, day: 64)
  if each(false, true) { region = Region.open(region.save()) }

  expect region.was_present(pest, trap: 4096, day: 64)
  expect region.set(pest, trap: 4097, day: 64) fails :unknown_trap
  expect region.set(pest, trap: 4096, day: 65) fails :past_season_end

  var buffer = List.filled(4097, 0)
  expect region.occupied_traps(pest, week_from(58), edit buffer[..4096]) fails :small_buffer
  expect region.occupied_traps(pest, week_from(58), edit buffer) == 1 and buffer[0] == 4096
  expect region.lifting_day(pest, from: 60, wait: 4) == 64
  expect region.lifting_day(pest, from: 60, wait: 5) fails :past_season_end
  expect region.save().size == 35
}

test "a region of no traps is answered, saved and opened, and can be given its first" {
  var region = Region.new(traps: 0, days: 100), no_buffer = List<Int>()
  pest = region.add_species(5)
  expect region.set(pest, trap: 0, day: 0) fails :unknown_trap
  expect region.first_detection(pest, region.season()) is none
  expect region.occupied_traps(pest, week_from(0), edit no_buffer) == 0
  expect region.lifting_day(pest, from: 10, wait: 30) == 40
  expect region.save().size == 29

  var opened = Region.open(region.save())
  expect opened.species().map(it => Int(it)) == [5]
  opened.grow(traps: 1, days: 100)
  opened.set(pest, trap: 0, day: 39)
  expect opened.lifting_day(pest, from: 10, wait: 30) == 70
}
