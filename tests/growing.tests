// Gives regions more traps and days.

import trapbits { Days, Refusal, Region, week_from }
import ./helpers { moth, small_region }

test "a grown region's rules follow its new size" {
  var region = small_region(), buffer = List.filled(12, 0)
  expect region.occupied_traps(moth, week_from(98), edit buffer) fails :past_season_end
  region.grow(traps: 12, days: 130)
  expect region.season() == Days { first: 0, count: 130 }
  expect region.occupied_traps(moth, week_from(98), edit buffer) == 1 and buffer[0] == 9
  expect region.days_seen(moth, 11, region.season()) == 0

  new_days = Days { first: 100, count: 30 }
  expect region.first_detection(moth, new_days) is none
  region.set(moth, trap: 11, day: 129)
  expect region.first_detection(moth, new_days) == 129

  expect region.set(moth, trap: 0, day: 130) fails :past_season_end
  expect region.set(moth, trap: 12, day: 0) fails :unknown_trap
  expect region.occupied_traps(moth, week_from(98), edit buffer[..10]) fails :small_buffer
}

test "a total that's too small or too large is refused, and neither changes" {
  var region = small_region()
  (traps, days, refusal) = each(
    (9, 200, Refusal.smaller_total),
    (20, 99, Refusal.smaller_total),
    (-1, -1, Refusal.smaller_total),
    (9, Int.max_value(), Refusal.smaller_total),
    ((1 << 56) + 1, 200, Refusal.total_too_large),
    (20, Int.max_value(), Refusal.total_too_large),
  )

  var found: Refusal? = none
  region.grow(traps, days) catch e { found = e }
  expect found == refusal
  expect region.traps == 10 and region.days == 100 and region.save() == small_region().save()
}

test "the totals may stay as they are, or be the largest" {
  var region = small_region(), empty = Region.new(traps: 0, days: 0)
  region.grow(traps: 10, days: 100)
  expect region.traps == 10 and region.days == 100 and region.save() == small_region().save()
  empty.grow(traps: 1 << 56, days: 1 << 56)
  expect empty.traps == 1 << 56 and empty.days == 1 << 56
}

test "a common species whose days have whole words gains no sightings in the new days" {
  var region = Region.new(traps: 30, days: 100)
  _ = region.add_species(Int(moth))
  for day in reverse 0..100 {
    for trap in 0..30 { region.set(moth, trap, day) }
  }

  region.grow(traps: 31, days: each(101, 128, 129, 300))
  expect region.first_detection(moth, Days { first: 100, count: region.days - 100 }) is none
  region.set(moth, trap: 30, day: region.days - 1)
  for trap in 0..31 {
    expect region.days_seen(moth, trap, region.season()) == if trap < 30 { 100 } else { 1 }
  }
}
