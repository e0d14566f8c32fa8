// Asks when a quarantine can be lifted.

import trapbits { Region, Species }
import /test_support/sightings { moth }

const beetle = Species(2002)

fn outbreak() -> Region {
  var region = Region.new(traps: 10, days: 400)
  for code in [1001, 2002] { _ = region.add_species(code) }
  for (trap, day) in [(0, 10), (3, 40), (3, 63), (9, 64), (5, 130)] { region.set(moth, trap, day) }
  region.set(beetle, trap: 0, day: 80)
  region
}

test "each catch starts the wait again, unless it's on the lifting day" {
  region = outbreak()
  expect region.lifting_day(moth, from: 10, wait: 30) == 95
  expect region.lifting_day(moth, from: 10, wait: 90) == 221
  expect region.lifting_day(moth, from: 10, wait: 29) == 40
}

test "the wait can be over before the first catch, or start after the last" {
  region = outbreak()
  expect region.lifting_day(moth, from: 0, wait: 10) == 10
  expect region.lifting_day(moth, from: 0, wait: 11) == 22
  expect region.lifting_day(moth, from: 200, wait: 30) == 230
}

test "a wait can be longer than a word, or no days at all" {
  region = outbreak()
  expect region.lifting_day(moth, from: 65, wait: 65) == 130
  expect region.lifting_day(moth, from: 65, wait: 66) == 197
  expect region.lifting_day(moth, from: 64, wait: 0) == 64
  expect region.lifting_day(moth, from: 64, wait: 1) == 66
}

test "each species has its own wait, even one with no sightings" {
  var region = outbreak()
  expect region.lifting_day(beetle, from: 0, wait: 100) == 181
  unseen = region.add_species(3003)
  expect region.lifting_day(unseen, from: 5, wait: 30) == 35
}

test "the lifting day follows late records and corrections" {
  var region = outbreak()
  region.set(moth, trap: 7, day: 70)
  expect region.lifting_day(moth, from: 10, wait: 30) == 101
  region.set(moth, trap: 7, day: 40)
  region.set(moth, trap: 3, day: 40, is_present: false)
  expect region.lifting_day(moth, from: 10, wait: 30) == 101
  region.set(moth, trap: 7, day: 40, is_present: false)
  expect region.lifting_day(moth, from: 10, wait: 30) == 41
}

test "a question with several faults is refused for the first" {
  region = outbreak()
  expect region.lifting_day(Species(7), from: -1, wait: -1) fails :unknown_species
  expect region.lifting_day(moth, from: -1, wait: -1) fails :before_season
  expect region.lifting_day(moth, from: 10, wait: -1) fails :negative_count
  expect region.lifting_day(moth, from: 401, wait: -1) fails :negative_count
}

test "a region that's opened and grown gives lifting days too" {
  var region = Region.open(outbreak().save())
  region.grow(traps: 12, days: 800)
  expect region.lifting_day(moth, from: 10, wait: 30) == 95
  region.set(moth, trap: 11, day: 94)
  expect region.lifting_day(moth, from: 10, wait: 30) == 125
}

test "a catch in every word holds a quarantine for years" {
  var region = Region.new(traps: 5000, days: 3653)
  pest = region.add_species(1)
  for day in 0..=2944 by 64 { region.set(pest, trap: 4999, day) }
  region.set(pest, trap: 0, day: 3001)
  expect region.lifting_day(pest, from: 0, wait: 63) == 64
  expect region.lifting_day(pest, from: 0, wait: 64) == 3066
  expect region.lifting_day(pest, from: 0, wait: 365) == 3367
}

test "a wait is answered if it's over by the season's end, and refused if it isn't" {
  // Growing leaves room for more days than the season has, and those mustn't count as quiet.
  var region = outbreak()
  end = each(400, 401, 448)
  region.grow(traps: 10, days: end)
  expect region.lifting_day(moth, from: end - 30, wait: 30) == end
  expect region.lifting_day(moth, from: end - 30, wait: 31) fails :past_season_end
  expect region.lifting_day(moth, from: end, wait: 0) == end
  expect region.lifting_day(moth, from: end + 1, wait: 0) fails :past_season_end

  // This wait would fit, but for the catches.
  expect region.lifting_day(moth, from: 10, wait: end - 131) == end
  expect region.lifting_day(moth, from: 10, wait: end - 130) fails :past_season_end
  region.grow(traps: 10, days: end + 1)
  expect region.lifting_day(moth, from: 10, wait: end - 130) == end + 1
}

test "a start or a wait far in the future is refused" {
  (from, wait) =
    each((Int.max_value(), 0), (1, Int.max_value()), (Int.max_value(), Int.max_value()))
  expect outbreak().lifting_day(moth, from, wait) fails :past_season_end
}

test "a season of no days has only a wait of none" {
  var region = Region.new(traps: each(0, 1), days: 0)
  _ = region.add_species(1001)
  expect region.lifting_day(moth, from: 0, wait: 0) == 0
  expect region.lifting_day(moth, from: 0, wait: 1) fails :past_season_end
}

test "a copy that's grown gives a forecast, and the original carries on apart from it" {
  var region = Region.new(traps: 10, days: 101)
  region.set(region.add_species(1001), trap: 0, day: 100)
  expect region.lifting_day(moth, from: 100, wait: 30) fails :past_season_end

  var forecast = copy region
  forecast.grow(traps: 10, days: 131)
  expect forecast.lifting_day(moth, from: 100, wait: 30) == 131
  expect region.days == 101
  expect region.lifting_day(moth, from: 100, wait: 30) fails :past_season_end

  region.grow(traps: 10, days: 102)
  region.set(moth, trap: 4, day: 101)
  expect not forecast.was_present(moth, trap: 4, day: 101)
  expect forecast.lifting_day(moth, from: 100, wait: 30) == 131
}
