// Enters a rare species' sightings in different orders, and compares each result with going by day.

import random
import trapbits { Days, Region }
import /test_support/checks { answers, size_of }
import /test_support/orders { Order, reordered }
import /test_support/sightings { Sighting, moth, region_with }

const traps = 3000
const season_days = 3653

type OtherOrder = Order where it is not :by_day

// Returns up to 1,000 sightings by day, in some stretch of the traps and of the days.
fn rare_sightings(edit rng: random.Rng) -> List<Sighting> {
  width = 1 + rng.below(traps >> rng.below(4))
  length = 1 + rng.below(season_days >> rng.below(4))
  first = Sighting { trap: rng.below(traps - width + 1), day: rng.below(season_days - length + 1) }
  sightings = List.filled_by(1 + rng.below(1000), _ => Sighting {
    trap: first.trap + rng.below(width),
    day: first.day + rng.below(length),
  })

  sightings.sorted_by(it => it.day)
}

fn expect_same_as_by_day(edit rng: random.Rng, sightings: [Sighting], order: Order) {
  by_day = region_with(traps, season_days, sightings)
  other = region_with(traps, season_days, reordered(edit rng, sightings, order))
  expect size_of(other) <= 2 * size_of(by_day)

  first = rng.below(season_days)
  for days in [by_day.season(), Days { first, count: rng.below(season_days - first) }] {
    expect answers(other, moth, days) == answers(by_day, moth, days)
  }
}

test "no order changes a rare species' answers, or more than doubles its size" (
  seed: u32,
  order: OtherOrder,
) {
  set_time_limit(120s)
  var rng = random.new(seed)
  sightings = rare_sightings(edit rng)
  expect_same_as_by_day(edit rng, sightings, order)
}

test "a species of exactly 1,000 sightings is still rare" {
  set_time_limit(120s)
  var rng = random.new(1)

  // Those of the second shape have all the days of their words, so only their traps can waste room.
  (width, days_apart) = each((1000, 3), (520, 1))
  sightings =
    List.filled_by(1000, i => Sighting { trap: 1200 + i * 331 % width, day: i * days_apart })
  expect_same_as_by_day(edit rng, sightings, each(Order.all))
}

test "entering a rare species' sightings before the region gains traps doesn't double its size" {
  set_time_limit(120s)

  // These are too many to stay scattered in the narrow region, but not in the full one.
  (narrow, homes) = each((10, 2), (1000, 40))
  early = List.filled_by(homes, i => Sighting { trap: i * narrow / homes, day: 10 * i })
  later = List.filled_by(200, i => Sighting { trap: traps - 1, day: 1000 + 10 * i })

  var grown = Region.new(narrow, season_days)
  _ = grown.add_species(Int(moth))
  for it in early { grown.set(moth, it.trap, it.day) }
  for total in narrow..=traps by each(1, traps - narrow) { grown.grow(total, season_days) }
  for it in later { grown.set(moth, it.trap, it.day) }

  full = region_with(traps, season_days, early + later)
  expect size_of(grown) <= 2 * size_of(full)
  expect answers(grown, moth, full.season()) == answers(full, moth, full.season())
}
