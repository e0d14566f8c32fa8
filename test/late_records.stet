// Enters 300 rare species across 5,000 traps and ten years in several orders, and checks the
// answers and the size of the records.

import random
import trapbits { Days, Species }
import /test_support/checks { check, occupied, size_of }
import /test_support/sightings { Sighting, rare_survey, region_with }

const traps = 5000
const season_days = 3653
const species_count = 300
const most_bytes = 100_000_000

fn check_order(order: Str, sightings: [Sighting]) {
  region = region_with(traps, season_days, sightings)
  moth = Species(0)
  Console.print("{order}: {size_of(region).with_commas()} bytes")
  check(size_of(region) <= most_bytes, "the records take at most 100 MB")
  check(region.days_seen(moth, 0, region.season()) == 2, "trap 0 has two days")
  check(region.first_detection(moth, Days { first: 1, count: 3652 }) == 9, "day 9 is next")
  check(occupied(region, moth, Days { first: 9, count: 10 }) == [0, 1237], "it's at two traps")
  check(sightings.all(it => region.was_present(Species(it.code), it.trap, it.day)), "none is lost")
}

fn main() {
  var sightings = rare_survey()
  for code in 0..species_count {
    sightings.push(Sighting { code, trap: code, day: code % 18 + 9 })
  }

  check_order("by day, with one late", sightings)
  sightings.sort_by(it => -it.day)
  check_order("backward", sightings)
  var rng = random.new(1)
  rng.shuffle(edit sightings)
  check_order("shuffled", sightings)
}
