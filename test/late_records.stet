// Enters 300 rare species across 5,000 traps and ten years in several orders, and checks the
// answers and the size of the records.

import bytes
import random
import trapbits { Days, Region, Species }

const traps = 5000
const season_days = 3653
const species_count = 300
const most_bytes = 100_000_000

data Sighting { code: Int, trap: Int, day: Int }

fn check(order: Str, sightings: [Sighting]) {
  var region = Region.new(traps, season_days), buffer = List.filled(traps, 0)
  for code in 0..species_count { _ = region.add_species(code) }
  for it in sightings { region.set(Species(it.code), it.trap, it.day) }

  moth = Species(0)
  count = region.occupied_traps(moth, Days { first: 9, count: 10 }, edit buffer)
  if region.days_seen(moth, trap: 0, days: region.season()) != 2
      or region.first_detection(moth, Days { first: 1, count: season_days - 1 }) != 9
      or buffer[..count] != [0, 1237]
      or not sightings.all(it => region.was_present(Species(it.code), it.trap, it.day)) {
    panic("{order}: a wrong answer")
  }

  size = bytes.memory_size(region) else panic("a Region can be measured")
  Console.print("{order}: {size.with_commas()} bytes")
  if size > most_bytes { panic("{order}: the records are too large") }
}

fn main() {
  var sightings = List<Sighting>()
  for code in 0..species_count {
    for i in 0..200 {
      sightings.push(Sighting {
        code,
        trap: (1237 * i + 17 * code) % traps,
        day: 18 * i + code % 18,
      })
    }
  }

  sightings.sort_by(it => it.day)
  for code in 0..species_count {
    sightings.push(Sighting { code, trap: code, day: code % 18 + 9 })
  }

  check("by day, with one late", sightings)
  sightings.sort_by(it => -it.day)
  check("backward", sightings)
  var rng = random.new(1)
  rng.shuffle(edit sightings)
  check("shuffled", sightings)
}
