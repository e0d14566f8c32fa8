// Checks how many bytes a species is saved in, and how much room it takes once it's opened.

import random
import trapbits { Region }
import /test_support/checks { size_of }
import /test_support/sightings { moth }

// Returns a region whose sightings are these gaps apart, going by day, and how many there are.
fn region_with(traps: Size, days: Size, next_gap: fn() -> Int) -> (Region, Int) {
  var region = Region.new(traps, days), cell = 0, sightings = 0
  _ = region.add_species(Int(moth))
  while cell < traps * days {
    region.set(moth, cell % traps, cell / traps)
    sightings += 1
    cell += next_gap()
  }

  (region, sightings)
}

fn expect_small(region: Region, sightings: Int) {
  var empty = Region.new(region.traps, region.days)
  _ = empty.add_species(Int(moth))
  saved = region.save()
  size = saved.size - empty.save().size
  expect size <= 16 * sightings
  expect size <= region.traps * region.days / 8 + 16

  opened = Region.open(saved)
  expect opened.save() == saved
  expect size_of(opened) == size_of(region)
}

test "a species takes at most 16 bytes a sighting or a bit a cell, in a region of any shape" {
  set_time_limit(120s)
  (traps, days) = each((1, 20_000), (20_000, 1), (3, 7000), (150, 150))

  // A gap of 72 cells is the shortest that always ends a run.
  gap = each(1, 9, 64, 65, 71, 72, 73, 5000)
  (region, sightings) = region_with(traps, days, () => gap)
  expect_small(region, sightings)
}

test "so does one whose sightings come at random" (seed: u32, traps: u8, days: u8, spread: u8) {
  set_time_limit(120s)
  var rng = random.new(seed)
  (region, sightings) =
    region_with(1 + Int(traps), 1 + Int(days), () => 1 + rng.below(4 + Int(spread)))
  expect_small(region, sightings)
}
