// Uses species in more than one region.

import trapbits { Days, Region, Species, week_from }
import /test_support/sighting_set { SightingSet }
import /test_support/sightings { Sighting }

fn new_region() -> Region { Region.new(traps: 10, days: 100) }

fn expect_unknown(edit region: Region, species: Species, trap: Int, day: Int) {
  var buffer = List.filled(region.traps, 0)
  days = Days { first: day, count: 1 }
  expect region.set(species, trap, day) fails :unknown_species
  expect region.was_present(species, trap, day) fails :unknown_species
  expect region.days_seen(species, trap, days) fails :unknown_species
  expect region.first_detection(species, days) fails :unknown_species
  expect region.occupied_traps(species, days, edit buffer) fails :unknown_species
}

test "one region's moth isn't stored as another's beetle" {
  var north = new_region(), south = new_region()
  moth = north.add_species(1001)
  beetle = south.add_species(2002)
  expect_unknown(edit south, moth, trap: 3, day: 10)
  expect south.first_detection(beetle, south.season()) is none
}

test "a species works in each region that has its code, in whatever order it was added" {
  var north = new_region(), south = new_region(), buffer = List.filled(10, 0)
  (north_moth, north_beetle) = (north.add_species(1001), north.add_species(2002))
  (south_beetle, south_moth) = (south.add_species(2002), south.add_species(1001))
  for day in [63, 64] { south.set(north_moth, trap: 3, day: day) }
  for moth in [north_moth, south_moth] {
    expect south.days_seen(moth, 3, south.season()) == 2
    expect south.first_detection(moth, south.season()) == 63
    expect south.occupied_traps(moth, week_from(60), edit buffer) == 1 and buffer[0] == 3
    expect north.first_detection(moth, north.season()) is none
    expect Int(moth) == 1001
  }

  expect south.first_detection(south_beetle, south.season()) is none
  expect north.first_detection(north_beetle, north.season()) is none
  expect north_moth == south_moth and north_moth != north_beetle
}

test "adding a code again returns the same species, and keeps its sightings" {
  var region = new_region()
  moth = region.add_species(1001)
  region.set(moth, trap: 0, day: 5)
  again = region.add_species(1001)
  expect again == moth and region.was_present(moth, trap: 0, day: 5)
  region.set(again, trap: 0, day: 5, is_present: false)
  expect region.first_detection(moth, region.season()) is none
}

test "any Int is a code" {
  var region = new_region(), other = new_region()
  all_species = [0, -1, 4294967296, 9000000000000000].map(code => region.add_species(code))
  for n, species in all_species { region.set(species, trap: 0, day: n + 1) }
  for n, species in all_species {
    expect region.days_seen(species, 0, region.season()) == 1
    expect region.first_detection(species, region.season()) == n + 1
  }

  expect_unknown(edit region, other.add_species(1), trap: 0, day: 1)
}

test "a region lists each of its species once, in ascending order of code" {
  var region = new_region()
  expect region.species().is_empty()
  for code in [2002, Int.max_value(), -1, 1001, 2002, Int.min_value()] {
    _ = region.add_species(code)
  }

  expect region.species().map(it => Int(it)) == [Int.min_value(), -1, 1001, 2002, Int.max_value()]
}

test "a region and its copy share just the species from before the copy" {
  var original = new_region()
  moth = original.add_species(1001)
  var duplicate = copy original
  beetle = original.add_species(2002)
  wasp = duplicate.add_species(3003)
  expect original.set(moth, trap: 0, day: 0) succeeds
  expect duplicate.set(moth, trap: 0, day: 0) succeeds
  (trap, day) = each((0, 0), (99, 500))
  expect_unknown(edit original, wasp, trap, day)
  expect_unknown(edit duplicate, beetle, trap, day)
}

// There are few of these, so that regions often share a code. Some differ only in their high bits.
const codes = [0, 1, -1, 1001, 1 << 32, (1 << 32) + 1, Int.min_value(), Int.max_value()]

type CodeChoice = Int where 0 <= it < 8
type RegionChoice = Int where 0 <= it < 2
type Trap = Int where 0 <= it < 2
type Day = Int where 0 <= it < 2

// `set` picks one of the species that any region has returned. `copy_over` replaces the other
// region.
type Step =
  | add(RegionChoice, CodeChoice)
  | set(RegionChoice, u8, Trap, Day, Bool)
  | copy_over(RegionChoice)

data Modeled { region: Region, model: SightingSet }

fn Modeled.set(edit self, code: Int, species: Species, trap: Int, day: Int, is_present: Bool) {
  if not @model.codes.has(code) {
    expect @region.set(species, trap, day, is_present) fails :unknown_species
    return
  }

  @region.set(species, trap, day, is_present)
  @model.set(Sighting { code, trap, day }, is_present)
}

fn Modeled.expect_model_answers(self, code: Int, species: Species) {
  if not @model.codes.has(code) {
    expect @region.was_present(species, 0, 0) fails :unknown_species
    return
  }

  for trap in 0..2 {
    for day in 0..2 {
      expect @region.was_present(species, trap, day)
        == @model.seen.has(Sighting { code, trap, day })
    }
  }
}

test "sightings stay under the code that was given, whichever region it came from" (
  steps: List<Step>,
) {
  empty = Modeled {
    region: Region.new(traps: 2, days: 2),
    model: SightingSet { traps: 2, days: 2 },
  }

  var regions = List.filled(2, empty), returned = List<(Int, Species)>()
  for step in steps {
    match step {
      :add(at, choice) => {
        returned.push((codes[choice], regions[at].region.add_species(codes[choice])))
        _ = regions[at].model.codes.add(codes[choice])
      }
      :set(at, pick, trap, day, is_present) => if not returned.is_empty() {
        (code, species) = returned[Int(pick) % returned.size]
        regions[at].set(code, species, trap, day, is_present)
      }
      :copy_over(at) => regions[1 - at] = regions[at]
    }
  }

  for (code, species) in returned {
    for modeled in regions { modeled.expect_model_answers(code, species) }
    expect returned.all(other => (other.1 == species) == (other.0 == code))
  }
}
