// Uses species in more than one region.

import trapbits { Region, Species }

test "one region's moth isn't stored as another's beetle" {
  var north = Region.new(traps: 10, days: 100), south = Region.new(traps: 10, days: 100)
  moth = north.add_species(1001)
  beetle = south.add_species(2002)
  expect south.set(moth, trap: 3, day: 10) fails :unknown_species
  expect south.first_detection(beetle, south.season()) is none
}

// There are few of these, so that regions often share a code. Some differ only in their high bits.
const codes = [0, 1, -1, 1001, 1 << 32, (1 << 32) + 1, Int.min_value(), Int.max_value()]

type CodeChoice = Int where 0 <= it < 8
type RegionChoice = Int where 0 <= it < 2
type Trap = Int where 0 <= it < 2
type Day = Int where 0 <= it < 2

// `set` picks one of the species that any region has returned. `copy_over` replaces the other
// region.
type Step =
  | add(RegionChoice, CodeChoice)
  | set(RegionChoice, u8, Trap, Day, Bool)
  | copy_over(RegionChoice)

// A region, beside the codes that it was given and its sightings as (code, trap, day).
data Modeled { region: Region, added: Set<Int> = Set(), seen: Set<(Int, Int, Int)> = Set() }

fn Modeled.set(edit self, code: Int, species: Species, trap: Int, day: Int, is_present: Bool) {
  if not @added.has(code) {
    expect @region.set(species, trap, day, is_present) fails :unknown_species
    return
  }

  @region.set(species, trap, day, is_present)
  if is_present {
    _ = @seen.add((code, trap, day))
  } else {
    _ = @seen.swap_remove((code, trap, day))
  }
}

fn Modeled.expect_model_answers(self, code: Int, species: Species) {
  if not @added.has(code) {
    expect @region.was_present(species, 0, 0) fails :unknown_species
    return
  }

  for trap in 0..2 {
    for day in 0..2 {
      expect @region.was_present(species, trap, day) == @seen.has((code, trap, day))
    }
  }
}

test "sightings stay under the code that was given, whichever region it came from" (
  steps: List<Step>,
) {
  var regions = List.filled(2, Modeled { region: Region.new(traps: 2, days: 2) })
  var returned = List<(Int, Species)>()
  for step in steps {
    match step {
      :add(at, choice) => {
        returned.push((codes[choice], regions[at].region.add_species(codes[choice])))
        _ = regions[at].added.add(codes[choice])
      }
      :set(at, pick, trap, day, is_present) => if not returned.is_empty() {
        (code, species) = returned[Int(pick) % returned.size]
        regions[at].set(code, species, trap, day, is_present)
      }
      :copy_over(at) => regions[1 - at] = regions[at]
    }
  }

  for (code, species) in returned {
    for modeled in regions { modeled.expect_model_answers(code, species) }
    expect returned.all(other => (other.1 == species) == (other.0 == code))
  }
}
