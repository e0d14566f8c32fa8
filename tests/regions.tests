// Uses species in more than one region.

import trapbits { Region }

test "one region's moth isn't stored as another's beetle" {
  var north = Region.new(traps: 10, days: 100), south = Region.new(traps: 10, days: 100)
  moth = north.add_species()
  beetle = south.add_species()
  expect south.set(moth, trap: 3, day: 10) fails :unknown_species
  expect south.first_detection(beetle, south.season()) is none
}
