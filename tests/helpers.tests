// What the tests of growing and saving share.

import trapbits { Region, Species }

pub const moth = Species(1001)

// Each is a code, a trap and a day.
pub const small_sightings = [(2002, 0, 0), (1001, 3, 63), (1001, 3, 64), (1001, 9, 99)]

pub fn small_region() -> Region {
  var region = Region.new(traps: 10, days: 100)
  for code in [2002, -1, 1001] { _ = region.add_species(code) }
  for (code, trap, day) in small_sightings { region.set(Species(code), trap, day) }
  region
}
