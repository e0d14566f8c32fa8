// Sightings, and the surveys that several tests use.

import trapbits { Region, Species }

pub const moth = Species(1001)

// It's the moth's, unless it has another code.
pub data Sighting { code: Int = Int(moth), trap: Int, day: Int }

// Records these in order in a new region, adding each species as it comes.
pub fn region_with(traps: Size, days: Size, sightings: [Sighting]) -> Region {
  var region = Region.new(traps, days)
  for it in sightings { region.set(region.add_species(it.code), it.trap, it.day) }
  region
}

// Each is a code, a trap and a day.
pub const small_sightings = [(2002, 0, 0), (1001, 3, 63), (1001, 3, 64), (1001, 9, 99)]

// Returns the region of FORMAT.md's example.
pub fn small_region() -> Region {
  var region = Region.new(traps: 10, days: 100)
  for code in [2002, -1, 1001] { _ = region.add_species(code) }
  for (code, trap, day) in small_sightings { region.set(Species(code), trap, day) }
  region
}

// Returns 200 sightings for each of the codes 0 to 299, by day, across 5,000 traps and ten years.
pub fn rare_survey() -> List<Sighting> {
  var sightings = List<Sighting>()
  for code in 0..300 {
    for i in 0..200 {
      trap = (1237 * i + 17 * code) % 5000
      sightings.push(Sighting { code, trap, day: 18 * i + code % 18 })
    }
  }

  sightings.sort_by(it => it.day)
  sightings
}
