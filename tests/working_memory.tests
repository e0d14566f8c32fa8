// Saves and opens generated surveys under a limit on memory, which counts lists' spare capacity.

import random
import tasks
import trapbits { Region }
import /test_support/checks { size_of }

// Sightings come `clump` cells in a row, with up to `longest_gap` empty cells after each clump.
data Spacing { clump: Int, longest_gap: Int }

fn survey(edit rng: random.Rng, traps: Size, species_count: Int, spacing: Spacing) -> Region {
  cells = 5000 / species_count * (spacing.clump + spacing.longest_gap / 2) / spacing.clump
  var region = Region.new(traps, days: cells.ceil_div(traps))
  for code in 0..species_count {
    species = region.add_species(code)
    var start = 0
    while start + spacing.clump <= cells {
      for cell in start..start + spacing.clump { region.set(species, cell % traps, cell / traps) }
      start += spacing.clump + rng.below(spacing.longest_gap + 1)
    }
  }

  region
}

test "saving or opening takes at most three times the bytes, however sightings are spaced" (
  seed: u32,
  traps: u8,
) {
  set_time_limit(120s)
  var rng = random.new(seed)
  spacing = Spacing { clump: 1 << rng.below(4), longest_gap: 1 << rng.below(11) }
  species_count = 1 << rng.below(6)
  region = survey(edit rng, 1 + Int(traps), species_count, spacing)
  saved = region.save()

  // These surveys are small enough for a list of their traps or species to count.
  lists = 16 * (region.traps + species_count) + 2000
  saving = tasks.Limits { memory: 3 * saved.size + lists }
  expect tasks.isolated(limits: saving, () => region.save().size) == saved.size

  // The bytes that are opened are outside the limit, and the new region is inside it. Its size
  // leaves out the spare capacity in each species' index of days, which is up to two bits a day,
  // and twice that while it grows.
  spare = (species_count + 1) * region.days / 4
  opening = tasks.Limits { memory: size_of(region) + spare + 2 * saved.size + lists }
  expect tasks.isolated(limits: opening, () => Region.open(saved).days) == region.days
}
