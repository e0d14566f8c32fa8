#!/bin/sh
# Does as test/caller.sh does, for the calls that save, open, grow and list species. With no cached
# proofs it takes a few minutes, so the gate doesn't run it. Run it from the package's folder.
set -e

package=$(pwd)
folder=$(mktemp -d)
trap 'rm -rf "$folder"' EXIT
cd "$folder"
stet new . tool empty
stet add "$package" survey/trapbits

cat > src/main.stet <<'END'
must not panic

import survey/trapbits { Region, Species }

// Carries a region into its next year, by way of its bytes.
pub fn next_year(region: Region, species: Species, trap: Int, day: Int) -> Region {
  claim succeeds == (region.days + 365 <= 1 << 56)
  claim if succeeds { result.holds(species, trap, day) == region.holds(species, trap, day) }

  var opened = Region.open(region.save())
  opened.grow(opened.traps, opened.days + 365)
  _ = opened.species()
  opened
}

fn main() {
  var region = Region.new(traps: 5, days: 100)
  moth = region.add_species(1001)
  region.set(moth, trap: Env.args().size, day: 70)
  _ = next_year(region, moth, trap: 0, day: 70)
}
END

stet prove --thorough
