#!/bin/sh
# Adds the package to a new project, whose own claims and `must not panic` then have to be proved.
# That can fail while all of the package's own proofs pass.
#
# With no cached proofs it takes minutes, so the gate doesn't run it. Run it from the package's
# folder after any change to a claim or a proof.
set -e

package=$(pwd)
folder=$(mktemp -d)
trap 'rm -rf "$folder"' EXIT
cd "$folder"
stet new . tool empty
stet add "$package" survey/trapbits

cat > src/main.stet <<'END'
must not panic

import survey/trapbits { Days, Region, Species }

// Makes the queries about a range of days, with two species.
pub fn first_moth(traps: Size, days: Size, trap: Int, day: Int) -> Int? {
  claim succeeds == (0 <= trap < traps and 0 <= day < days)
  claim if succeeds { result == day }

  var region = Region.new(traps, days), buffer = List.filled(traps, 0)
  moth = region.add_species(1001)
  beetle = region.add_species(2002)
  region.set(moth, trap, day)
  region.set(beetle, trap, day: 0)
  region.set(beetle, trap, day, is_present: false)
  _ = region.was_present(beetle, trap, day)
  _ = region.days_seen(beetle, trap, region.season())
  _ = region.occupied_traps(beetle, region.season(), edit buffer)
  prove region.holds(moth, trap, day)
  prove every t: Int, d: Int { region.holds(moth, t, d) == (t == trap and d == day) }
  region.first_detection(moth, region.season())
}

// Asks when a quarantine that starts with the only catch can be lifted.
pub fn lift_after(days: Size, day: Size, wait: Size) -> Int {
  claim if succeeds and wait > 0 { result > day + wait }

  var region = Region.new(traps: 1, days)
  moth = region.add_species(1001)
  region.set(moth, trap: 0, day)
  prove region.holds(moth, 0, day)
  region.lifting_day(moth, from: day, wait)
}

// Carries a region into its next year, by way of its bytes.
pub fn next_year(region: Region, species: Species, trap: Int, day: Int) -> Region {
  claim succeeds == (region.days + 365 <= 1 << 56)
  claim if succeeds { result.holds(species, trap, day) == region.holds(species, trap, day) }

  var opened = Region.open(region.save())
  opened.grow(opened.traps, opened.days + 365)
  _ = opened.species()
  opened
}

// The package's own claims about memory aren't checked in a caller's build, but these are.
pub fn ask_everything(region: Region, species: Species, days: Days, edit buffer: [Int]) {
  claim never allocates
  claim never frees

  _ = region.was_present(species, trap: 0, day: days.first)
  _ = region.days_seen(species, trap: 0, days: days)
  _ = region.first_detection(species, days)
  _ = region.occupied_traps(species, days, edit buffer)
  _ = region.lifting_day(species, from: days.first, wait: days.count)
}

fn main() {
  _ = first_moth(traps: 5, days: 100, trap: Env.args().size, day: 70)
  _ = lift_after(days: 100, day: 10, wait: 30)

  var region = Region.new(traps: 5, days: 100), buffer = List.filled(5, 0)
  moth = region.add_species(1001)
  ask_everything(region, moth, region.season(), edit buffer)
  _ = next_year(region, moth, trap: 0, day: 0)
}
END

stet prove --thorough
