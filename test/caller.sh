#!/bin/sh
# Adds the package to a new project, whose own claims and `must not panic` then have to be proved.
# That can fail while all of the package's own proofs pass.
set -e

package=$(pwd)
folder=$(mktemp -d)
trap 'rm -rf "$folder"' EXIT
cd "$folder"
stet new . tool empty
stet add "$package" survey/trapbits

cat > src/main.stet <<'END'
must not panic

import survey/trapbits { Region }

// Makes every call, with two species.
pub fn first_moth(traps: Size, days: Size, trap: Int, day: Int) -> Int? {
  claim succeeds == (0 <= trap < traps and 0 <= day < days)
  claim if succeeds { result == day }

  var region = Region.new(traps, days), buffer = List.filled(traps, 0)
  moth = region.add_species()
  beetle = region.add_species()
  region.set(moth, trap, day)
  region.set(beetle, trap, day: 0)
  region.set(beetle, trap, day, is_present: false)
  _ = region.was_present(beetle, trap, day)
  _ = region.days_seen(beetle, trap, region.season())
  _ = region.occupied_traps(beetle, region.season(), edit buffer)
  prove region.holds(moth, trap, day)
  region.first_detection(moth, region.season())
}

fn main() { _ = first_moth(traps: 5, days: 100, trap: Env.args().size, day: 70) }
END

stet prove --thorough
