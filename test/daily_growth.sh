#!/bin/sh
# Checks that growing by a day each morning is at most twice the work of recording into a region
# that was made at full size.
set -e
. test_support/cost.sh

# Of 300 species, just one is seen each day, so growth that visited them all would stand out.
survey='fn survey(is_growing: Bool) -> Int {
  var region = Region.new(traps: 100, days: if is_growing { 0 } else { 3653 })
  for code in 0..300 { _ = region.add_species(code) }
  for day in 0..3653 {
    if is_growing { region.grow(traps: 100, days: day + 1) }
    region.set(Species(day % 300), day % 100, day)
  }

  region.days
}'

set -- $(costs "$survey" 'survey(false)' 'survey(true)')
[ $# -eq 2 ]
echo "$1 at full size, $2 growing"
[ "$2" -le $((2 * $1)) ]
