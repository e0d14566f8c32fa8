#!/bin/sh
# Compares growing by a trap for each trap's sheet with recording at full size, however thinly the
# species are spread. Growing may be five times the work with one catch a sheet, and twelve times
# with ten.
set -e
. test_support/cost.sh

# Each species lives at about one trap in `one_in`, either evenly or at random, and has
# `catches` on each of those traps' sheets.
survey='fn survey(is_growing: Bool, species: Int, one_in: Int, is_even: Bool, catches: Int) -> Int {
  var region = Region.new(traps: if is_growing { 0 } else { 5000 }, days: 3653)
  var homes = List.filled(5000, List<Int>()), seed = 1
  for code in 0..species {
    _ = region.add_species(code)
    var trap = 17 * code % one_in
    while trap < 5000 {
      homes[trap].push(code)
      seed = seed * 48271 % 2147483647
      trap += if is_even { one_in } else { 1 + seed % (2 * one_in - 1) }
    }
  }

  for trap, codes in homes {
    if is_growing { region.grow(traps: trap + 1, days: 3653) }
    for code in codes {
      for n in 0..catches { region.set(Species(code), trap, (1237 * trap + 365 * n) % 3653) }
    }
  }

  region.traps
}'

# Takes the survey's last four arguments, and how many times the work growing may be.
compare() {
  set -- "$1" "$2" $(costs "$survey" "survey(false, $1)" "survey(true, $1)")
  [ $# -eq 4 ]
  echo "$1: $3 at full size, $4 growing"
  [ "$4" -le $(($2 * $3)) ]
}

# At about one trap in 32, a species keeps crossing the limit for scattered traps.
for spread in '4, 1' '4, 8' '20, 30' '20, 32' '20, 34' '20, 100' '300, 1000'; do
  for is_even in true false; do
    compare "$spread, $is_even, 1" 5

    # These sheets bring most of their late days while the region is narrow. A thin species is then
    # a stretch, where at full size it's still scattered, so each late day moves more words.
    compare "$spread, $is_even, 10" 12
  done
done
