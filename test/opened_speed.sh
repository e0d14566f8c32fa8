#!/bin/sh
# Checks that listing occupied traps is about as much work in an opened region as in the one that
# was saved, though opening enters each day's traps in the opposite order.
set -e
. test_support/cost.sh

survey='fn survey(is_opened: Bool, weeks: Int) -> Int {
  var region = Region.new(traps: 5000, days: 1101), buffer = List.filled(5000, 0), total = 0
  moth = region.add_species(1001)
  for day in 0..1101 {
    if day % 365 >= 180 { continue }
    for n in reverse 0..220 { region.set(moth, 2000 + 5 * n + (-day).floor_mod(5), day) }
  }

  for trap in [3200, 1999] { region.set(moth, trap, day: 1100) }
  if is_opened { region = Region.open(region.save()) }
  for n in 0..weeks { total += region.occupied_traps(moth, week_from(7 * n), edit buffer) }
  total
}'

set -- $(costs "$survey" 'survey(false, 0)' 'survey(false, 100)' 'survey(true, 0)' \
  'survey(true, 100)')
[ $# -eq 4 ]
recorded=$(($2 - $1)) opened=$(($4 - $3))
echo "$recorded as recorded, $opened once opened"
[ "$opened" -le $((recorded * 5 / 4)) ]
