#!/bin/sh
# Checks that the queries work on whole words: asking about 64 days is about as much work as asking
# about one.
set -e
. test_support/cost.sh

# Species 0 is in every trap of its own on each of 641 days. Species 1 has had all but the last
# day's sightings taken back, so a search for it can't stop early. Species 2 is never seen.
survey='fn survey(homes: Int) -> Region {
  var region = Region.new(traps: 256, days: 704)
  for species in [region.add_species(0), region.add_species(1)] {
    for day in 0..641 {
      for n in 0..homes { region.set(species, n * 256 / homes, day) }
    }
  }

  for day in 0..640 {
    for trap in 0..256 { region.set(Species(1), trap, day, is_present: false) }
  }

  _ = region.add_species(2)
  region
}'

# Prints the work of making the survey, and then that plus the query's, for each number of days.
work() {
  queries=$(for count in 1 7 64 640; do
    echo "  days = Days { first: 0, count: $count }; region.$2"
  done)
  costs "$survey" "var region = survey($1); var buffer = List.filled(256, 0)" "$queries"
}

# Four traps are kept scattered, and 256 are a stretch. A lifting day is asked for across quiet
# days, and across days that each start the wait again. The quiet wait has an extra 64 days, since
# up to there each doubling of a wait adds a step.
for homes in 4 256; do
  for query in \
    'days_seen(Species(0), 0, days)' \
    'first_detection(Species(1), days)' \
    'occupied_traps(Species(1), days, edit buffer)' \
    'lifting_day(Species(2), from: 0, wait: 64 + days.count)' \
    'lifting_day(Species(0), from: 640 - days.count, wait: 1)'
  do
    set -- $(work "$homes" "$query")
    [ $# -eq 5 ]
    day=$(($2 - $1)) week=$(($3 - $1)) word=$(($4 - $1)) ten_words=$(($5 - $1))
    echo "$homes traps, $query: $day for a day, $week for 7, $word for 64, $ten_words for 640"

    # A quarter more allows for a different path at a word's edge.
    limit=$((day * 5 / 4))
    [ "$week" -le "$limit" ]
    [ "$word" -le "$limit" ]
    [ "$ten_words" -le $((10 * limit)) ]
  done
done
