// Checks the built package on ten years of records from 5,000 traps, against a plain list of Bools.

import random
import trapbits { Days, Region, Species, week_from }

const traps = 5000
const season_days = 3653

// Each is a number of sightings, and whether they're recorded day by day or in no order.
const surveys = [
  (30, false),
  (20_000, false),
  (2_000_000, false),
  (30, true),
  (300, true),
  (3000, true),
  (2_000_000, true),
]

// `is_seen` has a list of days for each trap.
data Survey { region: Region, species: Species, is_seen: List<List<Bool>> }

// Makes this many sightings at random, and a tenth as many corrections.
fn random_survey(edit rng: random.Rng, sightings: Int, is_day_by_day: Bool) -> Survey {
  var region = Region.new(traps, season_days)
  var is_seen = List.filled(traps, List.filled(season_days, false))
  species = region.add_species(1001)
  records = List.filled_by(sightings, _ => (rng.below(traps), rng.below(season_days)))
  for (trap, day) in if is_day_by_day { records.sorted_by(it => it.1) } else { records } {
    region.set(species, trap, day)
    is_seen[trap][day] = true
  }

  for (trap, day) in records[..sightings / 10] {
    region.set(species, trap, day, is_present: false)
    is_seen[trap][day] = false
  }

  Survey { region, species, is_seen }
}

fn Survey.check(self, days: Days) {
  var occupied = List<Int>(), first_days = List<Int>()
  for trap, history in @is_seen {
    seen = history[days.first..days.first + days.count]
    if @region.days_seen(@species, trap, days) != seen.count(it => it) {
      panic("wrong count for trap {trap} in {days}")
    }

    if seen.find(true) is some(offset) {
      occupied.push(trap)
      first_days.push(days.first + offset)
    }
  }

  if @region.first_detection(@species, days) != first_days.min() {
    panic("wrong first detection in {days}")
  }

  var buffer = List.filled(traps, 0)
  count = @region.occupied_traps(@species, days, edit buffer)
  if buffer[..count] != occupied { panic("wrong traps in {days}") }
}

// Asks from every day of the season, about every wait up to two words long, and some longer ones.
fn Survey.check_lifting_days(self) {
  is_caught = List.filled_by(season_days, day => @is_seen.any(history => history[day]))
  for wait in List.filled_by(130, n => n) + [365, season_days] {
    for from in 0..=season_days {
      var day = from, quiet_days = 0
      while quiet_days < wait and day < season_days {
        quiet_days = if is_caught[day] { 0 } else { quiet_days + 1 }
        day += 1
      }

      expected = if quiet_days == wait { some(day) } else { none }
      found = some(@region.lifting_day(@species, from, wait)) catch :past_season_end { none }
      if found != expected {
        panic("wrong lifting day from day {from}, with a wait of {wait}")
      }
    }
  }
}

fn main() {
  var rng = random.new(1)
  for (sightings, is_day_by_day) in surveys {
    survey = random_survey(edit rng, sightings, is_day_by_day)
    survey.check(survey.region.season())
    survey.check_lifting_days()
    for week in 0..season_days / 7 { survey.check(week_from(7 * week)) }
    for _ in 0..10 {
      first = rng.below(season_days)
      survey.check(Days { first, count: rng.below(season_days - first + 1) })
    }
  }
}
