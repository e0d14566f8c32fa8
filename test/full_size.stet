// Checks the built package on ten years of records from 5,000 traps, against a plain list of Bools.

import random
import trapbits { Days, Region, week_from }
import /test_support/bool_table { BoolTable }
import /test_support/checks { answers, check }
import /test_support/sightings { moth }

const traps = 5000
const season_days = 3653

// Each is a number of sightings, and whether they're recorded day by day or in no order.
const surveys = [
  (30, false),
  (20_000, false),
  (2_000_000, false),
  (30, true),
  (300, true),
  (3000, true),
  (2_000_000, true),
]

data Survey { region: Region, model: BoolTable }

// Makes this many sightings at random, and a tenth as many corrections.
fn random_survey(edit rng: random.Rng, sightings: Int, is_day_by_day: Bool) -> Survey {
  var region = Region.new(traps, season_days), model = BoolTable.new(traps, season_days)
  _ = region.add_species(Int(moth))
  records = List.filled_by(sightings, _ => (rng.below(traps), rng.below(season_days)))
  for (trap, day) in if is_day_by_day { records.sorted_by(it => it.1) } else { records } {
    region.set(moth, trap, day)
    model.is_seen[trap][day] = true
  }

  for (trap, day) in records[..sightings / 10] {
    region.set(moth, trap, day, is_present: false)
    model.is_seen[trap][day] = false
  }

  Survey { region, model }
}

fn Survey.check_answers(self, days: Days) {
  check(answers(@region, moth, days) == @model.answers(days), "the answers in {days} are right")
}

// Asks from every day of the season, about every wait up to two words long, and some longer ones.
fn Survey.check_lifting_days(self) {
  is_caught = List.filled_by(season_days, day => @model.is_seen.any(history => history[day]))
  for wait in List.filled_by(130, n => n) + [365, season_days] {
    for from in 0..=season_days {
      var day = from, quiet_days = 0
      while quiet_days < wait and day < season_days {
        quiet_days = if is_caught[day] { 0 } else { quiet_days + 1 }
        day += 1
      }

      expected = if quiet_days == wait { some(day) } else { none }
      found = some(@region.lifting_day(moth, from, wait)) catch :past_season_end { none }
      if found != expected {
        panic("wrong lifting day from day {from}, with a wait of {wait}")
      }
    }
  }
}

fn main() {
  var rng = random.new(1)
  for (sightings, is_day_by_day) in surveys {
    survey = random_survey(edit rng, sightings, is_day_by_day)
    survey.check_answers(survey.region.season())
    survey.check_lifting_days()
    for week in 0..season_days / 7 { survey.check_answers(week_from(7 * week)) }
    for _ in 0..10 {
      first = rng.below(season_days)
      survey.check_answers(Days { first, count: rng.below(season_days - first + 1) })
    }
  }
}
