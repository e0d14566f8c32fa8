// Times each query on ten years of records from 5,000 traps, beside a loop over single days.

import random
import trapbits { Days, Region, Species, week_from }
import extra/timing

const traps = 5000
const season_days = 3653

// Adds a species that each trap has on about one day in `one_in`, from `arrival` on.
fn add_random_species(
  edit region: Region,
  edit rng: random.Rng,
  code: Int,
  arrival: Int,
  one_in: Int,
) -> Species {
  species = region.add_species(code)
  for day in arrival..season_days {
    for trap in 0..traps {
      if rng.below(one_in) == 0 { region.set(species, trap, day) }
    }
  }

  species
}

fn count_by_day(region: Region, species: Species, trap: Int, days: Days) -> Int {
  var count = 0
  for day in days.first..days.first + days.count {
    count += Int(region.was_present(species, trap, day))
  }

  count
}

fn first_by_day(region: Region, species: Species, days: Days) -> Int? {
  for day in days.first..days.first + days.count {
    for trap in 0..traps {
      if region.was_present(species, trap, day) { return day }
    }
  }

  none
}

fn occupied_by_day(region: Region, species: Species, days: Days, edit buffer: [Int]) -> Int {
  var count = 0
  for trap in 0..traps {
    if count_by_day(region, species, trap, days) > 0 {
      buffer[count] = trap
      count += 1
    }
  }

  count
}

fn lifting_by_day(region: Region, species: Species, from: Int, wait: Int) -> Int {
  var start = from, day = from
  while day - start < wait {
    if first_by_day(region, species, Days { first: day, count: 1 }) is not none { start = day + 1 }
    day += 1
  }

  day
}

fn main() {
  var region = Region.new(traps, season_days), rng = random.new(1), buffer = List.filled(traps, 0)
  common = add_random_species(edit region, edit rng, code: 1001, arrival: 0, one_in: 50)
  newcomer = add_random_species(edit region, edit rng, code: 2002, arrival: 3600, one_in: 1000)

  // This one is caught every day for nine years, so its wait starts again as often as it can.
  pest = region.add_species(3003)
  for day in 0..3288 { region.set(pest, trap: rng.below(traps), day) }

  season = region.season()
  waits = timing.inputs([30])
  some_traps = timing.inputs(List.filled_by(4096, _ => rng.below(traps)))
  seasons = timing.inputs([season])
  weeks = timing.inputs(List.filled_by(season_days / 7, n => week_from(7 * n)))
  report = timing.run(timing.Options { rounds: 20 }, (edit bench) => {
    bench.time("days_seen", some_traps, trap => region.days_seen(common, trap, season))
    bench.time("days_seen, by day", some_traps, trap => count_by_day(region, common, trap, season))
    bench.time("first_detection", seasons, days => region.first_detection(newcomer, days))
    bench.time("first, by day", seasons, days => first_by_day(region, newcomer, days))
    bench.time("occupied_traps", weeks, days => region.occupied_traps(common, days, edit buffer))
    bench.time(
      "occupied, by day",
      weeks,
      days => occupied_by_day(region, common, days, edit buffer),
    )

    bench.time("lifting_day", waits, wait => region.lifting_day(pest, from: 0, wait))
    bench.time("lifting, by day", waits, wait => lifting_by_day(region, pest, from: 0, wait))
  })

  Console.print(report.text())
}
