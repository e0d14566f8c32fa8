// Times a ten-year survey of 5,000 traps and 300 species, and its reports.
//
// Usage: survey ROUNDS [ORDER [CODES]]. The sightings are made up once, before the clock starts, so
// a run of no rounds shows how much of the memory is theirs and not the package's.

import random
import trapbits { Days, Region, Species, week_from }
import /test_support/checks { size_of }

const traps = 5000
const season_days = 3653
const years = 10
const species_count = 300

// The order in which sightings are recorded. The first two go day by day, and differ within a day.
type BenchOrder = by_species | by_trap | backward | trap_histories | shuffled

// The species' codes count up from 0, or are scattered and have seven digits.
type Codes = from_zero | scattered

// There are 29 million of these, so they're smaller than the tests' sightings. Otherwise reading
// them would be much of what's timed.
data PackedSighting { code: u32, trap: u16, day: u16 }

// A species flies on the same days of each year, and each trap in its range then catches it on one
// day in `one_in`.
data Habits { first_day: Int, days: Int, first_trap: Int, traps: Int, one_in: Int }

// The years are data, as a caller's would be, so that the compiler can't drop the checks on them.
data Survey {
  codes: List<Int>,
  each_year: List<Days>,
  sightings: List<PackedSighting>,
  mistakes: List<PackedSighting>,
  misidentified: List<PackedSighting>,
}

// Cuts the season into this many nearly equal parts, and returns part n.
fn period(n: Int, parts: Int) -> Days {
  first = season_days * n / parts
  Days { first, count: season_days * (n + 1) / parts - first }
}

// Of every 15 species, one is common, four are local and ten are rare.
fn random_habits(edit rng: random.Rng, species: Int) -> Habits {
  days = 60 + rng.below(121)
  common = Habits { first_day: 60 + rng.below(270 - days), days, first_trap: 0, traps, one_in: 5 }
  match species % 15 {
    0 => common
    1..=4 => Habits { ..common, first_trap: rng.below(traps - 499), traps: 500, one_in: 10 }
    else => Habits { ..common, one_in: traps * days / 5 }
  }
}

fn add_catches(
  edit rng: random.Rng,
  code: Int,
  habits: Habits,
  day: Int,
  edit out: List<PackedSighting>,
) {
  log_of_miss = (1.0 - 1.0 / F64(habits.one_in)).ln()
  var trap = habits.first_trap
  loop {
    trap += ((1.0 - rng.float()).ln() / log_of_miss).to_int_clamped(0, traps)
    if trap >= habits.first_trap + habits.traps { return }
    out.push(PackedSighting { code: u32(code), trap: u16(trap), day: u16(day) })
    trap += 1
  }
}

fn make_codes(kind: Codes) -> List<Int> {
  if kind is :from_zero { return List.filled_by(species_count, n => n) }
  var rng = random.new(2), codes = Set<Int>()
  while codes.size < species_count { _ = codes.add(1_000_000 + rng.below(9_000_000)) }
  codes.keys()
}

fn random_survey(order: BenchOrder, codes: [Int]) -> Survey {
  var rng = random.new(1), sightings = List<PackedSighting>(), today = List<PackedSighting>()
  all_habits = List.filled_by(species_count, species => random_habits(edit rng, species))
  sightings.reserve(32_000_000)
  each_year = List.filled_by(years, n => period(n, years))
  for days in each_year {
    for day in 0..days.count {
      today.clear()
      for species, habits in all_habits {
        if 0 <= day - habits.first_day < habits.days {
          add_catches(edit rng, codes[species], habits, days.first + day, edit today)
        }
      }

      if order is :by_trap { today.sort_by_int(it => it.trap) }
      sightings.extend(today)
    }
  }

  var mistakes = List<PackedSighting>()
  for sighting in sightings {
    if rng.below(100) == 0 { mistakes.push(sighting) }
  }

  bad_year = each_year[4]
  misidentified =
    sightings.filter(it => it.code == codes[0] and 0 <= it.day - bad_year.first < bad_year.count)
  match order {
    :by_species | :by_trap => {}
    :backward => sightings.reverse()
    :trap_histories => sightings.sort_by_int(it => it.trap)
    :shuffled => rng.shuffle(edit sightings)
  }

  Survey { codes, each_year, sightings, mistakes, misidentified }
}

fn record(edit region: Region, sightings: [PackedSighting]) {
  for it in sightings { region.set(Species(it.code), it.trap, it.day) }
}

fn take_back(edit region: Region, sightings: [PackedSighting]) {
  for it in sightings {
    region.set(Species(it.code), it.trap, it.day, is_present: false)
  }
}

// Records sightings that come day by day, in a region that grows by a day each morning.
fn record_growing(edit region: Region, sightings: [PackedSighting]) {
  var rest = sightings
  for day in 0..season_days {
    region.grow(traps, day + 1)
    count = rest.partition_point(it => it.day <= day)
    record(edit region, rest[..count])
    rest = rest[count..]
  }
}

// Each report returns a checksum of its answers.

fn report_days_seen(region: Region, all_species: [Species], each_year: [Days]) -> Int {
  var sum = 0
  for species in all_species {
    for trap in 0..region.traps {
      for year in each_year { sum += region.days_seen(species, trap, year) }
      sum += trap * region.days_seen(species, trap, region.season())
    }
  }

  sum
}

fn report_first_detections(region: Region, all_species: [Species]) -> Int {
  var sum = 0
  for species in all_species {
    for parts in [years, 12 * years] {
      for n in 0..parts {
        sum += region.first_detection(species, period(n, parts)) else -1
      }
    }
  }

  sum
}

fn report_occupied_traps(region: Region, all_species: [Species]) -> Int {
  var sum = 0, buffer = List.filled(region.traps, 0)
  for species in all_species {
    for week in 0..season_days / 7 {
      count = region.occupied_traps(species, week_from(7 * week), edit buffer)
      if count > 0 {
        sum += count + buffer[0] + buffer[count / 2] + buffer[count - 1]
      }
    }
  }

  sum
}

// Keeps the best time of each part of the work.
type Stopwatch { best: Map<Text, Duration> = Map(), last: MonotonicTime }

fn Stopwatch.lap(edit self, part: Str) {
  now = Clock.monotonic()
  @best[part] = min(now - @last, @best.get(part) else 1h)
  @last = now
}

fn run_round(survey: Survey, edit watch: Stopwatch) -> [Int; 3] {
  var region = Region.new(traps, season_days)
  all_species = survey.codes.map(code => region.add_species(code))
  record(edit region, survey.sightings)
  watch.lap("record")
  take_back(edit region, survey.mistakes)
  watch.lap("take back 1%")
  take_back(edit region, survey.misidentified)
  watch.lap("take back a year")
  days_seen = report_days_seen(region, all_species, survey.each_year)
  watch.lap("days_seen")
  first_detections = report_first_detections(region, all_species)
  watch.lap("first_detection")
  occupied_traps = report_occupied_traps(region, all_species)
  watch.lap("occupied_traps")
  [days_seen, first_detections, occupied_traps]
}

// Grows the survey day by day, saves it and opens it. Returns the sizes of those three in bytes.
fn carry_on(survey: Survey, edit watch: Stopwatch) -> [Int; 3] {
  var region = Region.new(traps, days: 0)
  for code in survey.codes { _ = region.add_species(code) }
  record_growing(edit region, survey.sightings)
  watch.lap("record, growing")
  saved = region.save()
  watch.lap("save")
  opened = Region.open(saved)
  watch.lap("open")
  [size_of(region), saved.size, size_of(opened)]
}

fn main() {
  args = Env.args()
  rounds = (args.get(0) else "20").to_int() else panic("ROUNDS has to be a number")
  order = BenchOrder.from_name("{args.get(1) else "by_species"}")
    else panic("ORDER is one of {BenchOrder.all}")
  codes =
    Codes.from_name("{args.get(2) else "from_zero"}") else panic("CODES is one of {Codes.all}")
  survey = random_survey(order, make_codes(codes))

  start = Clock.monotonic()
  var watch = Stopwatch { last: start }, checksums = [0; 3]
  for _ in 0..rounds {
    checksums = run_round(survey, edit watch)
    watch.lap("free")
  }

  // Times go to the log, so that two builds' outputs can be compared.
  Console.print("{survey.sightings.size} sightings, checksums {checksums}")
  if rounds == 0 { return }
  Log.line("mean round: {((watch.last - start) / rounds).micros()} us")

  if order is :by_species | :by_trap {
    var sizes = [0; 3]
    for _ in 0..rounds {
      sizes = carry_on(survey, edit watch)
      watch.lap("free")
    }

    Log.line("bytes: {sizes[0]} grown, {sizes[1]} saved, {sizes[2]} opened")
  }

  for part, best in watch.best { Log.line("{part}: {best.micros()} us") }
}
