// Takes one step with a survey of 5,000 traps, ten years and 300 species, and checks its answers,
// its saved bytes and this process's peak memory. test/large_surveys.sh runs it.
//
// Usage: large STEP SURVEY

import bytes
import io
import trapbits { Days, Region, week_from }
import unix { Process }

const traps = 5000
const season_days = 3653
const species_count = 300

// `open` reads the file that `save` wrote.
type Step = save | open

// Each has the size of its saved bytes, and the checksum that they end with.
table Survey | saved_size: Int | checksum: u32 {
  pairs      | 79_635_566      | 3_995_367_876
  singles    | 159_269_666     | 1_779_939_691
}

// Returns the traps at which every species is seen on this day, in ascending order.
fn Survey.traps_on(self, day: Int) -> List<Int> {
  if day % 365 >= 180 { return [] }
  match self {
    :pairs => List.filled_by(50, n => 200 * (n / 2) + n % 2)
    :singles => List.filled_by(50, n => 100 * n)
  }
}

// Every species has `days_seen` at `trap`. In `days`, it has `occupied` traps from `first` to
// `last`.
data Answers { trap: Int, days_seen: Int, days: Days, occupied: Int, first: Int, last: Int }

fn Survey.answers(self) -> Answers {
  week = week_from(3646)
  match self {
    :pairs => Answers {
      trap: 4800,
      days_seen: 1803,
      days: week,
      occupied: 50,
      first: 0,
      last: 4801,
    }
    :singles => Answers {
      trap: 4800,
      days_seen: 1803,
      days: week,
      occupied: 50,
      first: 0,
      last: 4900,
    }
  }
}

fn Survey.recorded(self) -> Region {
  var region = Region.new(traps, season_days)
  all_species = List.filled_by(species_count, code => region.add_species(code))
  for day in 0..season_days {
    seen = @traps_on(day)
    for species in all_species {
      for trap in seen { region.set(species, trap, day) }
    }
  }

  region
}

fn check(is_true: Bool, what: Str) {
  if not is_true { panic("it isn't true that {what}") }
}

fn size_of(region: Region) -> Int {
  bytes.memory_size(region) else panic("a Region can be measured")
}

fn check_peak(most: Int) {
  :ok(_, _, peak) = Process.resource_usage() else panic("the process can be measured")
  Console.print("peak: {peak.with_commas()} bytes, of {most.with_commas()} allowed")
  check(peak <= most, "the peak is within its limit")
}

fn Survey.check_region(self, region: Region) {
  expected = @answers()
  var buffer = List.filled(traps, 0)
  check(region.species().size == species_count, "it has every species")
  for species in region.species() {
    days_seen = region.days_seen(species, expected.trap, region.season())
    occupied = region.occupied_traps(species, expected.days, edit buffer)
    (first, last) = (buffer[0], buffer[occupied - 1])
    check(Answers { ..expected, days_seen, occupied, first, last } == expected, "it answers right")
  }
}

fn Survey.check_saved(self, region: Region, saved: [u8]) {
  @check_region(region)
  check(saved.size == @saved_size, "the bytes have the right size")
  check(saved.load_le32(saved.size - 4) == @checksum, "the bytes have the right checksum")
  check_peak(size_of(region) + 3 * saved.size)
}

fn main() {
  [step_name, survey_name] = Env.args() else panic("usage: large STEP SURVEY")
  step = Step.from_name("{step_name}") else panic("STEP is one of {Step.all}")
  survey = Survey.from_name("{survey_name}") else panic("SURVEY is one of {Survey.all}")
  match step {
    :save => {
      region = survey.recorded()
      saved = region.save()
      io.save("survey.trapbits", saved)
      survey.check_saved(region, saved)
    }
    :open => {
      saved = io.read("survey.trapbits")
      survey.check_saved(Region.open(saved), saved)
    }
  }
}
