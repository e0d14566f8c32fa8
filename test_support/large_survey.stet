// Takes one step with a survey of 5,000 traps, ten years and 300 species, and checks its answers,
// its saved bytes and this process's peak memory. test/large_surveys.sh runs it.
//
// Usage: large_survey STEP SURVEY ORDER

import io
import random
import trapbits { Days, Region, week_from }
import unix { Process }
import ./checks { check, size_of }
import ./orders { TrapOrder, reorder_traps }

const traps = 5000
const season_days = 3653
const species_count = 300

// `open` reads the file that `save` wrote.
type Step = save | open

// Each has the most that its region may take, and the size and checksum of its saved bytes.
table Survey | most_size: Int | saved_size: Int | checksum: u32 {
  pairs      | 6_000_000      | 79_635_566      | 3_995_367_876
  singles    | 6_000_000      | 159_269_666     | 1_779_939_691
  near_edges | 110_000_000    | 70_280_066      | 3_540_341_770
  far_edge   | 130_000_000    | 77_313_566      | 4_148_163_340
  spreading  | 770_000_000    | 13_053_566      | 1_934_626_213
}

// Returns the traps at which every species is seen on this day, in ascending order.
fn Survey.traps_on(self, day: Int) -> List<Int> {
  if day % 365 >= 180 and self is not :spreading { return [] }
  match self {
    :pairs => List.filled_by(50, n => 200 * (n / 2) + n % 2)
    :singles => List.filled_by(50, n => 100 * n)
    :near_edges => every_fifth_trap(day, width: 1000, stray: 3000)
    :far_edge => every_fifth_trap(day, width: 1100, stray: 3200)
    :spreading => [2499 - day / 2, 2500 + day / 2]
  }
}

// These are among the `width` traps from 2000 on, but day 1100 also has traps 1999 and `stray`.
fn every_fifth_trap(day: Int, width: Int, stray: Int) -> List<Int> {
  usual = List.filled_by(width / 5, n => 2000 + 5 * n + (-day).floor_mod(5))
  if day == 1100 { [1999] + usual + [stray] } else { usual }
}

// Every species has `days_seen` at `trap`. In `days`, it has `occupied` traps from `first` to
// `last`.
data Answers { trap: Int, days_seen: Int, days: Days, occupied: Int, first: Int, last: Int }

fn Survey.answers(self) -> Answers {
  (week, day) = (week_from(3646), Days { first: 1100, count: 1 })
  (trap, days_seen, days, occupied, first, last) = match self {
    :pairs => (4800, 1803, week, 50, 0, 4801)
    :singles => (4800, 1803, week, 50, 0, 4900)
    :near_edges => (2000, 361, day, 202, 1999, 3000)
    :far_edge => (2000, 361, day, 222, 1999, 3200)
    :spreading => (2500, 2, week, 8, 673, 4326)
  }

  Answers { trap, days_seen, days, occupied, first, last }
}

fn Survey.recorded(self, order: TrapOrder) -> Region {
  var region = Region.new(traps, season_days), rng = random.new(1)
  all_species = List.filled_by(species_count, code => region.add_species(code))
  for day in 0..season_days {
    var seen = @traps_on(day)
    reorder_traps(edit rng, edit seen, order)
    for species in all_species {
      for trap in seen { region.set(species, trap, day) }
    }
  }

  region
}

fn check_peak(most: Int) {
  :ok(_, _, peak) = Process.resource_usage() else panic("the process can be measured")
  Console.print("peak: {peak.with_commas()} bytes, of {most.with_commas()} allowed")
  check(peak <= most, "the peak is within its limit")
}

fn Survey.check_region(self, region: Region) {
  Console.print("region: {size_of(region).with_commas()} bytes")
  check(size_of(region) <= @most_size, "the region is within its limit")
  check(region.species().size == species_count, "it has every species")

  expected = @answers()
  each_day = List.filled_by(expected.days.count, n => @traps_on(expected.days.first + n))
  seen = Set.of(each_day.flat_map(it => it)).keys().sorted()
  var buffer = List.filled(traps, 0)
  for species in region.species() {
    days_seen = region.days_seen(species, expected.trap, region.season())
    occupied = region.occupied_traps(species, expected.days, edit buffer)
    (first, last) = (buffer[0], buffer[occupied - 1])
    check(Answers { ..expected, days_seen, occupied, first, last } == expected, "it answers right")
    check(buffer[..occupied] == seen, "it lists just the traps that were recorded")
  }
}

fn Survey.check_saved(self, region: Region, saved: [u8]) {
  @check_region(region)
  check(saved.size == @saved_size, "the bytes have the right size")
  check(saved.load_le32(saved.size - 4) == @checksum, "the bytes have the right checksum")
  check_peak(size_of(region) + 3 * saved.size)
}

fn main() {
  [step_name, survey_name, order_name] =
    Env.args() else panic("usage: large_survey STEP SURVEY ORDER")
  step = Step.from_name("{step_name}") else panic("STEP is one of {Step.all}")
  survey = Survey.from_name("{survey_name}") else panic("SURVEY is one of {Survey.all}")
  order = TrapOrder.from_name("{order_name}") else panic("ORDER is one of {TrapOrder.all}")
  match step {
    :save => {
      region = survey.recorded(order)
      saved = region.save()
      io.save("survey.trapbits", saved)
      survey.check_saved(region, saved)
    }
    :open => {
      saved = io.read("survey.trapbits")
      survey.check_saved(Region.open(saved), saved)
    }
  }
}
