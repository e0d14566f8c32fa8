// Compares the package with a list of Bools, on generated surveys that vary in size, in where and
// when the species lives, and in the order that its sightings are recorded.

import random
import trapbits { Days, Region }
import /test_support/bool_table { BoolTable }
import /test_support/checks { answers }
import /test_support/orders { Order, reordered }
import /test_support/sightings { Sighting, moth }

data Survey { region: Region, model: BoolTable }

fn Survey.new(traps: Size, days: Size) -> Survey {
  var region = Region.new(traps, days)
  _ = region.add_species(Int(moth))
  Survey { region, model: BoolTable.new(traps, days) }
}

fn Survey.set(edit self, sighting: Sighting, is_present: Bool) {
  @region.set(moth, sighting.trap, sighting.day, is_present)
  @model.is_seen[sighting.trap][sighting.day] = is_present
}

fn Survey.expect_plain_answers(self, days: Days) {
  expect answers(@region, moth, days) == @model.answers(days)
}

fn Survey.expect_plain_answers_at_random(self, edit rng: random.Rng) {
  @expect_plain_answers(@region.season())
  for longest in [1, 7, 70, @region.days] {
    first = rng.below(@region.days)
    @expect_plain_answers(Days { first, count: min(rng.below(longest) + 1, @region.days - first) })
  }

  trap = rng.below(@region.traps)
  for day, is_seen in @model.is_seen[trap] {
    expect @region.was_present(moth, trap, day) == is_seen
  }
}

// The species lives in one stretch of traps, and flies on some of every 100 days.
fn random_sightings(edit rng: random.Rng, traps: Int, days: Int, order: Order) -> List<Sighting> {
  first_trap = rng.below(2) * rng.below(traps)
  stretch = traps - first_trap - rng.below(2) * rng.below(traps - first_trap)
  flight = 1 + rng.below(100)
  var sightings = List.filled_by(1 << rng.below(12), _ => Sighting {
    trap: first_trap + rng.below(stretch),
    day: rng.below(days),
  })

  sightings.retain(it => it.day % 100 < flight)
  as_reported(edit rng, sightings, traps, days, order)
}

// Puts sightings in this order. With `one_late`, three more turn up late too, from any trap.
fn as_reported(
  edit rng: random.Rng,
  sightings: [Sighting],
  traps: Int,
  days: Int,
  order: Order,
) -> List<Sighting> {
  var reports = reordered(edit rng, sightings, order)
  if order is :one_late {
    for _ in 0..3 {
      late = Sighting { trap: rng.below(traps), day: rng.below(days) }
      reports.insert(rng.below(reports.size + 1), late)
    }
  }

  reports
}

fn run_survey(seed: u32, traps: Size, days: Size, order: Order) {
  var rng = random.new(seed)
  sightings = random_sightings(edit rng, traps, days, order)
  check_survey(edit rng, sightings, traps, days)
}

fn check_survey(edit rng: random.Rng, sightings: [Sighting], traps: Size, days: Size) {
  var survey = Survey.new(traps, days)
  for i, sighting in sightings {
    survey.set(sighting, true)
    if rng.below(8) == 0 { survey.set(sightings[max(i - rng.below(3), 0)], false) }
    if i == sightings.size / 2 { survey.expect_plain_answers_at_random(edit rng) }
  }

  survey.expect_plain_answers_at_random(edit rng)

  // The earliest days turn out to be misidentified.
  first_good_day = rng.below(days + 1)
  for sighting in sightings {
    if sighting.day < first_good_day { survey.set(sighting, false) }
  }

  survey.expect_plain_answers_at_random(edit rng)
}

test "generated surveys agree with a list of Bools" (seed: u32, traps: u8, days: u8, order: Order) {
  set_time_limit(120s)
  run_survey(seed, traps: 1 + Int(traps), days: 1 + Int(days), order)
}

test "wide and long surveys agree with a list of Bools" {
  set_time_limit(120s)
  (traps, days) = each((1200, 210), (3, 1500), (192, 640))
  run_survey(seed: u32(each(0..4)), traps, days, each(Order.all))
}

// The surveys above seldom have enough sightings for their days to take whole words.
test "a common species agrees with a list of Bools" {
  set_time_limit(120s)
  (traps, days) = each((100, 640), (8, 1500))
  var rng = random.new(each(0..2))
  sightings = List.filled_by(4000, _ => Sighting { trap: rng.below(traps), day: rng.below(days) })
  reports = as_reported(edit rng, sightings, traps, days, each(Order.all))
  check_survey(edit rng, reports, traps, days)
}
