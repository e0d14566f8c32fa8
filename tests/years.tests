// Compares a survey that's carried on, in generated steps, with a set of sightings.

import trapbits { Days, Region, Species }
import /test_support/checks { answers }
import /test_support/sighting_set { SightingSet }
import /test_support/sightings { Sighting }

// There are few of these, so that steps often name the same one.
const codes = [2002, -1, 1001]

type CodeChoice = Int where 0 <= it < 3
type More = Int where 0 <= it <= 70

// `set` counts back from the last trap and day, and `undo` takes back one of the sightings so far.
type Step = add(CodeChoice) | set(CodeChoice, u8, u8) | undo(u8) | grow(More, More) | reopen

fn take_step(edit region: Region, edit model: SightingSet, step: Step) {
  match step {
    :add(choice) => {
      _ = region.add_species(codes[choice])
      _ = model.codes.add(codes[choice])
    }
    :set(choice, traps_back, days_back) => {
      take_step(edit region, edit model, :add(choice))
      trap = model.traps - 1 - Int(traps_back) % model.traps
      day = model.days - 1 - Int(days_back) % model.days
      region.set(Species(codes[choice]), trap, day)
      model.set(Sighting { code: codes[choice], trap, day }, is_present: true)
    }
    :undo(pick) => if model.pick(pick) is some(wrong) {
      region.set(Species(wrong.code), wrong.trap, wrong.day, is_present: false)
      model.set(wrong, is_present: false)
    }
    :grow(more_traps, more_days) => {
      model.traps += more_traps
      model.days += more_days
      region.grow(model.traps, model.days)
    }
    :reopen => region = Region.open(region.save())
  }
}

// Returns a region that has the same records, and none of the history.
fn fresh_region(model: SightingSet) -> Region {
  var region = Region.new(model.traps, model.days)
  for code in model.codes.keys().sorted() { _ = region.add_species(code) }
  for it in model.seen.keys().sorted_by(it => it.day) {
    region.set(Species(it.code), it.trap, it.day)
  }

  region
}

fn expect_lifting_day(region: Region, model: SightingSet, code: Int, from: Int, wait: Int) {
  if model.lifting_day(code, from, wait) is some(day) {
    expect region.lifting_day(Species(code), from, wait) == day
  } else {
    expect region.lifting_day(Species(code), from, wait) fails :past_season_end
  }
}

test "a survey that's carried on agrees with a set of sightings" (steps: List<Step>, cut: u16) {
  set_time_limit(120s)
  var region = Region.new(traps: 1, days: 1), model = SightingSet { traps: 1, days: 1 }
  for step in steps { take_step(edit region, edit model, step) }

  expect region.traps == model.traps and region.days == model.days
  expect region.species().map(it => Int(it)) == model.codes.keys().sorted()
  expect region.save() == fresh_region(model).save()
  expect model.seen.all(it => region.was_present(Species(it.code), it.trap, it.day))
  first = Int(cut) % model.days
  for code in model.codes {
    for days in [Days { first: 0, count: model.days }, Days { first, count: model.days - first }] {
      expect answers(region, Species(code), days) == model.answers(code, days)
    }

    for wait in [0, 1, 7, 30, 64, 100] { expect_lifting_day(region, model, code, first, wait) }
  }
}
