// Compares a survey that's carried on, in generated steps, with a set of sightings.

import trapbits { Days, Region, Species }

// There are few of these, so that steps often name the same one.
const codes = [2002, -1, 1001]

type CodeChoice = Int where 0 <= it < 3
type More = Int where 0 <= it <= 70

// `set` counts back from the last trap and day, and `undo` takes back one of the sightings so far.
type Step = add(CodeChoice) | set(CodeChoice, u8, u8) | undo(u8) | grow(More, More) | reopen

data Sighting { code: Int, trap: Int, day: Int }

data Model { traps: Size = 1, days: Size = 1, added: Set<Int> = Set(), seen: Set<Sighting> = Set() }

fn take_step(edit region: Region, edit model: Model, step: Step) {
  match step {
    :add(choice) => {
      _ = region.add_species(codes[choice])
      _ = model.added.add(codes[choice])
    }
    :set(choice, traps_back, days_back) => {
      take_step(edit region, edit model, :add(choice))
      trap = model.traps - 1 - Int(traps_back) % model.traps
      day = model.days - 1 - Int(days_back) % model.days
      region.set(Species(codes[choice]), trap, day)
      _ = model.seen.add(Sighting { code: codes[choice], trap, day })
    }
    :undo(pick) => if not model.seen.is_empty() {
      wrong = model.seen.keys()[Int(pick) % model.seen.size]
      region.set(Species(wrong.code), wrong.trap, wrong.day, is_present: false)
      _ = model.seen.swap_remove(wrong)
    }
    :grow(more_traps, more_days) => {
      model.traps += more_traps
      model.days += more_days
      region.grow(model.traps, model.days)
    }
    :reopen => region = Region.open(region.save())
  }
}

// Returns a region that has the same records, and none of the history.
fn Model.region(self) -> Region {
  var region = Region.new(@traps, @days)
  for code in @added.keys().sorted() { _ = region.add_species(code) }
  for it in @seen.keys().sorted_by(it => it.day) { region.set(Species(it.code), it.trap, it.day) }
  region
}

fn Model.expect_answers(self, region: Region, code: Int, days: Days) {
  seen = @seen.keys().filter(it => it.code == code and 0 <= it.day - days.first < days.count)
  expect seen.all(it => region.was_present(Species(code), it.trap, it.day))
  expect region.first_detection(Species(code), days) == seen.map(it => it.day).min()

  var buffer = List.filled(@traps, 0)
  count = region.occupied_traps(Species(code), days, edit buffer)
  expect buffer[..count] == Set.of(seen.map(it => it.trap)).keys().sorted()
  for trap in buffer[..count] {
    expect region.days_seen(Species(code), trap, days) == seen.count(it => it.trap == trap)
  }
}

fn Model.expect_lifting_day(self, region: Region, code: Int, from: Int, wait: Int) {
  var start = from
  for day in @seen.keys().filter(it => it.code == code).map(it => it.day).sorted() {
    if start <= day < start + wait { start = day + 1 }
  }

  if start + wait <= @days {
    expect region.lifting_day(Species(code), from, wait) == start + wait
  } else {
    expect region.lifting_day(Species(code), from, wait) fails :past_season_end
  }
}

test "a survey that's carried on agrees with a set of sightings" (steps: List<Step>, cut: u16) {
  set_time_limit(120s)
  var region = Region.new(traps: 1, days: 1), model = Model {}
  for step in steps { take_step(edit region, edit model, step) }

  expect region.traps == model.traps and region.days == model.days
  expect region.species().map(it => Int(it)) == model.added.keys().sorted()
  expect region.save() == model.region().save()
  first = Int(cut) % model.days
  for code in model.added {
    model.expect_answers(region, code, Days { first: 0, count: model.days })
    model.expect_answers(region, code, Days { first, count: model.days - first })
    for wait in [0, 1, 7, 30, 64, 100] { model.expect_lifting_day(region, code, first, wait) }
  }
}
