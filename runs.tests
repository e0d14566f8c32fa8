// Each sighting is a trap and a day.
fn runs_with(traps: Size, days: Size, sightings: [(Int, Int)]) -> List<Run> {
  var presence = Presence.new(traps, days)
  for (trap, day) in sightings { presence.set(trap, day, true) }
  runs_of(presence, days)
}

test "a run carries on from one day's last trap to the next day's first" {
  expect runs_with(traps: 10, days: 5, sightings: [(0, 3), (8, 2), (9, 3)])
    == [Run { day: 2, trap: 8, bits: [0b101, 0b1000] }]
}

test "eight empty bytes end a run, and seven don't" {
  expect runs_with(traps: 100, days: 1, sightings: [(5, 0), (76, 0)])
    == [Run { day: 0, trap: 5, bits: [1, 0, 0, 0, 0, 0, 0, 0, 128] }]
  expect runs_with(traps: 100, days: 1, sightings: [(5, 0), (77, 0)])
    == [Run { day: 0, trap: 5, bits: [1] }, Run { day: 0, trap: 77, bits: [1] }]
}

test "runs are invalid if they leave the region, or aren't as they would be made" {
  first = Run { day: 0, trap: 0, bits: [1] }
  expect are_valid([first, Run { day: 7, trap: 2, bits: [1, 0, 0, 8] }], traps: 10, days: 10)
  second = each(
    Run { day: 7, trap: 2, bits: [1, 0, 0, 16] },
    Run { day: 10, trap: 0, bits: [1] },
    Run { day: 7, trap: 10, bits: [1] },
    Run { day: 7, trap: 2, bits: [] },
    Run { day: 7, trap: 2, bits: [2] },
    Run { day: 7, trap: 2, bits: [1, 0] },
    Run { day: 7, trap: 1, bits: [1] },
    first,
  )

  expect not are_valid([first, second], traps: 10, days: 10)
  expect not are_valid([Run { ..first, bits: [1, 0, 0, 0, 0, 0, 0, 0, 0, 1] }], traps: 10, days: 10)
}

type Traps = Int where 1 <= it <= 150

test "a species' runs are valid, and record just its sightings" (traps: Traps, cells: List<u16>) {
  days = 1000 / traps
  sightings = cells.map(it => (Int(it) % traps, Int(it) / traps % days))
  runs = runs_with(traps, days, sightings)
  expect are_valid(runs, traps, days)

  presence = presence_of(runs, traps, days, room: days)
  for day in 0..days {
    expect presence.occupied(day, day + 1)
      == Set.of(sightings.filter(it => it.1 == day).map(it => it.0)).keys().sorted()
  }
}
