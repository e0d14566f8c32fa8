import ./runs { runs_of }

// Returns the bytes of a species whose code is 0. Each sighting is a trap and a day.
fn species_with(traps: Size, days: Size, sightings: [(Int, Int)]) -> List<u8> {
  var presence = Presence.new(traps, days), bytes = List<u8>()
  for (trap, day) in sightings { presence.set(trap, day, true) }
  write_species(edit bytes, 0, runs_of(presence, traps, days))
  bytes
}

fn runs_with(traps: Size, days: Size, sightings: [(Int, Int)]) -> List<Run> {
  bytes = species_with(traps, days, sightings)
  var at: Size = 1
  count = read_size(bytes, edit at) else panic("the count was written")
  List.filled_by(count, _ => read_run(bytes, edit at) else panic("each run was written"))
}

// The runs' numbers have to be small enough to take one byte each.
fn pass_check(runs: [Run], traps: Size, days: Size) -> Bool {
  var bytes: List<u8> = [0, u8(runs.size)], at: Size = 0
  for run in runs {
    bytes.extend([u8(run.day), u8(run.trap), u8(run.bits.size)])
    bytes.extend(run.bits)
  }

  read_species(bytes, edit at, traps, days, :check) is not none
}

test "a run carries on from one day's last trap to the next day's first" {
  expect runs_with(traps: 10, days: 5, sightings: [(0, 3), (8, 2), (9, 3)])
    == [Run { day: 2, trap: 8, bits: [0b101, 0b1000] }]
}

test "eight empty bytes end a run, and seven don't" {
  expect runs_with(traps: 100, days: 1, sightings: [(5, 0), (76, 0)])
    == [Run { day: 0, trap: 5, bits: [1, 0, 0, 0, 0, 0, 0, 0, 128] }]
  expect runs_with(traps: 100, days: 1, sightings: [(5, 0), (77, 0)])
    == [Run { day: 0, trap: 5, bits: [1] }, Run { day: 0, trap: 77, bits: [1] }]
}

test "runs aren't well formed if they leave the region, or aren't as they would be made" {
  first = Run { day: 0, trap: 0, bits: [1] }
  expect pass_check([first, Run { day: 7, trap: 2, bits: [1, 0, 0, 8] }], traps: 10, days: 10)
  second = each(
    Run { day: 7, trap: 2, bits: [1, 0, 0, 16] },
    Run { day: 10, trap: 0, bits: [1] },
    Run { day: 7, trap: 10, bits: [1] },
    Run { day: 7, trap: 2, bits: [] },
    Run { day: 7, trap: 2, bits: [2] },
    Run { day: 7, trap: 2, bits: [1, 0] },
    Run { day: 7, trap: 1, bits: [1] },
    first,
  )

  expect not pass_check([first, second], traps: 10, days: 10)
  expect not pass_check(
    [Run { ..first, bits: [1, 0, 0, 0, 0, 0, 0, 0, 0, 1] }],
    traps: 10,
    days: 10,
  )
}

type Traps = Int where 1 <= it <= 150

test "a species' runs are well formed, and hold just its sightings" (
  traps: Traps,
  cells: List<u16>,
) {
  days = 1000 / traps
  sightings = cells.map(it => (Int(it) % traps, Int(it) / traps % days))
  bytes = species_with(traps, days, sightings)
  var checked: Size = 0, at: Size = 0
  expect read_species(bytes, edit checked, traps, days, :check) is some((0, none))
  expect checked == bytes.size

  read = read_species(bytes, edit at, traps, days, :record)
  some((_, some(presence))) = read else panic("it passed its check")
  for day in 0..days {
    expect presence.traps_seen(day, day + 1)
      == Set.of(sightings.filter(it => it.1 == day).map(it => it.0)).keys().sorted()
  }
}
