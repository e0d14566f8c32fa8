// One species' sightings as they're saved, in a form that doesn't depend on how they were entered.
//
// There's a cell for each trap and day. Day 0's traps come first, then day 1's, and so on. A run is
// a bitmap of cells in a row, and the long empty gaps between runs are left out.

import ./presence { Presence }

// This many empty bytes end a run. Saying where the next one starts seldom takes more.
const gap_bytes = 8

// The lowest bit of the first byte is for this trap on this day.
pub data Run { day: Size, trap: Size, bits: List<u8> }

// A region can have more cells than an Int can count.
fn cell_at(traps: Size, trap: Size, day: Size) -> i128 { i128(day) * traps + trap }

fn Run.start(self, traps: Size) -> i128 { cell_at(traps, @trap, @day) }

// The first cell that's too far on to join this run.
fn Run.reach(self, traps: Size) -> i128 { @start(traps) + 8 * (@bits.size + gap_bytes) }

pub fn runs_of(presence: Presence) -> List<Run> {
  proved require presence.is_valid()

  var runs = List<Run>(), from: Size = 0
  while presence.first_day(from, presence.days) is some(day) {
    for trap in presence.occupied(day, day + 1) {
      add_sighting(edit runs, presence.traps, trap, day)
    }

    from = day + 1
  }

  runs
}

// Adds a sighting whose cell is after all of those in the runs.
inline fn add_sighting(edit runs: List<Run>, traps: Size, trap: Size, day: Size) {
  cell = cell_at(traps, trap, day)
  if edit runs.last() is some(run) and cell < run.reach(traps) {
    offset = Int(cell - run.start(traps))
    run.bits.grow_to(offset / 8 + 1, 0)
    run.bits[offset / 8] |= u8(1) << (offset % 8)
  } else {
    runs.push(Run { day, trap, bits: [1] })
  }
}

// Returns whether `runs_of` could have made these, in a region of this size.
pub fn are_valid(runs: [Run], traps: Size, days: Size) -> Bool {
  for n, run in runs {
    if not run.is_valid(traps, days) { return false }
    if n > 0 and run.start(traps) < runs[n - 1].reach(traps) { return false }
  }

  true
}

fn Run.is_valid(self, traps: Size, days: Size) -> Bool {
  last = @bits.last() else return false
  cells = 8 * (@bits.size - 1) + last.bit_width()
  @trap < traps
    and @start(traps) + cells <= cell_at(traps, 0, days)
    and @bits[0] & 1 == 1
    and last != 0
    and not @bits.contains([u8(0); gap_bytes])
}

// Records the sightings of valid runs. That goes day by day, so it takes no more room than that.
pub fn record_runs(edit presence: Presence, runs: [Run]) {
  proved require presence.is_valid()

  traps = presence.traps
  for run in runs {
    for n, byte in run.bits {
      var left = byte
      while left != 0 {
        place = run.trap + 8 * n + left.trailing_zeros()
        presence.set(place % traps, run.day + place / traps, true)
        left &= left - 1
      }
    }
  }
}
