// One species' sightings as they're saved, in a form that doesn't depend on how they were entered.
//
// There's a cell for each trap and day. Day 0's traps come first, then day 1's, and so on. A run is
// a bitmap of cells in a row, and the long empty gaps between runs are left out.

import ./presence { Presence }

// This many empty bytes end a run. Saying where the next one starts seldom takes more.
const gap_bytes = 8

// The lowest bit of the first byte is for this trap on this day.
pub data Run { day: Size, trap: Size, bits: List<u8> }

// A region can have more cells than an Int can count.
fn cell_at(traps: Size, trap: Size, day: Size) -> i128 { i128(day) * traps + trap }

fn Run.start(self, traps: Size) -> i128 { cell_at(traps, @trap, @day) }

// The first cell that's too far on to join this run.
fn Run.reach(self, traps: Size) -> i128 { @start(traps) + 8 * (@bits.size + gap_bytes) }

pub fn runs_of(presence: Presence) -> List<Run> {
  proved require presence.is_valid()

  var runs = List<Run>(), from: Size = 0
  while presence.first_day(from, presence.days) is some(day) {
    add_day(edit runs, presence.traps, day, presence.occupied(day, day + 1))
    from = day + 1
  }

  runs
}

// Adds a day that's after all of those in the runs. The traps in `seen` are in ascending order.
fn add_day(edit runs: List<Run>, traps: Size, day: Size, seen: [Int]) {
  var done: Size = 0
  while seen.get(done) is some(trap) {
    if edit runs.last() is some(run) and cell_at(traps, trap, day) < run.reach(traps) {
      offset = Int(cell_at(traps, 0, day) - run.start(traps))
      done += add_within_reach(edit run.bits, offset, seen[done..])
    } else {
      runs.push(Run { day, trap, bits: [1] })
      done += 1
    }
  }
}

// Sets bit `offset + trap` for as many of these traps as a run can reach, and returns how many.
// Making room once for them all is much quicker than doing it for each.
fn add_within_reach(edit bits: List<u8>, offset: Int, seen: [Int]) -> Size {
  bits.grow_by(gap_bytes, 0)
  var count: Size = 0
  while seen.get(count) is some(trap) and offset + trap < 8 * bits.size {
    bits[(offset + trap) / 8] |= u8(1) << ((offset + trap) % 8)
    count += 1
  }

  bits.truncate((offset + seen[count - 1]) / 8 + 1)
  count
}

// Returns whether `runs_of` could have made these, in a region of this size.
pub fn are_valid(runs: [Run], traps: Size, days: Size) -> Bool {
  for n, run in runs {
    if not run.is_valid(traps, days) { return false }
    if n > 0 and run.start(traps) < runs[n - 1].reach(traps) { return false }
  }

  true
}

fn Run.is_valid(self, traps: Size, days: Size) -> Bool {
  last = @bits.last() else return false
  cells = 8 * (@bits.size - 1) + last.bit_width()
  @trap < traps
    and @start(traps) + cells <= cell_at(traps, 0, days)
    and @bits[0] & 1 == 1
    and last != 0
    and not @bits.contains([u8(0); gap_bytes])
}

// Records the sightings of valid runs. That goes day by day, so it takes no more room than that.
pub fn record_runs(edit presence: Presence, runs: [Run]) {
  proved require presence.is_valid()

  traps = presence.traps
  for run in runs {
    for n, byte in run.bits {
      var left = byte
      while left != 0 {
        place = run.trap + 8 * n + left.trailing_zeros()
        presence.set(place % traps, run.day + place / traps, true)
        left &= left - 1
      }
    }
  }
}
