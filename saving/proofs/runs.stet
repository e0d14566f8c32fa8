// What runs mean, and the rules that FORMAT.md gives for them.
//
// As with `Presence.is_valid`, these may not call a `fn` that isn't `spec`, such as `bit_width`.

part of runs

pub spec fn runs_bytes(runs: [Run]) -> [u8] { runs.flat_map(it => run_bytes(it)) }

pub spec fn run_bytes(run: Run) -> [u8] {
  leb128.encoding(run.day) + leb128.encoding(run.trap) + leb128.encoding(run.bits.size) + run.bits
}

spec fn Packer.runs(self) -> [Run] {
  if @last is some(run) { @earlier.runs + [run] } else { @earlier.runs }
}

spec fn has_bit_at(bits: [u8], k: Int) -> Bool {
  0 <= k < 8 * bits.size and has_bit(bits[k / 8], k % 8)
}

spec fn Run.first_cell(self, traps: Int) -> Int { @day * traps + @trap }

// Which bit of this run is for this trap and day, if the run is long enough.
spec fn Run.bit_for(self, traps: Int, trap: Int, day: Int) -> Int {
  day * traps + trap - @first_cell(traps)
}

spec fn has_cell(runs: [Run], traps: Int, cell: Int) -> Bool {
  any run in runs { has_bit_at(run.bits, cell - run.first_cell(traps)) }
}

// Whether the runs have a sighting at this trap on this day.
pub spec fn shows(runs: [Run], traps: Int, trap: Int, day: Int) -> Bool {
  opaque

  0 <= trap < traps and has_cell(runs, traps, day * traps + trap)
}

// Whether a bitmap starts with a sighting, has one in its last byte, and has no long gap.
spec fn is_well_formed_bitmap(bits: [u8]) -> Bool {
  bits.size > 0 and has_bit(bits[0], 0) and bits[bits.size - 1] != 0 and not has_gap(bits)
}

spec fn has_gap(bits: [u8]) -> Bool {
  any i in 0..bits.size - 7 {
    every j in i..i + 8 { bits[j] == 0 }
  }
}

// Whether this run is well formed, and its sightings are all before the cell `end`.
pub spec fn Run.is_well_formed(self, traps: Int, end: Int) -> Bool {
  @trap < traps and is_well_formed_bitmap(@bits) and @first_cell(traps) + width(@bits) <= end
}

// How many bits there are, up to the last that's set in the last byte.
spec fn width(bits: [u8]) -> Int {
  if bits.size == 0 { 0 } else { 8 * bits.size - bits[bits.size - 1].leading_zeros() }
}

// Whether these runs are well formed, and their sightings are all before the cell `end`.
pub spec fn are_well_formed(runs: [Run], traps: Int, end: Int) -> Bool {
  every run in runs { run.is_well_formed(traps, end) } and every n in 1..runs.size {
    runs[n].first_cell(traps) >= runs[n - 1].first_cell(traps) + 8 * runs[n - 1].bits.size + 64
  }
}

// Whether `after` is `before` with the sightings of the run's first bits, up to `end`.
spec fn adds_bits(after: Presence, before: Presence, traps: Int, run: Run, end: Int) -> Bool {
  every t: Int, d: Int {
    k = run.bit_for(traps, t, d)
    after.holds(t, d)
      == (before.holds(t, d) or 0 <= t < traps and k < end and has_bit_at(run.bits, k))
  }
}

// No two traps and days share a cell.
proof fn cells_differ(traps: Int, trap: Int, day: Int, other_trap: Int, other_day: Int) {
  claim if 0 <= trap < traps and 0 <= other_trap < traps {
    (day * traps + trap == other_day * traps + other_trap)
      == (day == other_day and trap == other_trap)
  }
}

proof fn width_ends_bits(bits: [u8], k: Int) {
  about has_bit_at(bits, k)
  claim if has_bit_at(bits, k) { k < width(bits) }
}

// The format's rules leave just one way to write a species' sightings.
pub proof fn runs_are_unique(a: [Run], b: [Run], traps: Size, days: Size) {
  require are_well_formed(a, traps, days * traps), are_well_formed(b, traps, days * traps)
  require every t: Int, d: Int { shows(a, traps, t, d) == shows(b, traps, t, d) }
  claim a == b

  prove every cell in 0..days * traps { has_cell(a, traps, cell) == has_cell(b, traps, cell) } by {
    prove shows(a, traps, cell % traps, cell / traps) == shows(b, traps, cell % traps, cell / traps)
  }

  same_cells_same_runs(a, b, traps, days * traps)
}

proof fn same_cells_same_runs(a: [Run], b: [Run], traps: Size, end: Int) {
  require are_well_formed(a, traps, end), are_well_formed(b, traps, end)
  require every cell in 0..end { has_cell(a, traps, cell) == has_cell(b, traps, cell) }
  decreases a.size
  claim a == b

  first_run_stands_alone(a, traps, end)
  first_run_stands_alone(b, traps, end)
  if a.size > 0 and b.size > 0 {
    spec start = a[0].first_cell(traps)
    prove start == b[0].first_cell(traps)

    same_bits_same_bytes(a[0].bits, b[0].bits)
    same_cells_same_runs(a[1..], b[1..], traps, end)
  }
}

// The first run has the first sighting, and no other has any that's within its reach.
proof fn first_run_stands_alone(runs: [Run], traps: Size, end: Int) {
  require are_well_formed(runs, traps, end)
  claim if runs.size > 0 {
    spec start = runs[0].first_cell(traps)
    spec reach = start + 8 * runs[0].bits.size + 64
    0 <= start < end
      and has_cell(runs, traps, start)
      and are_well_formed(runs[1..], traps, end)
      and every cell in 0..end {
        has_cell(runs[1..], traps, cell) == (cell >= reach and has_cell(runs, traps, cell))
          and if cell < reach {
            has_cell(runs, traps, cell) == has_bit_at(runs[0].bits, cell - start)
          }
      }
  }

  prove every n in 1..runs.size {
    runs[n].first_cell(traps) >= runs[0].first_cell(traps) + 8 * runs[0].bits.size + 64
  }
}

// If one bitmap were longer, it would have a gap, or end with an empty byte, where the other ends.
proof fn same_bits_same_bytes(a: [u8], b: [u8]) {
  require is_well_formed_bitmap(a), is_well_formed_bitmap(b)
  require every k in 0..8 * min(a.size, b.size) + 64 { has_bit_at(a, k) == has_bit_at(b, k) }
  claim a == b

  prove every n in 0..min(a.size, b.size) + 8 { (a.get(n) else 0) == (b.get(n) else 0) } by {
    prove every bit in 0..8 {
      has_bit(a.get(n) else 0, bit) == has_bit(b.get(n) else 0, bit)
    }
  }
}
