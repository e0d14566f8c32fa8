// One species' sightings as they're saved, in a form that doesn't depend on how they were entered.
//
// There's a cell for each trap and day. Day 0's traps come first, then day 1's, and so on. A run is
// a bitmap of cells in a row, and the long empty gaps between runs are left out.

part proofs/runs

import leb128
import ../grid { are_places }
import ../presence { Presence }
import ../steps { reserve_in_steps }
import ./numbers { is_at, read_size }

// This many empty bytes end a run. Saying where the next one starts seldom takes more.
const gap_bytes = 8

// The lowest bit of the first byte is for this trap on this day.
pub data Run { day: Size, trap: Size, bits: List<u8> }

// A region can have more cells than an Int can count.
fn cell_at(traps: Size, trap: Size, day: Size) -> i128 { i128(day) * traps + trap }

pub fn Run.start(self, traps: Size) -> i128 { cell_at(traps, @trap, @day) }

// The first cell that's too far on to join this run.
pub fn Run.reach(self, traps: Size) -> i128 { @start(traps) + 8 * (@bits.size + gap_bytes) }

// Runs in the form in which they're saved. A list of Runs can take fifteen times the memory.
pub type PackedRuns {
  pub readonly count: Size = 0,
  pub readonly bytes: List<u8> = [],
  pub readonly runs: ProofOnly<List<Run>> = proof_only([]),
}
  claim @count == @runs.size <= @bytes.size and @bytes == runs_bytes(@runs)

fn PackedRuns.push(edit self, run: Run) {
  claim @runs == old @runs + [run]

  write_run(edit @bytes, run)
  @count += 1
  @runs = proof_only(@runs + [run])
}

fn write_run(edit out: List<u8>, run: Run) {
  claim out == old out + run_bytes(run)

  reserve_in_steps(edit out, 3 * leb128.max_size + run.bits.size)
  leb128.put(edit out, u64(run.day))
  leb128.put(edit out, u64(run.trap))
  leb128.put(edit out, u64(run.bits.size))
  out.extend(run.bits)
}

// Returns none if there isn't a whole run at this offset. One that's read may not be well formed.
pub fn read_run(bytes: [u8], edit at: Size) -> Run? {
  claim every it: Run {
    if is_at(bytes, old at, run_bytes(it)) { result == it and at == old at + run_bytes(it).size }
  }

  day = try read_size(bytes, edit at)
  trap = try read_size(bytes, edit at)
  size = try read_size(bytes, edit at)
  bits = try bytes.slice(at, at + size)
  at += size
  Run { day, trap, bits }
}

// The runs that have been found so far. Only the last can still gain sightings.
type Packer { earlier: PackedRuns = PackedRuns {}, last: Run? = none }
  claim if @last is none { @earlier.count == 0 }

pub fn runs_of(presence: Presence, traps: Size, days: Size) -> PackedRuns {
  proved require presence.is_valid(), days <= presence.day_room, presence.lies_within(traps, days)
  claim are_well_formed(result.runs, traps, days * traps)
  claim every t: Int, d: Int { shows(result.runs, traps, t, d) == presence.holds(t, d) }

  var packer = Packer {}, from: Size = 0
  while presence.first_day(from, days) is some(day) {
    invariant from <= days and are_well_formed(packer.runs(), traps, from * traps)
    invariant every t: Int, d: Int {
      shows(packer.runs(), traps, t, d) == (d < from and presence.holds(t, d))
    }

    packer.add_day(traps, day, presence.traps_seen(day, day + 1))
    from = day + 1
  }

  if packer.last is some(run) { packer.earlier.push(run) }
  packer.earlier
}

// Adds a day that's after all of those in the runs.
fn Packer.add_day(edit self, traps: Size, day: Size, seen: [Int]) {
  proved require are_places(seen, traps), are_well_formed(@runs(), traps, day * traps)
  claim are_well_formed(@runs(), traps, (day + 1) * traps)
  claim every t: Int, d: Int {
    shows(@runs(), traps, t, d)
      == (shows((old self).runs(), traps, t, d) or d == day and seen.has(t))
  } by {
    cells_differ(traps, t, d, d * traps + t - day * traps, day)
  }

  var done: Size = 0
  while done < seen.size {
    invariant done <= seen.size
    invariant are_well_formed(
      @runs(),
      traps,
      day * traps + if done < seen.size { seen[done] } else { traps },
    )
    invariant every cell: i128 {
      has_cell(@runs(), traps, cell)
        == (has_cell((old self).runs(), traps, cell) or seen[..done].has(cell - day * traps))
    }

    done += @add_some(traps, day, seen[done..])
  }
}

// Adds at least the first of these traps, and returns how many.
inline fn Packer.add_some(edit self, traps: Size, day: Size, seen: [Int]) -> Size {
  proved require seen.size > 0, are_places(seen, traps)
  proved require are_well_formed(@runs(), traps, day * traps + seen[0])
  claim 0 < result <= seen.size
  claim are_well_formed(@runs(), traps, day * traps + seen[result - 1] + 1)
  claim every cell: i128 {
    has_cell(@runs(), traps, cell)
      == (has_cell((old self).runs(), traps, cell) or seen[..result].has(cell - day * traps))
  }

  if edit @last is some(run) and cell_at(traps, seen[0], day) < run.reach(traps) {
    offset = Int(cell_at(traps, 0, day) - run.start(traps))
    return add_within_reach(edit run.bits, offset, seen)
  }

  if @last is some(run) { @earlier.push(run) }
  @last = Run { day, trap: seen[0], bits: [1] }
  1
}

// Sets bit `offset + trap` for as many of these traps as a run can reach, and returns how many.
// Lengthening the bitmap once for them all is much quicker than doing it for each.
fn add_within_reach(edit bits: List<u8>, offset: Int, seen: [Int]) -> Size {
  proved require seen.size > 0, are_places(seen, 1 << 56), is_well_formed_bitmap(bits)
  proved require width(bits) <= offset + seen[0] < 8 * (bits.size + gap_bytes)
  claim 0 < result <= seen.size and is_well_formed_bitmap(bits)
  claim width(bits) == offset + seen[result - 1] + 1
  claim every k: i128 {
    has_bit_at(bits, k) == (has_bit_at(old bits, k) or seen[..result].has(k - offset))
  }

  reserve_in_steps(edit bits, gap_bytes)
  bits.grow_by(gap_bytes, 0)
  var count: Size = 0
  while seen.get(count) is some(trap) and offset + trap < 8 * bits.size {
    invariant every i in 0..count { offset + seen[i] < 8 * bits.size }
    invariant every k: i128 {
      has_bit_at(bits, k) == (has_bit_at(old bits, k) or seen[..count].has(k - offset))
    }

    bits[(offset + trap) / 8] |= u8(1) << ((offset + trap) % 8)
    count += 1
  }

  last = offset + seen[count - 1]
  bits.truncate(last / 8 + 1)

  // That's the highest bit of the last byte.
  prove has_bit_at(bits, last)
  prove has_bit_at(bits, width(bits) - 1)
  count
}

// Returns whether this run is well formed in a region of this size, as those from `runs_of` are.
pub fn Run.is_well_formed_in(self, traps: Size, days: Size) -> Bool {
  claim result == @is_well_formed(traps, days * traps)

  last = @bits.last() else return false
  cells = 8 * @bits.size - last.leading_zeros()
  @trap < traps
    and @start(traps) + cells <= cell_at(traps, 0, days)
    and @bits[0] & 1 == 1
    and last != 0
    and not @bits.contains([u8(0); gap_bytes])
}

// Records a run's sightings. Its cells go by `traps`, which is the saved region's total.
pub fn record_run(edit presence: Presence, traps: Size, run: Run) {
  proved require presence.is_valid(), traps <= presence.trap_room
  proved require run.is_well_formed(traps, presence.day_room * traps)
  claim presence.trap_room == old presence.trap_room and presence.day_room == old presence.day_room
  claim presence.is_valid()
  claim adds_bits(presence, old presence, traps, run, 8 * run.bits.size)

  for n, byte in run.bits {
    var left = byte
    spec var from = 0
    while left != 0 {
      invariant 0 <= from <= 8
      invariant every bit in 0..8 { has_bit(left, bit) == (from <= bit and has_bit(byte, bit)) }
      invariant presence.is_valid() and adds_bits(presence, old presence, traps, run, 8 * n + from)
      decreases left

      record_bit(edit presence, traps, run, 8 * n + left.trailing_zeros())
      spec from = left.trailing_zeros() + 1
      left &= left - 1
    }
  }
}

inline fn record_bit(edit presence: Presence, traps: Size, run: Run, k: Size) {
  proved require presence.is_valid(), traps <= presence.trap_room
  proved require run.is_well_formed(traps, presence.day_room * traps)
  proved require has_bit_at(run.bits, k)
  claim presence.trap_room == old presence.trap_room and presence.day_room == old presence.day_room
  claim presence.is_valid()
  claim every t: Int, d: Int {
    presence.holds(t, d)
      == ((old presence).holds(t, d) or 0 <= t < traps and run.bit_for(traps, t, d) == k)
  }

  place = run.trap + k
  (trap, day) = (place % traps, run.day + place / traps)

  // That's the bit's own cell, so it's inside the season.
  prove day * traps + trap == run.day * traps + place
  presence.set(trap, day, true)
}
