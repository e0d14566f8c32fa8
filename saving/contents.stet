// What a saved region holds, and its bytes inside the envelope. FORMAT.md describes them.
//
// Contents, or a part of them, are *well formed* if they keep the rules that it gives.

part proofs/contents

import leb128
import ../presence { Presence }
import ../steps { reserve_in_steps }
import ./numbers { code_number, is_at, read_code, read_size }
import ./runs {
  PackedRuns, Run, are_well_formed, read_run, record_run, run_bytes, runs_bytes, shows,
}

// What comes before the species.
pub data Header { traps: Size, days: Size, species_count: Size }

pub fn Header.write(self) -> List<u8> {
  claim result == @bytes()

  var out = List<u8>()
  leb128.put(edit out, u64(@traps))
  leb128.put(edit out, u64(@days))
  leb128.put(edit out, u64(@species_count))
  out
}

pub fn Header.read(bytes: [u8], edit at: Size) -> Header? {
  proved require at == 0
  claim every it: Contents {
    if bytes == it.bytes() { result == it.header() and are_left(bytes, at, it.species) }
  }

  traps = try read_size(bytes, edit at)
  days = try read_size(bytes, edit at)
  species_count = try read_size(bytes, edit at)
  Header { traps, days, species_count }
}

pub fn write_species(edit out: List<u8>, code: Int, packed: PackedRuns) {
  claim out == old out + SavedSpecies { code, runs: packed.runs }.bytes()

  // The package's own proof finds this unaided, but a caller's needs it.
  prove Int(leb128.zigzag(code)) == code_number(code)
  reserve_in_steps(edit out, 2 * leb128.max_size + packed.bytes.size)
  leb128.put(edit out, leb128.zigzag(code))
  leb128.put(edit out, u64(packed.count))
  out.extend(packed.bytes)
}

// Opening goes over the contents twice, by the same code. Both passes refuse what isn't well
// formed, but only `record` makes room for a species. The functions that take a pass are inline, so
// that each pass is compiled without the other's work.
pub type Pass = check | record

// Returns a species' code, and in the `record` pass its sightings, or none if its runs aren't well
// formed. The sightings are recorded day by day, so they're laid out just as they would be then.
//
// A count may be a lie, so nothing is allocated for a run until it has been read.
pub inline fn read_species(
  bytes: [u8],
  edit at: Size,
  traps: Size,
  days: Size,
  pass: Pass,
) -> (Int, Presence?)? {
  spec start = old at
  claim if result is some((_, sightings)) { suits_pass(sightings, pass, traps, days) }
  claim every it: SavedSpecies {
    if is_at(bytes, start, it.bytes()) {
      (result is not none) == are_well_formed(it.runs, traps, days * traps)
        and if result is some((code, sightings)) {
          code == it.code and at == start + it.bytes().size and has_runs(sightings, it.runs, traps)
        }
    }
  }

  code = try read_code(bytes, edit at)
  count = try read_size(bytes, edit at)
  var sightings = if pass is :record { some(Presence.new(traps, days)) } else { none }
  var reach: i128 = 0
  for n in 0..count {
    invariant suits_pass(sightings, pass, traps, days)
    invariant every it: SavedSpecies {
      if is_at(bytes, start, it.bytes()) {
        count == it.runs.size
          and it.has_run_at(bytes, start, n, at)
          and are_well_formed(it.runs[..n], traps, days * traps)
          and reach == if n > 0 { it.runs[n - 1].reach(traps) } else { 0 }
          and has_runs(sightings, it.runs[..n], traps)
      }
    }

    proof run_comes_next(bytes, start, n, at)
    run = try read_run(bytes, edit at)
    if not run.is_well_formed_in(traps, days) or run.start(traps) < reach { return none }
    reach = run.reach(traps)
    if edit sightings is some(presence) { record_run(edit presence, traps, run) }
  }

  (code, sightings)
}
