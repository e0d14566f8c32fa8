// What a saved region holds, and its bytes inside the envelope. FORMAT.md describes them.

part proofs/contents

import leb128
import ../presence { Presence }
import ../steps { reserve_in_steps }
import ./numbers { code_number, is_at, read_code, read_size }
import ./runs { PackedRuns, Run, are_tidy, read_run, record_run, run_bytes, runs_bytes, shows }

// What comes before the species.
pub data Header { traps: Size, days: Size, species_count: Size }

pub fn Header.write(self) -> List<u8> {
  claim result == @bytes()

  var out = List<u8>()
  leb128.put(edit out, u64(@traps))
  leb128.put(edit out, u64(@days))
  leb128.put(edit out, u64(@species_count))
  out
}

pub fn write_species(edit out: List<u8>, code: Int, packed: PackedRuns) {
  claim out == old out + SavedSpecies { code, runs: packed.runs }.bytes()

  // The package's own proof finds this unaided, but a caller's needs it.
  prove Int(leb128.zigzag(code)) == code_number(code)
  reserve_in_steps(edit out, 2 * leb128.max_size + packed.bytes.size)
  leb128.put(edit out, leb128.zigzag(code))
  leb128.put(edit out, u64(packed.count))
  out.extend(packed.bytes)
}

// Returns whether saving a region could have made these bytes.
//
// A count may be a lie, so nothing is allocated for an item until it has been read.
pub fn are_valid(bytes: [u8]) -> Bool {
  claim every it: Contents {
    if bytes == it.bytes() { result == it.is_tidy() }
  }

  var at: Size = 0, last_code: Int? = none
  header = Header.read(bytes, edit at) else return false
  for n in 0..header.species_count {
    invariant every it: Contents {
      if bytes == it.bytes() {
        are_left(bytes, at, it.species[n..])
          and Contents { ..it, species: it.species[..n] }.is_tidy()
          and last_code == if n > 0 { some(it.species[n - 1].code) } else { none }
      }
    }

    proof species_comes_next(bytes, at, n)
    code = check_species(bytes, edit at, header.traps, header.days) else return false
    if last_code is some(last) and code <= last { return false }
    last_code = code
  }

  at == bytes.size
}

// Passes over a species, and returns its code if its runs keep the format's rules.
fn check_species(bytes: [u8], edit at: Size, traps: Size, days: Size) -> Int? {
  spec start = old at
  claim every it: SavedSpecies {
    if is_at(bytes, start, it.bytes()) {
      if are_tidy(it.runs, traps, days * traps) {
        result == it.code and at == start + it.bytes().size
      } else {
        result is none
      }
    }
  }

  code = try read_code(bytes, edit at)
  count = try read_size(bytes, edit at)
  var reach: i128 = 0
  for n in 0..count {
    invariant every it: SavedSpecies {
      if is_at(bytes, start, it.bytes()) {
        count == it.runs.size
          and it.has_run_at(bytes, start, n, at)
          and are_tidy(it.runs[..n], traps, days * traps)
          and reach == if n > 0 { it.runs[n - 1].reach(traps) } else { 0 }
      }
    }

    proof run_comes_next(bytes, start, n, at)
    run = try read_run(bytes, edit at)
    if not run.is_valid(traps, days) or run.start(traps) < reach { return none }
    reach = run.reach(traps)
  }

  code
}

pub fn Header.read(bytes: [u8], edit at: Size) -> Header? {
  proved require at == 0
  claim every it: Contents {
    if bytes == it.bytes() { result == it.header() and are_left(bytes, at, it.species) }
  }

  traps = try read_size(bytes, edit at)
  days = try read_size(bytes, edit at)
  species_count = try read_size(bytes, edit at)
  Header { traps, days, species_count }
}

// Returns a species' code and its sightings. They're recorded day by day, so they're laid out just
// as they would be then.
pub fn read_species(bytes: [u8], edit at: Size, traps: Size, days: Size) -> (Int, Presence)? {
  spec start = old at
  claim if result is some((_, presence)) {
    presence.trap_room == traps
      and presence.day_room == days
      and presence.is_valid()
      and presence.lies_within(traps, days)
  }

  claim every it: SavedSpecies {
    if is_at(bytes, start, it.bytes()) and are_tidy(it.runs, traps, days * traps) {
      result is some((code, presence))
        and code == it.code
        and at == start + it.bytes().size
        and every t: Int, d: Int { presence.holds(t, d) == shows(it.runs, traps, t, d) }
    }
  }

  code = try read_code(bytes, edit at)
  count = try read_size(bytes, edit at)
  var presence = Presence.new(traps, days)
  for n in 0..count {
    invariant presence.trap_room == traps
      and presence.day_room == days
      and presence.is_valid()
      and presence.lies_within(traps, days)
    invariant every it: SavedSpecies {
      if is_at(bytes, start, it.bytes()) {
        count == it.runs.size
          and it.has_run_at(bytes, start, n, at)
          and every t: Int, d: Int { presence.holds(t, d) == shows(it.runs[..n], traps, t, d) }
      }
    }

    proof run_comes_next(bytes, start, n, at)
    run = try read_run(bytes, edit at)
    if not run.is_valid(traps, days) { return none }
    record_run(edit presence, traps, run)
    prove every it: SavedSpecies, t: Int, d: Int {
      if is_at(bytes, start, it.bytes()) {
        presence.holds(t, d) == shows(it.runs[..n + 1], traps, t, d)
      }
    }
  }

  (code, presence)
}
