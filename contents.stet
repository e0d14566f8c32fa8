// What a saved region holds, and its bytes inside the envelope. FORMAT.md describes them.

part proofs/contents

import leb128
import ./runs { Run, are_tidy, are_valid }

pub data Contents { traps: Size, days: Size, species: List<SavedSpecies> }

pub data SavedSpecies { code: Int, runs: List<Run> }

// Returns whether saving a region could have made these.
pub fn Contents.is_valid(self) -> Bool {
  claim result == @is_tidy()

  for n, species in @species {
    if n > 0 and species.code <= @species[n - 1].code { return false }
    if not are_valid(species.runs, @traps, @days) { return false }
  }

  true
}

pub fn Contents.write(self) -> List<u8> {
  claim result == @bytes()

  var out = List<u8>()
  leb128.put(edit out, u64(@traps))
  leb128.put(edit out, u64(@days))
  leb128.put(edit out, u64(@species.size))
  spec head = out
  for n, species in @species {
    invariant out == head + list_bytes(@species[..n])

    write_species(edit out, species)
  }

  out
}

fn write_species(edit out: List<u8>, species: SavedSpecies) {
  claim out == old out + species.bytes()

  leb128.put(edit out, leb128.zigzag(species.code))
  leb128.put(edit out, u64(species.runs.size))
  spec head = out

  // The package's own proof finds this unaided, but a caller's needs it.
  prove Int(leb128.zigzag(species.code)) == code_number(species.code)
  for n, run in species.runs {
    invariant out == head + runs_bytes(species.runs[..n])

    write_run(edit out, run)
  }
}

fn write_run(edit out: List<u8>, run: Run) {
  claim out == old out + run_bytes(run)

  leb128.put(edit out, u64(run.day))
  leb128.put(edit out, u64(run.trap))
  leb128.put(edit out, u64(run.bits.size))
  out.extend(run.bits)
}

// Returns the contents that `write` turns into just these bytes, or none if there aren't any.
//
// A count may be a lie, so nothing is allocated for an item until it has been read.
pub fn Contents.read(bytes: [u8]) -> Contents? {
  claim every it: Contents {
    if bytes == it.bytes() { result == it }
  }

  var at: Size = 0, species = List<SavedSpecies>()
  traps = try read_size(bytes, edit at)
  days = try read_size(bytes, edit at)
  count = try read_size(bytes, edit at)
  for n in 0..count {
    invariant every it: Contents {
      if bytes == it.bytes() {
        count == it.species.size
          and species == it.species[..n]
          and is_at(bytes, at, list_bytes(it.species[n..]))
          and at + list_bytes(it.species[n..]).size == bytes.size
      }
    }

    prove every it: Contents {
      if n < it.species.size {
        list_bytes(it.species[n..]) == it.species[n].bytes() + list_bytes(it.species[n + 1..])
      }
    }

    species.push(try read_species(bytes, edit at))
  }

  if at == bytes.size { Contents { traps, days, species } } else { none }
}

fn read_species(bytes: [u8], edit at: Size) -> SavedSpecies? {
  spec start = old at
  claim every it: SavedSpecies {
    if is_at(bytes, start, it.bytes()) { result == it and at == start + it.bytes().size }
  }

  code = try read_code(bytes, edit at)
  count = try read_size(bytes, edit at)
  var runs = List<Run>()
  for n in 0..count {
    invariant every it: SavedSpecies {
      if is_at(bytes, start, it.bytes()) {
        count == it.runs.size
          and runs == it.runs[..n]
          and is_at(bytes, at, runs_bytes(it.runs[n..]))
          and at + runs_bytes(it.runs[n..]).size == start + it.bytes().size
      }
    }

    runs.push(try read_run(bytes, edit at))
  }

  SavedSpecies { code, runs }
}

fn read_run(bytes: [u8], edit at: Size) -> Run? {
  claim every it: Run {
    if is_at(bytes, old at, run_bytes(it)) { result == it and at == old at + run_bytes(it).size }
  }

  day = try read_size(bytes, edit at)
  trap = try read_size(bytes, edit at)
  size = try read_size(bytes, edit at)
  bits = try bytes.slice(at, at + size)
  at += size
  Run { day, trap, bits }
}

fn read_code(bytes: [u8], edit at: Size) -> Int? {
  claim every code: Int {
    spec written = leb128.encoding(code_number(code))
    if is_at(bytes, old at, written) { result == code and at == old at + written.size }
  }

  leb128.from_zigzag(try read_number(bytes, edit at))
}

fn read_size(bytes: [u8], edit at: Size) -> Size? {
  claim every n: Size {
    if is_at(bytes, old at, leb128.encoding(n)) {
      result == n and at == old at + leb128.encoding(n).size
    }
  }

  number = try read_number(bytes, edit at)
  if number <= u64(Size.largest()) { Int(number) } else { none }
}

fn read_number(bytes: [u8], edit at: Size) -> u64? {
  claim every n: u64 {
    if is_at(bytes, old at, leb128.encoding(n)) {
      result == n and at == old at + leb128.encoding(n).size
    }
  } by {
    encoding_is_unpadded(n)
  }

  var end: Int = at
  number = try leb128.read(bytes, edit end)

  // Padding would let two copies of one region have different bytes.
  if end > at + 1 and bytes[end - 1] == 0 { return none }
  at = end
  number
}
