// What a saved region holds, and its bytes inside the envelope. FORMAT.md describes them.

import leb128
import ./runs { Run, are_valid }

pub data Contents { traps: Size, days: Size, species: List<SavedSpecies> }

pub data SavedSpecies { code: Int, runs: List<Run> }

// Returns whether saving a region could have made these.
pub fn Contents.is_valid(self) -> Bool {
  for n, species in @species {
    if n > 0 and species.code <= @species[n - 1].code { return false }
    if not are_valid(species.runs, @traps, @days) { return false }
  }

  true
}

pub fn Contents.write(self) -> List<u8> {
  var out = List<u8>()
  leb128.put(edit out, u64(@traps))
  leb128.put(edit out, u64(@days))
  leb128.put(edit out, u64(@species.size))
  for species in @species { write_species(edit out, species) }
  out
}

fn write_species(edit out: List<u8>, species: SavedSpecies) {
  leb128.put(edit out, leb128.zigzag(species.code))
  leb128.put(edit out, u64(species.runs.size))
  for run in species.runs { write_run(edit out, run) }
}

fn write_run(edit out: List<u8>, run: Run) {
  leb128.put(edit out, u64(run.day))
  leb128.put(edit out, u64(run.trap))
  leb128.put(edit out, u64(run.bits.size))
  out.extend(run.bits)
}

// Returns the contents that `write` turns into just these bytes, or none if there aren't any.
//
// A count may be a lie, so nothing is allocated for an item until it has been read.
pub fn Contents.read(bytes: [u8]) -> Contents? {
  var at: Size = 0, species = List<SavedSpecies>()
  traps = try read_size(bytes, edit at)
  days = try read_size(bytes, edit at)
  count = try read_size(bytes, edit at)
  for _ in 0..count { species.push(try read_species(bytes, edit at)) }
  if at == bytes.size { Contents { traps, days, species } } else { none }
}

fn read_species(bytes: [u8], edit at: Size) -> SavedSpecies? {
  code = leb128.from_zigzag(try read_number(bytes, edit at))
  count = try read_size(bytes, edit at)
  var runs = List<Run>()
  for _ in 0..count { runs.push(try read_run(bytes, edit at)) }
  SavedSpecies { code, runs }
}

fn read_run(bytes: [u8], edit at: Size) -> Run? {
  day = try read_size(bytes, edit at)
  trap = try read_size(bytes, edit at)
  size = try read_size(bytes, edit at)
  bits = try bytes.slice(at, at + size)
  at += size
  Run { day, trap, bits }
}

fn read_size(bytes: [u8], edit at: Size) -> Size? {
  number = try read_number(bytes, edit at)
  if number <= u64(Size.largest()) { Int(number) } else { none }
}

fn read_number(bytes: [u8], edit at: Size) -> u64? {
  var end: Int = at
  number = try leb128.read(bytes, edit end)

  // Padding would let two copies of one region have different bytes.
  if end > at + 1 and bytes[end - 1] == 0 { return none }
  at = end
  number
}
