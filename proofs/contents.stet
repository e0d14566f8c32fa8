// The bytes of a saved region's contents, as FORMAT.md gives them.

part of contents

pub spec fn Contents.bytes(self) -> [u8] {
  opaque

  leb128.encoding(@traps)
    + leb128.encoding(@days)
    + leb128.encoding(@species.size)
    + list_bytes(@species)
}

spec fn list_bytes(species: [SavedSpecies]) -> [u8] { species.flat_map(it => it.bytes()) }

spec fn SavedSpecies.bytes(self) -> [u8] {
  leb128.encoding(code_number(@code)) + leb128.encoding(@runs.size) + runs_bytes(@runs)
}

spec fn code_number(code: Int) -> Int {
  if code >= 0 { 2 * code } else { -2 * code - 1 }
}

spec fn runs_bytes(runs: [Run]) -> [u8] { runs.flat_map(it => run_bytes(it)) }

spec fn run_bytes(run: Run) -> [u8] {
  leb128.encoding(run.day) + leb128.encoding(run.trap) + leb128.encoding(run.bits.size) + run.bits
}

// Whether the codes are in ascending order, and each species' runs keep the format's rules.
pub spec fn Contents.is_tidy(self) -> Bool {
  every n in 1..@species.size { @species[n - 1].code < @species[n].code }
    and every it in @species { are_tidy(it.runs, @traps, @days * @traps) }
}

// Whether `part` is what's at this offset.
spec fn is_at(bytes: [u8], at: Int, part: [u8]) -> Bool {
  0 <= at <= bytes.size - part.size and bytes[at..at + part.size] == part
}

proof fn parts_are_at(bytes: [u8], at: Int, first: [u8], second: [u8]) {
  about is_at(bytes, at, first + second)
  claim is_at(bytes, at, first + second)
    == (is_at(bytes, at, first) and is_at(bytes, at + first.size, second))
}

proof fn encoding_is_unpadded(n: Int) {
  require n >= 0

  spec bytes = leb128.encoding(n)
  claim if n > 0 { bytes[bytes.size - 1] != 0 } else { bytes.size == 1 }
}

pub proof fn Contents.codes_ascend(self) {
  require @is_tidy()
  claim every j in 0..@species.size {
    every i in 0..j { @species[i].code < @species[j].code }
  }
}
