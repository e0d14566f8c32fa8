// The bytes of a saved region's contents, as FORMAT.md gives them.

part of contents

// Only proofs use these. The code goes a run at a time, since they'd be far larger than their
// bytes.
pub data Contents { traps: Size, days: Size, species: List<SavedSpecies> }

pub data SavedSpecies { code: Int, runs: List<Run> }

pub spec fn Contents.header(self) -> Header {
  Header { traps: @traps, days: @days, species_count: @species.size }
}

pub spec fn Contents.bytes(self) -> [u8] {
  opaque

  @header().bytes() + list_bytes(@species)
}

pub spec fn Header.bytes(self) -> [u8] {
  leb128.encoding(@traps) + leb128.encoding(@days) + leb128.encoding(@species_count)
}

pub spec fn list_bytes(species: [SavedSpecies]) -> [u8] { species.flat_map(it => it.bytes()) }

pub spec fn SavedSpecies.bytes(self) -> [u8] {
  leb128.encoding(code_number(@code)) + leb128.encoding(@runs.size) + runs_bytes(@runs)
}

// Whether the codes are in ascending order, and each species' runs are well formed.
pub spec fn Contents.is_well_formed(self) -> Bool {
  every n in 1..@species.size { @species[n - 1].code < @species[n].code }
    and every it in @species { are_well_formed(it.runs, @traps, @days * @traps) }
}

// Whether this is none in the `check` pass, and in the other a sound species of just this size.
spec fn suits_pass(sightings: Presence?, pass: Pass, traps: Int, days: Int) -> Bool {
  presence = sightings else return pass is :check
  pass is :record
    and presence.trap_room == traps
    and presence.day_room == days
    and presence.is_valid()
    and presence.lies_within(traps, days)
}

// Whether the sightings, if they're being recorded, are just those of these runs.
spec fn has_runs(sightings: Presence?, runs: [Run], traps: Int) -> Bool {
  if sightings is some(presence) {
    every t: Int, d: Int { presence.holds(t, d) == shows(runs, traps, t, d) }
  }
}

// Whether these species are all that's left from this offset on.
pub spec fn are_left(bytes: [u8], at: Int, species: [SavedSpecies]) -> Bool {
  is_at(bytes, at, list_bytes(species)) and at + list_bytes(species).size == bytes.size
}

// Passing over species n leaves those after it.
pub proof fn species_comes_next(bytes: [u8], at: Int, n: Size) {
  claim every it: Contents {
    if n < it.species.size and are_left(bytes, at, it.species[n..]) {
      is_at(bytes, at, it.species[n].bytes())
        and are_left(bytes, at + it.species[n].bytes().size, it.species[n + 1..])
    }
  }
}

// Whether this species, whose bytes begin at `start`, has its runs from n on at this offset.
spec fn SavedSpecies.has_run_at(self, bytes: [u8], start: Int, n: Int, at: Int) -> Bool {
  opaque

  0 <= n <= @runs.size
    and is_at(bytes, at, runs_bytes(@runs[n..]))
    and at + runs_bytes(@runs[n..]).size == start + @bytes().size
}

// Passing over run n leaves those after it.
proof fn run_comes_next(bytes: [u8], start: Int, n: Size, at: Int) {
  claim every it: SavedSpecies {
    if n < it.runs.size and it.has_run_at(bytes, start, n, at) {
      is_at(bytes, at, run_bytes(it.runs[n]))
        and it.has_run_at(bytes, start, n + 1, at + run_bytes(it.runs[n]).size)
    }
  }
}

pub proof fn Contents.codes_ascend(self) {
  require @is_well_formed()
  claim every j in 0..@species.size {
    every i in 0..j { @species[i].code < @species[j].code }
  }
}
