// Writes a Region's contents and reads them back, for `Region.save` and `Region.open`.

part of trapbits

fn Region.write_contents(self) -> List<u8> {
  claim any it: Contents { @is_described_by(it) and result == it.bytes() }

  all = @species()
  header = Header { traps: @traps, days: @days, species_count: all.size }
  var out = header.write()
  spec var saved = List<SavedSpecies>()
  for n, species in all {
    invariant saved.size == n and out == header.bytes() + list_bytes(saved)
    invariant every i in 0..n { saved[i].code == Int(all[i]) and @has_sightings_of(saved[i]) }

    packed = runs_of(@by_code[Int(species)], @traps, @days)
    write_species(edit out, Int(species), packed)
    spec saved += [SavedSpecies { code: Int(species), runs: packed.runs }]
  }

  spec contents = Contents { traps: @traps, days: @days, species: saved }
  prove @is_described_by(contents) and out == contents.bytes()
  out
}

// Returns none if the contents aren't well formed. The `check` pass gives a region that has no
// species, so it takes next to no memory whatever sizes the bytes ask for.
inline fn Region.read_contents(bytes: [u8], pass: Pass) -> Region? {
  claim every it: Contents {
    if bytes == it.bytes() {
      (result is not none) == it.is_well_formed()
        and if pass is :record and result is some(region) { region.is_described_by(it) }
    }
  }

  var at: Size = 0, last_code: Int? = none
  header = try Header.read(bytes, edit at)
  var region = Region.new(header.traps, header.days)
  for n in 0..header.species_count {
    invariant every it: Contents {
      if bytes == it.bytes() {
        are_left(bytes, at, it.species[n..])
          and Contents { ..it, species: it.species[..n] }.is_well_formed()
          and last_code == if n > 0 { some(it.species[n - 1].code) } else { none }
          and if pass is :record { region.has_just(it.species[..n]) }
      }
    }

    proof species_comes_next(bytes, at, n)
    (code, sightings) = try read_species(bytes, edit at, header.traps, header.days, pass)
    if last_code is some(last) and code <= last { return none }
    last_code = code
    prove every it: Contents {
      if bytes == it.bytes() {
        code == it.species[n].code and every i in 0..n { it.species[i].code < code }
      }
    }

    if take sightings is some(presence) { region.put_species(code, presence) }
  }

  if at == bytes.size { region } else { none }
}

spec fn Region.is_described_by(self, contents: Contents) -> Bool {
  contents.is_well_formed()
    and @traps == contents.traps
    and @days == contents.days
    and @has_just(contents.species)
}

// Whether the region has these species and their sightings, and no others.
spec fn Region.has_just(self, species: [SavedSpecies]) -> Bool {
  every s: Species {
    @knows(s) == any it in species { it.code == Int(s) }
  } and every it in species { @has_sightings_of(it) }
}

spec fn Region.has_sightings_of(self, species: SavedSpecies) -> Bool {
  every t: Int, d: Int {
    @holds(Species(species.code), t, d) == shows(species.runs, @traps, t, d)
  }
}
