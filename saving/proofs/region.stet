// Lemmas about the bytes that a region is saved as.

part of trapbits

// Regions that have the same records can only be saved as the same bytes.
pub proof fn Region.records_decide_bytes(self, bytes: [u8], other: Region, other_bytes: [u8]) {
  require @is_saved_as(bytes), other.is_saved_as(other_bytes), @has_records_of(other)
  claim bytes == other_bytes

  prove every a: Contents, b: Contents {
    if @is_described_by(a) and other.is_described_by(b) { a == b }
  } by {
    @records_decide_contents(a, other, b)
  }
}

proof fn Region.records_decide_contents(self, a: Contents, other: Region, b: Contents) {
  require @is_described_by(a), other.is_described_by(b), @has_records_of(other)
  claim a == b

  spec a_codes = a.species.map(it => it.code)
  spec b_codes = b.species.map(it => it.code)
  a.codes_ascend()
  b.codes_ascend()
  same_members_sorted(a_codes, b_codes, (x, y) => x < y)
  prove every n in 0..a.species.size { a.species[n] == b.species[n] } by {
    prove a_codes[n] == b_codes[n]
    runs_are_unique(a.species[n].runs, b.species[n].runs, @traps, @days)
  }
}
