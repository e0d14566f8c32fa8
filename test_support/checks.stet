// What the tests, the scripts and the benchmarks use to look at a region.

import bytes
import trapbits { Days, Region, Species }

// A script can't use `expect`, so it uses this.
pub fn check(is_true: Bool, what: Str) {
  if not is_true { panic("it isn't true that {what}") }
}

// Returns the bytes of memory that a value takes, leaving out its lists' spare capacity.
pub fn size_of<T: Owned>(value: T) -> Int {
  bytes.memory_size(value) else panic("it can be measured")
}

// What's found for one species in a range of days. `days_seen` has a count for every trap.
pub data Answers { days_seen: List<Int>, first_detection: Int?, occupied: List<Int> }

// Returns the package's answers, to compare with a model's or with another region's.
pub fn answers(region: Region, species: Species, days: Days) -> Answers {
  Answers {
    days_seen: List.filled_by(region.traps, trap => region.days_seen(species, trap, days)),
    first_detection: region.first_detection(species, days),
    occupied: occupied(region, species, days),
  }
}

// Returns the occupied traps. It asks with a buffer that's just large enough and with a longer one,
// and checks that the rest of each is left alone.
pub fn occupied(region: Region, species: Species, days: Days) -> List<Int> {
  traps = occupied_with_spare(region, species, days, spare: 0)
  check(occupied_with_spare(region, species, days, spare: 20) == traps, "any buffer gets the same")
  traps
}

fn occupied_with_spare(region: Region, species: Species, days: Days, spare: Size) -> List<Int> {
  before = List.filled_by(region.traps + spare, i => -1 - i)
  var buffer = copy before
  count = region.occupied_traps(species, days, edit buffer)
  check(buffer[count..] == before[count..], "the rest of the buffer is left alone")
  copy buffer[..count]
}
