// A model of a region that has no bits in it: a set of sightings.

import trapbits { Days }
import ./checks { Answers }
import ./sightings { Sighting }

pub data SightingSet {
  traps: Size,
  days: Size,
  codes: Set<Int> = Set(),
  seen: Set<Sighting> = Set(),
}

pub fn SightingSet.set(edit self, sighting: Sighting, is_present: Bool) {
  if is_present { _ = @seen.add(sighting) } else { _ = @seen.swap_remove(sighting) }
}

// Returns the sighting that a generated number stands for, if there are any.
pub fn SightingSet.pick(self, number: u8) -> Sighting? {
  if @seen.is_empty() { none } else { @seen.keys()[Int(number) % @seen.size] }
}

pub fn SightingSet.answers(self, code: Int, days: Days) -> Answers {
  seen = @seen.keys().filter(it => it.code == code and 0 <= it.day - days.first < days.count)
  Answers {
    days_seen: List.filled_by(@traps, trap => seen.count(it => it.trap == trap)),
    first_detection: seen.map(it => it.day).min(),
    occupied: Set.of(seen.map(it => it.trap)).keys().sorted(),
  }
}

// Returns none if the wait isn't over by the season's end.
pub fn SightingSet.lifting_day(self, code: Int, from: Int, wait: Int) -> Int? {
  var start = from
  for day in @seen.keys().filter(it => it.code == code).map(it => it.day).sorted() {
    if start <= day < start + wait { start = day + 1 }
  }

  if start + wait <= @days { start + wait } else { none }
}
