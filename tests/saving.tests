// Saves regions and opens them again.

import codec
import trapbits { Days, Region, Species }
import /test_support/checks { size_of }
import /test_support/sightings { moth, small_region, small_sightings }

test "an opened region gives the same answers, and has records of its own" {
  original = small_region()
  var opened = Region.open(original.save()), buffer = List.filled(10, 0)
  expect opened.traps == 10 and opened.days == 100
  expect opened.species().map(it => Int(it)) == [-1, 1001, 2002]
  expect opened.days_seen(moth, 3, opened.season()) == 2
  expect opened.first_detection(moth, opened.season()) == 63
  count = opened.occupied_traps(moth, Days { first: 64, count: 36 }, edit buffer)
  expect buffer[..count] == [3, 9]
  expect opened.first_detection(Species(-1), opened.season()) is none
  expect opened.first_detection(Species(7), opened.season()) fails :unknown_species

  opened.set(moth, trap: 3, day: 63, is_present: false)
  expect opened.first_detection(moth, opened.season()) == 64
  expect original.first_detection(moth, original.season()) == 63
}

test "a region with nothing in it saves and opens" {
  opened = Region.open(Region.new(traps: 0, days: 0).save())
  expect opened.traps == 0 and opened.days == 0 and opened.species().is_empty()
}

// These bytes are FORMAT.md's example. They have to open in every later version.
test "version 1 of the format stays as it's described" {
  bytes = codec.from_hex(
    "5452415042495453010000003000000000000000"
      + "0a64030100d20f023f0302010463090101a41f0100000101605f9ae8"
  ) else panic("it's hex")
  expect small_region().save() == bytes
  expect Region.open(bytes).save() == small_region().save()
}

test "the order of entry, corrections and growth leave no trace in the bytes" {
  var region = Region.new(traps: 4, days: 64)
  for code in [1001, -1, 2002] { _ = region.add_species(code) }
  region.set(Species(2002), trap: 1, day: 7)
  region.grow(traps: 10, days: 100)
  for (code, trap, day) in reverse small_sightings { region.set(Species(code), trap, day) }
  region.set(Species(2002), trap: 1, day: 7, is_present: false)
  expect region.save() == small_region().save()

  _ = region.add_species(5)
  expect region.save() != small_region().save()
}

test "the furthest codes, and more cells than an Int can count, are kept" {
  var region = Region.new(traps: 1 << 56, days: 3653)
  all_species = [Int.min_value(), Int.max_value()].map(code => region.add_species(code))
  for species in all_species {
    for day in [0, 256, 3652] { region.set(species, trap: 5, day: day) }
  }

  opened = Region.open(region.save())
  expect opened.traps == 1 << 56 and opened.species() == all_species
  for species in all_species {
    expect opened.days_seen(species, 5, opened.season()) == 3
    expect [0, 256, 3652].all(day => opened.was_present(species, 5, day))
  }
}

test "a mistyped trap that's taken back leaves no trace in the bytes, or once they're opened" {
  var region = Region.new(traps: 5000, days: 365)
  _ = region.add_species(1001)
  for day in 0..180 {
    for trap in 0..200 { region.set(moth, trap, day) }
  }

  (saved, size) = (region.save(), size_of(region))
  expect saved.size == 5125

  later = Days { first: 180, count: 185 }
  region.set(moth, trap: 4170, day: 300)
  expect region.first_detection(moth, later) == 300
  expect region.lifting_day(moth, from: 179, wait: 150) fails :past_season_end

  region.set(moth, trap: 4170, day: 300, is_present: false)
  expect region.first_detection(moth, later) is none
  expect region.lifting_day(moth, from: 179, wait: 150) == 330
  expect region.save() == saved
  expect size_of(Region.open(region.save())) <= size
}
