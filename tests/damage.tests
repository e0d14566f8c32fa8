// Opens bytes that were damaged by accident, or made on purpose.

import crc
import trapbits { OpenRefusal, Region }
import /test_support/sightings { small_region }

fn refusal_of(bytes: [u8]) -> OpenRefusal? {
  _ = Region.open(bytes) catch refusal { return refusal }
  none
}

// What's wrong with bytes that are only as they were saved up to this offset.
fn fault_at(offset: Int) -> OpenRefusal {
  if offset < 8 { :not_a_region } else { :damaged }
}

test "bytes that are cut short or added to are refused" {
  bytes = small_region().save()
  for size in 0..bytes.size { expect refusal_of(bytes[..size]) == fault_at(size) }
  expect Region.open(bytes + [0]) fails :damaged
  expect Region.open(bytes + bytes) fails :damaged
}

test "bytes with any one changed to any other value are refused" {
  bytes = small_region().save()
  for at, byte in bytes {
    var changed = copy bytes
    for difference in 1..256 {
      changed[at] = byte ^ u8(difference)
      expect refusal_of(changed) == fault_at(at)
    }
  }
}

test "text isn't a saved region" { expect Region.open("trap,day,species") fails :not_a_region }

// Puts any contents in an envelope that's whole, going by FORMAT.md.
fn forged(contents: [u8], version: u32 = 1) -> List<u8> {
  var bytes = copy "TRAPBITS".bytes
  bytes.put_le32(version)
  bytes.put_le64(u64(contents.size + 24))
  bytes.extend(contents)
  bytes.put_le32(crc.crc32(0, bytes))
  bytes
}

test "a later version is refused as that, whatever its contents" {
  expect Region.open(forged("anything", version: 2)) fails :later_version
}

test "forged contents that break a rule of the format are damaged" {
  // These have 10 traps and 100 days, and one species that's seen at trap 9 on day 99.
  expect Region.open(forged([10, 100, 1, 0, 1, 99, 9, 1, 1])) succeeds

  largest: List<u8> = [128, 128, 128, 128, 128, 128, 128, 128, 1]
  for contents in [
    List<u8>(),
    [10, 100, 1, 0, 1, 99, 9, 1, 1, 0],  // A byte is left over.
    [10, 100, 1, 0, 1, 99, 9, 1, 3],  // The second sighting is past the season's end.
    [0, 100, 1, 0, 1, 0, 0, 1, 1],  // There are no traps to have a sighting.
    [10, 100, 2, 0, 0, 0, 0],  // A code is repeated.
    [10, 100, 2, 2, 0, 0, 0],  // The codes are out of order.
    [138, 0, 100, 0],  // A number is padded.
    [129, 128, 128, 128, 128, 128, 128, 128, 1, 100, 0],  // There are over 2^56 traps.
    largest + largest + largest,  // There are far fewer species than it says,
    largest + largest + [1, 0] + largest,  // or runs,
    largest + largest + [1, 0, 1, 0, 0] + largest,  // or bytes in a run.
  ] {
    expect Region.open(forged(contents)) fails :damaged
  }
}

test "damage is found before any room is made for a season that can't fit" {
  // These have 10 traps, 2^56 days, and the code 1 twice.
  bytes = forged([10, 128, 128, 128, 128, 128, 128, 128, 128, 1, 2, 2, 0, 2, 0])
  expect bytes.size == 39
  expect Region.open(bytes) fails :damaged
}

type Edit = change(u8, u8) | insert(u8, u8) | remove(u8)

// More edits could forge a season that's too long for memory.
type Edits = List<Edit> where it.size <= 3

fn expect_refused_or_sound(contents: [u8]) {
  bytes = forged(contents)
  region = Region.open(bytes) catch refusal {
    expect refusal == :damaged
    return
  }

  expect region.save() == bytes
}

fn small_contents() -> List<u8> {
  bytes = small_region().save()
  copy bytes[20..bytes.size - 4]
}

test "forged bytes only open if they're just what saving gives" (edits: Edits) {
  var contents = small_contents()
  for step in edits {
    match step {
      :change(at, byte) => contents[Int(at) % contents.size] = byte
      :insert(at, byte) => contents.insert(Int(at) % (contents.size + 1), byte)
      :remove(at) => contents.remove(Int(at) % contents.size)
    }
  }

  expect_refused_or_sound(contents)
}

test "that holds for every change to one byte of the contents" {
  set_time_limit(120s)
  contents = small_contents()
  for at in 0..contents.size {
    var changed = copy contents
    for byte in 0..256 {
      changed[at] = u8(byte)
      expect_refused_or_sound(changed)
    }
  }
}
