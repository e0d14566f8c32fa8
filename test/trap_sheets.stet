// Enters a sheet of records for each of 5,000 traps, and compares a region that grows by a trap for
// each sheet with one that was made at full size.

import trapbits { Days, Region, Species }
import unix { Process }
import /test_support/checks { check, occupied }

const traps = 5000
const season_days = 3653
const species_count = 300

// The time that this process has run for, and its peak memory.
data Usage { micros: Int, peak: Int }

fn usage() -> Usage {
  :ok(user, system, peak) = Process.resource_usage() else panic("the process can be measured")
  Usage { micros: user + system, peak }
}

fn traps_on(region: Region, day: Int) -> List<Int> {
  occupied(region, Species(0), Days { first: day, count: 1 })
}

fn refuses_trap(edit region: Region, trap: Int) -> Bool {
  region.set(Species(0), trap, day: 0) catch :unknown_trap { return true }
  false
}

// Returns the usage once the sheets are in, and the saved bytes.
fn enter_sheets(is_growing: Bool) -> (Usage, List<u8>) {
  start = usage().micros
  var region = Region.new(if is_growing { 0 } else { traps }, season_days)
  for code in 0..species_count { _ = region.add_species(code) }
  for trap in 0..traps {
    if is_growing { region.grow(trap + 1, season_days) }
    for code in 0..species_count {
      region.set(Species(code), trap, (1237 * trap + 17 * code) % season_days)
    }

    if region.traps == 4000 {
      check(refuses_trap(edit region, 4000), "the next trap is unknown")
      check(traps_on(region, 0) == [0, 3653], "a buffer for the traps so far is enough")
    }
  }

  end = usage()
  check(
    traps_on(region, 0) == [0, 3653] and traps_on(region, 1237) == [1, 3654],
    "it answers right",
  )
  (Usage { ..end, micros: end.micros - start }, region.save())
}

fn main() {
  (full, full_bytes) = enter_sheets(is_growing: false)
  (grown, grown_bytes) = enter_sheets(is_growing: true)
  Console.print("at full size: {full}, growing: {grown}")
  check(grown_bytes == full_bytes, "both save the same")
  check(grown.micros <= 5 * full.micros, "growing takes at most five times as long")
  check(grown.peak <= full.peak * 3 / 2, "growing takes at most half as much memory again")
}
