// Follows a moth as it spreads along a line of eight traps, in a season of 100 days and the next.

import trapbits { Days, Region, week_from }

// Each is a trap and a day.
const catches = [(0, 61), (0, 62), (1, 63), (0, 64), (7, 12), (2, 70), (1, 71), (3, 76), (4, 83)]

fn main() {
  var region = Region.new(traps: 8, days: 100)
  moth = region.add_species(1001)
  for (trap, day) in catches { region.set(moth, trap, day) }

  // The early catch at trap 7 turned out to be another species.
  region.set(moth, trap: 7, day: 12, is_present: false)

  if region.first_detection(moth, region.season()) is some(day) {
    Console.print("First detected on day {day}")
  }

  Console.print("Seen at trap 0 on {region.days_seen(moth, trap: 0, days: region.season())} days")

  // One buffer serves every week.
  var buffer = List.filled(region.traps, 0)
  for first in 56..84 by 7 {
    count = region.occupied_traps(moth, week_from(first), edit buffer)
    Console.print("Week from day {first}: traps {buffer[..count]}")
  }

  _ = region.days_seen(moth, 0, Days { first: 98, count: 7 }) catch refusal {
    Console.print("Days 98 to 104 are refused: {refusal}")
  }

  // A real survey would keep these bytes in a file.
  saved = region.save()
  var reopened = Region.open(saved)
  reopened.grow(traps: 10, days: 200)
  reopened.set(moth, trap: 9, day: 150)
  seen = reopened.days_seen(moth, trap: 0, days: reopened.season())
  Console.print("Opened from {saved.size} bytes and grown, trap 0 still has {seen} days")
}
