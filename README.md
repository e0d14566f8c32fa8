# trapbits
A Stet package that stores which species turned up in which insect trap on which day, as one bit
each. It counts the days that a species was seen, finds its first detection in a region, and lists
the traps that were occupied in a week, 64 days at a time and without allocating.

Add it to your project with `stet add PATH/TO/THIS/FOLDER survey/trapbits`.

```stet
import survey/trapbits { Days, Region, week_from }

fn main() {
  var region = Region.new(traps: 5000, days: 3653)
  moth = region.add_species()
  region.set(moth, trap: 17, day: 63)
  region.set(moth, trap: 17, day: 64)
  region.set(moth, trap: 4200, day: 66)

  seen = region.days_seen(moth, trap: 17, days: Days { first: 0, count: 365 })
  Console.print("seen on {seen} days")  // seen on 2 days

  if region.first_detection(moth, region.season()) is some(day) {
    Console.print("first on day {day}")  // first on day 63
  }

  var buffer = List.filled(region.traps, 0)  // Make this once, and reuse it.
  count = region.occupied_traps(moth, week_from(63), edit buffer)
  Console.print("occupied: {buffer[..count]}")  // occupied: [17, 4200]
}
```

demo/main.stet is a longer example. Build and run it with
`stet build demo/main.stet -o tmp/demo && tmp/demo`.

## Calls
Traps are numbered from 0, and so are days, from the season's start. A range of days is
`Days { first, count }`, `week_from(first)` or `region.season()`.

| Call | What it does |
|-|-|
| `Region.new(traps, days)` | Makes a region with that many traps and days, which can't be negative. |
| `add_species()` | Returns a new `Species`, to use with this region only. |
| `set(species, trap, day)` | Records a sighting. With `is_present: false`, it takes one back. |
| `was_present(species, trap, day)` | Says whether there's a sighting. |
| `days_seen(species, trap, days)` | Counts the days with a sighting at that trap. |
| `first_detection(species, days)` | Returns the earliest day with a sighting at any trap, or none. |
| `occupied_traps(species, days, edit buffer)` | Writes the traps with a sighting at the start of `buffer`, in ascending order, and returns how many. |

The last five fail with a `Refusal` if a day is outside the season, a count of days is negative, the
trap or the species is unknown, or the buffer doesn't have room for all of the region's traps.

## Speed and memory
bench/main.stet times these on 5,000 traps and ten years. Build it as you would the demo. On one
core of a recent Xeon:

| Query | By words | One day at a time |
|-|-:|-:|
| Days seen at a trap, in ten years | 0.1 µs | 8 µs |
| First detection, late in the tenth year | 0.03 µs | 16,000 µs |
| Traps occupied in a week | 4 µs | 24 µs |

At that size a species takes up to 2.3 MB. The traps' bits for each 64 days are only allocated once
the species is seen in those days, so `set` may allocate.

## What's proved
For any number of traps and days:
- `days_seen` equals the count made one day at a time, wherever the range starts and ends.
- `first_detection` returns the earliest day of the range on which any trap had the species, and
  none only if there's no such day.
- `occupied_traps` lists just the traps that had the species in the range, once each and in order,
  and leaves the rest of the buffer alone.
- `was_present` gives what was last set, or false if nothing was. `set` changes no other day, trap
  or species, and `add_species` changes no record.
- A call is refused in just the cases above, which include any day past the season's end. A refused
  call changes nothing.
- The four queries never allocate or free memory.
- Nothing in the package panics, short of running out of memory.

Which `Refusal` a call gives is only tested, and so are the ranges that `week_from` and `season`
return. Tests also compare the queries with a set of sightings, and with a list of Bools at 5,000
traps and ten years.
