# trapbits
A Stet package that stores which species turned up in which insect trap on which day, as one bit
each. It counts the days that a species was seen, finds its first detection in a region, and lists
the traps that were occupied in a week, 64 days at a time and without allocating.

Add it to your project with `stet add PATH/TO/THIS/FOLDER survey/trapbits`.

```stet
import survey/trapbits { Days, Region, week_from }

fn main() {
  var region = Region.new(traps: 5000, days: 3653)
  moth = region.add_species(1001)  // This is your checklist's code for it.
  region.set(moth, trap: 17, day: 63)
  region.set(moth, trap: 17, day: 64)
  region.set(moth, trap: 4200, day: 66)

  seen = region.days_seen(moth, trap: 17, days: Days { first: 0, count: 365 })
  Console.print("seen on {seen} days")  // seen on 2 days

  if region.first_detection(moth, region.season()) is some(day) {
    Console.print("first on day {day}")  // first on day 63
  }

  var buffer = List.filled(region.traps, 0)  // Make this once, and reuse it.
  count = region.occupied_traps(moth, week_from(63), edit buffer)
  Console.print("occupied: {buffer[..count]}")  // occupied: [17, 4200]
}
```

demo/main.stet is a longer example. Build and run it with
`stet build demo/main.stet -o tmp/demo && tmp/demo`.

## Calls
Traps are numbered from 0, and so are days, from the season's start. A range of days is
`Days { first, count }`, `week_from(first)` or `region.season()`.

| Call | What it does |
|-|-|
| `Region.new(traps, days)` | Makes a region with that many traps and days, which can't be negative. |
| `add_species(code)` | Returns the `Species` with that code, which may be any Int. If the region already has it, nothing changes. |
| `set(species, trap, day)` | Records a sighting. With `is_present: false`, it takes one back. |
| `was_present(species, trap, day)` | Says whether there's a sighting. |
| `days_seen(species, trap, days)` | Counts the days with a sighting at that trap. |
| `first_detection(species, days)` | Returns the earliest day with a sighting at any trap, or none. |
| `occupied_traps(species, days, edit buffer)` | Writes the traps with a sighting at the start of `buffer`, in ascending order, and returns how many. |

The last five fail with a `Refusal` if a day is outside the season, a count of days is negative, the
trap or the species is unknown, or the buffer doesn't have room for all of the region's traps.

A `Species` is its code: `Int(species)` reads that back, and two species are equal just when their
codes are. It works in every region to which its code has been added, and any other refuses it as
`unknown_species`. Each region's sightings are its own.

## Speed and memory
A species has a bit for each day on which it was seen, at each trap where it lives. Those traps may
be scattered, up to about one in 32 of the region's and 256 at most. After that they're one stretch
of trap numbers, so it pays to give neighboring traps nearby numbers. `set` allocates as those grow,
and taking a sighting back frees nothing.

Each species also has an index, of a few bits for each day of the season and each trap number up to
its highest. So number the traps without wide gaps, and not by a barcode. A species' code can be as
large as you like, and takes no more memory for it.

bench/survey.stet times a ten-year survey of 5,000 traps and 300 species. Build it as you would the
demo. Its figures are the same whether the species' codes count from 0 or are scattered and have
seven digits. On one core of a 2.1 GHz Xeon, its records take about 23 MB, and its parts take:

| Part | Time |
|-|-:|
| Record 29 million sightings, day by day | 117 ms |
| Take back one in a hundred | 12 ms |
| Take back a common species' whole year | 3 ms |
| Count the days seen at each trap, in each year and in all ten | 66 ms |
| Find the first detection in each year and month | 0.4 ms |
| List the occupied traps in each week | 13 ms |

Recording is quickest day by day, with each day's sightings in any order. Going backward or one trap
at a time, it takes three or four times as long, and in no order at all about fifteen.

**For a species with up to 1,000 sightings, no order of entry takes more than about twice the memory
of going by day.** 200 sightings across this region take about 0.17 MB in any order. Once a species
has more, a new day that's earlier than one it has makes its days take room 64 at a time, which can
come to a bit for every trap and day. It keeps that room if sightings are taken back.

A rare species pays for that in time, since a late day moves the later days' bits at all of its
traps. Across this region, a sighting entered backward takes about 3 µs if its species has 200, and
35 µs if it has 1,000.

bench/main.stet times single queries, on a species that's at all of those traps all year:

| Query | By words | One day at a time |
|-|-:|-:|
| Days seen at a trap, in ten years | 0.2 µs | 20 µs |
| First detection, late in the tenth year | 0.02 µs | 55,000 µs |
| Traps occupied in a week | 3 µs | 90 µs |

## What's proved
These hold for any number of traps, days and species, after any calls in any order. A caller has
nothing to establish first.
- `set` records what it's told, and changes no other day, trap or species. `was_present` gives what
  was last set, so the order in which different sightings are entered changes no answer.
- `days_seen` equals the count made one day at a time, wherever the range starts and ends.
- `first_detection` returns the earliest day of the range on which any trap had the species, and
  none only if there's no such day.
- `occupied_traps` lists just the traps that had the species in the range, once each and in order,
  and leaves the rest of the buffer alone.
- Those three give the same answers as the day-by-day loops in plain.stet.
- A call is refused in just the cases above, which include any day past the season's end. Its
  `Refusal` names the first fault, in the order that NOTES.md gives, and it changes nothing.
- `add_species` returns the species with the code that it's given, and adds no other. It changes no
  record, and a new species starts with none. If the region has the code, it changes nothing at all.
- `week_from` gives seven days from its first, and `season` gives all of the region's days.
- The four queries never allocate or free memory.
- Nothing panics, and every call ends.

The claims are on the public calls in trapbits.stet. proved.stet draws on them, as a caller would,
to prove that no sighting is lost, that one region's species never passes for a different one in
another, that no first detection is made up, that a trap is listed just if its count isn't 0, and
that the counts of a season's two parts add up. The lemmas are in proofs/.

The proofs stop here:
- They don't cover running out of memory, which `add_species` and `set` can do in a huge region.
- That queries never allocate or free is checked in this package's build. To have it checked in
  yours, put those claims on your own function, as test/caller.sh does. JavaScript isn't checked.
- A negative size for `Region.new` is the caller's mistake, and panics in the caller.
- They say nothing of time, of how much memory the records take, or of the wording of a refusal.

## What's only tested
- The queries work on whole words: a week or 64 days is about as much work as one day
  (test/whole_words.sh).
- No order of entry more than doubles the size of a species with up to 1,000 sightings
  (tests/orders.tests), and 300 with 201 each take under 100 MB (test/late_records.stet). Those
  sizes leave out a list's spare capacity.
- A species keeps at most 256 scattered traps before they become a stretch. That affects only speed
  and memory.
- Nearly all of a checklist's codes are found at the first guess. That affects only speed.
- Each refusal's message names its own fault.
- The built package, with its vector instructions, gives a list of Bools' answers at 5,000 traps and
  ten years (test/full_size.stet).
- A project that adds the package can prove its own claims, `must not panic`, and that its queries
  never allocate or free (test/caller.sh).

Other tests compare the queries with the day-by-day loops, with sets of sightings in one region and
in two, and with lists of Bools for generated surveys in several orders. The times and sizes under
"Speed and memory" are measured by hand.
