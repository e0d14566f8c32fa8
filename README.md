# trapbits
This is a Stet package for insect survey software. It stores which species turned up in which trap
on which day, as one bit each. It counts the days on which a species was seen, finds its first
detection in a region, lists the traps that it occupied in a week, and says when a quarantine can be
lifted. Those queries go 64 days at a time, and are proved to give the same answers as going one day
at a time. A region can be saved as bytes, opened again, and given more traps and days.

## Getting started
You need `stet` on your PATH, and a copy of this folder. In an empty folder, make a program and add
the package to it, with the path of your copy in place of `PATH/TO/TRAPBITS`:

```sh
stet new . tool empty
stet add PATH/TO/TRAPBITS survey/trapbits
```

Replace src/main.stet with this, which records three catches of a moth and asks about them:

```stet
import survey/trapbits { Days, Region, week_from }

fn main() {
  var region = Region.new(traps: 5000, days: 3653)
  moth = region.add_species(1001)  // This is your checklist's code for it.
  region.set(moth, trap: 17, day: 63)
  region.set(moth, trap: 17, day: 64)
  region.set(moth, trap: 4200, day: 66)

  seen = region.days_seen(moth, trap: 17, days: Days { first: 0, count: 365 })
  Console.print("seen on {seen} days")  // seen on 2 days

  if region.first_detection(moth, region.season()) is some(day) {
    Console.print("first on day {day}")  // first on day 63
  }

  var buffer = List.filled(region.traps, 0)  // Make this once, and reuse it.
  count = region.occupied_traps(moth, week_from(63), edit buffer)
  Console.print("occupied: {buffer[..count]}")  // occupied: [17, 4200]

  // The last catch is on day 66, so days 67 to 96 are the 30 quiet ones.
  lifting = region.lifting_day(moth, from: 63, wait: 30)
  Console.print("quarantine lifts on day {lifting}")  // quarantine lifts on day 97
}
```

Then run it. It prints the four lines that are in its comments.

```sh
stet run
```

### Saving a survey
The package reads and writes no files, so keeping the bytes is up to you. Replace src/main.stet with
this, which saves a survey and carries it into its next year:

```stet
import io
import survey/trapbits { Region }

fn main() {
  var region = Region.new(traps: 5000, days: 365)
  moth = region.add_species(1001)
  region.set(moth, trap: 17, day: 63)
  io.save("survey.trapbits", region.save())

  var opened = Region.open(io.read("survey.trapbits"))
  opened.grow(traps: opened.traps + 200, days: opened.days + 365)
  opened.set(moth, trap: 5100, day: 400)
  for species in opened.species() {
    seen = opened.days_seen(species, trap: 17, days: opened.season())
    Console.print("{Int(species)}: {seen} at trap 17")  // 1001: 1 at trap 17
  }

  io.save("survey.trapbits", opened.save())
}
```

That doesn't build until your package.stet lets it edit its file. The first command here sees to
that, by adding the line `may edit survey.trapbits`:

```sh
stet needs --fix
stet run
```

demo/main.stet is a longer example. To run it, go to this package's folder and enter
`stet run demo/main.stet`.

## Calls
Traps are numbered from 0, and so are days, from the season's start. A range of days is
`Days { first, count }`, `week_from(first)` or `region.season()`. A week is any seven days in a row.

| Call | What it does |
|-|-|
| `Region.new(traps, days)` | Makes a region with that many traps and days, which can't be negative. |
| `Region.open(bytes)` | Returns the region that was saved as those bytes. |
| `save()` | Returns the region as bytes. |
| `grow(traps, days)` | Raises the totals to these. The new traps and days come last, and have no sightings. |
| `species()` | Lists the species in ascending order of code, including those with no sightings. |
| `add_species(code)` | Returns the `Species` with that code, which may be any Int. If the region already has it, nothing changes. |
| `set(species, trap, day)` | Records a sighting. With `is_present: false`, it takes one back. |
| `was_present(species, trap, day)` | Says whether there's a sighting. |
| `days_seen(species, trap, days)` | Counts the days with a sighting at that trap. |
| `first_detection(species, days)` | Returns the earliest day with a sighting at any trap, or none. |
| `occupied_traps(species, days, edit buffer)` | Writes the traps with a sighting of that species at the start of `buffer`, in ascending order, and returns how many. |
| `lifting_day(species, from, wait)` | Returns the day after the first `wait` quiet days in a row that begin on or after day `from`. A day is quiet if no trap has a sighting on it. |

`set`, `was_present`, `days_seen`, `first_detection`, `occupied_traps` and `lifting_day` fail with a
`Refusal` for these faults. If a call has several, it's refused for the one that's first here.

| Refusal | The fault |
|-|-|
| `unknown_species` | The species hasn't been added to this region. |
| `unknown_trap` | The region has no such trap. |
| `before_season` | The day, or the first of the days, is negative. |
| `negative_count` | The count of days, or the wait, is negative. |
| `past_season_end` | A day is past the season's end. |
| `small_buffer` | The buffer has fewer items than the region has traps. |

`grow` fails with `smaller_total` if either total is below the present one, or else with
`total_too_large` if one is over 2^56, which is the most that `Region.new` takes too.

**`lifting_day` fails with `past_season_end` if the wait isn't over by the season's end,** whether
it starts too late or catches push it there. For a forecast, grow a copy of the region and ask that,
since growing can't be undone. A day inside the season with nothing recorded is quiet, so a lifting
day that's still to come only stands if nothing more is caught. A wait of 0 lifts on day `from`.

A `Species` is its code: `Int(species)` reads that back, and two species are equal just when their
codes are. It works in every region to which its code has been added, and any other refuses it as
`unknown_species`. Each region's sightings are its own.

## Saved bytes
Two regions save to the same bytes just when they have the same traps, days, species and sightings.
[FORMAT.md](FORMAT.md) describes the bytes for an archive, and later versions have to open them.

`Region.open` fails with an `OpenRefusal`, which is `not_a_region`, `later_version` or `damaged`.
Bytes that are cut short, added to or changed in one byte are refused before anything is allocated.
They're `not_a_region` if the harm is in the first eight, and otherwise `damaged`. Bytes that say
the right thing in another way than `save` would are `damaged` too, so copies that open can always
be compared by their bytes.

The checksum catches accidents, and not forgery. Bytes that were made on purpose are either refused
or give a sound region, but **that region can be too large for memory, which ends the program.** A
few dozen bytes can ask for 2^56 days, and each species takes a bit for each day. Open bytes that
you don't trust in a process whose memory is limited.

## Speed and memory
### Sizing a machine
Allow for the region itself, and for three times its saved bytes while you save or open it. As a
guide, a ten-year survey of 5,000 traps and 300 species, with 29 million sightings, takes about
23 MB and saves as 21.5 MB. Most of its species are local or rare. One that's at all of those traps
all year takes about 2.4 MB by itself.

- **A species takes a bit for each day on which it was seen, at each trap where it lives.** Those
  traps may be scattered, up to about one in 32 of the region's and 256 at most. After that they're
  one stretch of trap numbers, which includes the traps in between.
- **It takes at most about one and a half times what it needs for the traps from its lowest to its
  highest.** That goes whichever way it spreads, in whatever order each day's traps are entered, and
  in grown and opened regions too.
- **It also has an index,** of a few bits for each day of the season and each trap number up to its
  highest. Its code can be as large as you like, and takes no more memory for it.
- **It's saved in at most about 16 bytes a sighting,** and never in much more than a bit for each
  trap and day.
- **Beyond the region itself, `save` or `open` takes at most about three times the saved bytes,**
  counting those bytes. That goes however the sightings are spaced, and for one species as for many.
  Each may also hold a list of the region's traps or species, at about 16 bytes an item.
- **An opened region has about the speed of one that was recorded day by day,** and at most about
  twice its size, whatever the order within each day.

bench/survey.stet times that ten-year survey. These are its times on one core of a 2.1 GHz Xeon, and
they're the same whether the species' codes count from 0 or are scattered and have seven digits:

| Part | Time |
|-|-:|
| Record 29 million sightings, day by day | 95 ms |
| Take back one in a hundred | 11 ms |
| Take back a common species' whole year | 3 ms |
| Count the days seen at each trap, in each year and in all ten | 53 ms |
| Find the first detection in each year and month | 0.3 ms |
| List the occupied traps in each week | 11 ms |
| Record them in a region that grows by a day each morning | 100 ms |
| Save it, as 21.5 MB | 190 ms |
| Open it | 240 ms |

bench/queries.stet times single queries, on a species that's at all of those traps all year:

| Query | By words | One day at a time |
|-|-:|-:|
| Days seen at a trap, in ten years | 0.1 µs | 14 µs |
| First detection, late in the tenth year | 0.01 µs | 37,000 µs |
| Traps occupied in a week | 2 µs | 145 µs |
| Lifting day, after nine years with one catch a day | 0.2 µs | 26,000 µs |

### Habits that cost time or memory
**Numbering traps with wide gaps.** The index goes by trap numbers, so don't use a barcode. It also
pays to give neighboring traps nearby numbers, since that keeps a stretch short.

**Recording out of order.** Recording is quickest day by day, with each day's sightings in any
order. Going backward or one trap at a time takes three or four times as long, and going in no order
at all takes about fifteen times as long.
- A rare species is one that has never had more than 1,000 sightings at once. No order of entry
  makes it take more than about twice the memory of going by day, and 200 sightings across the
  ten-year region take about 0.17 MB in any order.
- It pays for that in time, since a late day moves the later days' bits at all of its traps. Across
  that region, a sighting that's entered backward takes about 3 µs if its species has 200, and 35 µs
  if it has 1,000.
- Once a species has more, a new day that's earlier than one it has makes its days take memory 64 at
  a time, which can come to a bit for every trap and day. It keeps that memory if sightings are
  taken back.

**Mistyping a sighting.** `set` allocates as a species gains traps and days, and taking a sighting
back frees nothing. One that's taken back may keep its memory until the region is saved and opened,
and counts toward the species' lowest and highest traps until then.

**Adding traps one at a time.** Adding 5,000 traps singly, with a catch of 300 species at each,
takes little longer than entering those at full size, and the limit is about five times as long. The
exception is a species at 256 traps or fewer, which may be a stretch while the region is narrow,
though it's scattered at full size. Until then it takes a stretch's memory, and it can take over ten
times as long to enter.

Growing by days costs next to nothing. Adding a day each morning takes at most about twice the time
and memory of recording into a region that was made at full size.

## What's proved
These hold for any number of traps, days and species, after any calls in any order, in regions that
were made, opened or grown. A caller has nothing to establish first.
- `set` records what it's told, and changes no other day, trap or species. `was_present` gives what
  was last set, so the order in which different sightings are entered changes no answer.
- `days_seen` equals the count made one day at a time, wherever the range starts and ends.
- `first_detection` returns the earliest day of the range on which any trap had the species, and
  none only if there's no such day.
- `occupied_traps` lists just the traps that had the species in the range, once each and in order,
  and leaves the rest of the buffer alone.
- `lifting_day` finds the first `wait` days in a row, from the starting day on, on which no trap had
  the species, and returns the day after them. If the season ends before they do, it's refused.
- `days_seen`, `first_detection`, `occupied_traps` and `lifting_day` give the same answers as the
  day-by-day loops in presence/plain.stet.
- `set`, `grow` and the queries are refused in just the cases under "Calls", which include asking
  about a day past the season's end. The `Refusal` names the first fault, in the order that's given
  there. A refused call changes nothing.
- `add_species` returns the species with the code that it's given, and adds no other. It changes no
  record, and a new species starts with none. If the region has the code, it changes nothing at all.
- `species` lists just the species that were added, once each and in ascending order of code.
- `grow` gives the region the new totals, and loses, moves or invents no species or sighting.
- What `save` returns always opens, as a region with the same traps, days, species and sightings. So
  it gives the same answers.
- Two regions save to the same bytes just when they have the same traps, days, species and
  sightings.
- Saved bytes that are cut short, added to at the end or changed in one byte are never opened.
- Bytes are `not_a_region` just if they don't start with the format's signature, and
  `later_version` just if they have a higher version and the right size and checksum.
- `week_from` gives seven days from its first, and `season` gives all of the region's days.
- `was_present`, `days_seen`, `first_detection`, `occupied_traps` and `lifting_day` never allocate
  or free memory.
- Nothing panics, and every call ends.

The claims are on the public calls in trapbits.stet. proved.stet has the rules that take several
calls, such as those about saving and then opening, and that a species from one region never passes
for a different one in another.

The proofs stop here:
- They're about what was recorded. A day with no record counts as a day with no catch, even if no
  trap was checked or the day is still to come.
- Of other damage to saved bytes, such as several changed bytes or some added in the middle, they
  only say that it's refused if it leaves the signature, the size or the checksum wrong.
- They cover saving and opening with this version of the package, and not with a later one.
- They don't cover running out of memory, which `add_species`, `set`, `grow`, `save` and `open` can
  do. That ends the program.
- That queries never allocate or free is checked in this package's build. To have it checked in
  yours, put those claims on your own function, as slow/caller.sh does. JavaScript isn't checked.
- A size for `Region.new` that's negative or over 2^56 isn't refused, and panics in the caller.
- They say nothing of time, of how much memory the records take, or of the wording of a refusal.

## What's only tested
- The queries work on whole words: a week or 64 days is about as much work as one day
  (test/whole_words.sh). For `lifting_day` that's the days that it passes over. Each doubling of the
  wait, up to 64 days, adds a step for each word.
- No order of entry more than doubles the size of a species with up to 1,000 sightings
  (tests/orders.tests), and 300 with 201 each take under 100 MB (test/late_records.stet). Those
  sizes leave out a list's spare capacity.
- A species keeps at most 256 scattered traps before they become a stretch. That affects only speed
  and memory.
- A rare species that's recorded before its region gains traps takes at most twice the size of one
  that's recorded after (tests/orders.tests).
- Daily growth is at most twice the work and size of recording at full size (test/daily_growth.sh,
  test/ten_years.stet).
- Adding traps one at a time is at most five times the work of recording at full size, for species
  that are spread across the region with one catch a trap, and twelve times with ten catches a trap
  (test/trap_growth.sh, test/trap_sheets.stet).
- The sizes of saved bytes and of opened regions are as given above (tests/sizes.tests,
  test/ten_years.stet).
- A species takes at most one and a half times the memory that its traps need
  (tests/spreading.tests, test/large_surveys.sh), and listing them is about as much work once it's
  opened (test/opened_speed.sh).
- Saving and opening keep within the memory that's given above (tests/working_memory.tests,
  test/large_surveys.sh).
- FORMAT.md's example is what's saved, byte for byte (tests/saving.tests).
- Forged bytes only open if they're just what saving that region gives (tests/damage.tests).
- Damage is found before any species is made, however large the bytes say that it is
  (tests/damage.tests).
- Nearly all of a checklist's codes are found at the first guess. That affects only speed.
- Each refusal's message names its own fault.
- The built package, with its vector instructions, gives a list of Bools' answers at 5,000 traps and
  ten years (test/full_size.stet).
- The steps and examples under "Getting started" run as they're shown (test/readme.sh).
- A project that adds the package can prove its own claims, `must not panic`, and that its queries
  never allocate or free (slow/caller.sh, which is run by hand).

Other tests compare the queries with the day-by-day loops, with sets of sightings in one region, in
two and in one that's grown and reopened, and with lists of Bools for generated surveys in several
orders. The times and other sizes under "Speed and memory" are measured by hand.

## The files
Start with trapbits.stet, which is the only module that a caller can import.

| Path | What's there |
|-|-|
| trapbits.stet | `Region` and its public calls, with their claims |
| proved.stet | The proved rules that take several calls |
| presence.stet, presence/ | One species' sightings. Its parts lay out its traps (slots.stet) and days (columns.stet), record, and answer queries |
| presence/plain.stet | The day-by-day loops that the queries have to equal. Never merge them with the code that they check |
| grid.stet, ranked.stet, bits.stet | The table of bits that holds a species, the sets that index it, and helpers for single words |
| room.stet, steps.stet | How much a growing region or list keeps to spare |
| guesses.stet | A quick way from a species' code to its place in the region |
| saving/ | Saving and opening, from the outside in: envelope.stet, region.stet, contents.stet, runs.stet and numbers.stet |
| proofs/, saving/proofs/ | Lemmas, and the terms that only proofs use. Stet keeps slow proofs in proofs/found/ |
| NAME.tests | The tests of NAME.stet, which can see its private names |
| tests/ | Tests of the public calls, by topic, which `stet test` runs |
| test/ | Scripts that check built programs and measure work and memory. Stet looks for them under this name, and only runs them with `--scripts` |
| test_support/ | The helpers, surveys and models that those two share, and the program that test/large_surveys.sh builds |
| slow/caller.sh | A caller's proof, which is too slow to run every time. Run it after you change a claim or a proof |
| bench/, demo/ | The two benchmarks, and the longer example |
| SPEC.md, NOTES.md, FORMAT.md | The owner's brief, the rules that must always hold, and the saved format |

To check a change, run `stet prove --thorough` and then `stet test --thorough --scripts`. To time
one, build a benchmark and run it, as in `stet build bench/survey.stet -o tmp/survey && tmp/survey`.
