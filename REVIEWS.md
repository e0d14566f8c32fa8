# Reviews

## 2027-01-07, at 8384915
I found no wrong answer and no lost sighting. There's one bug, in the memory for saving and opening.

### What I tried
All of it ran in built programs, in a new project that had added the package.
- Four million random calls on 600 regions, against sets of sightings in Python. They mixed late
  records, corrections, growing, reopening and all five queries, from no traps or days to over 9,000
  traps and ten years, at the edges of words, of the season and of an Int. Every answer and refusal
  agreed.
- A writer and a reader in Python that follow FORMAT.md. They agreed with the package on 32,000
  saves and 237,000 opens, including forged, cut, doubled and nested bytes, and a byte inserted or
  removed in the middle.
- Six orders of entry for ten shapes of rare species, by the process's peak memory. The worst took
  1.5 times as much as going by day. Daily growth took at most 1.6 times as much as full size.
- 200,000 species, with codes that were chosen to collide. They were no slower than plain codes.
- README.md's two examples, and a caller's proof with `must not panic` and `must terminate`.

### Bug: saving and opening can take several times the memory that README.md gives
**Input.** A region has 5,000 traps, 3,653 days and the codes 0 to 299. Each species lives at 25
sites of two neighboring traps, 200k and 200k + 1 for k from 0 to 24. It's seen at all of them on
each day d for which d mod 365 is below 180. That's 27 million sightings, which the region holds in
5 MB. Save it, and open the 80 MB of bytes in another process.

**Right answer.** A peak of about 250 MB at most. README.md allows "a working copy of the bytes or
two", and more only "for each sighting that has no others near it". Here each has one in the next
trap on the same day. Someone who sized a machine or a memory limit by that sentence would run out
while saving, which ends the program with its records unsaved.

**What it did.** Saving peaked at 1.1 GB, and so did opening. With 10 sites of five neighboring
traps, 500 apart, the bytes are 32 MB, so about 100 MB would be right, and each peaked at over
500 MB.

### For the owner to decide
README.md or NOTES.md names each of these, but they could hurt a user.
1. **Should a wait that runs past the season's end get a lifting day?** This is NOTES.md's open
   question. A survey that grows each morning is refused for every quarantine that's still running.
   With 101 days and a catch on day 100, a wait of 30 from that day is `past_season_end`, where the
   ticket says day 131. Growing to 131 days gives that answer, but can't be undone: the next
   morning's growth to 102 days is refused as `smaller_total`. README.md says to grow the region,
   and not to grow a copy.
2. **Is it all right that a 5 MB region can need 2 GB to be saved or opened?** That's the bug's
   survey with 50 single traps, 100 apart. Its bytes are 159 MB.
3. **Should adding traps one at a time be quick?** I entered 300 species over 3,653 days, trap by
   trap, each with one catch at each of 5,000 traps on a random day. That took 0.5 s at full size,
   and 236 s when the region grew by one trap before each trap's records.
4. **Should one late record still make a species seven times as large?** 300 species with 1,000
   sightings each, on one day a week across 5,000 traps, take 99 MB. One late sighting of each, on
   day 3, makes that 677 MB. Saving and opening brings it back to 99 MB.
5. **Should `open` and `grow` refuse a size that can't fit?** 37 forged bytes, for one species and
   2^56 days, end the program for lack of memory. So does growing to that many days.

## 2027-01-07, a second review, at 13ec0c9
I found no wrong answer and no lost sighting. There are two more bugs, both in how much memory a
region takes. The code hasn't changed since the review above, so its bug and questions still stand.

### What I tried
All of it ran in built programs, in new projects that had added the package.
- 1.2 million random calls on 360 regions, against a model and a writer of FORMAT.md in Python, in
  each of five builds: plain, `--dev`, `--min`, JavaScript and Wasm. They had up to 2^56 traps and
  over 70,000 days, codes and arguments around 2^32, 2^53 and the ends of an Int, copies of a region
  that were changed separately, and a buffer in the middle of a longer list. Every answer, refusal
  and saved byte agreed. (Node 22 crashed on the Wasm until it had `--no-turbo-fast-api-calls`.)
- A save of 4.35 GB, past where a 32-bit size would wrap. It opened with the right counts.
- Eight tasks that read and saved one region, while each changed and grew its own copy.
- The sizes of 11,000 generated ten-year surveys of a common species, before and after reopening,
  with each day's sightings in ascending, descending or random order. That found both bugs.
- Rare species with most of their sightings at one trap, in three orders, and daily growth to just
  past a power of two. Both stayed within twice the memory.
- The demo and slow/caller.sh, which passed.

### Bug: an opened region can take three times the memory of the one that was saved
**Input.** A region has 5,000 traps, 3,653 days and the codes 0 to 299. On each day d for which
d mod 365 is below 180, each species is seen at each trap t from 2000 to 3099 for which t + d is a
multiple of 5. On day 1100 it's also seen at traps 1999 and 3200. Record that day by day, with each
day's traps from highest to lowest. Save it, and open it.

**Right answer.** About 216 MB at most, since the recorded region takes 108 MB. NOTES.md says that
"an opened region answers as quickly as one recorded day by day, in at most about twice its memory",
and README.md that it has "the speed and size" of one.

**What it did.** The opened region takes 322 MB by `bytes.memory_size`, and it keeps that after
opening ends. Listing each week's occupied traps takes 1.9 times as long in it. In generated surveys
of a spreading species, the worst was 3.6 times the memory, or 2.6 with each day's traps in random
order.

### Bug: two sightings next to a species' traps make it four times as large
**Input.** Take the same survey, but at traps 2000 to 2999, and with day 1100's two extra sightings
at traps 1999 and 3000.

**Right answer.** About 72 MB, which is what it takes without those two. README.md says that a
species has a bit for each day on which it was seen, at each trap of its stretch, and names no spare
traps. The stretch only goes from 1,000 traps to 1,002, and no day is new or late.

**What it did.** It takes 286 MB, or 144 MB with just the sighting at trap 1999. Listing the
occupied traps takes over twice as long. Saving and opening leaves it at 286 MB. Ordinary surveys
meet this too: 1,500 generated species that thin out toward the edges of their range took 2.3 times
README.md's size on average, and 5 times at worst.

### For the owner to decide
README.md names each of these, but they could hurt a user.
1. **Should a mistyped trap number still cost memory once it's taken back?** The survey above, at
   traps 0 to 199 alone, takes 19 MB. Record each species at trap 4170 on day 3650 and take that
   back, and it takes 322 MB until it's saved and opened.
2. **Should rare species be this slow to enter out of order?** 1,000 species with 1,000 random
   sightings each, across 5,000 traps and ten years, take 0.3 s by day, 8 s shuffled and 14 s newest
   first. Across 20,000 traps, newest first takes 42 s.
3. **Should traps with wide gaps in their numbers be refused, or be cheap?** One species with one
   catch a day for ten years, at 300 traps in turn, takes 0.15 MB if they're numbered 0 to 299. If
   they're numbered 3,000 apart, like six-digit barcodes, it takes 418 MB, with no warning.
