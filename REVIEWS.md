# Reviews

## 2027-01-07, at 8384915
I found no wrong answer and no lost sighting. There's one bug, in the memory for saving and opening.

### What I tried
All of it ran in built programs, in a new project that had added the package.
- Four million random calls on 600 regions, against sets of sightings in Python. They mixed late
  records, corrections, growing, reopening and all five queries, from no traps or days to over 9,000
  traps and ten years, at the edges of words, of the season and of an Int. Every answer and refusal
  agreed.
- A writer and a reader in Python that follow FORMAT.md. They agreed with the package on 32,000
  saves and 237,000 opens, including forged, cut, doubled and nested bytes, and a byte inserted or
  removed in the middle.
- Six orders of entry for ten shapes of rare species, by the process's peak memory. The worst took
  1.5 times as much as going by day. Daily growth took at most 1.6 times as much as full size.
- 200,000 species, with codes that were chosen to collide. They were no slower than plain codes.
- README.md's two examples, and a caller's proof with `must not panic` and `must terminate`.

### Bug: saving and opening can take several times the memory that README.md gives
**Input.** A region has 5,000 traps, 3,653 days and the codes 0 to 299. Each species lives at 25
sites of two neighboring traps, 200k and 200k + 1 for k from 0 to 24. It's seen at all of them on
each day d for which d mod 365 is below 180. That's 27 million sightings, which the region holds in
5 MB. Save it, and open the 80 MB of bytes in another process.

**Right answer.** A peak of about 250 MB at most. README.md allows "a working copy of the bytes or
two", and more only "for each sighting that has no others near it". Here each has one in the next
trap on the same day. Someone who sized a machine or a memory limit by that sentence would run out
while saving, which ends the program with its records unsaved.

**What it did.** Saving peaked at 1.1 GB, and so did opening. With 10 sites of five neighboring
traps, 500 apart, the bytes are 32 MB, so about 100 MB would be right, and each peaked at over
500 MB.

### For the owner to decide
README.md or NOTES.md names each of these, but they could hurt a user.
1. **Should a wait that runs past the season's end get a lifting day?** This is NOTES.md's open
   question. A survey that grows each morning is refused for every quarantine that's still running.
   With 101 days and a catch on day 100, a wait of 30 from that day is `past_season_end`, where the
   ticket says day 131. Growing to 131 days gives that answer, but can't be undone: the next
   morning's growth to 102 days is refused as `smaller_total`. README.md says to grow the region,
   and not to grow a copy.
2. **Is it all right that a 5 MB region can need 2 GB to be saved or opened?** That's the bug's
   survey with 50 single traps, 100 apart. Its bytes are 159 MB.
3. **Should adding traps one at a time be quick?** I entered 300 species over 3,653 days, trap by
   trap, each with one catch at each of 5,000 traps on a random day. That took 0.5 s at full size,
   and 236 s when the region grew by one trap before each trap's records.
4. **Should one late record still make a species seven times as large?** 300 species with 1,000
   sightings each, on one day a week across 5,000 traps, take 99 MB. One late sighting of each, on
   day 3, makes that 677 MB. Saving and opening brings it back to 99 MB.
5. **Should `open` and `grow` refuse a size that can't fit?** 37 forged bytes, for one species and
   2^56 days, end the program for lack of memory. So does growing to that many days.
