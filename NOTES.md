# Notes

## Open question
**Should adding traps one at a time be within five times for thinly spread species too?** One that
lives at 256 traps or fewer may be a stretch while the region is narrow, and scattered at full size.
300 species at every 20th of the first 3,000 traps take 0.7 s and peak at 450 MB that way, against
0.06 s and 26 MB at full size. Keeping them scattered in regions of any width would cure that, but
would slow their recording and listing in narrow ones, so it isn't done.

## Rules that must always hold
1. The number of days that a species was seen at a trap is what I'd get by counting one day at a
   time, wherever my range starts and ends.
2. The first detection is the earliest day on which any trap had the species, and there's none only
   if no trap had it.
3. The traps listed for a week are exactly those that had the species on a day of that week.
4. Recording or correcting one day never changes the answer for another day, trap or species.
5. A question about days past the season's end is refused, and one about days inside it is answered.
6. A query never allocates or frees memory.
7. A query goes through its days 64 at a time, and never one by one.
8. A sighting is only ever stored or reported under the species whose code I gave, whichever region
   I got that species from.
9. Adding a species, new or again, never changes a sighting.
10. The order in which I enter sightings never changes an answer, and at most about doubles a rare
    species' memory.
11. A region that I save and open again gives every answer that it gave before.
12. Bytes that are cut short, added to or changed in one byte are never opened as a region.
13. Growing never loses, moves or invents a sighting.
14. Two regions save to the same bytes just when they have the same traps, days, species and
    sightings.
15. Bytes from anywhere are either refused or give a region that keeps every rule.
16. What's saved today opens on any machine, and in every later version.
17. The lifting day is what I'd find by going one day at a time, and starting the wait again after
    each catch.
18. No trap had the species during the wait that ends just before the lifting day.
19. Saving or opening a survey of many species takes at most about three times its saved bytes
    beyond the region itself, however the sightings are spaced.
20. A species takes at most about one and a half times the room that it needs for the traps from its
    lowest to its highest.
21. An opened region answers as quickly as one recorded day by day, in at most about twice its
    memory, whatever the order within each day.

## Other rules
- A region holds its own traps. A trap that lies in two regions is recorded in both.
- The package reads and writes no files. The caller keeps the saved bytes.
- Bytes are only called a later version's if they're whole. A changed version number is damage.
- Bytes that say the right thing in another way than saving would are refused as damaged, so that
  copies that open can always be compared by their bytes.
- A species saves in at most about 16 bytes a sighting, and never in much more than a bit for each
  trap and day.
- Growing by a day each morning takes at most about twice the time and memory of recording into a
  region made at full size.
- Growing by a trap for each trap's sheet takes at most about five times as long as at full size,
  apart from the open question's case.
- If one new total is too small and the other too large, the refusal names the small one.
- Traps are numbered without wide gaps.
- A trap is occupied if it had the species that's asked about, and not just any insect.
- A species is rare if it has never had more than 1,000 sightings at once.
- A week is any seven days in a row. The caller picks its first day.
- A last week that the season cuts short is refused. The caller can ask about the days that are left.
- A range of no days is answered, with nothing found, if it starts in the season or right at its end.
- If a call has several faults, its refusal names the first of these: an unknown species, an unknown
  trap, a start before the season, a negative count, an end past the season's, a small buffer.
- A day that was never recorded counts as absent, whether or not the trap was checked.
- Recording a sighting twice, or taking back one that isn't there, changes nothing and isn't refused.
- A wait that runs past the season's end is refused, since no trap can have a record of those days.
- A wait that ends on the season's last day is answered, so a lifting day can be the day after that.
- A wait of 0 is answered if it starts in the season or right at its end, as a range of no days is.
