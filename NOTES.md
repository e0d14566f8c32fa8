# Notes

## Rules that must always hold
1. Every query gives the answer that I'd get by going one day at a time, wherever my range starts
   and ends:
   - The days seen are the days on which that trap had the species.
   - The first detection is the earliest day on which any trap had it, and there's none only if no
     trap did.
   - The traps listed for a week are exactly those that had it on a day of that week.
   - The lifting day follows the first whole wait in which no trap had it. Each catch starts the
     wait again.
2. A sighting only changes when I record it or take it back. Recording or correcting another, adding
   a species (new or again) and growing never lose, move or invent one.
3. A sighting is only ever stored or reported under the species whose code I gave, whichever region
   I got that species from.
4. A question about days past the season's end is refused, and one about days inside it is answered.
5. A query goes through its days 64 at a time, and never allocates or frees memory.
6. The order in which I enter sightings never changes an answer, and at most about doubles a rare
   species' memory.
7. A species takes at most about one and a half times the memory that it needs for the traps from
   its lowest to its highest.
8. A region that I save opens again, on any machine and in every later version, and gives every
   answer that it gave before.
9. Two regions save to the same bytes just when they have the same traps, days, species and
   sightings.
10. Bytes from anywhere are either refused or give a region that keeps every rule. Those that are
    cut short, added to or changed in one byte are always refused.
11. Saving or opening takes at most about three times the saved bytes beyond the region itself,
    however the sightings are spaced.
12. An opened region answers as quickly as one recorded day by day, in at most about twice its
    memory, whatever the order within each day.

## Other rules
- A trap that lies in two regions is recorded in both.
- A last week that the season cuts short is refused. The caller can ask about the days that are
  left.
- A range of no days, or a wait of 0, is answered if it starts in the season or right at its end.
  Nothing is found in such a range.
- A wait that ends on the season's last day is answered, so a lifting day can be the day after that.
- Recording a sighting twice, or taking back one that isn't there, changes nothing and isn't
  refused.
