# Notes

## Open questions
- **Should a region refuse another region's species?** Today it can't tell. If the north adds a moth
  first and the south a beetle, then the north's moth, recorded in the south, is stored as a beetle
  with no warning. The alternative is for callers to add species to one list that all regions
  share, or to name each by a code of their own. Either changes `add_species` for them.
- **Should a region be saved, or grow?** Records run for years, but a `Region` lives only in memory,
  and its traps and days are fixed when it's made. A caller has to keep the sightings, and record
  them again after a restart or for a new trap or a longer season. The alternative is a saved
  format, and calls that add traps and days.
- **What is a region?** SPEC.md doesn't say how traps are grouped. Here a `Region` holds its own
  traps and their records. A trap that lies in two regions has to be recorded in both.
- **Occupied by what?** A trap counts as occupied by the species that's asked about, as in an
  occupancy study, and not by just any insect.
- **What about a last week that the season cuts short?** It includes days past the season's end, so
  it's refused. The caller can ask about the days that are left.

## Rules that must always hold
1. The number of days that a species was seen at a trap is what I'd get by counting one day at a
   time, wherever my range starts and ends.
2. The first detection is the earliest day on which any trap had the species, and there's none only
   if no trap had it.
3. The traps listed for a week are exactly those that had the species on a day of that week.
4. Recording or correcting one day never changes the answer for another day, trap or species.
5. A question about days past the season's end is refused, and one about days inside it is answered.
6. A query never allocates or frees memory.
7. A query goes through its days 64 at a time, and never one by one.

## Other rules
- A week is any seven days in a row. The caller picks its first day.
- A range of no days is answered, with nothing found, if it starts in the season or right at its end.
- If a call has several faults, its refusal names the first of these: an unknown species, an unknown
  trap, a start before the season, a negative count, an end past the season's, a small buffer.
- A day that was never recorded counts as absent, whether or not the trap was checked.
- Recording a sighting twice, or taking back one that isn't there, changes nothing and isn't refused.
