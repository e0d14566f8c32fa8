// Compares the word-wide queries with plain.stet's loops.

// There are enough traps for some to be scattered before they become a stretch.
const traps = 130
const days = 200

type Trap = Int where 0 <= it < traps
type Day = Int where 0 <= it < days
type Changes = List<(Trap, Day, Bool)> where it.size <= 64

test "the queries agree with the day-by-day loops" (changes: Changes, a: Day, b: Day) {
  set_time_limit(120s)
  var presence = Presence.new(traps, days)
  for (trap, day, is_present) in if each(false, true) {
    changes.sorted_by(it => it.1)
  } else {
    changes
  } {
    presence.set(trap, day, is_present)
  }

  claim presence.is_valid()
  (from, to) = (min(a, b), max(a, b) + 1)
  for (trap, _, _) in changes {
    expect presence.count_days(trap, from, to) == presence.plain_count_days(trap, from, to)
  }

  expect presence.first_day(from, to) == presence.plain_first_day(from, to)
  var found = List.filled(traps, -1), plain_found = List.filled(traps, -1)
  expect presence.list_occupied(from, to, edit found)
    == presence.plain_list_occupied(from, to, edit plain_found)
  expect found == plain_found
}
