// Compares the word-wide queries with plain.stet's loops.

// There are enough traps for some to be scattered before they become a stretch.
const traps = 130
const days = 200

type Trap = Int where 0 <= it < traps
type Day = Int where 0 <= it < days
type Changes = List<(Trap, Day, Bool)> where it.size <= 64

test "the queries agree with the day-by-day loops" (changes: Changes, a: Day, b: Day) {
  set_time_limit(120s)
  var presence = Presence.new(traps, days)
  for (trap, day, is_present) in if each(false, true) {
    changes.sorted_by(it => it.1)
  } else {
    changes
  } {
    presence.set(trap, day, is_present)
  }

  claim presence.is_valid()
  (from, to) = (min(a, b), max(a, b) + 1)
  for (trap, _, _) in changes {
    expect presence.count_days(trap, from, to) == presence.plain_count_days(trap, from, to)
  }

  expect presence.first_day(from, to) == presence.plain_first_day(from, to)
  var found = List.filled(traps, -1), plain_found = List.filled(traps, -1)
  expect presence.list_occupied(traps, from, to, edit found)
    == presence.plain_list_occupied(traps, from, to, edit plain_found)
  expect found == plain_found
}

test "the lifting day agrees with the day-by-day loop" (gaps: List<u8>, a: Day, b: Day) {
  set_time_limit(120s)

  // The gaps between catches are short, about a word long, or longer.
  var presence = Presence.new(trap_room: 1, day_room: days), day = -1
  longest = each(4, 16, 70, 256)
  for gap in gaps {
    day += 1 + Int(gap) % longest
    if day < days { presence.set(0, day, true) }
  }

  (from, to) = (min(a, b), max(a, b) + 1)
  for wait in [0, 1, 2, 3, 7, 30, 63, 64, 65, to - from].filter(wait => wait <= to - from) {
    expect presence.lifting_day(from, to, wait) == presence.plain_lifting_day(from, to, wait)
  }
}

// Checks the answers for a species that was seen once at each of these traps, on `day_at(trap)`.
fn Presence.expect_seen_once_at(self, homes: [Int]) {
  for trap in homes {
    expect @has(trap, day_at(trap)) and @count_days(trap, 0, @day_room) == 1
  }

  var found = List.filled(@trap_room, -1)
  for (from, to) in [(0, @day_room), (60, 67)] {
    expected = homes.filter(trap => from <= day_at(trap) < to)
    count = @list_occupied(@trap_room, from, to, edit found)
    expect found[..count] == expected.sorted()
    expect @first_day(from, to) == expected.map(day_at).min()
  }
}

fn day_at(trap: Int) -> Size { trap % days }

test "a wide region keeps 256 scattered traps, and makes a stretch of them at the next" {
  // Up to 7,168 traps the limit comes from the region's width.
  (width, limit) = each((7168, 225), (7169, 256), (8192, 256), (20_000, 256))

  // These are in no order. The one that's too many lies before, among or after the others.
  var homes = List.filled_by(limit, i => 100 + 27 * (i * 101 % 256))
  var presence = Presence.new(width, days)
  for trap in homes { presence.set(trap, day_at(trap), true) }
  expect presence.stretch_start is none and presence.slot_traps.size == limit
  presence.expect_seen_once_at(homes)

  one_more = each(0, 4000, width - 1)
  presence.set(one_more, day_at(one_more), true)
  homes.push(one_more)
  expect presence.stretch_start is not none
  presence.expect_seen_once_at(homes)
}

test "a species that grows common goes over to whole words, and keeps its sightings" {
  set_time_limit(120s)
  var presence = Presence.new(trap_room: 10, day_room: 1000)
  for n in 0..140 {
    // Every day but the first is late.
    for trap in 0..10 { presence.set(trap, 999 - 7 * n, true) }
    if n < 100 { expect presence.has_single_days }
  }

  expect not presence.has_single_days
  for day in 0..1000 {
    expect presence.has(day % 10, day) == (day >= 26 and day % 7 == 5)
  }
}
