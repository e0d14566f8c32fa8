// The queries as loops that go one day at a time. The word-wide ones have to give the same answers.

part of presence

fn Presence.plain_count_days(self, trap: Size, from: Size, to: Size) -> Int {
  require from <= to <= @day_room
  proved require @is_valid()

  var count = 0
  for day in from..to {
    if @has(trap, day) { count += 1 }
  }

  count
}

fn Presence.plain_first_day(self, from: Size, to: Size) -> Int? {
  require from <= to <= @day_room
  proved require @is_valid()
  claim if result is some(day) { from <= day < to and @is_anywhere(day) }
  claim every day in from..(result else to) { not @is_anywhere(day) }

  for day in from..to {
    if @plain_is_anywhere(day) { return day }
  }

  none
}

fn Presence.plain_lifting_day(self, from: Size, to: Size, wait: Size) -> Int? {
  require from + wait <= to <= @day_room
  proved require @is_valid()
  claim @is_lifting_day(result, from, to, wait)

  var quiet_days = 0
  for day in from..to {
    invariant 0 <= quiet_days <= min(wait, day - from) and @is_quiet(day - quiet_days, day)
    invariant quiet_days == day - from or @is_anywhere(day - quiet_days - 1)

    if quiet_days == wait { return day }
    quiet_days = if @plain_is_anywhere(day) { 0 } else { quiet_days + 1 }
  }

  if quiet_days == wait { to } else { none }
}

fn Presence.plain_list_occupied(
  self,
  traps: Size,
  from: Size,
  to: Size,
  edit found: [Int],
) -> Size {
  require from <= to <= @day_room, traps <= @trap_room, found.size >= traps
  proved require @is_valid(), @lies_within(traps, @day_room)
  claim result <= traps and found[..result] == @traps_seen_below(traps, from, to)
  claim every i in result..found.size { found[i] == (old found)[i] }

  var count: Size = 0
  for trap in 0..traps {
    if @plain_is_occupied(trap, from, to) {
      found[count] = trap
      count += 1
    }
  }

  count
}

fn Presence.plain_is_occupied(self, trap: Size, from: Size, to: Size) -> Bool {
  require trap < @trap_room, from <= to <= @day_room
  proved require @is_valid()
  claim result == @is_occupied(trap, from, to)

  for day in from..to {
    if @has(trap, day) { return true }
  }

  false
}

fn Presence.plain_is_anywhere(self, day: Size) -> Bool {
  require day < @day_room
  proved require @is_valid()
  claim result == @is_anywhere(day)

  for trap in 0..@trap_room {
    if @has(trap, day) { return true }
  }

  false
}
