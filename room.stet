// How much room a growing region gives its species.
//
// A region's `traps` and `days` are its totals. Its *room* is how many of each its species can take
// as they are. That may be more, so that growing seldom has to visit them.

import ./steps { step_for }

// Returns the room for this many traps, given the room so far. It goes up in small steps, since it
// decides how many traps can stay scattered.
pub fn trap_room_for(traps: Size, room: Size) -> Size {
  claim result >= max(traps, room)

  if traps <= room { room } else { step_for(traps) }
}

// Returns the room for this many days, given the room so far. It at least doubles, in whole words,
// since a spare day only costs each species a bit.
pub fn day_room_for(days: Size, room: Size) -> Size {
  claim result >= max(days, room)

  if days <= room { room } else { max(days, min(2 * room, Size.largest())).round_up(64) }
}
