// Finds a code in a Map several times as fast as the Map can, by guessing its position.
//
// Each guess is checked against the Map, so a wrong one only costs time.

import ./bits { Bit }

// With this many guesses for each code, about one code in a hundred loses its guess to another.
const guesses_per_code = 32

// A guess is a u16, so any codes after this many are left to the Map.
const most_codes = 1 << 16

// A code's guess is at the top bits of its hash, which are what `shift` leaves.
pub type Guesses { positions: List<u16>, shift: Bit }
  where (u64.max_value() >> shift) < positions.size

pub fn Guesses.new() -> Guesses { Guesses { positions: [0, 0], shift: 63 } }

// Multiplying by 2^64 over the golden ratio spreads out codes that are near each other.
fn Guesses.index(self, code: Int) -> Int {
  claim 0 <= result < @positions.size

  Int((u64.wrap(code) *% 0x9e37_79b9_7f4a_7c15) >> @shift)
}

// Makes a guess for the code that was just added to the map.
pub fn Guesses.learn_last<V: Any>(edit self, map: Map<Int, V>) {
  if not 0 < map.size <= most_codes { return }

  var from = map.size - 1
  if @positions.size < guesses_per_code * map.size {
    shift = u64(guesses_per_code * map.size - 1).leading_zeros()
    self = Guesses { positions: List.filled(Int(u64.max_value() >> shift) + 1, u16(0)), shift }
    from = 0
  }

  for at in from..map.size { @positions[@index(map.key_at(at))] = u16(at) }
}

// Returns this code's position in the map.
pub inline fn Guesses.position<V: Any>(self, map: Map<Int, V>, code: Int) -> Int? {
  claim result == map.position(code)
  claim if result is some(at) { 0 <= at < map.size }

  at = @positions[@index(code)]
  if at < map.size and map.key_at(at) == code { return Int(at) }
  look_up(map, code)
}

// This is a function of its own, so that the Map's search isn't inlined in a caller's loop.
fn look_up<V: Any>(map: Map<Int, V>, code: Int) -> Int? {
  claim result == map.position(code)
  claim if result is some(at) { 0 <= at < map.size }

  map.position(code)
}
