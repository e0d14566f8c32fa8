// The orders in which the tests record sightings.

import random
import ./sightings { Sighting }

// The order of a whole survey. `backward` leaves each day's traps in no order, and `all_backward`
// has them from highest to lowest. `outward` starts at the middle of the species' traps, so that
// they keep spreading both ways.
pub type Order =
  | by_day
  | one_late
  | backward
  | all_backward
  | by_trap
  | by_trap_backward
  | outward
  | shuffled

pub fn reordered(edit rng: random.Rng, unordered: [Sighting], order: Order) -> List<Sighting> {
  if unordered.is_empty() { return [] }

  var sightings = unordered.sorted_by(it => it.day)
  middle = sightings.sum(it => it.trap) / sightings.size
  match order {
    :by_day => {}
    :one_late => sightings.push(sightings.remove(rng.below(sightings.size)))
    :backward => sightings.reverse()
    :all_backward => sightings.sort_by(it => (-it.day, -it.trap))
    :by_trap => sightings.sort_by(it => it.trap)
    :by_trap_backward => sightings.sort_by(it => -it.trap)
    :outward => sightings.sort_by(it => (it.trap - middle).abs())
    :shuffled => rng.shuffle(edit sightings)
  }

  sightings
}

// The order of each day's traps, in a survey that goes day by day.
pub type TrapOrder = ascending | descending | shuffled

// The traps have to be in ascending order to begin with.
pub fn reorder_traps(edit rng: random.Rng, edit traps: [Int], order: TrapOrder) {
  match order {
    :ascending => {}
    :descending => traps.reverse()
    :shuffled => rng.shuffle(edit traps)
  }
}
