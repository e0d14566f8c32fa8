// Records species that spread at random, and compares their memory with a plain table of bits for
// just the traps from the lowest to the highest.

import random
import tasks
import trapbits { Region }
import /test_support/checks { size_of }
import /test_support/orders { TrapOrder, reorder_traps }
import /test_support/sightings { moth }

const traps = 3000
const season_days = 1280

// The indexes of traps and days, and a region's other fields, take less than this.
const index_size = 2500

// Returns each day's traps. The ends of the species' range creep outward, and one may jump once.
fn spreading(edit rng: random.Rng, order: TrapOrder) -> List<List<Int>> {
  var low = 1000, high = low + rng.below(600 >> rng.below(6))
  creeps = [0, 1, 5, 25]
  (down, up) = (creeps[rng.below(4)], creeps[rng.below(4)])
  (jump_day, jump) = (rng.below(season_days), (rng.below(800) - 400) >> rng.below(9))
  List.filled_by(season_days, day => {
    low -= Int(rng.below(100) < down)
    high += Int(rng.below(100) < up)
    if day == jump_day { (low, high) = (low + min(jump, 0), high + max(jump, 0)) }

    var seen: List<Int> = [low, low + rng.below(high - low + 1), high]
    reorder_traps(edit rng, edit seen, order)
    seen
  })
}

fn recorded(each_day: [List<Int>], is_growing: Bool) -> Region {
  var region = Region.new(if is_growing { 0 } else { traps }, season_days)
  _ = region.add_species(Int(moth))
  for day, seen in each_day {
    for trap in seen {
      if trap >= region.traps { region.grow(trap + 1, season_days) }
      region.set(moth, trap, day)
    }
  }

  region
}

// The last day has to have the lowest trap and the highest.
fn expect_small(each_day: [List<Int>], is_growing: Bool) {
  last_day = each_day[season_days - 1].sorted()
  word_for_each_trap = List.filled(last_day[last_day.size - 1] - last_day[0] + 1, u64(0))
  most = size_of(List.filled(season_days / 64, word_for_each_trap)) * 3 / 2 + index_size

  // Unlike a size, this limit counts lists' spare capacity, and the words that are being copied.
  limits = tasks.Limits { memory: most + 2 * size_of(word_for_each_trap) }
  region = tasks.isolated(limits, () => recorded(each_day, is_growing))
  expect size_of(region) <= most

  opened = Region.open(region.save())
  expect size_of(opened) <= most and size_of(opened) <= 2 * size_of(region)
}

test "a species takes at most half as much again as its traps need, however it spreads" (
  seed: u32,
  order: TrapOrder,
  is_growing: Bool,
) {
  set_time_limit(120s)
  var rng = random.new(seed)
  expect_small(spreading(edit rng, order), is_growing)
}

test "so does one that only spreads on its last day, whether its traps are scattered or a stretch" {
  set_time_limit(120s)
  width = each(16, 32, 64, 90, 128, 510)
  var each_day: List<List<Int>> = List.filled_by(season_days - 1, day => [1000 + day % width])
  each_day.push([999, 1000 + width])
  expect_small(each_day, is_growing: each(false, true))
}
