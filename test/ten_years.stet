// Saves, opens and grows surveys of 5,000 traps and ten years, and checks their answers and sizes.

import trapbits { Days, Region, Species }
import /test_support/checks { check, occupied, size_of }
import /test_support/sightings { rare_survey, region_with }

const traps = 5000
const season_days = 3653

fn check_rare_species() {
  sightings = rare_survey()
  saved = region_with(traps, season_days, sightings).save()
  check(saved.size <= 1_000_000, "the rare species save in 1 MB")
  backward = region_with(traps, season_days, sightings.reversed())
  check(saved == backward.save(), "going backward saves the same")

  opened = Region.open(saved)
  moth = Species(0)
  Console.print("rare: {saved.size} bytes saved, {size_of(opened)} opened")
  check(size_of(opened) <= 100_000_000, "the rare species open in 100 MB")
  check(opened.days_seen(moth, 0, opened.season()) == 1, "trap 0 has one day")
  check(opened.first_detection(moth, Days { first: 1, count: 3652 }) == 18, "day 18 is next")
  check(occupied(opened, moth, Days { first: 9, count: 10 }) == [1237], "it's at trap 1237")
  check(sightings.all(it => opened.was_present(Species(it.code), it.trap, it.day)), "none is lost")
}

fn check_common_species() {
  var grown = Region.new(traps, days: 0), full = Region.new(traps, season_days)
  moth = grown.add_species(1)
  _ = full.add_species(1)
  for day in 0..season_days {
    grown.grow(traps, day + 1)
    for trap in (-day).floor_mod(3)..traps by 3 {
      grown.set(moth, trap, day)
      full.set(moth, trap, day)
    }
  }

  saved = grown.save()
  check(saved.size <= 2_400_000, "the common species saves in 2.4 MB")
  check(saved == full.save(), "growing saves the same")
  check(size_of(grown) <= 2 * size_of(full), "growing at most doubles the size")

  opened = Region.open(saved)
  Console.print("common: {saved.size} bytes saved, {size_of(opened)} opened")
  check(size_of(opened) <= 2 * size_of(full), "opening at most doubles the size")
  check(opened.days_seen(moth, 0, opened.season()) == 1218, "trap 0 has 1,218 days")
  check(opened.days_seen(moth, 1, opened.season()) == 1217, "trap 1 has 1,217 days")
  check(
    occupied(opened, moth, Days { first: 3652, count: 1 }) == List.filled_by(1666, n => 2 + 3 * n),
    "the last day has every third trap from 2 to 4997",
  )
}

fn main() {
  check_rare_species()
  check_common_species()
}
