// Compares the package with a model that has no bits in it: a set of sightings.

import trapbits { Days, Region, Species, week_from }

// More than two words of traps, and more than three of days.
const traps = 130
const season_days = 200

data Sighting { species: Int, trap: Int, day: Int }

// There are few of these, so that changes often meet in one word. The traps are at words' edges.
const used_traps = [0, 1, 63, 64, 127, 128, 129]

type Day = Int where 0 <= it < season_days
type SpeciesNumber = Int where 0 <= it < 2
type TrapChoice = Int where 0 <= it < 7

// `undo` takes back one of the sightings that were recorded before it.
type Change = set(SpeciesNumber, TrapChoice, Day, Bool) | undo(u8)

data Survey { region: Region, model: Set<Sighting> }

fn Survey.set(edit self, sighting: Sighting, is_present: Bool) {
  @region.set(Species(sighting.species), sighting.trap, sighting.day, is_present)
  if is_present { _ = @model.add(sighting) } else { _ = @model.swap_remove(sighting) }
}

fn survey_after(changes: [Change]) -> Survey {
  var survey = Survey { region: Region.new(traps, season_days), model: Set() }
  for code in 0..2 { _ = survey.region.add_species(code) }
  for change in changes {
    match change {
      :set(species, choice, day, is_present) => {
        survey.set(Sighting { species, trap: used_traps[choice], day }, is_present)
      }
      :undo(pick) => if not survey.model.is_empty() {
        survey.set(survey.model.keys()[Int(pick) % survey.model.size], false)
      }
    }
  }

  survey
}

fn Survey.expect_model_answers(self, species: Int, days: Days) {
  seen = @model.keys().filter(it => it.species == species and 0 <= it.day - days.first < days.count)
  for trap in used_traps {
    expect @region.days_seen(Species(species), trap, days) == seen.count(it => it.trap == trap)
  }

  expect @region.first_detection(Species(species), days) == seen.map(it => it.day).min()

  var buffer = List.filled(traps, 0)
  count = @region.occupied_traps(Species(species), days, edit buffer)
  expect buffer[..count] == Set.of(seen.map(it => it.trap)).keys().sorted()
}

test "queries agree with a set of sightings" (changes: List<Change>, a: Day, b: Day) {
  survey = survey_after(changes)
  for species in 0..2 {
    survey.expect_model_answers(species, survey.region.season())
    survey.expect_model_answers(species, Days { first: min(a, b), count: (a - b).abs() + 1 })
    survey.expect_model_answers(species, week_from(min(a, season_days - 7)))
  }
}
