// Compares the package with a model that has no bits in it: a set of sightings.

import trapbits { Days, Region, Species, week_from }
import /test_support/checks { answers }
import /test_support/sighting_set { SightingSet }
import /test_support/sightings { Sighting }

// More than two words of traps, and more than three of days.
const traps = 130
const season_days = 200

// There are few of these, so that changes often meet in one word. The traps are at words' edges.
const used_traps = [0, 1, 63, 64, 127, 128, 129]

type Day = Int where 0 <= it < season_days
type Code = Int where 0 <= it < 2
type TrapChoice = Int where 0 <= it < 7

// `undo` takes back one of the sightings that were recorded before it.
type Change = set(Code, TrapChoice, Day, Bool) | undo(u8)

data Survey { region: Region, model: SightingSet }

fn Survey.set(edit self, sighting: Sighting, is_present: Bool) {
  @region.set(Species(sighting.code), sighting.trap, sighting.day, is_present)
  @model.set(sighting, is_present)
}

fn survey_after(changes: [Change]) -> Survey {
  var survey = Survey {
    region: Region.new(traps, season_days),
    model: SightingSet { traps, days: season_days },
  }

  for code in 0..2 { _ = survey.region.add_species(code) }
  for change in changes {
    match change {
      :set(code, choice, day, is_present) => {
        survey.set(Sighting { code, trap: used_traps[choice], day }, is_present)
      }
      :undo(pick) => if survey.model.pick(pick) is some(wrong) { survey.set(wrong, false) }
    }
  }

  survey
}

fn Survey.expect_model_answers(self, code: Int, days: Days) {
  expect answers(@region, Species(code), days) == @model.answers(code, days)
}

test "queries agree with a set of sightings" (changes: List<Change>, a: Day, b: Day) {
  survey = survey_after(changes)
  for code in 0..2 {
    survey.expect_model_answers(code, survey.region.season())
    survey.expect_model_answers(code, Days { first: min(a, b), count: (a - b).abs() + 1 })
    survey.expect_model_answers(code, week_from(min(a, season_days - 7)))
  }
}
