// A model of one species that has no words in it: a Bool for each trap and day.

import trapbits { Days }
import ./checks { Answers }

// `is_seen` has a list of days for each trap.
pub data BoolTable { is_seen: List<List<Bool>> }

pub fn BoolTable.new(traps: Size, days: Size) -> BoolTable {
  BoolTable { is_seen: List.filled(traps, List.filled(days, false)) }
}

pub fn BoolTable.answers(self, days: Days) -> Answers {
  var days_seen = List<Int>(), occupied = List<Int>(), first_days = List<Int>()
  for trap, history in @is_seen {
    seen = history[days.first..days.first + days.count]
    days_seen.push(seen.count(it => it))
    if seen.find(true) is some(offset) {
      occupied.push(trap)
      first_days.push(days.first + offset)
    }
  }

  Answers { days_seen, first_detection: first_days.min(), occupied }
}
