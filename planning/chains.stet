// Periods that follow one another with no gap or overlap, as a plan's parts, a part's batches and
// the search's reads all do. None of this is ever run.

import time { DayNumber }
import ./calendar { Period }

// The periods are in order, and run from the whole's first day to its last.
pub spec fn covers(periods: [Period], whole: Period) -> Bool {
  is_chain(periods, whole.first_day, whole.last_day + 1)
}

// The periods run from `first` up to the day before `end`, and each begins on the day after the one
// before it ends.
pub spec fn is_chain(periods: [Period], first: Int, end: Int) -> Bool {
  if periods.size == 0 { return first == end }
  periods[0].first_day == first
    and periods[periods.size - 1].last_day + 1 == end
    and every i in 1..periods.size { periods[i - 1].last_day + 1 == periods[i].first_day }
}

pub proof fn has_each_day_once(periods: [Period], first: Int, end: Int, day: DayNumber) {
  require is_chain(periods, first, end)

  claim first <= end
  claim periods.count(it => it.first_day <= day <= it.last_day)
    == if first <= day < end { 1 } else { 0 }

  if periods.last() is some(last) {
    has_each_day_once(periods[..periods.size - 1], first, last.first_day, day)
  }
}

pub proof fn lies_inside(periods: [Period], whole: Period, at: Int) {
  require covers(periods, whole) and 0 <= at < periods.size

  claim whole.has_day(periods[at].first_day) and whole.has_day(periods[at].last_day)
}
