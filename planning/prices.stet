// What it costs to read a summary. Costs are kept in an i128, where even the largest for every day
// of the calendar will fit.

import time { DayNumber }
import ./balances_alone
import ./calendar { Grain, Period, ordinal }
import ./cover { Goal }
import ./rules
import ./schema { Summary }

// Counts the periods that a read pays for, and prices them.
pub fn cost_to_read(summary: Summary, goal: Goal, period: Period) -> i128 {
  claim result == price(summary, goal, period.first_day, period.last_day)

  cost_of_count(summary, count_paid_periods(summary.grain, goal, period))
}

// Prices a read whose periods have already been counted.
pub fn cost_of_count(summary: Summary, period_count: Int) -> i128 {
  summary.overhead + i128(summary.cost) * period_count
}

// For balances alone, this goes through every day, so don't ask it again for each summary.
pub fn count_paid_periods(grain: Grain, goal: Goal, period: Period) -> Int {
  claim result == periods_priced(grain, goal, period.first_day, period.last_day)

  if goal.need is :every_day {
    calendar.count_touched(grain, period)
  } else {
    balances_alone.count_with_needed_days(grain, goal, period)
  }
}

// The claims above are written in these terms.

pub spec fn price(summary: Summary, goal: Goal, first: DayNumber, last: DayNumber) -> Int {
  summary.overhead + summary.cost * periods_priced(summary.grain, goal, first, last)
}

pub spec fn periods_priced(grain: Grain, goal: Goal, first: DayNumber, last: DayNumber) -> Int {
  if goal.need is not :every_day { return rules.periods_needed(grain, goal, first, last + 1) }
  ordinal(grain, last) - ordinal(grain, first) + 1
}
