// Opening and closing balances, whose total for a period is their value on one of its days.

part proofs/balances

import time { Date, DayNumber }
import ./calendar { Grain, Period, ends_total, ordinal, starts_total, total_with }
import ./cover { Goal }
import ./fit { Reason, Step }
import ./rules
import ./schema { Balance, Request, Schema, Summary }

// Which days of each requested total are needed. Only balances can do with less than every day.
pub type Need = every_day | opening | closing | opening_and_closing

pub fn need_of(schema: Schema, request: Request) -> Need {
  claim result == rules.need_of(schema, request.measures)

  if request.measures.any(name => schema.balance_of(name) is none) { return :every_day }
  match (has_balance(schema, request, :opening), has_balance(schema, request, :closing)) {
    (true, true) => :opening_and_closing
    (true, false) => :opening
    (false, true) => :closing
    (false, false) => :every_day
  }
}

fn has_balance(schema: Schema, request: Request, balance: Balance) -> Bool {
  request.measures.any(name => schema.balance_of(name) == balance)
}

// Whether some total takes its balance from this day, when `period` is divided by `grain`.
fn is_taken_on(period: Period, grain: Grain, balance: Balance, day: DayNumber) -> Bool {
  match balance {
    :opening => starts_total(period, grain, day)
    :closing => ends_total(period, grain, day)
  }
}

// Whether a request for balances alone needs this kind of balance for this day.
fn needs(goal: Goal, balance: Balance, day: DayNumber) -> Bool {
  needs_any(goal, balance) and is_taken_on(goal.period, goal.grain, balance, day)
}

fn needs_any(goal: Goal, balance: Balance) -> Bool {
  (goal.need, balance) is (:opening, :opening) | (:closing, :closing) | (:opening_and_closing, _)
}

fn is_needed(goal: Goal, day: DayNumber) -> Bool {
  claim result == rules.is_needed(goal, day)

  needs(goal, :opening, day) or needs(goal, :closing, day)
}

// Whether this balance is needed for this day, and none of the summary's totals has it.
pub fn misses(summary: Summary, goal: Goal, balance: Balance, day: DayNumber) -> Bool {
  claim result == rules.lacks_balance(summary, goal, balance, day)

  needs(goal, balance, day) and not is_taken_on(summary.period, summary.grain, balance, day)
}

// Whether a read that began on `first` has to fetch another of this grain's periods for this day.
// It only looks back as far as the last needed day, so asking about each day takes linear time.
pub fn fetches(grain: Grain, goal: Goal, first: DayNumber, day: DayNumber) -> Bool {
  claim result == rules.is_first_needed(grain, goal, first, day)

  if not is_needed(goal, day) { return false }
  for earlier in reverse first..day {
    invariant every other: DayNumber {
      if earlier <= other < day { not rules.is_needed(goal, other) }
    }

    if not is_needed(goal, earlier) { continue }
    proof calendar.ordinals_rise(grain, earlier, day)
    prove every other: DayNumber {
      if other <= earlier { ordinal(grain, other) <= ordinal(grain, earlier) }
    } by {
      calendar.ordinals_rise(grain, other, earlier)
    }

    return ordinal(grain, earlier) != ordinal(grain, day)
  }

  true
}

// How many of a grain's periods have a needed day of this period.
pub fn count_with_needed_days(grain: Grain, goal: Goal, period: Period) -> Int {
  claim result == rules.periods_needed(grain, goal, period.first_day, period.last_day + 1)

  var found = 0
  for day in period.first_day..period.last_day + 1 {
    if fetches(grain, goal, period.first_day, day) { found += 1 }
  }

  found
}

// Returns the stored totals that have this period's needed days.
pub fn totals(summary: Summary, goal: Goal, period: Period) -> List<Period> {
  proved require rules.can_give(summary, goal, period)

  claim rules.are_needed_totals(summary, goal, period.first_day, period.last_day + 1, result)

  var found = List<Period>()
  for day in period.first_day..period.last_day + 1 {
    invariant rules.are_needed_totals(summary, goal, period.first_day, day, found)

    proof is_listed_or_later(summary, goal, period.first_day, day, found)
    if fetches(summary.grain, goal, period.first_day, day) {
      found.push(total_with(summary.period, summary.grain, day))
    }
  }

  found
}

// Whether two of these stored totals, which are in order, are read for the same requested one.
pub fn share_a_total(goal: Goal, stored: [Period]) -> Bool {
  claim result == rules.share_a_period(goal.grain, stored)

  for i in 1..stored.size {
    if ordinal(goal.grain, stored[i - 1].last_day) == ordinal(goal.grain, stored[i].first_day) {
      return true
    }
  }

  false
}

// Returns the reasons why this summary can't give the balances for all of the needed days.
pub fn obstacles(summary: Summary, goal: Goal) -> List<Reason> {
  proved require goal.need is not :every_day

  claim result.is_empty() == rules.can_give(summary, goal, goal.period)
  claim every reason in result { rules.is_true_of_needed_days(summary, goal, reason) }

  var reasons = List<Reason>()
  if not has_needed_days(summary.period, goal) { reasons.push(:lacks_days(summary.period)) }
  if first_miss(summary, goal, :opening) is some(day) {
    reasons.push(:cannot_start_on(Date.from_day_number(day)))
  }

  if first_miss(summary, goal, :closing) is some(day) {
    reasons.push(:cannot_end_on(Date.from_day_number(day)))
  }

  reasons
}

// It has them all if it has the earliest and the latest.
fn has_needed_days(held: Period, goal: Goal) -> Bool {
  proved require goal.need is not :every_day

  claim result == every day: DayNumber {
    if rules.is_needed(goal, day) { held.has_day(day) }
  }

  var earliest = goal.period.first_day, latest = goal.period.last_day
  if goal.need is :closing {
    earliest = total_with(goal.period, goal.grain, earliest).last_day
  }

  if goal.need is :opening {
    latest = total_with(goal.period, goal.grain, latest).first_day
  }

  prove rules.is_needed(goal, earliest) and rules.is_needed(goal, latest)
  held.has_day(earliest) and held.has_day(latest)
}

// Returns the earliest day that the summary holds, and lacks a needed balance of this kind for.
fn first_miss(summary: Summary, goal: Goal, balance: Balance) -> DayNumber? {
  claim is_first_miss(summary, goal, balance, result)

  if not needs_any(goal, balance) { return none }

  // A grain that nests turns wherever the requested one does, so only the request's ends can be
  // missed.
  if calendar.nests_in(summary.grain, goal.grain) {
    prove every day: DayNumber {
      if goal.period.first_day < day and starts_total(goal.period, goal.grain, day) {
        ordinal(summary.grain, day - 1) < ordinal(summary.grain, day)
      }
    } by {
      start_divides(summary.grain, goal, day - 1, day, day)
    }

    end = if balance is :opening { goal.period.first_day } else { goal.period.last_day }
    is_missed = summary.period.has_day(end) and misses(summary, goal, balance, end)
    return if is_missed { end } else { none }
  }

  // Any other grain misses one within a few requested totals.
  first = max(summary.period.first_day, goal.period.first_day)
  last = min(summary.period.last_day, goal.period.last_day)
  for day in first..last + 1 {
    if misses(summary, goal, balance, day) { return day }
  }

  none
}

// Returns a step for each requested balance that a part would otherwise give for a wrong day.
// `stored` has the totals that the part reads, unless it reads every day.
pub fn steps(
  schema: Schema,
  summary: Summary,
  request: Request,
  goal: Goal,
  period: Period,
  stored: [Period],
) -> List<Step> {
  claim every step in result {
    step is :take_at(_, _) and rules.is_sound(schema, summary, request, step)
  }

  claim every name: Text {
    every balance: Balance {
      result.has(:take_at(name, balance))
        == (request.measures.has(name)
          and rules.is_balance(schema, name, balance)
          and rules.has_to_blank(summary, goal, period, stored, balance))
    }
  }

  to_blank = Balance.all.filter(balance => {
    has_balance(schema, request, balance)
      and reads_a_wrong_day(summary, goal, period, stored, balance)
  })

  request.measures.filter_map(name => {
    balance = try schema.balance_of(name)
    if to_blank.has(balance) { Step.take_at(name, balance) } else { none }
  })
}

fn reads_a_wrong_day(
  summary: Summary,
  goal: Goal,
  period: Period,
  stored: [Period],
  balance: Balance,
) -> Bool {
  claim result == rules.has_to_blank(summary, goal, period, stored, balance)

  if goal.need is not :every_day {
    return stored.any(total => {
      day = if balance is :opening { total.first_day } else { total.last_day }
      not is_taken_on(goal.period, goal.grain, balance, day)
    })
  }

  for day in period.first_day..period.last_day + 1 {
    if is_taken_on(summary.period, summary.grain, balance, day)
        and not is_taken_on(goal.period, goal.grain, balance, day) {
      return true
    }
  }

  false
}
