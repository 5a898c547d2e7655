// Plans a request for balances alone, which needs just the first or the last day of each requested
// total. A part is a run of whole requested totals, and pays for the stored ones that have those
// days. every_day.stet does the same jobs for any other request.

part proofs/balances_alone

import time { Date, DayNumber }
import ./balances { is_taken_on }
import ./calendar { Grain, Period, ends_total, ordinal, starts_total, total_with }
import ./cover { Goal, OpenRead, Route }
import ./fit { Reason }
import ./parts { Reading }
import ./question { Question }
import ./rules
import ./schema { Balance, Summary }

// Returns the best route that ends with this day, given the best that end before it.
pub fn cover_day(
  summaries: [Summary],
  goal: Goal,
  day: DayNumber,
  routes: [Route?],
  edit open: List<OpenRead?>,
) -> Route? {
  proved require goal.need is not :every_day and cover.is_next_day(goal, routes, day)
  proved require every it in summaries { calendar.nests_in(it.grain, goal.grain) }
  proved require cover.are_best_open(summaries, goal, routes, day, open)

  claim cover.are_best_open(summaries, goal, routes, day + 1, open)
  claim cover.is_best_route(summaries, goal, routes, day, result)

  // No read starts, ends or pays in the middle of a requested total.
  can_end = ends_total(goal.period, goal.grain, day)
  if not can_end and not starts_total(goal.period, goal.grain, day) { return none }

  var best: Route? = none
  for source, summary in summaries {
    invariant every i in 0..source { cover.is_unbeaten(summaries[i], goal, routes, day, best) }

    open[source] = read_day(summary, goal, day, routes, open[source])
    if open[source] is some(it) and can_end { best = cover.better_route(best, source, it) }
  }

  best
}

// Returns the best read of this summary that includes this day, and has paid for it.
fn read_day(
  summary: Summary,
  goal: Goal,
  day: DayNumber,
  routes: [Route?],
  so_far: OpenRead?,
) -> OpenRead? {
  proved require goal.need is not :every_day and cover.is_next_day(goal, routes, day)
  proved require calendar.nests_in(summary.grain, goal.grain)
  proved require cover.is_best_open(summary, goal, routes, day, so_far)

  claim cover.is_best_open(summary, goal, routes, day + 1, result)

  before = routes[day - goal.period.first_day]
  if so_far is none and before is none { return none }
  if misses(summary, goal, :opening, day) or misses(summary, goal, :closing, day) { return none }

  // No stored total serves two requested ones, so from here on an earlier start would pay the same.
  proof cover.every_start_pays_the_same(summary, goal, routes, day)
  var best = try if before is not none and starts_total(goal.period, goal.grain, day) {
    cover.go_on_or_start(so_far, before, summary, day)
  } else {
    so_far
  }

  if fetches(summary.grain, goal, best.from, day) { best.score.cost += summary.cost }
  best
}

// Whether a request for balances alone needs this kind of balance for this day.
fn needs(goal: Goal, balance: Balance, day: DayNumber) -> Bool {
  needs_any(goal, balance) and is_taken_on(goal.period, goal.grain, balance, day)
}

fn needs_any(goal: Goal, balance: Balance) -> Bool {
  (goal.need, balance) is (:opening, :opening) | (:closing, :closing) | (:opening_and_closing, _)
}

fn is_needed(goal: Goal, day: DayNumber) -> Bool {
  claim result == rules.is_needed(goal, day)

  needs(goal, :opening, day) or needs(goal, :closing, day)
}

// Whether this balance is needed for this day, and none of the summary's totals has it.
fn misses(summary: Summary, goal: Goal, balance: Balance, day: DayNumber) -> Bool {
  claim result == rules.lacks_balance(summary, goal, balance, day)

  needs(goal, balance, day) and not is_taken_on(summary.period, summary.grain, balance, day)
}

// Whether a read that began on `first` has to fetch another of this grain's periods for this day.
// It only looks back as far as the last needed day, so asking about each day takes linear time.
fn fetches(grain: Grain, goal: Goal, first: DayNumber, day: DayNumber) -> Bool {
  claim result == rules.is_first_needed(grain, goal, first, day)

  if not is_needed(goal, day) { return false }
  for earlier in reverse first..day {
    invariant every other: DayNumber {
      if earlier <= other < day { not rules.is_needed(goal, other) }
    }

    if not is_needed(goal, earlier) { continue }
    proof calendar.ordinals_rise(grain, earlier, day)
    prove every other: DayNumber {
      if other <= earlier { ordinal(grain, other) <= ordinal(grain, earlier) }
    } by {
      calendar.ordinals_rise(grain, other, earlier)
    }

    return ordinal(grain, earlier) != ordinal(grain, day)
  }

  true
}

// How many of a grain's periods have a needed day of this period.
pub fn count_with_needed_days(grain: Grain, goal: Goal, period: Period) -> Int {
  claim result == rules.periods_needed(grain, goal, period.first_day, period.last_day + 1)

  var found = 0
  for day in period.first_day..period.last_day + 1 {
    if fetches(grain, goal, period.first_day, day) { found += 1 }
  }

  found
}

// Works out what a part reads. Its totals already say what to fetch, so it has no batches.
pub fn reading(question: Question, summary: Summary, period: Period) -> Reading {
  proved require question.goal.need is not :every_day
  proved require rules.can_give(summary, question.goal, period)

  claim result.is_right(question, summary, period)

  Question { schema, request, goal, .. } = question
  totals = needed_totals(summary, goal, period)
  to_blank = Balance.all.filter(balance => {
    balances.has_balance(schema, request, balance) and reads_a_wrong_day(goal, totals, balance)
  })

  prove every balance: Balance {
    to_blank.has(balance)
      == (balances.has_balance(schema, request, balance)
        and rules.has_to_blank(summary, goal, period, totals, balance))
  }

  combines = combines_within(goal, totals)
  Reading { totals, to_blank, combines }
}

// Returns the stored totals that have this period's needed days.
fn needed_totals(summary: Summary, goal: Goal, period: Period) -> List<Period> {
  proved require rules.can_give(summary, goal, period)

  claim rules.are_needed_totals(summary, goal, period.first_day, period.last_day + 1, result)

  var found = List<Period>()
  for day in period.first_day..period.last_day + 1 {
    invariant rules.are_needed_totals(summary, goal, period.first_day, day, found)

    proof is_listed_or_later(summary, goal, period.first_day, day, found)
    if fetches(summary.grain, goal, period.first_day, day) {
      found.push(total_with(summary.period, summary.grain, day))
    }
  }

  found
}

// Whether two of these stored totals, which are in order, are read for the same requested one.
fn combines_within(goal: Goal, stored: [Period]) -> Bool {
  claim result == rules.has_two_in_one_period(goal.grain, stored)

  for i in 1..stored.size {
    if ordinal(goal.grain, stored[i - 1].last_day) == ordinal(goal.grain, stored[i].first_day) {
      return true
    }
  }

  false
}

// Whether one of these stored totals has this kind of balance for a day that isn't requested.
fn reads_a_wrong_day(goal: Goal, stored: [Period], balance: Balance) -> Bool {
  stored.any(total => {
    day = if balance is :opening { total.first_day } else { total.last_day }
    not is_taken_on(goal.period, goal.grain, balance, day)
  })
}

// Returns the reasons why this summary can't give the balances for all of the needed days.
pub fn obstacles(summary: Summary, goal: Goal) -> List<Reason> {
  proved require goal.need is not :every_day

  claim result.is_empty() == rules.can_give(summary, goal, goal.period)
  claim every reason in result { rules.is_true_of_needed_days(summary, goal, reason) }

  var reasons = List<Reason>()
  if not has_needed_days(summary.period, goal) { reasons.push(:lacks_days(summary.period)) }
  if first_miss(summary, goal, :opening) is some(day) {
    reasons.push(:cannot_start_on(Date.from_day_number(day)))
  }

  if first_miss(summary, goal, :closing) is some(day) {
    reasons.push(:cannot_end_on(Date.from_day_number(day)))
  }

  reasons
}

// It has them all if it has the earliest and the latest.
fn has_needed_days(held: Period, goal: Goal) -> Bool {
  proved require goal.need is not :every_day

  claim result == every day: DayNumber {
    if rules.is_needed(goal, day) { held.has_day(day) }
  }

  var earliest = goal.period.first_day, latest = goal.period.last_day
  if goal.need is :closing {
    earliest = total_with(goal.period, goal.grain, earliest).last_day
  }

  if goal.need is :opening {
    latest = total_with(goal.period, goal.grain, latest).first_day
  }

  prove rules.is_needed(goal, earliest) and rules.is_needed(goal, latest)
  held.has_day(earliest) and held.has_day(latest)
}

// Returns the earliest day that the summary holds, and lacks a needed balance of this kind for.
fn first_miss(summary: Summary, goal: Goal, balance: Balance) -> DayNumber? {
  claim is_first_miss(summary, goal, balance, result)

  if not needs_any(goal, balance) { return none }

  // A grain that nests turns wherever the requested one does, so only the request's ends can be
  // missed.
  if calendar.nests_in(summary.grain, goal.grain) {
    prove every day: DayNumber {
      if goal.period.first_day < day and starts_total(goal.period, goal.grain, day) {
        ordinal(summary.grain, day - 1) < ordinal(summary.grain, day)
      }
    } by {
      start_divides(summary.grain, goal, day - 1, day, day)
    }

    end = if balance is :opening { goal.period.first_day } else { goal.period.last_day }
    is_missed = summary.period.has_day(end) and misses(summary, goal, balance, end)
    return if is_missed { end } else { none }
  }

  // Any other grain misses one within a few requested totals.
  first = max(summary.period.first_day, goal.period.first_day)
  last = min(summary.period.last_day, goal.period.last_day)
  for day in first..last + 1 {
    if misses(summary, goal, balance, day) { return day }
  }

  none
}
