// Plans a request that needs every day, as it does if any of its measures isn't a balance. A part
// is a run of whole stored totals, and pays for each of them. balances_alone.stet does the same
// jobs for the other kind of request.

import time { DayNumber }
import ./balances { is_taken_on }
import ./batches
import ./calendar { Period, ends_total, starts_total }
import ./cover { Goal, OpenRead, Route }
import ./fit { Reason }
import ./levels { time_dimension }
import ./parts { Reading }
import ./question { Question }
import ./rules
import ./schema { Balance, Summary }

// Returns the best route that ends with this day, given the best that end before it.
pub fn cover_day(
  summaries: [Summary],
  goal: Goal,
  day: DayNumber,
  routes: [Route?],
  edit open: List<OpenRead?>,
) -> Route? {
  proved require goal.need is :every_day and cover.is_next_day(goal, routes, day)
  proved require cover.are_best_open(summaries, goal, routes, day, open)

  claim cover.are_best_open(summaries, goal, routes, day + 1, open)
  claim cover.is_best_route(summaries, goal, routes, day, result)

  var best: Route? = none
  for source, summary in summaries {
    open[source] = read_day(summary, goal, day, routes, open[source])
    if open[source] is some(it) and can_end(summary, goal, day) {
      best = cover.better_route(best, source, it)
    }
  }

  best
}

// Returns the best read of this summary that includes this day, and has paid for it.
fn read_day(
  summary: Summary,
  goal: Goal,
  day: DayNumber,
  routes: [Route?],
  so_far: OpenRead?,
) -> OpenRead? {
  proved require goal.need is :every_day and cover.is_next_day(goal, routes, day)
  proved require cover.is_best_open(summary, goal, routes, day, so_far)

  claim cover.is_best_open(summary, goal, routes, day + 1, result)

  if not summary.period.has_day(day) { return none }

  // A stored total is paid for on its first day.
  if not starts_total(summary.period, summary.grain, day) { return so_far }
  if not goal.may_combine and needs_combining(summary, goal, day) { return none }

  var best = try cover.go_on_or_start(so_far, routes[day - goal.period.first_day], summary, day)
  best.score.cost += summary.cost
  best
}

// Unless totals may be combined, a read that stops inside a requested total leads nowhere.
fn can_end(summary: Summary, goal: Goal, day: DayNumber) -> Bool {
  ends_total(summary.period, summary.grain, day)
    and (goal.may_combine or ends_total(goal.period, goal.grain, day))
}

// Works out what a part reads.
pub fn reading(question: Question, summary: Summary, period: Period) -> Reading {
  proved require question.goal.need is :every_day

  claim result.is_right(question, summary, period)

  Question { schema, request, goal, .. } = question
  var to_blank = List<Balance>()
  for balance in Balance.all {
    if balances.has_balance(schema, request, balance)
        and reads_a_wrong_day(summary, goal, period, balance) {
      to_blank.push(balance)
    }
  }

  var reading = Reading { to_blank, combines: combines_within(summary, goal, period) }
  if request.batch_days is some(size) { reading.batches = batches.cut(period, summary.grain, size) }
  reading
}

// Whether a stored total starts on this day and a requested one doesn't, so that the stored total
// would have to be combined with the one before it.
pub fn needs_combining(summary: Summary, goal: Goal, day: DayNumber) -> Bool {
  starts_total(summary.period, summary.grain, day)
    and not starts_total(goal.period, goal.grain, day)
}

// Whether reading these days of a summary means combining some of its totals along time.
fn combines_within(summary: Summary, goal: Goal, period: Period) -> Bool {
  claim result == any day: DayNumber {
    period.first_day < day <= period.last_day and needs_combining(summary, goal, day)
  }

  for day in period.first_day + 1..period.last_day + 1 {
    if needs_combining(summary, goal, day) { return true }
  }

  false
}

// Whether these days of a summary have this kind of balance for a day that isn't requested.
fn reads_a_wrong_day(summary: Summary, goal: Goal, period: Period, balance: Balance) -> Bool {
  proved require goal.need is :every_day

  claim result == rules.has_to_blank(summary, goal, period, [], balance)

  for day in period.first_day..period.last_day + 1 {
    if is_taken_on(summary.period, summary.grain, balance, day)
        and not is_taken_on(goal.period, goal.grain, balance, day) {
      return true
    }
  }

  false
}

// Returns the reasons why this summary couldn't be read, if the request were for just these days.
pub fn obstacles(question: Question, summary: Summary, wanted: Period) -> List<Reason> {
  goal = Goal { ..question.goal, period: wanted }
  held = summary.period
  var reasons = List<Reason>()
  if not held.has_day(wanted.first_day) or not held.has_day(wanted.last_day) {
    reasons.push(:lacks_days(held))
  }

  if held.has_day(wanted.first_day) and not starts_total(held, summary.grain, wanted.first_day) {
    reasons.push(:cannot_start_on(wanted.first()))
  }

  if held.has_day(wanted.last_day) and not ends_total(held, summary.grain, wanted.last_day) {
    reasons.push(:cannot_end_on(wanted.last()))
  }

  if not goal.may_combine and combines_within(summary, goal, wanted) {
    reasons.append(fit.refusals(question.schema, question.request, time_dimension))
  }

  reasons
}
