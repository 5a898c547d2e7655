// Finds the cheapest way to cover a period exactly, with whole stored totals.
//
// It goes through the days once. For each day it records the cheapest route that covers everything
// before that day, and for each summary it remembers the best day to have started reading it. The
// time taken is the number of days times the number of summaries.

import time { DayNumber }
import ./calendar { Grain, Period, ends_total, ordinal, starts_total }
import ./schema { Summary }

// What a request needs in the time dimension.
pub data Goal { period: Period, grain: Grain, may_combine: Bool }

// `source` is an index into the summaries.
pub data Read { source: Size, period: Period }

// No route covers the goal up to this day, or up to any later one.
pub data Stuck { day: DayNumber }

// Costs are added up in an i128, where even the largest for every day of the calendar will fit.
pub fn cost_of(summary: Summary, period: Period) -> i128 {
  summary.overhead + i128(summary.cost) * calendar.count(summary.grain, period)
}

// Whether a stored total starts on this day and a requested one doesn't, so that the stored total
// would have to be combined with the one before it.
pub fn needs_combining(summary: Summary, goal: Goal, day: DayNumber) -> Bool {
  starts_total(summary.period, summary.grain, day)
    and not starts_total(goal.period, goal.grain, day)
}

// Whether reading these days of a summary means combining some of its totals along time.
pub fn combines_within(summary: Summary, goal: Goal, period: Period) -> Bool {
  for day in period.first_day + 1..period.last_day + 1 {
    if needs_combining(summary, goal, day) { return true }
  }

  false
}

// Unless totals may be combined, a read that stops inside a requested total leads nowhere.
fn can_end(summary: Summary, goal: Goal, day: DayNumber) -> Bool {
  ends_total(summary.period, summary.grain, day)
    and (goal.may_combine or ends_total(goal.period, goal.grain, day))
}

// Lower is better. The number of reads breaks a tie.
type Score { cost: i128, reads: Int }

fn Score.beats(self, other: Score) -> Bool {
  @cost < other.cost or (@cost == other.cost and @reads < other.reads)
}

// A way to cover the goal's first days, whose last read is of `source` and starts on `from`.
type Route { score: Score, source: Size, from: DayNumber }

// A read that has started. Its cost is reckoned back to the grain's period number 0, so that starts
// on different days can be compared without knowing where the read will end.
type Start { score: Score, day: DayNumber }

// Returns the reads in order of time. Each summary's grain has to nest in the goal's.
pub fn cheapest(summaries: [Summary], goal: Goal) -> List<Read> fails Stuck {
  // routes[n] covers the first n days. The empty route's source and day are never read.
  first_day = goal.period.first_day
  var routes: List<Route?> = [
    Route { score: Score { cost: 0, reads: 0 }, source: 0, from: first_day },
  ]
  var starts = List<Start?>.filled(summaries.size, none)
  for day in first_day..goal.period.last_day + 1 {
    routes.push(cover_day(summaries, goal, day, routes[day - first_day], edit starts))
  }

  covered = routes.find_last_where(route => route is not none) else panic("routes[0] is there")
  if covered < routes.size - 1 { fail Stuck { day: first_day + covered } }
  trace_back(routes, goal.period)
}

// Returns the best route that ends with this day, given the best that ends just before it.
fn cover_day(
  summaries: [Summary],
  goal: Goal,
  day: DayNumber,
  before: Route?,
  edit starts: List<Start?>,
) -> Route? {
  var best: Route? = none
  for source, summary in summaries {
    starts[source] = best_start(summary, goal, day, before, starts[source])
    start = starts[source] else continue
    if not can_end(summary, goal, day) { continue }

    cost = start.score.cost + i128(summary.cost) * (ordinal(summary.grain, day) + 1)
    score = Score { cost, reads: start.score.reads }
    if best is some(other) and not score.beats(other.score) { continue }
    best = Route { score, source, from: start.day }
  }

  best
}

// Returns the best start for a read of this summary that includes this day.
fn best_start(
  summary: Summary,
  goal: Goal,
  day: DayNumber,
  before: Route?,
  so_far: Start?,
) -> Start? {
  if not starts_total(summary.period, summary.grain, day) { return so_far }
  if not goal.may_combine and needs_combining(summary, goal, day) { return none }

  route = before else return so_far
  cost = route.score.cost + summary.overhead - i128(summary.cost) * ordinal(summary.grain, day)
  score = Score { cost, reads: route.score.reads + 1 }
  if so_far is some(other) and not score.beats(other.score) { so_far } else { Start { score, day } }
}

fn trace_back(routes: [Route?], period: Period) -> List<Read> {
  var reads = List<Read>(), end = period.last_day + 1
  while end > period.first_day {
    route = routes[end - period.first_day] else panic("a read starts where a route ends")
    reads.push(Read { source: route.source, period: calendar.between(route.from, end - 1) })
    end = route.from
  }

  reads.reversed()
}
