// Finds the cheapest way to cover a period exactly, with whole stored totals. For balances alone,
// it's covered with runs of whole requested totals.
//
// It goes through the days once. For each day it records the cheapest route that covers everything
// before that day, and for each summary it keeps the cheapest read that could go on. The time taken
// is the number of days times the number of summaries.

part proofs/cover

import time { DayNumber }
import ./balances { Need }
import ./balances_alone
import ./calendar { Grain, Period, ends_total, starts_total }
import ./chains
import ./every_day
import ./prices
import ./rules
import ./schema { Summary }

// What a request needs in the time dimension.
pub data Goal { period: Period, grain: Grain, may_combine: Bool, need: Need = :every_day }

// `source` is an index into the summaries.
pub data Read { source: Size, period: Period }

// No route covers the goal up to this day, or up to any later one.
pub data Stuck { day: DayNumber }

// Lower is better. The number of reads breaks a tie.
pub data Score { cost: i128, reads: Int }

fn Score.beats(self, other: Score) -> Bool {
  @cost < other.cost or (@cost == other.cost and @reads < other.reads)
}

// A way to cover the goal's first days, whose last read is of `source` and starts on `from`.
pub data Route { score: Score, source: Size, from: DayNumber }

// A read of one summary that could go on. Its score includes the route before it, and what it has
// paid for its own days so far.
pub data OpenRead { score: Score, from: DayNumber }

// Returns the reads in order of time.
pub fn cheapest(summaries: [Summary], goal: Goal) -> List<Read> fails Stuck {
  proved require every it in summaries { calendar.nests_in(it.grain, goal.grain) }

  claim if succeeds { is_cover(summaries, goal, result) }
  claim every other: [Read] {
    if is_cover(summaries, goal, other) {
      succeeds and total_price(summaries, goal, result) <= total_price(summaries, goal, other)
    }
  }

  // routes[n] covers the first n days. The empty route's source and day are never read.
  first_day = goal.period.first_day
  var routes: List<Route?> = [
    Route { score: Score { cost: 0, reads: 0 }, source: 0, from: first_day },
  ]
  var open = List<OpenRead?>.filled(summaries.size, none)
  for day in first_day..goal.period.last_day + 1 {
    // Each route so far can really be read, and nothing that ends on the same day is cheaper.
    invariant are_real(summaries, goal, routes)
    invariant are_best(summaries, goal, routes)
    invariant are_best_open(summaries, goal, routes, day, open)

    route = if goal.need is :every_day {
      every_day.cover_day(summaries, goal, day, routes, edit open)
    } else {
      balances_alone.cover_day(summaries, goal, day, routes, edit open)
    }

    routes.push(route)
  }

  prove every other: [Read] {
    if is_cover(summaries, goal, other) {
      routes[routes.size - 1] is some(route)
        and route.score.cost <= total_price(summaries, goal, other)
    }
  } by {
    no_reads_beat_routes(summaries, goal, routes, other, goal.period.last_day + 1)
  }

  covered = routes.find_last_where(route => route is not none) else panic("routes[0] is there")
  if covered < routes.size - 1 { fail Stuck { day: first_day + covered } }
  trace_back(summaries, goal, routes)
}

// Returns the better of a read so far, and one that starts on this day, after the route `before`.
// Neither has paid for the day yet.
pub fn go_on_or_start(
  so_far: OpenRead?,
  before: Route?,
  summary: Summary,
  day: DayNumber,
) -> OpenRead? {
  route = before else return so_far
  score = Score { cost: route.score.cost + summary.overhead, reads: route.score.reads + 1 }
  if so_far is some(other) and not score.beats(other.score) { return other }
  OpenRead { score, from: day }
}

// Returns the better of a route, and the one that ends with this read of `source`.
pub fn better_route(best: Route?, source: Size, last: OpenRead) -> Route {
  if best is some(other) and not last.score.beats(other.score) { return other }
  Route { score: last.score, source, from: last.from }
}

fn trace_back(summaries: [Summary], goal: Goal, routes: [Route?]) -> List<Read> {
  proved require routes.size == goal.period.last_day - goal.period.first_day + 2
  proved require are_real(summaries, goal, routes) and routes[routes.size - 1] is not none

  claim is_cover(summaries, goal, result)
  claim routes[routes.size - 1] is some(whole)
    and total_price(summaries, goal, result) == whole.score.cost

  first_day = goal.period.first_day
  var reads = List<Read>(), end = goal.period.last_day + 1
  while end > first_day {
    invariant are_readable(summaries, goal, reads)
    invariant chains.is_chain(periods_of(reads).reversed(), end, goal.period.last_day + 1)
    invariant total_price(summaries, goal, reads) + cost_at(routes, end - first_day)
      == cost_at(routes, routes.size - 1)

    route = routes[end - first_day] else panic("a read starts where a route ends")
    reads.push(Read { source: route.source, period: calendar.between(route.from, end - 1) })
    end = route.from
  }

  reads.reversed()
}

// The claims above are written in these terms.

pub spec fn is_cover(summaries: [Summary], goal: Goal, reads: [Read]) -> Bool {
  chains.covers(periods_of(reads), goal.period) and are_readable(summaries, goal, reads)
}

pub spec fn periods_of(reads: [Read]) -> [Period] { reads.map(it => it.period) }

spec fn are_readable(summaries: [Summary], goal: Goal, reads: [Read]) -> Bool {
  every it in reads {
    it.source < summaries.size
      and can_read(summaries[it.source], goal, it.period.first_day, it.period.last_day)
  }
}

// These days are whole totals of the summary, and need no combining unless that's allowed. For
// balances alone, they're whole requested totals, whose balances the summary has.
pub spec fn can_read(summary: Summary, goal: Goal, first: DayNumber, last: DayNumber) -> Bool {
  can_read_until(summary, goal, first, last + 1) and can_end(summary, goal, last)
}

spec fn can_end(summary: Summary, goal: Goal, day: DayNumber) -> Bool {
  if goal.need is not :every_day { return ends_total(goal.period, goal.grain, day) }
  ends_total(summary.period, summary.grain, day)
    and (goal.may_combine or ends_total(goal.period, goal.grain, day))
}

spec fn can_read_until(summary: Summary, goal: Goal, first: DayNumber, end: Int) -> Bool {
  if goal.need is not :every_day {
    return starts_total(goal.period, goal.grain, first)
      and rules.has_balances(summary, goal, first, end)
  }

  starts_total(summary.period, summary.grain, first)
    and (goal.may_combine or every day: DayNumber {
      if first <= day < end { not every_day.needs_combining(summary, goal, day) }
    })
}

pub spec fn total_price(summaries: [Summary], goal: Goal, reads: [Read]) -> Int {
  reads.sum(it => if it.source < summaries.size {
    prices.price(summaries[it.source], goal, it.period.first_day, it.period.last_day)
  } else {
    0
  })
}
