// Finds the cheapest way to cover a period exactly, with whole stored totals. For balances alone,
// it's covered with runs of whole requested totals.
//
// It goes through the days once. For each day it records the cheapest route that covers everything
// before that day, and for each summary it remembers the best day to have started reading it. The
// time taken is the number of days times the number of summaries.

part proofs/cover

import time { DayNumber }
import ./balances { Need }
import ./balances_alone
import ./calendar { Grain, Period, ends_total, ordinal, starts_total }
import ./every_day
import ./prices
import ./rules
import ./schema { Summary }

// What a request needs in the time dimension.
pub data Goal { period: Period, grain: Grain, may_combine: Bool, need: Need = :every_day }

// `source` is an index into the summaries.
pub data Read { source: Size, period: Period }

// No route covers the goal up to this day, or up to any later one.
pub data Stuck { day: DayNumber }

// Unless totals may be combined, a read that stops inside a requested total leads nowhere.
fn can_end(summary: Summary, goal: Goal, day: DayNumber) -> Bool {
  if goal.need is not :every_day { return ends_total(goal.period, goal.grain, day) }
  ends_total(summary.period, summary.grain, day)
    and (goal.may_combine or ends_total(goal.period, goal.grain, day))
}

// Lower is better. The number of reads breaks a tie.
type Score { cost: i128, reads: Int }

fn Score.beats(self, other: Score) -> Bool {
  @cost < other.cost or (@cost == other.cost and @reads < other.reads)
}

// A way to cover the goal's first days, whose last read is of `source` and starts on `from`.
type Route { score: Score, source: Size, from: DayNumber }

// A read that has started. Its cost is reckoned back to the grain's period number 0, so that starts
// on different days can be compared without knowing where the read will end. For balances alone,
// it's simply the cost so far.
type Start { score: Score, day: DayNumber }

// Returns the reads in order of time.
pub fn cheapest(summaries: [Summary], goal: Goal) -> List<Read> fails Stuck {
  proved require every it in summaries { calendar.nests_in(it.grain, goal.grain) }

  claim if succeeds { is_cover(summaries, goal, result) }
  claim every other: [Read] {
    if is_cover(summaries, goal, other) {
      succeeds and total_price(summaries, goal, result) <= total_price(summaries, goal, other)
    }
  }

  // routes[n] covers the first n days. The empty route's source and day are never read.
  first_day = goal.period.first_day
  var routes: List<Route?> = [
    Route { score: Score { cost: 0, reads: 0 }, source: 0, from: first_day },
  ]
  var starts = List<Start?>.filled(summaries.size, none)
  for day in first_day..goal.period.last_day + 1 {
    // Each route so far can really be read, and nothing that ends on the same day is cheaper.
    invariant are_real(summaries, goal, routes)
    invariant are_best(summaries, goal, routes)
    invariant every i in 0..summaries.size {
      is_best_start(summaries[i], goal, routes, day, starts[i])
    }

    routes.push(cover_day(summaries, goal, day, routes, edit starts))
  }

  prove every other: [Read] {
    if is_cover(summaries, goal, other) {
      routes[routes.size - 1] is some(route)
        and route.score.cost <= total_price(summaries, goal, other)
    }
  } by {
    no_reads_beat_routes(summaries, goal, routes, other)
  }

  covered = routes.find_last_where(route => route is not none) else panic("routes[0] is there")
  if covered < routes.size - 1 { fail Stuck { day: first_day + covered } }
  trace_back(summaries, goal, routes)
}

// Returns the best route that ends with this day, given the best that end before it.
fn cover_day(
  summaries: [Summary],
  goal: Goal,
  day: DayNumber,
  routes: [Route?],
  edit starts: List<Start?>,
) -> Route? {
  proved require goal.period.has_day(day) and routes.size == day - goal.period.first_day + 1
  proved require every it in summaries { calendar.nests_in(it.grain, goal.grain) }
  proved require starts.size == summaries.size
  proved require every i in 0..summaries.size {
    is_best_start(summaries[i], goal, routes, day, starts[i])
  }

  claim starts.size == summaries.size
  claim every i in 0..summaries.size {
    is_best_start(summaries[i], goal, routes, day + 1, starts[i])
  }

  claim if result is some(route) { is_real(summaries, goal, routes, day, route) }
  claim every i in 0..summaries.size { is_unbeaten(summaries[i], goal, routes, day, result) }

  // For balances alone, no read starts, ends or pays in the middle of a requested total.
  if goal.need is not :every_day
      and not starts_total(goal.period, goal.grain, day)
      and not ends_total(goal.period, goal.grain, day) {
    return none
  }

  var best: Route? = none
  for source, summary in summaries {
    invariant every i in 0..source { is_unbeaten(summaries[i], goal, routes, day, best) }

    starts[source] = if goal.need is :every_day {
      best_start(summary, goal, day, routes, starts[source])
    } else {
      best_start_for_balances(summary, goal, day, routes, starts[source])
    }

    start = starts[source] else continue
    if not can_end(summary, goal, day) { continue }

    var score = start.score
    if goal.need is :every_day {
      score.cost += i128(summary.cost) * (ordinal(summary.grain, day) + 1)
    }

    if best is some(other) and not score.beats(other.score) { continue }
    best = Route { score, source, from: start.day }
  }

  best
}

// Returns the best start for a read of this summary that includes this day.
fn best_start(
  summary: Summary,
  goal: Goal,
  day: DayNumber,
  routes: [Route?],
  so_far: Start?,
) -> Start? {
  proved require goal.need is :every_day
  proved require goal.period.has_day(day) and routes.size == day - goal.period.first_day + 1
  proved require is_best_start(summary, goal, routes, day, so_far)

  claim is_best_start(summary, goal, routes, day + 1, result)

  if not starts_total(summary.period, summary.grain, day) { return so_far }
  if not goal.may_combine and every_day.needs_combining(summary, goal, day) { return none }

  route = routes[day - goal.period.first_day] else return so_far
  cost = route.score.cost + summary.overhead - i128(summary.cost) * ordinal(summary.grain, day)
  score = Score { cost, reads: route.score.reads + 1 }
  better_start(so_far, Start { score, day })
}

fn best_start_for_balances(
  summary: Summary,
  goal: Goal,
  day: DayNumber,
  routes: [Route?],
  so_far: Start?,
) -> Start? {
  proved require goal.need is not :every_day and calendar.nests_in(summary.grain, goal.grain)
  proved require goal.period.has_day(day) and routes.size == day - goal.period.first_day + 1
  proved require is_best_start(summary, goal, routes, day, so_far)

  claim is_best_start(summary, goal, routes, day + 1, result)

  if so_far is none and routes[day - goal.period.first_day] is none { return none }
  if balances_alone.misses(summary, goal, :opening, day)
      or balances_alone.misses(summary, goal, :closing, day) {
    return none
  }

  // No stored total serves two requested ones, so from here on an earlier start would pay the same.
  proof every_start_pays_the_same(summary, goal, routes, day)
  var best = so_far
  if routes[day - goal.period.first_day] is some(route)
      and starts_total(goal.period, goal.grain, day) {
    score = Score { cost: route.score.cost + summary.overhead, reads: route.score.reads + 1 }
    best = better_start(so_far, Start { score, day })
  }

  var start = try best
  if balances_alone.fetches(summary.grain, goal, start.day, day) {
    start.score.cost += summary.cost
  }

  start
}

fn better_start(so_far: Start?, start: Start) -> Start {
  if so_far is some(other) and not start.score.beats(other.score) { other } else { start }
}

fn trace_back(summaries: [Summary], goal: Goal, routes: [Route?]) -> List<Read> {
  proved require routes.size == goal.period.last_day - goal.period.first_day + 2
  proved require are_real(summaries, goal, routes) and routes[routes.size - 1] is not none

  claim is_cover(summaries, goal, result)
  claim routes[routes.size - 1] is some(whole)
    and total_price(summaries, goal, result) == whole.score.cost

  first_day = goal.period.first_day
  var reads = List<Read>(), end = goal.period.last_day + 1
  while end > first_day {
    invariant are_readable(summaries, goal, reads)
    invariant every i in 1..reads.size {
      reads[i].period.last_day + 1 == reads[i - 1].period.first_day
    }

    invariant if reads.is_empty() {
      end == goal.period.last_day + 1
    } else {
      reads[0].period.last_day == goal.period.last_day
        and reads[reads.size - 1].period.first_day == end
    }

    invariant total_price(summaries, goal, reads) + cost_at(routes, end - first_day)
      == cost_at(routes, routes.size - 1)

    route = routes[end - first_day] else panic("a read starts where a route ends")
    reads.push(Read { source: route.source, period: calendar.between(route.from, end - 1) })
    end = route.from
  }

  reads.reversed()
}

// The claims above are written in these terms.

// The reads follow one another with no gap or overlap, from the goal's first day to its last.
pub spec fn is_cover(summaries: [Summary], goal: Goal, reads: [Read]) -> Bool {
  is_chain(summaries, goal, reads) and reads[reads.size - 1].period.last_day == goal.period.last_day
}

spec fn is_chain(summaries: [Summary], goal: Goal, reads: [Read]) -> Bool {
  reads.size > 0
    and reads[0].period.first_day == goal.period.first_day
    and (every i in 1..reads.size {
      reads[i - 1].period.last_day + 1 == reads[i].period.first_day
    })
    and are_readable(summaries, goal, reads)
}

spec fn are_readable(summaries: [Summary], goal: Goal, reads: [Read]) -> Bool {
  every it in reads {
    it.source < summaries.size
      and can_read(summaries[it.source], goal, it.period.first_day, it.period.last_day)
  }
}

// These days are whole totals of the summary, and need no combining unless that's allowed. For
// balances alone, they're whole requested totals, whose balances the summary has.
pub spec fn can_read(summary: Summary, goal: Goal, first: DayNumber, last: DayNumber) -> Bool {
  can_read_until(summary, goal, first, last + 1) and can_end(summary, goal, last)
}

spec fn can_read_until(summary: Summary, goal: Goal, first: DayNumber, end: Int) -> Bool {
  if goal.need is not :every_day {
    return starts_total(goal.period, goal.grain, first)
      and rules.has_balances(summary, goal, first, end)
  }

  starts_total(summary.period, summary.grain, first)
    and (goal.may_combine or every day: DayNumber {
      if first <= day < end { not every_day.needs_combining(summary, goal, day) }
    })
}

pub spec fn total_price(summaries: [Summary], goal: Goal, reads: [Read]) -> Int {
  reads.sum(it => if it.source < summaries.size {
    prices.price(summaries[it.source], goal, it.period.first_day, it.period.last_day)
  } else {
    0
  })
}
