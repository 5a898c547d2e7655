// What the search's loops keep true, and why that makes its answer the cheapest.

part of cover

spec fn cost_at(routes: [Route?], at: Int) -> Int {
  if 0 <= at < routes.size and routes[at] is some(route) { route.score.cost } else { 0 }
}

// This is the first of the goal's days that the search hasn't been through.
pub spec fn is_next_day(goal: Goal, routes: [Route?], day: DayNumber) -> Bool {
  goal.period.has_day(day) and routes.size == day - goal.period.first_day + 1
}

// Whether some route covers all the days before this one.
spec fn is_reached(goal: Goal, routes: [Route?], day: Int) -> Bool {
  0 <= day - goal.period.first_day < routes.size and routes[day - goal.period.first_day] is not none
}

spec fn cost_before(goal: Goal, routes: [Route?], day: Int) -> Int {
  cost_at(routes, day - goal.period.first_day)
}

// The route, which ends on `last`, is an earlier route and one more read.
spec fn is_real(
  summaries: [Summary],
  goal: Goal,
  routes: [Route?],
  last: DayNumber,
  route: Route,
) -> Bool {
  route.source < summaries.size
    and route.from <= last
    and is_reached(goal, routes, route.from)
    and can_read(summaries[route.source], goal, route.from, last)
    and route.score.cost
      == cost_before(goal, routes, route.from)
        + prices.price(summaries[route.source], goal, route.from, last)
}

spec fn are_real(summaries: [Summary], goal: Goal, routes: [Route?]) -> Bool {
  routes.size > 0 and routes[0] is some(empty) and empty.score.cost == 0 and every last: DayNumber {
    at = last - goal.period.first_day + 1
    if 0 < at < routes.size and routes[at] is some(route) {
      is_real(summaries, goal, routes, last, route)
    }
  }
}

// No read of this summary that ends on `last` makes a cheaper route than `best`.
pub spec fn is_unbeaten(
  summary: Summary,
  goal: Goal,
  routes: [Route?],
  last: DayNumber,
  best: Route?,
) -> Bool {
  every first: DayNumber {
    if first <= last and is_reached(goal, routes, first) and can_read(summary, goal, first, last) {
      best is some(route)
        and route.score.cost
          <= cost_before(goal, routes, first) + prices.price(summary, goal, first, last)
    }
  }
}

pub spec fn is_best_route(
  summaries: [Summary],
  goal: Goal,
  routes: [Route?],
  last: DayNumber,
  best: Route?,
) -> Bool {
  (if best is some(route) { is_real(summaries, goal, routes, last, route) } else { true })
    and every i in 0..summaries.size { is_unbeaten(summaries[i], goal, routes, last, best) }
}

spec fn are_best(summaries: [Summary], goal: Goal, routes: [Route?]) -> Bool {
  every last: DayNumber {
    at = last - goal.period.first_day + 1
    if 0 < at < routes.size {
      every i in 0..summaries.size { is_unbeaten(summaries[i], goal, routes, last, routes[at]) }
    }
  }
}

// A read from `first` could go on up to the day before `end`.
spec fn can_be_open(
  summary: Summary,
  goal: Goal,
  routes: [Route?],
  first: DayNumber,
  end: Int,
) -> Bool {
  first < end
    and is_reached(goal, routes, first)
    and can_read_until(summary, goal, first, end)
    and (goal.need is not :every_day or end - 1 <= summary.period.last_day)
}

spec fn open_cost(
  summary: Summary,
  goal: Goal,
  routes: [Route?],
  first: DayNumber,
  end: Int,
) -> Int {
  paid = cost_before(goal, routes, first) + summary.overhead
  last = DayNumber.of(end - 1) else return paid
  if last < first { return paid }
  paid + summary.cost * prices.periods_priced(summary.grain, goal, first, last)
}

// For balances alone, what a day adds to a read doesn't depend on where the read started.
pub proof fn every_start_pays_the_same(
  summary: Summary,
  goal: Goal,
  routes: [Route?],
  day: DayNumber,
) {
  require goal.need is not :every_day and calendar.nests_in(summary.grain, goal.grain)

  spec pays = rules.is_first_needed(summary.grain, goal, goal.period.first_day, day)

  claim every first: DayNumber {
    if first <= day and starts_total(goal.period, goal.grain, first) {
      rules.is_first_needed(summary.grain, goal, first, day) == pays
        and open_cost(summary, goal, routes, first, day + 1)
          == open_cost(summary, goal, routes, first, day) + if pays { summary.cost } else { 0 }
    }
  } by {
    balances_alone.earlier_totals_are_apart(summary.grain, goal, first, day)
  }
}

// Of the reads of this summary that can go on until `end`, this is the cheapest.
pub spec fn is_best_open(
  summary: Summary,
  goal: Goal,
  routes: [Route?],
  end: Int,
  best: OpenRead?,
) -> Bool {
  (if best is some(it) {
    can_be_open(summary, goal, routes, it.from, end)
      and it.score.cost == open_cost(summary, goal, routes, it.from, end)
  } else {
    true
  })
    and every first: DayNumber {
      if can_be_open(summary, goal, routes, first, end) {
        best is some(it) and it.score.cost <= open_cost(summary, goal, routes, first, end)
      }
    }
}

pub spec fn are_best_open(
  summaries: [Summary],
  goal: Goal,
  routes: [Route?],
  end: Int,
  open: [OpenRead?],
) -> Bool {
  open.size == summaries.size
    and every i in 0..summaries.size { is_best_open(summaries[i], goal, routes, end, open[i]) }
}

// By induction on the reads: the route to where each one ends is no dearer than the reads so far.
proof fn no_reads_beat_routes(
  summaries: [Summary],
  goal: Goal,
  routes: [Route?],
  reads: [Read],
  end: Int,
) {
  require are_real(summaries, goal, routes), are_best(summaries, goal, routes)
  require chains.is_chain(periods_of(reads), goal.period.first_day, end)
  require are_readable(summaries, goal, reads) and end - goal.period.first_day < routes.size

  claim is_reached(goal, routes, end)
  claim cost_before(goal, routes, end) <= total_price(summaries, goal, reads)

  if reads.last() is some(last) {
    no_reads_beat_routes(summaries, goal, routes, reads[..reads.size - 1], last.period.first_day)
  }
}
