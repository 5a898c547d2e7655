// Compares the planner with a slow version that tries every summary for every run of days.

import summaries { Filter, Grain, NoAnswer, Period, Reason, Rejection, Request, Summary }
import time { Date }
import ./places { Places }
import ./world { Case, Hierarchy, allows, dimension_of, grain_nests, period_name }

fn is_within(known: Places, filters: [Filter], outer: Filter) -> Bool {
  filters.any(inner => if inner.level == "item" or outer.level == "item" {
    inner.level == outer.level and inner.members.all(name => outer.members.has(name))
  } else {
    known.is_known_to_include(outer, inner)
  })
}

// The reasons why the summary is of no use on any day.
fn obstacles(known: Places, summary: Summary, request: Request) -> List<Reason> {
  var found = List<Reason>(), fixed = copy request.levels
  if not grain_nests(summary.grain, request.grain) {
    found.push(:grain_does_not_nest(summary.grain, request.grain))
  }

  for measure in request.measures {
    if not summary.measures.has(measure) { found.push(:lacks_measure(measure)) }
  }

  for level in request.levels {
    if not summary.levels.any(it => known.nests(it, level)) { found.push(:lacks_level(level)) }
  }

  for filter in summary.filters {
    if not is_within(known, request.filters, filter) { found.push(:too_narrow(filter)) }
  }

  for filter in request.filters {
    if Set.of(filter.members).size == 1 { fixed.push(filter.level) }
    if is_within(known, summary.filters, filter) { continue }
    if not summary.levels.any(it => known.nests(it, filter.level)) {
      found.push(:cannot_filter(filter))
    }
  }

  loose = summary.levels.filter(stored => not fixed.any(level => known.nests(level, stored)))
  for dimension in Set.of(loose.map(it => dimension_of(it))) {
    found.append(refusals(request, dimension))
  }

  found
}

// The reasons why it can't be read for the whole period.
fn time_obstacles(summary: Summary, request: Request) -> List<Reason> {
  (first, last) = (request.period.first(), request.period.last())
  rows = totals(summary.period, summary.grain)
  var found = List<Reason>()
  if first < summary.period.first() or summary.period.last() < last {
    found.push(:lacks_days(summary.period))
  }

  if rows.any(row => row.0 < first <= row.1) { found.push(:cannot_start_on(first)) }
  if rows.any(row => row.0 <= last < row.1) { found.push(:cannot_end_on(last)) }
  for wanted in totals(request.period, request.grain) {
    if rows.any(row => wanted.0 < row.0 <= wanted.1) { return found + refusals(request, "time") }
  }

  found
}

fn refusals(request: Request, dimension: Text) -> List<Reason> {
  request.measures
    .filter(measure => not allows(Request { ..request, measures: [measure] }, dimension))
    .map(measure => Reason.cannot_combine(measure, dimension))
}

// The first and last day of each total.
fn totals(period: Period, grain: Grain) -> List<(Date, Date)> {
  dates = period.first().through(period.last())
  dates.chunks_by(date => period_name(grain, date)).map(run => (run[0], run[run.size - 1]))
}

// For each day that some reads lead up to, returns their least cost and then their fewest parts.
fn best_scores(known: Places, stored: [Summary], request: Request) -> Map<Int, (Int, Int)> {
  wanted = totals(request.period, request.grain)
  var reads = List<(Date, Date, Int)>()
  for summary in stored.filter(it => obstacles(known, it, request).is_empty()) {
    rows = totals(summary.period, summary.grain)
    for from in 0..rows.size {
      for to in from..rows.size {
        if not allows(request, "time") and not wanted.has(rows[to]) { break }
        reads.push((rows[from].0, rows[to].1, summary.overhead + summary.cost * (to - from + 1)))
      }
    }
  }

  var before = Map<Int, (Int, Int)>.of_pairs([(request.period.first().day_number(), (0, 0))])
  for (first, last, price) in reads.sorted_by(it => it.0) {
    if last > request.period.last() { continue }
    (cost, parts) = before.get(first.day_number()) else continue
    score = (cost + price, parts + 1)
    edit best = before.get_or_insert(last.day_number() + 1, score)
    if score < best { best = score }
  }

  before
}

fn cost_of(summary: Summary, period: Period) -> Int {
  summary.overhead + summary.cost * totals(period, summary.grain).size
}

fn expect_rejections(case: Case, rejected: [Rejection], expected: [Summary]) {
  request = case.request
  in_order = expected.sorted_by(it => cost_of(it, request.period))
  expect rejected.map(it => it.summary) == in_order.map(it => it.name)
  for i, summary in in_order {
    reasons = obstacles(case.places, summary, request) + time_obstacles(summary, request)
    expect rejected[i].reasons.map(it => "{it}").sorted()
      == Set.of(reasons.map(it => "{it}")).keys().sorted()
    expect rejected[i].period == request.period
    expect rejected[i].cost == cost_of(summary, request.period)
  }
}

test "a plan is the cheapest that there is, and explains each cheaper summary" {
  set_time_limit(120s)
  hierarchy = each(Hierarchy.all)
  var answered = 0, refused = 0
  for seed in 0..3_000 {
    case = world.make_case(hierarchy, u64(seed))
    scores = best_scores(case.places, case.stored, case.request)
    best = scores.get(case.request.period.last().day_number() + 1)
    plan = case.catalog().plan(case.request) catch NoAnswer(e) {
      expect best is none and scores.keys().max() == e.stuck_on.day_number()
      expect_rejections(case, e.rejected, case.stored)
      refused += 1
      continue
    }

    expect best == (Int(plan.cost), plan.parts.size)
    expect plan.parts.all(it => it.cost == cost_of(it.summary, it.period))
    cheaper = case.stored.filter(it => {
      cost_of(it, case.request.period) < plan.cost
        and not plan.parts.any(each => each.summary == it)
    })

    expect_rejections(case, plan.rejected, cheaper)
    answered += 1
  }

  expect answered > 500 and refused > 500
}
