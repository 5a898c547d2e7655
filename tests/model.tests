// Compares the planner with a slow version that tries every summary for every run of days.

import summaries { Filter, Grain, NoAnswer, Period, Request, Summary }
import time { Date }
import ./places { Places }
import ./world { Hierarchy, allows, dimension_of, grain_nests, period_name }

fn is_within(known: Places, filters: [Filter], outer: Filter) -> Bool {
  filters.any(inner => if inner.level == "item" or outer.level == "item" {
    inner.level == outer.level and inner.members.all(name => outer.members.has(name))
  } else {
    known.is_known_to_include(outer, inner)
  })
}

fn suits(known: Places, summary: Summary, request: Request) -> Bool {
  var fixed = copy request.levels
  for filter in request.filters {
    if Set.of(filter.members).size == 1 { fixed.push(filter.level) }
  }

  needed = request.levels
    + request.filters.filter(it => not is_within(known, summary.filters, it)).map(it => it.level)

  grain_nests(summary.grain, request.grain)
    and request.measures.all(measure => summary.measures.has(measure))
    and summary.filters.all(filter => is_within(known, request.filters, filter))
    and needed.all(level => summary.levels.any(stored => known.nests(stored, level)))
    and summary.levels.all(stored => {
      allows(request, dimension_of(stored)) or fixed.any(level => known.nests(level, stored))
    })
}

// The first and last day of each total.
fn totals(period: Period, grain: Grain) -> List<(Date, Date)> {
  dates = period.first().through(period.last())
  dates.chunks_by(date => period_name(grain, date)).map(run => (run[0], run[run.size - 1]))
}

// Returns the least cost and, for that cost, the fewest parts.
fn best_score(known: Places, stored: [Summary], request: Request) -> (Int, Int)? {
  wanted = totals(request.period, request.grain)
  var reads = List<(Date, Date, Int)>()
  for summary in stored.filter(it => suits(known, it, request)) {
    rows = totals(summary.period, summary.grain)
    for from in 0..rows.size {
      for to in from..rows.size {
        if not allows(request, "time") and not wanted.has(rows[to]) { break }
        reads.push((rows[from].0, rows[to].1, summary.overhead + summary.cost * (to - from + 1)))
      }
    }
  }

  // The best way to cover every requested day before this one.
  var before = Map<Int, (Int, Int)>.of_pairs([(request.period.first().day_number(), (0, 0))])
  for (first, last, price) in reads.sorted_by(it => it.0) {
    (cost, parts) = before.get(first.day_number()) else continue
    score = (cost + price, parts + 1)
    edit best = before.get_or_insert(last.day_number() + 1, score)
    if score < best { best = score }
  }

  before.get(request.period.last().day_number() + 1)
}

fn cost_alone(summary: Summary, request: Request) -> Int {
  summary.overhead + summary.cost * totals(request.period, summary.grain).size
}

test "a plan is the cheapest that there is, and explains each cheaper summary" {
  set_time_limit(120s)
  hierarchy = each(Hierarchy.all)
  var answered = 0, refused = 0
  for seed in 0..3_000 {
    case = world.make_case(hierarchy, u64(seed))
    best = best_score(case.places, case.stored, case.request)
    plan = case.catalog().plan(case.request) catch NoAnswer(e) {
      expect best is none and e.rejected.size == case.stored.size
      refused += 1
      continue
    }

    expect best == (Int(plan.cost), plan.parts.size)
    cheaper = case.stored.filter(it => {
      cost_alone(it, case.request) < plan.cost and not plan.parts.any(each => each.summary == it)
    })

    expect plan.rejected.map(it => it.summary)
      == cheaper.sorted_by(it => cost_alone(it, case.request)).map(it => it.name)
    answered += 1
  }

  expect answered > 500 and refused > 500
}
