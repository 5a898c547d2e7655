// Compares the planner with a slow version that tries every summary for every run of days. It knows
// the shop's stores, and reasons from those and not from the nestings.

import summaries { Filter, Grain, NoAnswer, Period, Request, Summary }
import time { Date }
import ./shop
import ./world { allows, dimension_of, grain_nests, owners, period_name }

fn level_nests(fine: Str, coarse: Str) -> Bool {
  fine == coarse
    or (fine == "store" and coarse != "item")
    or (fine == "city" and coarse == "region")
}

// The stores, or the items, that a filter lets through.
fn selection(filter: Filter) -> Set<Text> {
  if filter.level == "item" { return Set.of(filter.members) }
  var selected = Set<Text>()
  for i, owner in owners(filter.level) {
    if filter.members.has(owner) { selected.add(world.stores[i]) }
  }

  selected
}

fn is_within(filters: [Filter], outer: Filter) -> Bool {
  filters.any(inner => selection(outer).has_all(selection(inner)))
}

fn suits(summary: Summary, request: Request) -> Bool {
  var fixed = copy request.levels
  for filter in request.filters {
    if Set.of(filter.members).size == 1 { fixed.push(filter.level) }
  }

  needed = request.levels
    + request.filters.filter(it => not is_within(summary.filters, it)).map(it => it.level)

  grain_nests(summary.grain, request.grain)
    and request.measures.all(measure => summary.measures.has(measure))
    and summary.filters.all(filter => is_within(request.filters, filter))
    and needed.all(level => summary.levels.any(stored => level_nests(stored, level)))
    and summary.levels.all(stored => {
      allows(request, dimension_of(stored)) or fixed.any(level => level_nests(level, stored))
    })
}

// The first and last day of each total.
fn totals(period: Period, grain: Grain) -> List<(Date, Date)> {
  dates = period.first().through(period.last())
  dates.chunks_by(date => period_name(grain, date)).map(run => (run[0], run[run.size - 1]))
}

// Returns the least cost and, for that cost, the fewest parts.
fn best_score(stored: [Summary], request: Request) -> (Int, Int)? {
  wanted = totals(request.period, request.grain)
  var reads = List<(Date, Date, Int)>()
  for summary in stored.filter(it => suits(it, request)) {
    rows = totals(summary.period, summary.grain)
    for from in 0..rows.size {
      for to in from..rows.size {
        if not allows(request, "time") and not wanted.has(rows[to]) { break }
        reads.push((rows[from].0, rows[to].1, summary.overhead + summary.cost * (to - from + 1)))
      }
    }
  }

  // The best way to cover every requested day before this one.
  var before = Map<Int, (Int, Int)>.of_pairs([(request.period.first().day_number(), (0, 0))])
  for (first, last, price) in reads.sorted_by(it => it.0) {
    (cost, parts) = before.get(first.day_number()) else continue
    score = (cost + price, parts + 1)
    edit best = before.get_or_insert(last.day_number() + 1, score)
    if score < best { best = score }
  }

  before.get(request.period.last().day_number() + 1)
}

fn cost_alone(summary: Summary, request: Request) -> Int {
  summary.overhead + summary.cost * totals(request.period, summary.grain).size
}

test "a plan is the cheapest that there is, and explains each cheaper summary" {
  set_time_limit(120s)
  var answered = 0, refused = 0
  for seed in 0..3_000 {
    case = world.make_case(u64(seed))
    best = best_score(case.stored, case.request)
    plan = shop.catalog(case.stored).plan(case.request) catch NoAnswer(e) {
      expect best is none and e.rejected.size == case.stored.size
      refused += 1
      continue
    }

    expect best == (Int(plan.cost), plan.parts.size)
    cheaper = case.stored.filter(it => {
      cost_alone(it, case.request) < plan.cost and not plan.parts.any(each => each.summary == it)
    })

    expect plan.rejected.map(it => it.summary)
      == cheaper.sorted_by(it => cost_alone(it, case.request)).map(it => it.name)
    answered += 1
  }

  expect answered > 500 and refused > 500
}
