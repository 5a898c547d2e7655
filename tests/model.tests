// Compares the planner with a slow version that tries every summary for every run of days.

import summaries {
  Balance, Filter, Grain, NoAnswer, Part, Period, Plan, Reason, Rejection, Request, Step, Summary,
}
import time { Date }
import ./places { Places }
import ./world { Case, Hierarchy, allows, dimension_of, grain_nests, totals }

fn is_within(known: Places, filters: [Filter], outer: Filter) -> Bool {
  filters.any(inner => if inner.level == "item" or outer.level == "item" {
    inner.level == outer.level and inner.members.all(name => outer.members.has(name))
  } else {
    known.is_known_to_include(outer, inner)
  })
}

// The reasons why the summary is of no use on any day.
fn obstacles(known: Places, summary: Summary, request: Request) -> List<Reason> {
  var found = List<Reason>(), fixed = copy request.levels
  if not grain_nests(summary.grain, request.grain) {
    found.push(:grain_does_not_nest(summary.grain, request.grain))
  }

  for measure in request.measures {
    if not summary.measures.has(measure) { found.push(:lacks_measure(measure)) }
  }

  for level in request.levels {
    if not summary.levels.any(it => known.nests(it, level)) { found.push(:lacks_level(level)) }
  }

  for filter in summary.filters {
    if not is_within(known, request.filters, filter) { found.push(:too_narrow(filter)) }
  }

  for filter in request.filters {
    if Set.of(filter.members).size == 1 { fixed.push(filter.level) }
    if is_within(known, summary.filters, filter) { continue }
    if not summary.levels.any(it => known.nests(it, filter.level)) {
      found.push(:cannot_filter(filter))
    }
  }

  loose = summary.levels.filter(stored => not fixed.any(level => known.nests(level, stored)))
  for dimension in Set.of(loose.map(it => dimension_of(it))) {
    found.append(refusals(request, dimension))
  }

  found
}

// The days that a request for balances alone needs for this kind of balance.
fn days_for(request: Request, balance: Balance) -> List<Date> {
  if not world.declared_measures(request).any(it => it.balance == balance) { return [] }
  world.balance_days(request.period, request.grain, balance)
}

fn needed_days(request: Request) -> List<Date> {
  days_for(request, :opening) + days_for(request, :closing)
}

fn balance_obstacles(summary: Summary, request: Request) -> List<Reason> {
  rows = totals(summary.period, summary.grain)
  var found = List<Reason>()
  if needed_days(request).any(day => day < summary.period.first() or summary.period.last() < day) {
    found.push(:lacks_days(summary.period))
  }

  firsts = days_for(request, :opening).filter(day => rows.any(row => row.0 < day <= row.1))
  lasts = days_for(request, :closing).filter(day => rows.any(row => row.0 <= day < row.1))
  if firsts.min() is some(day) { found.push(:cannot_start_on(day)) }
  if lasts.min() is some(day) { found.push(:cannot_end_on(day)) }
  found
}

// The reasons why it can't be read for the whole period.
fn time_obstacles(summary: Summary, request: Request) -> List<Reason> {
  if world.is_for_balances(request) { return balance_obstacles(summary, request) }

  (first, last) = (request.period.first(), request.period.last())
  rows = totals(summary.period, summary.grain)
  var found = List<Reason>()
  if first < summary.period.first() or summary.period.last() < last {
    found.push(:lacks_days(summary.period))
  }

  if rows.any(row => row.0 < first <= row.1) { found.push(:cannot_start_on(first)) }
  if rows.any(row => row.0 <= last < row.1) { found.push(:cannot_end_on(last)) }
  for wanted in totals(request.period, request.grain) {
    if rows.any(row => wanted.0 < row.0 <= wanted.1) { return found + refusals(request, "time") }
  }

  found
}

fn refusals(request: Request, dimension: Text) -> List<Reason> {
  request.measures
    .filter(measure => not allows(Request { ..request, measures: [measure] }, dimension))
    .map(measure => Reason.cannot_combine(measure, dimension))
}

// The first day, last day and price of each run of stored totals that could be a part.
fn runs_of_stored(summary: Summary, request: Request) -> List<(Date, Date, Int)> {
  wanted = totals(request.period, request.grain)
  rows = totals(summary.period, summary.grain)
  may_combine = allows(request, "time")
  var reads = List<(Date, Date, Int)>()
  for from in 0..rows.size {
    for to in from..rows.size {
      if not may_combine and not wanted.has(rows[to]) { break }
      reads.push((rows[from].0, rows[to].1, summary.overhead + summary.cost * (to - from + 1)))
    }
  }

  reads
}

// The same for balances alone, where a part is a run of requested totals.
fn runs_of_requested(summary: Summary, request: Request) -> List<(Date, Date, Int)> {
  wanted = totals(request.period, request.grain)
  singles = wanted.map(it => Request { ..request, period: Period.of(it.0, it.1) })
  can_give = singles.map(it => balance_obstacles(summary, it).is_empty())
  names = singles.map(it => needed_periods(summary, it))
  var reads = List<(Date, Date, Int)>()
  for from in 0..wanted.size {
    var fetched = Set<Text>()
    for to in from..wanted.size {
      if not can_give[to] { break }
      fetched.add_all(names[to])
      reads.push((wanted[from].0, wanted[to].1, summary.overhead + summary.cost * fetched.size))
    }
  }

  reads
}

fn needed_periods(summary: Summary, request: Request) -> Set<Text> {
  Set.of(needed_days(request).map(day => world.period_name(summary.grain, day)))
}

// For each day that some reads lead up to, returns their least cost and then their fewest parts.
fn best_scores(known: Places, stored: [Summary], request: Request) -> Map<Int, (Int, Int)> {
  reads = stored.filter(it => obstacles(known, it, request).is_empty()).flat_map(it => {
    if world.is_for_balances(request) {
      runs_of_requested(it, request)
    } else {
      runs_of_stored(it, request)
    }
  })

  var before = Map<Int, (Int, Int)>.of_pairs([(request.period.first().day_number(), (0, 0))])
  for (first, last, price) in reads.sorted_by(it => it.0) {
    if last > request.period.last() { continue }
    (cost, parts) = before.get(first.day_number()) else continue
    score = (cost + price, parts + 1)
    edit best = before.get_or_insert(last.day_number() + 1, score)
    if score < best { best = score }
  }

  before
}

fn cost_of(case: Case, summary: Summary, period: Period) -> Int {
  if world.is_for_balances(case.request) {
    needed = needed_periods(summary, Request { ..case.request, period })
    return summary.overhead + summary.cost * needed.size
  }

  summary.overhead + summary.cost * totals(period, summary.grain).size
}

// The rejections of these summaries, if the request were for just this period.
fn rejections(case: Case, period: Period, rejected: [Summary]) -> List<Text> {
  request = Request { ..case.request, period }
  days = if period == case.request.period { "" } else { " for {period}" }
  rejected.sorted_by(it => cost_of(case, it, period)).map(it => {
    reasons = obstacles(case.places, it, request) + time_obstacles(it, request)
    expect not reasons.is_empty()
    heading = "rejected {it.name}{days} (cost {cost_of(case, it, period)})"
    describe(heading, period, Set.of(reasons).keys())
  })
}

// The model finds the reasons in an order of its own.
fn describe(heading: Str, period: Period, reasons: [Reason]) -> Text {
  "{heading}, priced for {period}: {reasons.map(it => "{it}").sorted()}"
}

fn described(rejected: [Rejection]) -> List<Text> {
  rejected.map(it => describe("{it}".cut(':').0, it.period, it.reasons))
}

fn rejections_in(case: Case, plan: Plan) -> List<Text> {
  whole = case.request.period
  var left = case.stored.filter(it => not plan.parts.any(each => each.summary == it))
  var found = rejections(case, whole, left.filter(it => cost_of(case, it, whole) < plan.cost))
  left.retain(it => cost_of(case, it, whole) >= plan.cost)
  for each in plan.parts {
    dates = each.period.first().through(each.period.last())
    cheaper = left.filter(it => {
      dates.any(date => it.period.first() <= date <= it.period.last())
        and cost_of(case, it, each.period) < each.cost
    })

    found.append(rejections(case, each.period, cheaper))
    left.retain(it => not cheaper.has(it))
  }

  found
}

fn expect_reads_and_time_steps(request: Request, it: Part) {
  var rows = totals(it.summary.period, it.summary.grain)
  if world.is_for_balances(request) {
    needed = needed_days(Request { ..request, period: it.period })
    rows.retain(row => needed.any(day => row.0 <= day <= row.1))
    expect ends_of(it.totals) == rows
  } else {
    rows.retain(row => it.period.first() <= row.0 and row.1 <= it.period.last())
    expect it.totals == [] and it.need is :every_day
  }

  var takes = List<Step>()
  for measure in world.declared_measures(request) {
    balance = measure.balance else continue
    kept = days_for(request, balance)
    if rows.any(row => not kept.has(if balance is :opening { row.0 } else { row.1 })) {
      takes.push_unique(:take_at(measure.name, balance))
    }
  }

  expect it.steps == takes + it.steps.filter(step => step is not :take_at(_, _))
  (first, last) = (it.period.first(), it.period.last())
  is_shared = totals(request.period, request.grain)
    .any(wanted => { wanted.0 < first <= wanted.1 or wanted.0 <= last < wanted.1 })

  expect it.steps.has(:look_up_period(request.grain))
    == (is_shared or not grain_nests(request.grain, it.summary.grain))
  expect it.steps.has(:combine("time")) == totals(request.period, request.grain).any(wanted => {
    rows.count(row => row.0 <= wanted.1 and wanted.0 <= row.1) > 1
  })
}

// Counts off the size's days again and again, whatever is stored.
fn even_batches(period: Period, size: Int) -> List<(Date, Date)> {
  dates = period.first().through(period.last())
  dates.chunks(size).map(run => (run[0], run[run.size - 1]))
}

// The batches are even unless that would split a stored total. Then each total joins the batch
// before it if there's room.
fn batches_for(request: Request, it: Part) -> List<(Date, Date)> {
  size = request.batch_days else return []
  if world.is_for_balances(request) { return [] }

  rows = totals(it.summary.period, it.summary.grain)
  even = even_batches(it.period, size)
  if even.all(batch => rows.any(row => row.1 == batch.1)) { return even }

  var packed = List<(Date, Date)>()
  for row in rows.filter(row => it.period.first() <= row.0 and row.1 <= it.period.last()) {
    if packed.last() is some(batch) and batch.0.through(row.1).size <= size {
      packed[packed.size - 1].1 = row.1
    } else {
      packed.push(row)
    }
  }

  packed
}

fn ends_of(periods: [Period]) -> List<(Date, Date)> { periods.map(it => (it.first(), it.last())) }

// Returns the case's plan, if it has one.
fn expect_as_modeled(case: Case) -> Plan? {
  scores = best_scores(case.places, case.stored, case.request)
  best = scores.get(case.request.period.last().day_number() + 1)
  plan = case.catalog().plan(case.request) catch NoAnswer(e) {
    expect best is none and scores.keys().max() == e.stuck_on.day_number()
    expect described(e.rejected) == rejections(case, case.request.period, case.stored)
    return none
  }

  expect best == (Int(plan.cost), plan.parts.size)
  expect plan.parts.all(it => it.cost == cost_of(case, it.summary, it.period))
  for it in plan.parts { expect_reads_and_time_steps(case.request, it) }
  for it in plan.parts { expect ends_of(it.batches) == batches_for(case.request, it) }
  expect described(plan.rejected) == rejections_in(case, plan)
  plan
}

test "a plan is the cheapest that there is, and explains each cheaper summary" {
  set_time_limit(120s)
  hierarchy = each(Hierarchy.all)
  var answered = 0, refused = 0
  for seed in 0..3_000 {
    plan = expect_as_modeled(world.make_case(hierarchy, u64(seed)))
    if plan is none { refused += 1 } else { answered += 1 }
  }

  expect answered > 500 and refused > 500
}

test "a plan of many parts explains each summary that's cheaper for one of them" {
  set_time_limit(120s)
  var for_parts = 0
  for seed in 0..700 {
    case = world.make_patchwork(u64(seed))
    plan = expect_as_modeled(case) else continue
    for_parts += plan.rejected.count(it => it.period != case.request.period)
  }

  expect for_parts > 500
}

test "a plan for balances is the cheapest that there is, and explains each cheaper summary" {
  set_time_limit(120s)
  hierarchy = each(Hierarchy.all)
  are_alone = each(false, true)
  var answered = 0, refused = 0
  for seed in 0..3_000 {
    case = world.with_balances(world.make_case(hierarchy, u64(seed)), u64(seed), are_alone)
    if expect_as_modeled(case) is none { refused += 1 } else { answered += 1 }
  }

  expect answered > 500 and refused > 500
}

test "a plan for balances in many parts explains each summary that's cheaper for one of them" {
  set_time_limit(120s)
  are_alone = each(false, true)
  var for_parts = 0
  for seed in 0..1_000 {
    case = world.with_balances(world.make_patchwork(u64(seed)), u64(seed), are_alone)
    plan = expect_as_modeled(case) else continue
    for_parts += plan.rejected.count(it => it.is_for_part)
  }

  expect for_parts > 300
}

test "a part's batches are even, unless that would split a stored total" {
  set_time_limit(120s)
  var even = 0, uneven = 0
  for seed in 0..3_000 {
    case = world.with_batches(world.make_case(:shop, u64(seed)), u64(seed))
    size = case.request.batch_days else panic("the case has a size")
    plan = expect_as_modeled(case) else continue
    for it in plan.parts.filter(it => it.batches.size > 1) {
      if ends_of(it.batches) == even_batches(it.period, size) { even += 1 } else { uneven += 1 }
    }
  }

  expect even > 100 and uneven > 50
}

test "a batch size changes nothing in a plan but its batches, and nothing in a refusal" {
  set_time_limit(120s)
  is_patchwork = each(false, true)
  for seed in 0..2_000 {
    made = if is_patchwork {
      world.make_patchwork(u64(seed))
    } else {
      world.make_case(:made_up, u64(seed))
    }

    case = world.with_batches(made, u64(seed))
    catalog = case.catalog()
    plain = catalog.plan(Request { ..case.request, batch_days: none }) catch NoAnswer(refusal) {
      expect catalog.plan(case.request) fails NoAnswer(other) and other == refusal
      continue
    }

    var plan = catalog.plan(case.request)
    for edit it in plan.parts { it.batches.clear() }
    expect plan == plain
  }
}
