// Carries plans out on stored rows, and compares the answer with one worked out from the raw facts.
// A value lists the facts that it totals, so a fact that's lost, misplaced or counted twice shows.

import random
import summaries {
  Catalog, Filter, Grain, Measure, NoAnswer, Operation, Period, Plan, Request, Step, Summary,
}
import time { Date }
import ./balances
import ./places { Places }
import ./shop
import ./world { Hierarchy, balance_days, declared_measures, dimension_of, items, period_name }

// `columns` has the row's member for each level, and its period under "time". A stored row also has
// its own days under "days", which keep it from merging until a step relabels it. `values` has a
// value or a blank for each requested measure.
type Row { columns: Map<Text, Text>, first: Date, last: Date, values: List<Value?> }
type Value { number: Int, facts: List<Text> }

// Totals the raw facts, of which there is one for each day, store and item.
fn total(
  known: Places,
  period: Period,
  grain: Grain,
  levels: [Text],
  filters: [Filter],
  measures: [Measure],
) -> List<Row> {
  dates = period.first().through(period.last())
  counted_days = measures.map(it => {
    Set.of(if it.balance is some(balance) { balance_days(period, grain, balance) } else { dates })
  })

  var rows = List<Row>()
  for date in dates {
    for store in 0..known.owners["store"].size {
      for i, item in items {
        if not filters.all(it => it.members.has(member(known, it.level, store, item))) { continue }
        var columns = Map.of(levels, level => (level, member(known, level, store, item)))
        columns["time"] = period_name(grain, date)
        number = 1 + (date.day_number() * 37 + store * 11 + i * 53) % 101
        value = Value { number, facts: ["{date} {store} {item}"] }
        values = counted_days.map(it => if it.has(date) { some(value) } else { none })
        rows.push(Row { columns, first: date, last: date, values })
      }
    }
  }

  merge_alike(rows, measures)
}

fn member(known: Places, level: Str, store: Int, item: Text) -> Text {
  if level == "item" { item } else { known.owners[level][store] }
}

// Returns the member of `level` that the row's `stored` member lies in.
fn look_up(known: Places, row: Row, stored: Str, level: Str) -> Text {
  expect known.nests(stored, level)
  name = column(row, stored)
  if stored == level { return name }
  known.owners[level][known.owners[stored].find(name) else panic("{name} isn't a {stored}")]
}

fn column(row: Row, name: Str) -> Text { row.columns.get(name) else panic("no column {name}") }

fn label(row: Row) -> Text {
  row.columns.map((name, value) => "{name}={value}").sorted().join(" ")
}

fn merge_alike(take rows: List<Row>, measures: [Measure]) -> List<Row> {
  var merged = Map<Text, Row>()
  for row in take rows {
    key = label(row)
    if edit merged.get(key) is some(other) {
      other.first = min(other.first, row.first)
      other.last = max(other.last, row.last)
      for i, measure in measures {
        if row.values[i] is some(value) {
          add_value(edit other.values[i], value, measure.operation)
        }
      }
    } else {
      merged[key] = row
    }
  }

  merged.values()
}

fn add_value(edit so_far: Value?, value: Value, operation: Operation) {
  if edit so_far is some(it) {
    it.facts.extend(value.facts)
    it.number = match operation {
      :sum => it.number + value.number
      :min => min(it.number, value.number)
      :max => max(it.number, value.number)
    }
  } else {
    so_far = value
  }
}

fn take_step(edit rows: List<Row>, known: Places, request: Request, plan: Plan, step: Step) {
  match step {
    :take_at(name, balance) => {
      wanted = balance_days(request.period, request.grain, balance)
      for edit row in rows {
        if wanted.has(if balance is :opening { row.first } else { row.last }) { continue }
        for i, measure in plan.measures {
          if measure.name == name { row.values[i] = none }
        }
      }
    }
    :keep(filter, stored) =>
      rows.retain(row => filter.members.has(look_up(known, row, stored, filter.level)))
    :look_up(level, stored) => {
      for edit row in rows { row.columns[level] = look_up(known, row, stored, level) }
    }
    :look_up_period(grain) => {
      for edit row in rows {
        row.columns["time"] = period_name(grain, row.first)
        _ = row.columns.swap_remove("days")
      }
    }
    :drop(level) => {
      for edit row in rows { _ = row.columns.swap_remove(level) }
    }
    :combine(dimension) => {
      expect plan.measures.all(it => world.lets_rows_combine(it, dimension))
      for edit row in rows {
        row.columns.retain((name, _) => {
          name is "time" | "days" or request.levels.has(name) or dimension_of(name) != dimension
        })
      }

      count = rows.size
      rows = merge_alike(rows, plan.measures)

      // Time is only combined where there's something to combine.
      expect dimension != "time" or rows.size < count or count == 0
    }
  }
}

fn carry_out(known: Places, plan: Plan, request: Request) -> List<Row> {
  expect plan.measures == declared_measures(request)
  var answer = List<Row>()
  for it in plan.parts {
    stored = it.summary
    expect request.measures.all(measure => stored.measures.has(measure))
    var rows = total(
      known,
      stored.period,
      stored.grain,
      stored.levels,
      stored.filters,
      declared_measures(request),
    )
    if world.is_for_balances(request) {
      rows = it.totals.flat_map(listed => {
        rows.filter(row => row.first == listed.first() and row.last == listed.last())
      })
    } else {
      periods: List<Period> = if it.batches.is_empty() { [it.period] } else { it.batches }
      rows = periods.flat_map(period => {
        rows.filter(row => period.first() <= row.first and row.last <= period.last())
      })
    }

    for edit row in rows { row.columns["days"] = "{row.first} to {row.last}" }
    expect Set.of(it.steps.map(step => "{step}")).size == it.steps.size
    for step in it.steps { take_step(edit rows, known, request, plan, step) }
    answer.append(rows)
  }

  for step in plan.final_steps { take_step(edit answer, known, request, plan, step) }

  // Nothing is merged after this, so two rows for one total stay two.
  for edit row in answer { _ = row.columns.swap_remove("days") }
  answer
}

fn contents(rows: [Row]) -> List<Text> {
  rows.map(row => "{label(row)}: {row.values.map(it => describe(it)).join("; ")}").sorted()
}

fn describe(value: Value?) -> Text {
  if value is some(it) { "{it.number} from {it.facts.sorted().join(", ")}" } else { "blank" }
}

fn expect_right_totals(known: Places, plan: Plan, request: Request) {
  measures = declared_measures(request)
  expected = total(known, request.period, request.grain, request.levels, request.filters, measures)
  expect contents(carry_out(known, plan, request)) == contents(expected)
}

test "carrying out a plan gives the same totals as the raw facts" {
  set_time_limit(120s)
  hierarchy = each(Hierarchy.all)
  var answered = 0, split = 0
  for seed in 0..3_000 {
    case = world.make_case(hierarchy, u64(seed))
    request = case.request
    plan = case.catalog().plan(request) catch NoAnswer(_) { continue }
    expect_right_totals(case.places, plan, request)
    answered += 1
    if plan.parts.size > 1 { split += 1 }
  }

  expect answered > 200 and split > 40
}

test "carrying out a plan gives each balance's value on just the right day" {
  set_time_limit(120s)
  are_alone = each(false, true)
  hierarchy = each(Hierarchy.all)
  var answered = 0, split = 0
  for seed in 0..3_000 {
    case = world.with_balances(world.make_case(hierarchy, u64(seed)), u64(seed), are_alone)
    plan = case.catalog().plan(case.request) catch NoAnswer(_) { continue }
    expect_right_totals(case.places, plan, case.request)
    answered += 1
    if plan.parts.size > 1 { split += 1 }
  }

  expect answered > 200 and split > 40
}

test "fetching each part in batches gives the same totals as the raw facts" {
  set_time_limit(120s)
  var daily = 0, longer = 0
  for seed in 0..3_000 {
    case = world.with_batches(world.make_case(:shop, u64(seed)), u64(seed))
    plan = case.catalog().plan(case.request) catch NoAnswer(_) { continue }
    expect_right_totals(case.places, plan, case.request)
    for it in plan.parts.filter(it => it.batches.size > 1) {
      if it.summary.grain is :day { daily += 1 } else { longer += 1 }
    }
  }

  expect daily > 100 and longer > 50
}

// A period of every grain starts in here, after the first day.
const long_period = shop.days("2027-12-30", "2028-12-02")

// The tests that go through every grain have one fact a day, to keep them quick.
const tea_at_s1: List<Filter> = [shop.only("store", ["s1"]), shop.only("item", ["tea"])]

fn tea_stored_by(grain: Grain) -> Catalog {
  stored = shop.summary("stored", grain, 1)
  shop.catalog([Summary { ..stored, period: long_period, filters: tea_at_s1 }])
}

fn ask_for_tea(take measures: List<Text>, grain: Grain) -> Request {
  Request { measures, period: long_period, grain, filters: tea_at_s1 }
}

test "a summary of any grain can be fetched in batches without losing or repeating a total" {
  set_time_limit(120s)
  for stored in world.every_grain() {
    catalog = tea_stored_by(stored)
    for size in [1, 7, 30, 100, 338] {
      request = Request { ..ask_for_tea(["sales"], :whole), batch_days: size }
      expect_right_totals(places.of_shop(), catalog.plan(request), request)
    }
  }
}

test "each total comes out once, wherever one summary of its grain ends and the next begins" {
  set_time_limit(120s)
  period = shop.days("2027-12-20", "2028-04-10")
  dates = period.first().through(period.last())
  var rng = random.new(1)
  for grain in world.every_grain() {
    request = Request { ..ask_for_tea(["sales", "stock", "cash"], grain), period }
    for _ in 0..10 {
      var stored = List<Summary>(), first = 0
      while first < dates.size {
        last = min(first + rng.below(60), dates.size - 1)
        held = shop.held("from {dates[first]}", grain, "{dates[first]}", "{dates[last]}")
        stored.push(Summary { ..held, filters: tea_at_s1 })
        first = last + 1
      }

      expect_right_totals(places.of_shop(), shop.catalog(stored).plan(request), request)
    }
  }
}

// A stored row with sales of 1, and this stock.
fn stock_row(region: Str, first: Str, last: Str, stock: Int) -> Row {
  period = shop.days(first, last)
  Row {
    columns: Map<Text, Text>.of_pairs([("region", region), ("time", first)]),
    first: period.first(),
    last: period.last(),
    values: [Value { number: 1, facts: [last] }, Value { number: stock, facts: [last] }],
  }
}

test "a region with no row on the last day has its sales, and no closing stock" {
  request = balances.ask(["sales", "stock"], "2026-01-01", "2026-12-10", :year)
  plan = balances.catalog().plan(request)
  var stored: List<List<Row>> = [
    [
      stock_row("South", "2026-01-01", "2026-01-31", 20),
      stock_row("South", "2026-11-01", "2026-11-30", 15),
      stock_row("North", "2026-11-01", "2026-11-30", 70),
    ],
    [
      stock_row("South", "2026-12-01", "2026-12-01", 12),
      stock_row("North", "2026-12-10", "2026-12-10", 55),
      stock_row("South", "2026-12-04", "2026-12-04", 9),
    ],
  ]

  for i, it in plan.parts {
    for step in it.steps {
      take_step(edit stored[i], places.of_shop(), request, plan, step)
    }
  }

  var answer = stored[0] + stored[1]
  for step in plan.final_steps {
    take_step(edit answer, places.of_shop(), request, plan, step)
  }

  expect contents(answer) == [
    "region=North time=from 2026-01-01: 2 from 2026-11-30, 2026-12-10; 55 from 2026-12-10",
    "region=South time=from 2026-01-01: 4 from 2026-01-31, 2026-11-30, 2026-12-01, 2026-12-04; blank",
  ]
}

fn expect_just_nested_grains_to_answer(measures: [Text]) {
  for stored in world.every_grain() {
    catalog = tea_stored_by(stored)
    for grain in world.every_grain() {
      request = ask_for_tea(measures, grain)
      if world.grain_nests(stored, grain) {
        expect_right_totals(places.of_shop(), catalog.plan(request), request)
      } else {
        expect catalog.plan(request) fails NoAnswer { .. }
      }
    }
  }
}

test "each grain is made from every grain that nests in it, and from no other" {
  set_time_limit(120s)
  expect_just_nested_grains_to_answer(["sales", "smallest sale"])
}

test "balances for each grain come from every grain that nests in it, and from no other" {
  set_time_limit(120s)
  expect_just_nested_grains_to_answer(["stock", "cash"])
}
