// Carries plans out on stored rows, and compares the answer with one worked out from the raw facts.
// A row lists the facts that it totals, so a fact that's lost, misplaced or counted twice shows.

import summaries { Filter, Grain, Measure, NoAnswer, Period, Plan, Request, Step, Summary }
import time { Date }
import ./places { Places }
import ./shop
import ./world { Hierarchy, dimension_of, items, period_name }

// `columns` has the row's member for each level, and its period under "time". `values` has a
// number for each requested measure.
type Row { columns: Map<Text, Text>, first: Date, last: Date, facts: List<Text>, values: List<Int> }

fn declared_measures(request: Request) -> List<Measure> {
  request.measures.flat_map(name => shop.measures().filter(it => it.name == name))
}

// Totals the raw facts, of which there is one for each day, store and item.
fn total(
  known: Places,
  period: Period,
  grain: Grain,
  levels: [Text],
  filters: [Filter],
  measures: [Measure],
) -> List<Row> {
  var rows = List<Row>()
  for date in period.first().through(period.last()) {
    for store in 0..known.owners["store"].size {
      for i, item in items {
        if not filters.all(it => it.members.has(member(known, it.level, store, item))) { continue }
        var columns = Map.of(levels, level => (level, member(known, level, store, item)))
        columns["time"] = period_name(grain, date)
        facts: List<Text> = ["{date} {store} {item}"]
        values =
          List.filled(measures.size, 1 + (date.day_number() * 37 + store * 11 + i * 53) % 101)
        rows.push(Row { columns, first: date, last: date, facts, values })
      }
    }
  }

  merge_alike(rows, measures)
}

fn member(known: Places, level: Str, store: Int, item: Text) -> Text {
  if level == "item" { item } else { known.owners[level][store] }
}

// Returns the member of `level` that the row's `stored` member lies in.
fn look_up(known: Places, row: Row, stored: Str, level: Str) -> Text {
  expect known.nests(stored, level)
  name = column(row, stored)
  if stored == level { return name }
  known.owners[level][known.owners[stored].find(name) else panic("{name} isn't a {stored}")]
}

fn column(row: Row, name: Str) -> Text { row.columns.get(name) else panic("no column {name}") }

fn label(row: Row) -> Text {
  row.columns.map((name, value) => "{name}={value}").sorted().join(" ")
}

fn merge_alike(take rows: List<Row>, measures: [Measure]) -> List<Row> {
  var merged = Map<Text, Row>()
  for row in take rows {
    key = label(row)
    if edit merged.get(key) is some(other) {
      other.first = min(other.first, row.first)
      other.last = max(other.last, row.last)
      other.facts.extend(row.facts)
      for i, measure in measures {
        other.values[i] = match measure.operation {
          :sum => other.values[i] + row.values[i]
          :min => min(other.values[i], row.values[i])
          :max => max(other.values[i], row.values[i])
        }
      }
    } else {
      merged[key] = row
    }
  }

  merged.values()
}

fn take_step(edit rows: List<Row>, known: Places, request: Request, plan: Plan, step: Step) {
  match step {
    :keep(filter, stored) =>
      rows.retain(row => filter.members.has(look_up(known, row, stored, filter.level)))
    :look_up(level, stored) => {
      for edit row in rows { row.columns[level] = look_up(known, row, stored, level) }
    }
    :look_up_period(grain) => {
      for edit row in rows { row.columns["time"] = period_name(grain, row.first) }
    }
    :drop(level) => {
      for edit row in rows { _ = row.columns.swap_remove(level) }
    }
    :combine(dimension) => {
      expect world.allows(request, dimension)
      for edit row in rows {
        row.columns.retain((name, _) => {
          name == "time" or request.levels.has(name) or dimension_of(name) != dimension
        })
      }

      count = rows.size
      rows = merge_alike(rows, plan.measures)

      // Time is only combined where there's something to combine.
      expect dimension != "time" or rows.size < count or count == 0
    }
  }
}

fn carry_out(known: Places, plan: Plan, request: Request) -> List<Row> {
  var answer = List<Row>()
  for it in plan.parts {
    stored = it.summary
    expect request.measures.all(measure => stored.measures.has(measure))
    var rows = total(
      known,
      stored.period,
      stored.grain,
      stored.levels,
      stored.filters,
      declared_measures(request),
    )
    rows.retain(row => it.period.first() <= row.first and row.last <= it.period.last())
    expect Set.of(it.steps.map(step => "{step}")).size == it.steps.size
    for step in it.steps { take_step(edit rows, known, request, plan, step) }
    answer.append(rows)
  }

  for step in plan.final_steps { take_step(edit answer, known, request, plan, step) }
  answer
}

fn contents(rows: [Row]) -> List<Text> {
  rows.map(row => "{label(row)}: {row.values} from {row.facts.sorted()}").sorted()
}

fn expect_right_totals(known: Places, plan: Plan, request: Request) {
  measures = declared_measures(request)
  expected = total(known, request.period, request.grain, request.levels, request.filters, measures)
  expect contents(carry_out(known, plan, request)) == contents(expected)
}

test "carrying out a plan gives the same totals as the raw facts" {
  set_time_limit(120s)
  hierarchy = each(Hierarchy.all)
  var answered = 0, split = 0
  for seed in 0..3_000 {
    case = world.make_case(hierarchy, u64(seed))
    request = case.request
    plan = case.catalog().plan(request) catch NoAnswer(_) { continue }
    expect_right_totals(case.places, plan, request)
    answered += 1
    if plan.parts.size > 1 { split += 1 }
  }

  expect answered > 200 and split > 40
}

test "each grain is made from every grain that nests in it, and from no other" {
  set_time_limit(120s)

  // A period of every grain starts in here, after the first day.
  period = shop.days("2027-12-30", "2028-12-02")
  filters: List<Filter> = [shop.only("store", ["s1"]), shop.only("item", ["tea"])]
  for stored in world.every_grain() {
    catalog = shop.catalog([Summary { ..shop.summary("stored", stored, 1), period, filters }])
    for grain in world.every_grain() {
      request = Request { measures: ["sales", "smallest sale"], period, grain, filters }
      if world.grain_nests(stored, grain) {
        expect_right_totals(places.of_shop(), catalog.plan(request), request)
      } else {
        expect catalog.plan(request) fails NoAnswer { .. }
      }
    }
  }
}
