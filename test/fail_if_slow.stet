// Times large inputs beside plainer ones that should take about as long, and fails if one takes far
// longer. Going by the difference lets this run on a slow machine too.

import random
import summaries {
  Catalog, Dimension, Filter, Grain, Group, Measure, Nesting, NoAnswer, Period, Plan, Request,
  Summary,
}

const sales = Measure { name: "sales", along: ["time", "place"] }
const stock = Measure { name: "stock", along: [], balance: :closing }
const cash = Measure { name: "cash", along: [], balance: :opening }

fn expect_about_as_long(what: Str, took: Duration, plain: Duration) {
  Console.print("{what} took {took}, against {plain}")
  if took > plain * 4 + 1s { panic("that took too long") }
}

// In a table of stores, row i has this level's member number i % count.
type Column { level: Text, count: Size }

fn Column.member(self, row: Size) -> Text { "{@level[..1]}{row % @count}" }

// Adds each row's member to its group, so that a group lists a member once for each of its rows.
fn row_by_row(rows: Size, fine: Column, coarse: Column) -> Nesting {
  var groups = List.filled_by(coarse.count, i => Group { name: coarse.member(i), members: [] })
  for row in 0..rows { groups[row % coarse.count].members.push(fine.member(row)) }
  Nesting { level: fine.level, parent: coarse.level, groups }
}

fn build_with_repeats(what: Str, place: Dimension, stored: [Summary]) -> Catalog {
  var tidy = copy place
  for edit nesting in tidy.nestings {
    for edit group in nesting.groups { group.members = Set.of(group.members).into_list() }
  }

  started = Clock.monotonic()
  _ = Catalog([tidy], [sales], stored)
  between = Clock.monotonic()
  catalog = Catalog([place], [sales], stored)
  expect_about_as_long(what, Clock.monotonic() - between, between - started)
  catalog
}

fn time_table_of_stores() {
  columns = [
    Column { level: "store", count: 300_000 },
    Column { level: "city", count: 1_000 },
    Column { level: "region", count: 10 },
    Column { level: "country", count: 1 },
  ]

  nestings = List.filled_by(3, i => row_by_row(300_000, columns[i], columns[i + 1]))
  place = Dimension { name: "place", levels: columns.map(it => it.level), nestings }
  period = Period.parse("2026-01-01", "2026-12-31")
  r3 = Summary {
    name: "r3",
    measures: ["sales"],
    grain: :year,
    levels: ["city"],
    period,
    filters: [only("region", "r3")],
    cost: 1,
  }

  catalog = build_with_repeats("a table of 300,000 stores", place, [r3])
  plan = catalog.plan(Request { measures: ["sales"], period, filters: [only("city", "c13")] })
  expected = """
    read r3 for 2026-01-01 to 2026-12-31 (cost 1)
      keep city in (c13)
      drop city
      drop the dates
    total cost 1
    """

  if "{plan}" != expected { panic("the plan is wrong") }
}

// Any two levels may have no nesting, one with no groups, or one that's made row by row.
fn time_made_up_table(seed: u64) {
  var rng = random.new(seed), nestings = List<Nesting>()
  columns = [
    Column { level: "store", count: 30_000 },
    Column { level: "city", count: [100, 1_000, 10_000][rng.below(3)] },
    Column { level: "district", count: 50 },
    Column { level: "region", count: [2, 10][rng.below(2)] },
    Column { level: "country", count: 1 },
  ]

  for at, coarse in columns {
    for fine in columns[..at] {
      match rng.below(4) {
        0 => {}
        1 => nestings.push(Nesting { level: fine.level, parent: coarse.level })
        else => nestings.push(row_by_row(30_000, fine, coarse))
      }
    }
  }

  place = Dimension { name: "place", levels: columns.map(it => it.level), nestings }
  _ = build_with_repeats("made-up table {seed}", place, [])
}

fn only(level: Str, member: Str) -> Filter { Filter { level, members: [member] } }

// A summary by store for each of the 3,650 days from 2017-01-01.
fn one_day_summaries(filter_for: fn(Int) -> Filter) -> List<Summary> {
  decade = Period.parse("2017-01-01", "2026-12-29")
  var stored = List<Summary>()
  for i, date in decade.first().through(decade.last()) {
    stored.push(Summary {
      name: "{date}",
      measures: ["sales"],
      grain: :day,
      levels: ["store"],
      period: Period.of(date, date),
      filters: [filter_for(i)],
      cost: 1,
    })
  }

  stored
}

fn one_group(level: Str, parent: Str, name: Str, take members: List<Text>) -> Nesting {
  Nesting { level, parent, groups: [Group { name, members }] }
}

type Answer = planned(Plan) | refused(NoAnswer)

fn answer_beside(what: Str, catalog: Catalog, request: Request, plain: Request) -> Answer {
  started = Clock.monotonic()
  _ = answer_to(catalog, plain)
  between = Clock.monotonic()
  answer = answer_to(catalog, request)
  expect_about_as_long(what, Clock.monotonic() - between, between - started)
  answer
}

fn answer_to(catalog: Catalog, request: Request) -> Answer {
  plan = catalog.plan(request) catch NoAnswer(refusal) { return :refused(refusal) }
  :planned(plan)
}

fn time_country_from_chain() {
  stores = List.filled_by(100_000, i => "s{i}")
  nestings: List<Nesting> = [
    one_group("store", "country", "US", stores),
    one_group("store", "chain", "Acme", stores + ["abroad"]),
  ]

  place = Dimension { name: "place", levels: ["store", "country", "chain"], nestings }
  stored = one_day_summaries(_ => only("chain", "Acme"))
  catalog = Catalog([place], [sales], stored)
  steps = "[keep country in (US), going by store, combine along place, drop the dates]"
  for day_count in [1, 3_650] {
    period = Period.of(stored[0].period.first(), stored[day_count - 1].period.last())
    request = Request { measures: ["sales"], period, filters: [only("country", "US")] }
    plain = Request { ..request, filters: [only("chain", "Acme")] }
    answer = answer_beside("a country for {period}", catalog, request, plain)
    :planned(plan) = answer else panic("there's no plan")
    if plan.parts.map(it => it.summary) != stored[..day_count] { panic("the parts are wrong") }
    if plan.parts.any(it => "{it.steps}" != steps) { panic("the steps are wrong") }
    if plan.cost != day_count { panic("the cost is wrong") }
  }
}

// The US and Acme have the same 30,000 stores, and each may have one more, so it takes them all to
// compare the two. The US lists its stores, its cities or both.
fn made_up_chain(edit rng: random.Rng) -> Dimension {
  stores = List.filled_by(30_000, i => "s{i}")
  in_us = List.filled_by(stores.size + rng.below(2), i => "s{i}")
  in_acme = if rng.below(2) == 0 { stores } else { stores + ["abroad"] }
  store = Column { level: "store", count: in_us.size }
  cities =
    row_by_row(in_us.size, store, Column { level: "city", count: [10, 10_000][rng.below(2)] })
  ways = [
    one_group("store", "country", "US", in_us),
    one_group("city", "country", "US", cities.groups.map(it => it.name)),
  ]

  var nestings: List<Nesting> = [cities, one_group("store", "chain", "Acme", in_acme)]
  way_count = 1 + rng.below(2)
  nestings.append(rng.sample(ways, way_count))
  Dimension { name: "place", levels: ["store", "city", "country", "chain"], nestings }
}

// The summaries are filtered to the country or the chain, and the request to the other. Each
// summary's filter may have a member of its own too, so that no two are alike.
fn time_made_up_filters(seed: u64) {
  var rng = random.new(seed), filters = [only("country", "US"), only("chain", "Acme")]
  place = made_up_chain(edit rng)
  rng.shuffle(edit filters)
  [held, wanted] = filters
  are_alike = rng.below(2) == 0
  stored = one_day_summaries(i => {
    if are_alike { held } else { Filter { ..held, members: held.members + ["other {i}"] } }
  })

  // The shorter period leaves most of the summaries to be rejected.
  period = Period.parse("2017-01-01", ["2017-01-02", "2026-12-29"][rng.below(2)])
  catalog = Catalog([place], [sales], stored.map(it => Summary { ..it, overhead: 1 }))
  request = Request { measures: ["sales"], period, filters: [wanted] }
  _ = answer_beside("made-up filters {seed}", catalog, request, Request {
    ..request,
    filters: [held],
  })
}

fn time_open_ended_stock() {
  year = Period.parse("2026-01-01", "2026-12-31")
  stored = List.filled_by(1_000, i => {
    Summary { name: "d{i}", measures: ["sales", "stock"], grain: :day, period: year, cost: i + 1 }
  })

  catalog = Catalog([], [Measure { ..sales, along: ["time"] }, stock], stored)
  period = Period.parse("2026-01-01", "9999-12-31")
  request = Request { measures: ["stock"], period, grain: :month }

  // Sales for all of that period would take half of this script's time.
  tenth = Period.parse("2026-01-01", "2825-12-31")
  plain = Request { ..request, measures: ["sales"], period: tenth }
  answer = answer_beside("stock for {period}", catalog, request, plain)
  :refused(refusal) = answer else panic("there's a plan")
  var expected: List<Text> = ["no plan covers the request, and none gets as far as 2027-01-01"]
  for it in stored {
    expected.push("rejected {it.name} (cost {it.cost * 95_688}): it only covers {year}")
  }

  if "{refusal}" != expected.join("\n") { panic("the refusal is wrong") }
}

// The request reaches centuries past 2026, at either end or both. The summaries either hold just
// that year, or hold every day and lack the measures. There may also be a dear one that can answer,
// for the whole period or beside another for half of it.
fn time_made_up_balances(seed: u64) {
  var rng = random.new(seed)
  grains: List<Grain> = [:day, :week, :month, :quarter_from(2), :year, :whole]
  (first, last) = [("2026", "2399"), ("1700", "2026"), ("1850", "2199")][rng.below(3)]
  period = Period.parse("{first}-01-01", "{last}-12-31")
  dear = Summary {
    name: "dear",
    measures: ["sales", "stock", "cash"],
    grain: :day,
    period,
    cost: 9,
  }

  usual = if rng.below(2) == 0 {
    Summary { ..dear, period: Period.parse("2026-01-01", "2026-12-31") }
  } else {
    Summary { ..dear, measures: [] }
  }

  var stored = List.filled_by(1_000, i => {
    Summary { ..usual, name: "summary {i}", grain: grains[rng.below(grains.size)], cost: 8 }
  })

  half = Summary { ..dear, name: "half", period: Period.parse("1900-01-01", "2149-12-31"), cost: 1 }
  stored.extend([dear, half][..rng.below(3)])

  catalog = Catalog([], [Measure { ..sales, along: ["time"] }, stock, cash], stored)
  plain = Request { measures: ["sales"], period, grain: grains[rng.below(grains.size)] }
  choices: List<List<Text>> = [["stock"], ["cash"], ["stock", "cash"]]
  request = Request { ..plain, measures: choices[rng.below(3)] }
  _ = answer_beside("made-up balances {seed}", catalog, request, plain)
}

fn main() {
  for seed in 0..12 { time_made_up_table(u64(seed)) }
  time_table_of_stores()
  for seed in 0..24 { time_made_up_filters(u64(seed)) }
  time_country_from_chain()
  for seed in 0..24 { time_made_up_balances(u64(seed)) }
  time_open_ended_stock()
}
