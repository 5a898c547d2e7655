// Plans requests against a catalog that is much larger than most, and prints the time that each
// took. It fails for a wrong answer, and never for a slow one.

import summaries {
  Catalog, Dimension, Filter, Grain, Group, Measure, Nesting, Period, Request, Summary,
}

// Each group has the next hundred members of the level below.
fn groups(level: Str, parent: Str, count: Size) -> Nesting {
  groups = List.filled_by(count, group => {
    Group {
      name: "{parent} {group}",
      members: List.filled_by(100, i => "{level} {group * 100 + i}"),
    }
  })

  Nesting { level, parent, groups }
}

// Has 100,000 stores. The search has to try every summary whose grain nests in the request's.
fn large_catalog(summary_count: Size) -> Catalog {
  place = Dimension {
    name: "place",
    levels: ["store", "city", "region"],
    nestings: [groups("store", "city", 1_000), groups("city", "region", 10)],
  }

  all_time = Period.parse("0000-01-01", "9999-12-31")
  grains: List<Grain> = [:day, :week, :month, :quarter]
  stored = List.filled_by(summary_count, i => {
    Summary {
      name: "summary {i}",
      measures: ["sales", "cash", "stock"],
      grain: grains[i % 4],
      levels: ["store"],
      period: all_time,
      filters: [Filter { level: "region", members: ["region 0"] }],
      cost: 1 + i / 4,
    }
  })

  sales = Measure { name: "sales", along: ["time", "place"] }
  cash = Measure { name: "cash", along: ["place"], balance: :opening }
  stock = Measure { name: "stock", along: ["place"], balance: :closing }
  Catalog([place], [sales, cash, stock], stored)
}

fn time_plan(summary_count: Size, period: Period, expected_cost: Int) {
  stores = Filter { level: "store", members: List.filled_by(1_000, i => "store {i}") }
  started = Clock.monotonic()
  catalog = large_catalog(summary_count)
  built = Clock.monotonic()
  plan = catalog.plan(Request { measures: ["sales"], period, filters: [stores] })
  Console.print("{summary_count} summaries, {period}")
  Console.print("  the catalog took {built - started}, and the plan {Clock.monotonic() - built}")
  if plan.cost != expected_cost { panic("the plan costs {plan.cost}, and not {expected_cost}") }
}

fn time_balances(summary_count: Size, period: Period, grain: Grain, expected_cost: Int) {
  region = Filter { level: "region", members: ["region 0"] }
  catalog = large_catalog(summary_count)
  started = Clock.monotonic()
  plan = catalog.plan(Request { measures: ["cash", "stock"], period, grain, filters: [region] })
  Console.print("{summary_count} summaries, balances by {grain}, {period}")
  Console.print("  the plan took {Clock.monotonic() - started}")
  if plan.cost != expected_cost { panic("the plan costs {plan.cost}, and not {expected_cost}") }
}

// Each day has a summary of its own, and so a part. Every other day is dear, and has a rival that
// lacks the measure and is cheaper for just that part.
fn time_one_day_parts(day_count: Size, measure: Measure, grain: Grain) {
  century = Period.parse("2000-01-01", "2099-12-31")
  dates = copy century.first().through(century.last())[..day_count]
  var stored = List<Summary>()
  for i, date in dates {
    day = Period.of(date, date)
    own = Summary {
      name: "{date}",
      measures: [measure.name],
      grain: :day,
      period: day,
      cost: i % 2 * 10,
    }

    stored.push(own)
    stored.push(Summary { ..own, name: "rival {date}", measures: [], cost: 6 })
  }

  catalog = Catalog([], [measure], stored)
  period = Period.of(dates[0], dates[day_count - 1])
  request = Request { measures: [measure.name], period, grain }
  started = Clock.monotonic()
  plan = catalog.plan(request)
  Console.print("{stored.size} one-day summaries of {measure.name}, {period}")
  Console.print("  the plan took {Clock.monotonic() - started}")
  if plan.parts.size != day_count { panic("the plan has {plan.parts.size} parts") }

  dear = plan.parts.filter(it => it.cost > 0)
  reason = "it doesn't hold {measure.name}"
  expected = dear.map(it => "rejected rival {it.period.first()} for {it.period} (cost 6): {reason}")
  if plan.rejected.map(it => "{it}") != expected { panic("the wrong rivals were rejected") }
}

// The one part reads the whole calendar.
fn time_batches(grain: Grain, batch_days: Int, expected_count: Int) {
  period = Period.parse("0000-01-01", "9999-12-31")
  stored = Summary { name: "stored", measures: ["sales"], grain, period, cost: 1 }
  catalog = Catalog([], [Measure { name: "sales", along: ["time"] }], [stored])
  started = Clock.monotonic()
  plan = catalog.plan(Request { measures: ["sales"], period, batch_days })
  planned = Clock.monotonic()
  printed = "{plan}".count("fetch")
  Console.print("{grain} with a batch size of {batch_days}, {period}")
  Console.print("  the plan took {planned - started}, and its text {Clock.monotonic() - planned}")
  count = plan.parts[0].batches.size
  if count != expected_count or printed != count { panic("{printed} of {count} were printed") }
}

fn main() {
  // The best plan reads each quarter once, at a cost of 1.
  time_plan(20, Period.parse("2026-01-01", "2026-12-31"), 4)
  time_plan(1_000, Period.parse("2017-01-01", "2026-12-31"), 40)
  time_plan(20, Period.parse("0000-01-01", "9999-12-31"), 40_000)
  sales = Measure { name: "sales", along: ["time"] }
  time_one_day_parts(4_000, sales, :whole)
  time_one_day_parts(8_000, sales, :whole)
  time_one_day_parts(8_000, Measure { name: "stock", along: [], balance: :closing }, :day)

  // The best plan reads one stored total for each day or month, and two for each longer period.
  decade = Period.parse("2017-01-01", "2026-12-31")
  time_balances(1_000, decade, :day, 3_652)
  time_balances(1_000, decade, :month, 120)
  time_balances(1_000, decade, :whole, 2)
  time_balances(4, Period.parse("0000-01-01", "9999-12-31"), :year, 20_000)

  // Each day or year is a batch, and the last size leaves one day over.
  time_batches(:day, 1, 3_652_425)
  time_batches(:year, 1, 10_000)
  time_batches(:day, 3_652_424, 2)
}
