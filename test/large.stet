// Plans requests against a catalog that is much larger than most, and prints the time that each
// took.

import summaries {
  Catalog, Dimension, Filter, Grain, Group, Measure, Nesting, Period, Request, Summary,
}

// Each group has the next hundred members of the level below.
fn groups(level: Str, parent: Str, count: Size) -> Nesting {
  groups = List.filled_by(count, group => {
    Group {
      name: "{parent} {group}",
      members: List.filled_by(100, i => "{level} {group * 100 + i}"),
    }
  })

  Nesting { level, parent, groups }
}

// Has 100,000 stores. Every summary suits every request here, so the search has to try them all.
fn large_catalog(summary_count: Size) -> Catalog {
  place = Dimension {
    name: "place",
    levels: ["store", "city", "region"],
    nestings: [groups("store", "city", 1_000), groups("city", "region", 10)],
  }

  all_time = Period.parse("0000-01-01", "9999-12-31")
  grains: List<Grain> = [:day, :week, :month, :quarter]
  stored = List.filled_by(summary_count, i => {
    Summary {
      name: "summary {i}",
      measures: ["sales"],
      grain: grains[i % 4],
      levels: ["store"],
      period: all_time,
      filters: [Filter { level: "region", members: ["region 0"] }],
      cost: 1 + i / 4,
    }
  })

  Catalog([place], [Measure { name: "sales", along: ["time", "place"] }], stored)
}

fn time_plan(summary_count: Size, period: Period, expected_cost: Int) {
  stores = Filter { level: "store", members: List.filled_by(1_000, i => "store {i}") }
  started = Clock.monotonic()
  catalog = large_catalog(summary_count)
  built = Clock.monotonic()
  plan = catalog.plan(Request { measures: ["sales"], period, filters: [stores] })
  Console.print("{summary_count} summaries, {period}")
  Console.print("  the catalog took {built - started}, and the plan {Clock.monotonic() - built}")
  if plan.cost != expected_cost { panic("the plan costs {plan.cost}, and not {expected_cost}") }
}

// Each day has a summary of its own, and so a part. Every other day is dear, and has a rival that
// lacks the measure and is cheaper for just that part.
fn time_one_day_parts(day_count: Size) {
  century = Period.parse("2000-01-01", "2099-12-31")
  dates = copy century.first().through(century.last())[..day_count]
  var stored = List<Summary>()
  for i, date in dates {
    day = Period.of(date, date)
    own = Summary {
      name: "{date}",
      measures: ["sales"],
      grain: :day,
      period: day,
      cost: i % 2 * 10,
    }

    stored.push(own)
    stored.push(Summary { ..own, name: "rival {date}", measures: [], cost: 6 })
  }

  catalog = Catalog([], [Measure { name: "sales", along: ["time"] }], stored)
  request = Request { measures: ["sales"], period: Period.of(dates[0], dates[day_count - 1]) }
  started = Clock.monotonic()
  plan = catalog.plan(request)
  Console.print("{stored.size} one-day summaries, {request.period}")
  Console.print("  the plan took {Clock.monotonic() - started}")
  if plan.parts.size != day_count { panic("the plan has {plan.parts.size} parts") }

  dear = plan.parts.filter(it => it.cost > 0)
  expected = dear.map(
    it => "rejected rival {it.period.first()} for {it.period} (cost 6): it doesn't hold sales"
  )
  if plan.rejected.map(it => "{it}") != expected { panic("the wrong rivals were rejected") }
}

fn main() {
  // The best plan reads each quarter once, at a cost of 1.
  time_plan(20, Period.parse("2026-01-01", "2026-12-31"), 4)
  time_plan(1_000, Period.parse("2017-01-01", "2026-12-31"), 40)
  time_plan(20, Period.parse("0000-01-01", "9999-12-31"), 40_000)
  time_one_day_parts(4_000)
  time_one_day_parts(8_000)
}
