// Plans sales by month from a daily summary, which is fetched thirty days at a time.

import summaries { Catalog, Measure, Period, Request, Summary }

fn main() {
  sales = Measure { name: "sales", along: ["time"] }
  so_far = Period.parse("2026-01-01", "2026-03-10")
  daily = Summary { name: "daily", measures: ["sales"], grain: :day, period: so_far, cost: 40 }
  catalog = Catalog([], [sales], [daily])

  request = Request { measures: ["sales"], period: so_far, grain: :month, batch_days: 30 }
  plan = catalog.plan(request)
  Console.print("{plan}")
  for it in plan.parts {
    Console.print("{it.summary.name} takes {it.batches.size} queries")
  }
}
