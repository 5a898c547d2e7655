// Asks for month-end stock. README.md shows this program.

import summaries { Catalog, Measure, Period, Request, Summary }

fn main() {
  stock = Measure { name: "stock", along: [], balance: :closing }
  so_far = Period.parse("2026-01-01", "2026-04-10")
  closed = Period.parse("2026-01-01", "2026-02-28")
  daily = Summary { name: "daily", measures: ["stock"], grain: :day, period: so_far, cost: 4 }
  monthly = Summary { ..daily, name: "monthly", grain: :month, period: closed, cost: 2 }
  catalog = Catalog([], [stock], [daily, monthly])

  plan = catalog.plan(Request { measures: ["stock"], period: so_far, grain: :month })
  Console.print("{plan}")
  for it in plan.parts { Console.print("from {it.summary.name}, fetch {it.totals}") }
}
