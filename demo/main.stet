// Describes a small shop's summaries, and asks them three questions.

import summaries {
  Catalog, Dimension, Filter, Group, Measure, Nesting, NoAnswer, Period, Request, Summary,
}

fn shop_catalog() -> Catalog {
  regions: List<Group> = [
    Group { name: "North", members: ["Oslo", "Bergen"] },
    Group { name: "South", members: ["Rome", "Naples"] },
  ]

  place = Dimension {
    name: "place",
    levels: ["city", "region"],
    nestings: [Nesting { level: "city", parent: "region", groups: regions }],
  }

  // Yesterday's stock plus today's means nothing, so stock isn't combined along time.
  sales = Measure { name: "sales", along: ["time", "place"] }
  stock = Measure { name: "stock", along: ["place"] }

  daily = Summary {
    name: "daily_by_city",
    measures: ["sales", "stock"],
    grain: :day,
    levels: ["city"],
    period: Period.parse("2026-01-01", "2026-04-10"),
    cost: 4,
  }

  weekly = Summary { ..daily, name: "weekly_by_region", grain: :week, levels: ["region"], cost: 2 }
  monthly = Summary {
    ..daily,
    name: "monthly_by_city",
    measures: ["sales"],
    grain: :month,
    period: Period.parse("2026-01-01", "2026-03-31"),
  }

  northern = Summary {
    ..monthly,
    name: "monthly_north",
    filters: [Filter { level: "region", members: ["North"] }],
    cost: 2,
  }

  Catalog([place], [sales, stock], [daily, weekly, monthly, northern])
}

fn ask(catalog: Catalog, title: Str, request: Request) {
  Console.print("# {title}")
  plan = catalog.plan(request) catch NoAnswer(refusal) {
    Console.print("{refusal}")
    return
  }

  Console.print("{plan}")
}

fn main() {
  catalog = shop_catalog()
  so_far = Period.parse("2026-01-01", "2026-04-10")
  by_month = Request { measures: ["sales"], period: so_far, grain: :month, levels: ["region"] }
  ask(catalog, "Sales by month and region", by_month)

  oslo = Filter { level: "city", members: ["Oslo"] }
  ask(catalog, "Oslo's sales so far", Request {
    measures: ["sales"],
    period: so_far,
    filters: [oslo],
  })

  ask(catalog, "Stock by month and region", Request { ..by_month, measures: ["stock"] })
}
