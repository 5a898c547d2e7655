// A chain of shops, which the other tests share.

import summaries {
  Catalog, Cost, Dimension, Filter, Grain, Group, Measure, Nesting, NoAnswer, Period, Request,
  Summary,
}

pub fn days(first: Str, last: Str) -> Period {
  Period.parse(first, last) catch e { panic("{e}") }
}

pub fn year_2026() -> Period { days("2026-01-01", "2026-12-31") }

pub fn only(level: Str, take members: List<Text>) -> Filter { Filter { level, members } }

pub fn dimensions() -> List<Dimension> {
  cities: List<Group> = [
    Group { name: "Oslo", members: ["s1", "s2"] },
    Group { name: "Bergen", members: ["s3"] },
    Group { name: "Rome", members: ["s4"] },
  ]

  regions: List<Group> = [
    Group { name: "North", members: ["Oslo", "Bergen"] },
    Group { name: "South", members: ["Rome"] },
  ]

  districts: List<Group> = [
    Group { name: "Coast", members: ["s2", "s3"] },
    Group { name: "Inland", members: ["s1", "s4"] },
  ]

  place = Dimension {
    name: "place",
    levels: ["store", "city", "region", "district"],
    nestings: [
      Nesting { level: "store", parent: "city", groups: cities },
      Nesting { level: "city", parent: "region", groups: regions },
      Nesting { level: "store", parent: "district", groups: districts },
    ],
  }

  [place, Dimension { name: "product", levels: ["item"] }]
}

pub fn measures() -> List<Measure> {
  [
    Measure { name: "sales", along: ["time", "place", "product"] },
    Measure { name: "largest sale", along: ["time", "place", "product"], operation: :max },
    Measure { name: "smallest sale", along: ["time", "place", "product"], operation: :min },
    // This can't be combined along time, but unlike stock it isn't declared as a balance.
    Measure { name: "shelf space", along: ["place", "product"] },
    Measure { name: "open hours", along: ["time"] },
    Measure { name: "customers", along: [] },
    Measure { name: "stock", along: ["place", "product"], balance: :closing },
    Measure { name: "cash", along: ["place", "product"], balance: :opening },
    Measure { name: "emptiest shelf", along: ["product"], operation: :min, balance: :closing },
  ]
}

pub fn catalog(take stored: List<Summary>) -> Catalog { Catalog(dimensions(), measures(), stored) }

// Has every measure, for all of 2026.
pub fn summary(name: Str, grain: Grain, cost: Cost) -> Summary {
  Summary { name, measures: measures().map(it => it.name), grain, period: year_2026(), cost }
}

// Has every measure for just these days, at a cost of 1.
pub fn held(name: Str, grain: Grain, first: Str, last: Str) -> Summary {
  Summary { ..summary(name, grain, 1), period: days(first, last) }
}

pub fn refusal(from: Catalog, request: Request) -> NoAnswer {
  _ = from.plan(request) catch NoAnswer(e) { return e }
  panic("the request has a plan")
}
