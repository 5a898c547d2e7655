// Requests for stock, which is a closing balance here, and for cash, which is an opening one.

import summaries { Catalog, Grain, Measure, NoAnswer, Request, Summary }
import ./shop { days }

fn measures() -> List<Measure> {
  [
    Measure { name: "stock", along: ["place"], balance: :closing },
    Measure { name: "cash", along: ["place"], balance: :opening },
    Measure { name: "sales", along: ["time", "place"] },
    Measure { name: "customers", along: [] },
  ]
}

fn daily() -> Summary {
  names = measures().map(it => it.name)
  Summary { ..shop.summary("daily", :day, 40), measures: names, levels: ["region"] }
}

fn stored() -> List<Summary> {
  closed = days("2026-01-01", "2026-11-30")
  [
    daily(),
    Summary { ..daily(), name: "weekly", grain: :week, cost: 1 },
    Summary { ..daily(), name: "monthly", grain: :month, period: closed, cost: 2 },
  ]
}

pub fn catalog() -> Catalog { Catalog(shop.dimensions(), measures(), stored()) }

pub fn ask(take names: List<Text>, first: Str, last: Str, grain: Grain = :month) -> Request {
  Request { measures: names, period: days(first, last), grain, levels: ["region"] }
}

fn refusal(from: Catalog, request: Request) -> NoAnswer {
  _ = from.plan(request) catch NoAnswer(e) { return e }
  panic("the request has a plan")
}

test "beside sales, stock is taken at closing before anything is combined" {
  expect "{catalog().plan(ask(["sales", "stock"], "2026-01-01", "2026-12-10", :year))}" == """
    read monthly for 2026-01-01 to 2026-11-30 (cost 22)
      take stock at closing
      turn the dates into years
      combine along time
    read daily for 2026-12-01 to 2026-12-10 (cost 400)
      take stock at closing
      turn the dates into years
      combine along time
    then combine along time
    total cost 422
    rejected weekly (cost 50): weeks don't nest in years; none of its totals ends on 2026-12-10
    """
}

test "only a measure that isn't a balance keeps totals from being combined along time" {
  request = ask(["stock", "customers"], "2026-01-01", "2026-03-31")
  expect "{catalog().plan(request)}"
    == "read monthly for 2026-01-01 to 2026-03-31 (cost 6)\ntotal cost 6"
  expect "{refusal(catalog(), Request { ..request, grain: :quarter }).rejected[0]}"
    == "rejected monthly (cost 6): customers can't be combined along time"
}

test "a part takes each balance once, in the request's order, and only if that blanks something" {
  names: List<Text> = ["stock", "sales", "cash", "stock"]
  plan = catalog().plan(ask(names, "2026-10-01", "2026-12-01", :quarter))
  expect plan.parts.map(it => "{it.steps}") == [
    "[take stock at closing, take cash at opening, turn the dates into quarters, combine along time]",
    "[take cash at opening, turn the dates into quarters]",
  ]
}
