import summaries { Invalid, NoAnswer, Plan, Request, Summary }
import ./shop { catalog, days, only, summary, year_2026 }

fn reads(plan: Plan) -> List<Text> { plan.parts.map(it => "{it.summary.name} {it.period}") }

fn yearly(measure: Str, grain: summaries.Grain) -> Request {
  Request { measures: [measure], period: year_2026(), grain }
}

test "the cheapest suitable summary is chosen, with the steps that remain" {
  shop = catalog([
    Summary { ..summary("daily by store", :day, 4), levels: ["store"] },
    Summary { ..summary("monthly by city", :month, 3), levels: ["city"] },
    summary("monthly", :month, 1),
  ])

  north = only("region", ["North"])
  plan = shop.plan(Request { ..yearly("sales", :quarter), levels: ["region"], filters: [north] })
  expect reads(plan) == ["monthly by city 2026-01-01 to 2026-12-31"]
  expect plan.cost == 36 and plan.final_steps == [] and plan.measures[0].operation == :sum
  expect plan.parts[0].steps == [
    :keep(north, "city"),
    :look_up("region", "city"),
    :combine("place"),
    :look_up_period(:quarter),
    :combine("time"),
  ]
}

test "a plan gives the requested measures in order, each with the operation that was declared" {
  request = Request { measures: ["smallest sale", "sales", "largest sale"], period: year_2026() }
  plan = catalog([summary("monthly", :month, 1)]).plan(request)
  expect plan.measures.map(it => "{it.operation} {it.name}")
    == ["min smallest sale", "sum sales", "max largest sale"]
}

test "weeks aren't used for months, even for a month of exactly four weeks" {
  february = days("2027-02-01", "2027-02-28")
  shop = catalog([Summary { ..summary("weekly", :week, 1), period: february }])
  request = Request { measures: ["sales"], period: february }
  expect shop.plan(Request { ..request, grain: :month }) fails NoAnswer { .. }
  expect shop.plan(request).cost == 4
}

test "parts are combined at the end only if they share a requested total" {
  shop = catalog([summary("daily", :day, 1), summary("monthly", :month, 1)])
  request = Request { measures: ["sales"], period: days("2026-01-01", "2026-02-10") }
  plan = shop.plan(request)
  expect reads(plan) == ["monthly 2026-01-01 to 2026-01-31", "daily 2026-02-01 to 2026-02-10"]
  expect plan.cost == 11 and plan.final_steps == [:combine("time")]
  expect plan.parts.map(it => it.steps.has(:combine("time"))) == [false, true]
  expect shop.plan(Request { ..request, grain: :month }).final_steps == []
}

test "shelf space isn't combined along time, within a summary or between two" {
  first_half = Summary { ..summary("first", :year, 1), period: days("2026-01-01", "2026-06-30") }
  second_half = Summary { ..summary("second", :year, 1), period: days("2026-07-01", "2026-12-31") }
  shop = catalog([first_half, second_half, summary("monthly", :month, 1)])
  expect shop.plan(yearly("sales", :year)).cost == 2
  expect shop.plan(yearly("shelf space", :year)) fails NoAnswer { .. }
  expect shop.plan(yearly("shelf space", :month)).cost == 12

  both = Request { ..yearly("sales", :year), measures: ["sales", "shelf space"] }
  expect shop.plan(both) fails NoAnswer { .. }
}

test "a summary of one total is used whole or not at all" {
  shop = catalog([summary("total", :whole, 1)])
  expect shop.plan(yearly("customers", :whole)).parts[0].steps == []
  expect shop.plan(Request {
    measures: ["sales"],
    period: days("2026-01-01", "2026-12-30"),
  }) fails NoAnswer { .. }
}

test "a request uses only known names" {
  shop = catalog([summary("daily", :day, 1)])
  request = yearly("sales", :day)
  expect shop.plan(yearly("sale", :day)) fails :unknown_measure("sale")
  expect shop.plan(Request { ..request, levels: ["month"] }) fails :unknown_level("month")
  expect shop.plan(Request { ..request, filters: [only("city", [])] }) fails :empty_filter("city")
}

fn mistake_in(request: Request) -> Text {
  _ = catalog([summary("daily", :day, 1)]).plan(request) catch Invalid(e) { return "{e}" }
  panic("the request has a plan")
}

test "a request needs a measure, whether or not a summary could answer" {
  period = each(year_2026(), days("2030-01-01", "2030-12-31"))
  expect mistake_in(Request { measures: [], period }) == "a request must have at least one measure"
}

test "any other mistake is named before the lack of a measure" {
  empty = Request { measures: [], period: year_2026() }
  expect mistake_in(Request { ..empty, levels: ["shop"] }) == "there is no level named shop"
  expect mistake_in(Request { ..empty, batch_days: 0 }) == "a batch must have at least one day"
  expect mistake_in(Request { ..empty, filters: [only("city", [])] })
    == "the filter on city has no members"
}

test "parts with different stored levels end with the same columns" {
  january = Summary { ..summary("january", :month, 1), period: days("2026-01-01", "2026-01-31") }
  shop = catalog([
    Summary { ..january, levels: ["city", "region"] },
    Summary { ..summary("monthly", :month, 2), levels: ["city"] },
  ])

  plan = shop.plan(Request { ..yearly("sales", :year), levels: ["city"] })
  expect plan.parts[0].steps == [:drop("region"), :look_up_period(:year)]
  expect plan.parts[1].steps == [:look_up_period(:year), :combine("time")]
  expect plan.final_steps == [:combine("time")]
}

test "fiscal years are made of months, or of quarters that line up with them" {
  period = days("2026-04-01", "2026-12-31")
  shop = catalog([summary("quarterly", :quarter, 1), summary("monthly", :month, 1)])
  request = Request { measures: ["sales"], period, grain: :year_from(4) }
  expect reads(shop.plan(request)) == ["quarterly {period}"]
  expect reads(shop.plan(Request { ..request, grain: :year_from(5) })) == ["monthly {period}"]
}

type Span { start: u8, length: u8 }

fn Span.period(self) -> summaries.Period {
  first = year_2026().first().plus_days(@start) else panic("that's in 2026")
  summaries.Period.of(first, first.plus_days(@length) else panic("that's by 2027")) catch e {
    panic("{e}")
  }
}

type Stored { span: Span, grain: summaries.Grain, cost: summaries.Cost, overhead: summaries.Cost }

test "adding a summary never makes a plan dearer, with any grains and costs" (
  others: List<Stored>,
  span: Span,
  grain: summaries.Grain,
  is_shelf_space: Bool,
) {
  request = Request {
    measures: [if is_shelf_space { "shelf space" } else { "sales" }],
    period: span.period(),
    grain,
  }

  var stored: List<Summary> = [Summary { ..summary("exact", grain, 1_000), period: span.period() }]
  var cost = catalog(stored).plan(request).cost
  for i, other in others {
    added = summary("other {i}", other.grain, other.cost)
    stored.push(Summary { ..added, period: other.span.period(), overhead: other.overhead })
    plan = catalog(stored).plan(request)
    expect plan.cost <= cost
    cost = plan.cost
  }
}
