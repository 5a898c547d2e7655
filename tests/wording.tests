import summaries { Grain, NoAnswer, Request, Summary }
import ./shop { catalog, days, only, summary, year_2026 }

test "a plan reads as a list of instructions" {
  shop = catalog([Summary { ..summary("daily", :day, 1), levels: ["city", "item"] }])
  request = Request {
    measures: ["sales"],
    period: year_2026(),
    levels: ["region"],
    filters: [only("item", ["tea"]), only("region", ["North", "South"])],
  }

  expect "{shop.plan(request)}" == """
    read daily for 2026-01-01 to 2026-12-31 (cost 365)
      keep item in (tea)
      keep region in (North, South), going by city
      look up region from city
      drop item
      combine along place
      drop the dates
      combine along time
    total cost 365
    """
}

test "a refusal gives every reason" {
  stored = Summary { ..summary("poor", :week, 1), measures: [], filters: [only("city", ["Rome"])] }
  request = Request {
    measures: ["sales"],
    period: days("2026-01-02", "2026-01-03"),
    grain: :month,
    levels: ["store"],
    filters: [only("item", ["tea"])],
  }

  _ = catalog([stored]).plan(request) catch NoAnswer(e) {
    reasons = [
      "it doesn't hold sales",
      "weeks don't nest in months",
      "it has no level that nests in store",
      "it only covers city in (Rome)",
      "it can't be narrowed to item in (tea)",
      "none of its totals starts on 2026-01-02",
      "none of its totals ends on 2026-01-03",
    ]

    expect "{e}".lines() == [
      "no plan covers the request, and none gets as far as 2026-01-02",
      "rejected poor (cost 1): {reasons.join("; ")}",
    ]

    return
  }

  panic("the request has a plan")
}

test "a grain says when it starts, unless that's as usual" {
  expect "{Grain.week_from(:sunday)}" == "weeks from Sunday"
  expect "{Grain.quarter_from(2)}" == "quarters from February"
  expect "{Grain.year_from(12)}" == "years from December"
}
