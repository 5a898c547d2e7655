import summaries { Reason, Rejection, Request, Summary }
import ./shop { catalog, days, refusal, summary, year_2026 }

test "cheaper summaries are explained, cheapest first, and the others aren't mentioned" {
  shop = catalog([
    summary("weekly", :week, 1),
    summary("yearly", :year, 1),
    Summary { ..summary("as dear", :month, 10), measures: [] },
    summary("monthly", :month, 10),
    summary("daily", :day, 1),
  ])

  period = year_2026()
  plan = shop.plan(Request { measures: ["sales"], period, grain: :month })
  expect plan.cost == 120
  expect plan.rejected == [
    Rejection {
      summary: "yearly",
      period,
      cost: 1,
      reasons: [:grain_does_not_nest(:year, :month)],
    },
    Rejection {
      summary: "weekly",
      period,
      cost: 53,
      reasons: [:grain_does_not_nest(:week, :month)],
    },
  ]
}

test "a summary that answers a part isn't rejected, and one that holds other days is" {
  archive = Summary { ..summary("archive", :month, 1), period: days("2025-01-01", "2025-12-31") }
  shop = catalog([archive, summary("monthly", :month, 1), summary("daily", :day, 1)])
  period = days("2026-01-01", "2026-02-10")
  plan = shop.plan(Request { measures: ["sales"], period })
  expect plan.rejected
    == [Rejection { summary: "archive", period, cost: 2, reasons: [:lacks_days(archive.period)] }]
}

test "a stored total isn't split at either end" {
  period = days("2026-01-02", "2026-03-30")
  failure =
    refusal(catalog([summary("monthly", :month, 1)]), Request { measures: ["sales"], period })
  expect failure.stuck_on == period.first()
  expect failure.rejected[0].reasons
    == [:cannot_start_on(period.first()), :cannot_end_on(period.last())]
}

test "the measure that forbids combining is named" {
  request = Request { measures: ["sales", "shelf space"], period: year_2026(), grain: :quarter }
  failure = refusal(catalog([summary("monthly", :month, 1)]), request)
  expect failure.rejected[0].reasons == [Reason.cannot_combine("shelf space", "time")]
}

test "when there is a gap, its first day is given, and every summary is explained" {
  before = Summary { ..summary("before", :day, 2), period: days("2026-01-01", "2026-05-31") }
  after = Summary { ..summary("after", :day, 1), period: days("2026-07-01", "2026-12-31") }
  period = year_2026()
  failure = refusal(catalog([before, after]), Request { measures: ["sales"], period })
  expect "{failure.stuck_on}" == "2026-06-01"
  expect failure.rejected == [
    Rejection { summary: "after", period, cost: 365, reasons: [:lacks_days(after.period)] },
    Rejection { summary: "before", period, cost: 730, reasons: [:lacks_days(before.period)] },
  ]
}

test "an empty catalog answers nothing" {
  expect refusal(catalog([]), Request { measures: ["sales"], period: year_2026() }).rejected == []
}

test "a gap's first day is given however far into the request it is" {
  gap = each("0000-01-02", "0000-07-20", "0001-01-01", "0180-02-29", "2026-06-01", "9999-12-31")
  eve = days(gap, gap).first().plus_days(-1) else panic("the gap isn't on the first day")
  before = Summary { ..summary("before", :month, 1), period: days("0000-01-01", "{eve}") }
  request = Request { measures: ["sales"], period: days("0000-01-01", "9999-12-31") }
  expect "{refusal(catalog([before]), request).stuck_on}" == gap
}
