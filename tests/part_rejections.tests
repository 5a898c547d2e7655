// Summaries that would have been cheaper for one part of a plan, and not for its whole period.

import summaries { Plan, Request, Summary }
import ./shop { catalog, days, only, summary }

fn daily() -> Summary { Summary { ..summary("daily", :day, 40), levels: ["region"] } }

fn north() -> Summary {
  Summary { ..daily(), name: "north", cost: 5, filters: [only("region", ["North"])] }
}

// Plans sales by month and region up to 10 December. The catalog has `daily`, `monthly` and these.
fn plan_with(others: [Summary], first_day: Str = "2026-01-01") -> Plan {
  closed = days("2026-01-01", "2026-11-30")
  var stored: List<Summary> = [
    daily(),
    Summary { ..daily(), name: "monthly", grain: :month, period: closed, cost: 2 },
  ]

  stored.extend(others)
  period = days(first_day, "2026-12-10")
  catalog(stored).plan(Request { measures: ["sales"], period, grain: :month, levels: ["region"] })
}

fn reads(plan: Plan) -> List<Text> { plan.parts.map(it => "{it.summary.name} {it.cost}") }

fn expect_rejected(others: [Summary], expected: [Text]) {
  plan = plan_with(others)
  expect reads(plan) == ["monthly 22", "daily 400"]
  expect plan.rejected.map(it => "{it}") == expected
}

test "a summary that's cheaper for the open month is rejected for those days" {
  expect_rejected(
    [north()],
    ["rejected north for 2026-12-01 to 2026-12-10 (cost 50): it only covers region in (North)"],
  )

  expect plan_with([north()]).rejected[0].period == days("2026-12-01", "2026-12-10")
}

test "a part's rejections come cheapest first, with the reasons for just its days" {
  weekly = Summary { ..daily(), name: "weekly", grain: :week, cost: 20 }
  reasons = [
    "weeks don't nest in months",
    "none of its totals starts on 2026-12-01",
    "none of its totals ends on 2026-12-10",
  ]

  expect_rejected(
    [north(), weekly],
    [
      "rejected weekly for 2026-12-01 to 2026-12-10 (cost 40): {reasons.join("; ")}",
      "rejected north for 2026-12-01 to 2026-12-10 (cost 50): it only covers region in (North)",
    ],
  )
}

test "a summary that's cheaper for the whole period is only rejected for that" {
  cheap = Summary { ..north(), cost: 1 }
  expect_rejected([cheap], ["rejected north (cost 344): it only covers region in (North)"])
  expect plan_with([cheap]).rejected[0].period == days("2026-01-01", "2026-12-10")
}

test "a summary has to cost less than the part, overhead included" {
  expect_rejected([Summary { ..north(), cost: 39, overhead: 10 }], [])
  expect_rejected(
    [Summary { ..north(), cost: 39, overhead: 9 }],
    ["rejected north for 2026-12-01 to 2026-12-10 (cost 399): it only covers region in (North)"],
  )
}

test "a summary has to hold a day of the part, and is priced for all of it" {
  earlier = Summary { ..daily(), name: "old", cost: 5, period: days("2025-01-01", "2025-12-31") }
  held = days("2026-12-05", "2026-12-31")
  expect_rejected(
    [earlier, Summary { ..earlier, name: "late", period: held, overhead: 300 }],
    [
      "rejected late for 2026-12-01 to 2026-12-10 (cost 350): it only covers 2026-12-05 to 2026-12-31",
    ],
  )
}

test "a summary is rejected for the earliest part that it's cheaper for, in the parts' order" {
  held = days("2026-12-01", "2026-12-31")
  december = Summary { ..north(), name: "north_december", period: held, cost: 4 }
  plan = plan_with([north(), december], "2026-01-22")
  expect reads(plan) == ["daily 400", "monthly 20", "daily 400"]
  expect plan.rejected.map(it => "{it}") == [
    "rejected north for 2026-01-22 to 2026-01-31 (cost 50): it only covers region in (North)",
    "rejected north_december for 2026-12-01 to 2026-12-10 (cost 40): it only covers region in (North)",
  ]
}
