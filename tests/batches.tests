// Requests that give a batch size.

import summaries { Catalog, Grain, Invalid, Request, Summary }
import ./shop { days }

fn catalog() -> Catalog {
  weekly = shop.summary("weekly", :week, 1)
  daily = Summary { ..weekly, name: "daily", grain: :day, cost: 40, overhead: 5 }
  closed = days("2026-01-01", "2026-11-30")
  monthly = Summary { ..weekly, name: "monthly", grain: :month, period: closed, cost: 2 }
  shop.catalog([daily, weekly, monthly])
}

fn sales_by(grain: Grain, first: Str, last: Str, batch_days: Int?) -> Request {
  Request { measures: ["sales"], period: days(first, last), grain, batch_days }
}

fn daily_sales(batch_days: Int?) -> Request {
  sales_by(:day, "2026-01-01", "2026-03-10", batch_days)
}

fn monthly_stock(batch_days: Int?) -> Request {
  Request { ..sales_by(:month, "2026-11-01", "2026-12-31", batch_days), measures: ["stock"] }
}

test "a long part is fetched in batches, and its overhead is paid once" {
  expect "{catalog().plan(daily_sales(30))}" == """
    read daily for 2026-01-01 to 2026-03-10 (cost 2765)
      fetch 2026-01-01 to 2026-01-30
      fetch 2026-01-31 to 2026-03-01
      fetch 2026-03-02 to 2026-03-10
    total cost 2765
    rejected monthly (cost 6): months don't nest in days; none of its totals ends on 2026-03-10
    rejected weekly (cost 11): weeks don't nest in days; none of its totals ends on 2026-03-10
    """
}

test "a part with one batch, or with none, prints no fetch lines" {
  request = daily_sales(each(some(69), some(9_223_372_036_854_775_807), none))
  plan = catalog().plan(request)
  expect plan.parts[0].batches == if request.batch_days is none { [] } else { [request.period] }
  expect "{plan}" == """
    read daily for 2026-01-01 to 2026-03-10 (cost 2765)
    total cost 2765
    rejected monthly (cost 6): months don't nest in days; none of its totals ends on 2026-03-10
    rejected weekly (cost 11): weeks don't nest in days; none of its totals ends on 2026-03-10
    """
}

test "with a size of 1, each day is a batch" {
  request = daily_sales(1)
  batches = catalog().plan(request).parts[0].batches
  dates = request.period.first().through(request.period.last())
  expect batches.size == 69 and batches == dates.map(date => days("{date}", "{date}"))
}

test "each part has batches of its own" {
  plan = catalog().plan(sales_by(:month, "2026-11-01", "2026-12-31", 30))
  expect plan.parts[0].batches == [days("2026-11-01", "2026-11-30")]
  expect "{plan}" == """
    read monthly for 2026-11-01 to 2026-11-30 (cost 2)
    read daily for 2026-12-01 to 2026-12-31 (cost 1245)
      fetch 2026-12-01 to 2026-12-30
      fetch 2026-12-31 to 2026-12-31
      turn the dates into months
      combine along time
    total cost 1247
    rejected weekly (cost 10): weeks don't nest in months; none of its totals starts on 2026-11-01
    """
}

test "a weekly summary is fetched four weeks at a time" {
  expect "{catalog().plan(sales_by(:week, "2026-01-05", "2026-03-01", 28))}" == """
    read weekly for 2026-01-05 to 2026-03-01 (cost 8)
      fetch 2026-01-05 to 2026-02-01
      fetch 2026-02-02 to 2026-03-01
    total cost 8
    rejected monthly (cost 6): months don't nest in weeks; none of its totals starts on 2026-01-05; none of its totals ends on 2026-03-01
    """
}

test "a balance beside sales is taken once, after all of the batches" {
  request = sales_by(:month, "2026-12-01", "2026-12-10", 4)
  expect "{catalog().plan(Request { ..request, measures: ["sales", "stock"] })}" == """
    read daily for 2026-12-01 to 2026-12-10 (cost 405)
      fetch 2026-12-01 to 2026-12-04
      fetch 2026-12-05 to 2026-12-08
      fetch 2026-12-09 to 2026-12-10
      take stock at closing
      turn the dates into months
      combine along time
    total cost 405
    rejected weekly (cost 2): weeks don't nest in months; none of its totals starts on 2026-12-01; none of its totals ends on 2026-12-10
    rejected monthly (cost 2): it only covers 2026-01-01 to 2026-11-30
    """
}

test "a request for balances alone has no batches" {
  plan = catalog().plan(monthly_stock(7))
  expect plan == catalog().plan(monthly_stock(none))
  expect plan.parts.all(it => it.batches.is_empty())
  expect plan.parts[1].totals == [days("2026-12-31", "2026-12-31")]
  expect "{plan}".lines().filter(line => line.starts_with("read")) == [
    "read monthly at closing for 2026-11-01 to 2026-11-30 (cost 2)",
    "read daily at closing for 2026-12-01 to 2026-12-31 (cost 45)",
  ]
}

test "a size below 1 is invalid, even for balances alone or where there's no plan" {
  size = each(0, -3, Int.min_value())
  unanswered = sales_by(:day, "2030-01-01", "2030-01-31", size)
  request = each(daily_sales(size), monthly_stock(size), unanswered)
  expect catalog().plan(request) fails Invalid.empty_batch
}

test "a wrong name is reported before a wrong size" {
  expect catalog().plan(Request { ..daily_sales(0), measures: ["sale"] }) fails :unknown_measure(
    "sale"
  )
}

// Exactly 30 days would end on January 30, and leave January's total in two batches.
test "no batch splits a stored total, whatever the requested grain" {
  expect "{catalog().plan(sales_by(:quarter, "2026-01-01", "2026-03-31", 30))}".lines()[..4] == [
    "read monthly for 2026-01-01 to 2026-03-31 (cost 6)",
    "  fetch 2026-01-01 to 2026-01-31",
    "  fetch 2026-02-01 to 2026-02-28",
    "  fetch 2026-03-01 to 2026-03-31",
  ]

  expect catalog().plan(sales_by(:week, "2026-01-01", "2026-03-01", 30)).parts[0].batches == [
    days("2026-01-01", "2026-01-25"),
    days("2026-01-26", "2026-02-22"),
    days("2026-02-23", "2026-03-01"),
  ]
}
