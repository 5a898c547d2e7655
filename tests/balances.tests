// Requests for stock, which is a closing balance, and for cash, which is an opening one.

import summaries { Catalog, Grain, Request, Summary }
import ./shop { days, held, refusal }

fn daily() -> Summary {
  Summary { ..shop.summary("daily", :day, 40), levels: ["region"] }
}

fn stored() -> List<Summary> {
  closed = days("2026-01-01", "2026-11-30")
  [
    daily(),
    Summary { ..daily(), name: "weekly", grain: :week, cost: 1 },
    Summary { ..daily(), name: "monthly", grain: :month, period: closed, cost: 2 },
  ]
}

pub fn catalog() -> Catalog { shop.catalog(stored()) }

pub fn ask(take names: List<Text>, first: Str, last: Str, grain: Grain = :month) -> Request {
  Request { measures: names, period: days(first, last), grain, levels: ["region"] }
}

test "beside sales, stock is taken at closing before anything is combined" {
  expect "{catalog().plan(ask(["sales", "stock"], "2026-01-01", "2026-12-10", :year))}" == """
    read monthly for 2026-01-01 to 2026-11-30 (cost 22)
      take stock at closing
      turn the dates into years
      combine along time
    read daily for 2026-12-01 to 2026-12-10 (cost 400)
      take stock at closing
      turn the dates into years
      combine along time
    then combine along time
    total cost 422
    rejected weekly (cost 50): weeks don't nest in years; none of its totals ends on 2026-12-10
    """
}

test "only a measure that isn't a balance keeps totals from being combined along time" {
  request = ask(["stock", "customers"], "2026-01-01", "2026-03-31")
  expect "{catalog().plan(request)}"
    == "read monthly for 2026-01-01 to 2026-03-31 (cost 6)\ntotal cost 6"
  expect "{refusal(catalog(), Request { ..request, grain: :quarter }).rejected[0]}"
    == "rejected monthly (cost 6): customers can't be combined along time"
}

test "a part takes each balance once, in the request's order, and only if that blanks something" {
  names: List<Text> = ["stock", "sales", "cash", "stock"]
  plan = catalog().plan(ask(names, "2026-10-01", "2026-12-01", :quarter))
  expect plan.parts.map(it => "{it.steps}") == [
    "[take stock at closing, take cash at opening, turn the dates into quarters, combine along time]",
    "[take cash at opening, turn the dates into quarters]",
  ]
}

test "a closing balance is read from the totals that end on each last day" {
  request = ask(["stock"], "2026-01-22", "2026-12-10")
  plan = catalog().plan(request)
  expect "{plan}" == """
    read monthly at closing for 2026-01-22 to 2026-11-30 (cost 22)
    read daily at closing for 2026-12-01 to 2026-12-10 (cost 40)
      turn the dates into months
    total cost 62
    rejected weekly (cost 12): weeks don't nest in months; none of its totals ends on 2026-01-31
    """
  expect plan.parts[0].totals.size == 11
  expect plan.parts[0].totals[0] == days("2026-01-01", "2026-01-31")
  expect plan.parts[1].totals == [days("2026-12-10", "2026-12-10")]

  north = Summary { ..daily(), name: "north", cost: 6, filters: [shop.only("region", ["North"])] }
  expect "{shop.catalog(stored() + [north]).plan(request)}" == """
    {plan}
    rejected north for 2026-12-01 to 2026-12-10 (cost 6): it only covers region in (North)
    """
}

test "an opening balance is read from the totals that start on each first day" {
  expect "{catalog().plan(ask(["cash"], "2026-01-22", "2026-12-10"))}" == """
    read daily at opening for 2026-01-22 to 2026-01-31 (cost 40)
      turn the dates into months
    read monthly at opening for 2026-02-01 to 2026-11-30 (cost 20)
    read daily at opening for 2026-12-01 to 2026-12-10 (cost 40)
      turn the dates into months
    total cost 100
    rejected weekly (cost 12): weeks don't nest in months; none of its totals starts on 2026-01-22
    """
}

fn quarterly_stock() -> Request {
  Request { measures: ["stock"], period: shop.year_2026(), grain: :quarter }
}

test "November's stock doesn't stand in for the last quarter's" {
  expect "{catalog().plan(quarterly_stock())}" == """
    read monthly at closing for 2026-01-01 to 2026-09-30 (cost 6)
      combine along place
      turn the dates into quarters
    read daily at closing for 2026-10-01 to 2026-12-31 (cost 40)
      combine along place
      turn the dates into quarters
    total cost 46
    rejected weekly (cost 4): weeks don't nest in quarters; none of its totals ends on 2026-03-31
    """
}

test "a balance is combined only along the dimensions that it names" {
  request = Request { ..quarterly_stock(), measures: ["emptiest shelf"] }
  expect "{refusal(catalog(), request).rejected[2]}"
    == "rejected daily (cost 160): emptiest shelf can't be combined along place"
}

test "a summary needn't hold the days that aren't needed" {
  plan = catalog().plan(ask(["stock"], "2025-06-01", "2026-05-31", :whole))
  expect plan.parts[0].totals == [days("2026-05-25", "2026-05-31")]
  expect "{plan}" == """
    read weekly at closing for 2025-06-01 to 2026-05-31 (cost 1)
      drop the dates
    total cost 1
    """
}

test "a week doesn't answer for a month, even if they end on the same day" {
  expect "{catalog().plan(ask(["stock"], "2026-05-01", "2026-05-31"))}" == """
    read monthly at closing for 2026-05-01 to 2026-05-31 (cost 2)
    total cost 2
    rejected weekly (cost 1): weeks don't nest in months
    """
}

test "a total that gives both an opening and a closing balance is read once" {
  plan = catalog().plan(ask(["cash", "stock"], "2026-11-01", "2026-12-10"))
  expect "{plan}" == """
    read monthly at opening and closing for 2026-11-01 to 2026-11-30 (cost 2)
    read daily at opening and closing for 2026-12-01 to 2026-12-10 (cost 80)
      take cash at opening
      take stock at closing
      turn the dates into months
      combine along time
    total cost 82
    rejected weekly (cost 3): weeks don't nest in months; none of its totals starts on 2026-11-01; none of its totals ends on 2026-11-30
    """
  expect plan.parts.map(it => "{it.totals}")
    == ["[2026-11-01 to 2026-11-30]", "[2026-12-01 to 2026-12-01, 2026-12-10 to 2026-12-10]"]
}

test "a refusal is stuck on the first day of the earliest total that no summary can give" {
  expect "{refusal(catalog(), ask(["stock"], "2026-11-01", "2027-01-15"))}" == """
    no plan covers the request, and none gets as far as 2027-01-01
    rejected weekly (cost 3): weeks don't nest in months; it only covers 2026-01-01 to 2026-12-31; none of its totals ends on 2026-11-30
    rejected monthly (cost 6): it only covers 2026-01-01 to 2026-11-30
    rejected daily (cost 120): it only covers 2026-01-01 to 2026-12-31
    """
}

test "a part is read at opening and closing in either order, and its steps go by the request's" {
  plan = catalog().plan(ask(["stock", "cash", "stock"], "2026-12-01", "2026-12-10"))
  expect "{plan}".lines()[..4] == [
    "read daily at opening and closing for 2026-12-01 to 2026-12-10 (cost 80)",
    "  take stock at closing",
    "  take cash at opening",
    "  turn the dates into months",
  ]
}

test "balances can be read at both ends of the calendar, at the largest cost" {
  most = Int.max_value()
  all = Summary { ..daily(), period: days("0000-01-01", "9999-12-31"), cost: most, overhead: most }
  (first, last) = each(("0000-01-01", "0000-01-09"), ("9999-12-20", "9999-12-31"))
  plan = shop.catalog([all]).plan(ask(["cash", "stock"], first, last))
  expect plan.parts[0].totals == [days(first, first), days(last, last)]
  expect plan.cost == i128(most) * 3
}

test "a total's opening and closing balances aren't taken from two summaries" {
  halves = shop.catalog([
    held("h1", :day, "2026-01-01", "2026-06-30"),
    held("h2", :day, "2026-07-01", "2026-12-31"),
  ])

  both = Request { measures: ["cash", "stock"], period: shop.year_2026() }
  expect "{refusal(halves, both)}" == """
    no plan covers the request, and none gets as far as 2026-01-01
    rejected h1 (cost 2): it only covers 2026-01-01 to 2026-06-30
    rejected h2 (cost 2): it only covers 2026-07-01 to 2026-12-31
    """
  expect "{halves.plan(Request { ..both, measures: ["stock"] })}" == """
    read h2 at closing for 2026-01-01 to 2026-12-31 (cost 1)
      drop the dates
    total cost 1
    """
}

test "a refusal prices each grain by itself, and a tie goes in the catalog's order" {
  grains = shop.catalog([
    shop.summary("q", :quarter, 3),
    shop.summary("d", :day, 1),
    shop.summary("m", :month, 1),
    shop.summary("y", :year, 1),
  ])

  request = Request { measures: ["stock"], period: days("2026-01-01", "2027-03-31"), grain: :month }
  expect "{refusal(grains, request)}" == """
    no plan covers the request, and none gets as far as 2027-01-01
    rejected y (cost 2): years don't nest in months; it only covers 2026-01-01 to 2026-12-31; none of its totals ends on 2026-01-31
    rejected q (cost 15): quarters don't nest in months; it only covers 2026-01-01 to 2026-12-31; none of its totals ends on 2026-01-31
    rejected d (cost 15): it only covers 2026-01-01 to 2026-12-31
    rejected m (cost 15): it only covers 2026-01-01 to 2026-12-31
    """
}
