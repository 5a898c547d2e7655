// A requested total may have some of its days in one part, and the rest in others.

import summaries { Catalog, Request, Step, Summary }
import ./shop { catalog, days, held, year_2026 }

fn loaded_to_april_10() -> Catalog {
  catalog([
    held("monthly", :month, "2026-01-01", "2026-04-10"),
    Summary { ..held("daily", :day, "2026-01-01", "2026-12-31"), cost: 5 },
  ])
}

test "a month so far is turned into its month, to merge with the rest of it" {
  april = Request { measures: ["sales"], period: days("2026-04-01", "2026-04-30"), grain: :month }
  plan = loaded_to_april_10().plan(april)
  expect "{plan}" == """
    read monthly for 2026-04-01 to 2026-04-10 (cost 1)
      turn the dates into months
    read daily for 2026-04-11 to 2026-04-30 (cost 100)
      turn the dates into months
      combine along time
    then combine along time
    total cost 101
    """

  with_stock = loaded_to_april_10().plan(Request { ..april, measures: ["sales", "stock"] })
  first: List<Step> = [:take_at("stock", :closing)]
  expect with_stock.parts.map(it => it.steps) == plan.parts.map(it => first + it.steps)
}

test "a month so far needs no step if the rest of it isn't requested" {
  so_far = Request { measures: ["sales"], period: days("2026-04-01", "2026-04-10"), grain: :month }
  expect "{loaded_to_april_10().plan(so_far)}"
    == "read monthly for 2026-04-01 to 2026-04-10 (cost 1)\ntotal cost 1"
}

test "only the parts that share a month turn their months into months" {
  monthly = catalog([
    held("old", :month, "2026-01-01", "2026-04-10"),
    held("new", :month, "2026-04-11", "2026-11-30"),
    held("december", :month, "2026-12-01", "2026-12-31"),
  ])

  request = Request { measures: ["sales"], period: year_2026(), grain: :month }
  expect "{monthly.plan(request)}" == """
    read old for 2026-01-01 to 2026-04-10 (cost 4)
      turn the dates into months
    read new for 2026-04-11 to 2026-11-30 (cost 8)
      turn the dates into months
    read december for 2026-12-01 to 2026-12-31 (cost 1)
    then combine along time
    total cost 13
    """
}

test "single totals drop their dates if they make up the requested one together" {
  halves = catalog([
    held("h1", :whole, "2026-01-01", "2026-06-30"),
    held("h2", :whole, "2026-07-01", "2026-12-31"),
  ])

  expect "{halves.plan(Request { measures: ["sales"], period: year_2026() })}" == """
    read h1 for 2026-01-01 to 2026-06-30 (cost 1)
      drop the dates
    read h2 for 2026-07-01 to 2026-12-31 (cost 1)
      drop the dates
    then combine along time
    total cost 2
    """
  expect "{halves.plan(Request { measures: ["sales"], period: days("2026-01-01", "2026-06-30") })}"
    == "read h1 for 2026-01-01 to 2026-06-30 (cost 1)\ntotal cost 1"
}

test "parts that share a month each have their own batches" {
  period = days("2026-03-01", "2026-04-30")
  request = Request { measures: ["sales"], period, grain: :month, batch_days: 15 }
  expect "{loaded_to_april_10().plan(request)}" == """
    read monthly for 2026-03-01 to 2026-04-10 (cost 2)
      fetch 2026-03-01 to 2026-03-31
      fetch 2026-04-01 to 2026-04-10
      turn the dates into months
    read daily for 2026-04-11 to 2026-04-30 (cost 100)
      fetch 2026-04-11 to 2026-04-25
      fetch 2026-04-26 to 2026-04-30
      turn the dates into months
      combine along time
    then combine along time
    total cost 102
    """
}

test "quarters are turned into fiscal ones with the same periods only if parts share one" {
  quarterly = catalog([
    held("old", :quarter, "2026-01-01", "2026-05-15"),
    held("new", :quarter, "2026-05-16", "2026-12-31"),
  ])

  request = Request { measures: ["sales"], period: year_2026(), grain: :quarter_from(4) }
  expect "{quarterly.plan(request)}" == """
    read old for 2026-01-01 to 2026-05-15 (cost 2)
      turn the dates into quarters from April
    read new for 2026-05-16 to 2026-12-31 (cost 3)
      turn the dates into quarters from April
    then combine along time
    total cost 5
    """
  expect "{quarterly.plan(Request { ..request, period: days("2026-01-01", "2026-03-31") })}"
    == "read old for 2026-01-01 to 2026-03-31 (cost 1)\ntotal cost 1"
}
