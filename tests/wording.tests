import summaries { BadPeriod, Grain, Invalid, Request, Summary }
import ./shop { catalog, days, only, refusal, summary, year_2026 }

test "a plan reads as a list of instructions" {
  shop = catalog([Summary { ..summary("daily", :day, 1), levels: ["city", "item"] }])
  request = Request {
    measures: ["sales"],
    period: year_2026(),
    levels: ["region"],
    filters: [only("item", ["tea"]), only("region", ["North", "South"])],
  }

  expect "{shop.plan(request)}" == """
    read daily for 2026-01-01 to 2026-12-31 (cost 365)
      keep item in (tea)
      keep region in (North, South), going by city
      look up region from city
      drop item
      combine along place
      drop the dates
      combine along time
    total cost 365
    """
}

test "a refusal gives every reason" {
  stored = Summary { ..summary("poor", :week, 1), measures: [], filters: [only("city", ["Rome"])] }
  request = Request {
    measures: ["sales"],
    period: days("2026-01-02", "2026-01-03"),
    grain: :month,
    levels: ["store"],
    filters: [only("item", ["tea"])],
  }

  reasons = [
    "it doesn't hold sales",
    "weeks don't nest in months",
    "it has no level that nests in store",
    "it only covers city in (Rome)",
    "it can't be narrowed to item in (tea)",
    "none of its totals starts on 2026-01-02",
    "none of its totals ends on 2026-01-03",
  ]

  expect "{refusal(catalog([stored]), request)}".lines() == [
    "no plan covers the request, and none gets as far as 2026-01-02",
    "rejected poor (cost 1): {reasons.join("; ")}",
  ]
}

test "a grain says when it starts, unless that's as usual" {
  usual: List<Grain> = [:day, :week, :month, :quarter, :year, :whole]
  expect "{usual}" == "[days, weeks, months, quarters, years, whole periods]"
  expect "{Grain.week_from(:sunday)}" == "weeks from Sunday"
  expect "{Grain.quarter_from(2)}" == "quarters from February"
  expect "{Grain.year_from(12)}" == "years from December"
}

test "a bad period is quoted" {
  expect "{BadPeriod.not_a_date("May")}" == `"May" isn't a date in the form YYYY-MM-DD`
  expect "{BadPeriod.backward(year_2026().last(), year_2026().first())}"
    == "the period from 2026-12-31 to 2026-01-01 ends before it starts"
}

fn wording(mistake: Invalid) -> Text { "{mistake}" }

test wording {
  :duplicate_dimension("time")       => "there is already a dimension named time"
  :duplicate_level("city")           => "there is already a level named city"
  :unknown_level("town")             => "there is no level named town"
  :foreign_level("item", "place")    => "item isn't a level of place"
  :circular_levels(["a", "b"])       => "these levels nest in a circle: a, b"
  :empty_group("Oslo")               => "the group Oslo has no members"
  :two_parents("s1", "Oslo", "Rome") => "s1 can't be in both Oslo and Rome"
  :duplicate_group("Oslo")           => "the members of Oslo are listed twice for one level"
  :incomplete_group("North", "Oslo") => "Oslo lies in North, but isn't among its members"
  :no_place("s2", "North", "city")   => "s2 lies in North, but can't be in any city that North lists"
  :duplicate_measure("sales")        => "there is already a measure named sales"
  :balance_along_time("stock")       => "stock is a balance, so it can't be combined along time"
  :duplicate_summary("daily")        => "there is already a summary named daily"
  :unknown_dimension("city")         => "there is no dimension named city"
  :unknown_measure("sale")           => "there is no measure named sale"
  :empty_filter("city")              => "the filter on city has no members"
  :empty_batch                       => "a batch must have at least one day"
  :no_measures                       => "a request must have at least one measure"
}
