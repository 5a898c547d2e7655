import /tests/shop { only }

fn shop_schema() -> Schema { Schema(shop.dimensions(), shop.measures()) }

fn stored(take levels: List<Text>, take filters: List<Filter> = []) -> Summary {
  Summary { ..shop.summary("stored", :month, 1), levels, filters }
}

fn ask(measure: Str, take levels: List<Text>, take filters: List<Filter> = []) -> Request {
  Request { measures: [measure], period: shop.year_2026(), grain: :month, levels, filters }
}

fn expect_steps(summary: Summary, request: Request, expected: [Step]) {
  expect_obstacles(summary, request, [])
  expect steps(Question(shop_schema(), [summary], request), summary) == expected
}

fn expect_obstacles(summary: Summary, request: Request, expected: [Reason]) {
  expect obstacles(Question(shop_schema(), [summary], request), summary) == expected
}

test "a summary at the requested levels combines nothing, whatever the measure" {
  expect_steps(stored(["city", "item"]), ask("customers", ["item", "city"]), [])
  expect_steps(stored(["region", "city"]), ask("customers", ["city"]), [:drop("region")])
}

test "finer levels are rolled up" {
  steps: List<Step> = [:look_up("region", "store"), :combine("place"), :combine("product")]
  expect_steps(stored(["store", "item"]), ask("sales", ["region"]), steps)
}

test "a level that's named twice is looked up or dropped once" {
  twice: List<Text> = ["region", "region"]
  expect_steps(stored(twice + ["city"]), ask("sales", ["city"]), [:drop("region")])
  expect_steps(stored(["city"]), ask("sales", twice + ["city"]), [:look_up("region", "city")])
}

test "a coarser level, or one on another branch, can't be used" {
  expect_obstacles(stored([each("region", "district")]), ask("sales", ["city"]), [
    :lacks_level("city"),
  ])
}

test "a measure is combined only along the dimensions that it names" {
  expect_obstacles(stored(["store"]), ask("open hours", ["city"]), [
    :cannot_combine("open hours", "place"),
  ])
  expect_obstacles(stored(["item"]), ask("customers", []), [
    :cannot_combine("customers", "product"),
  ])
}

test "picking one member combines nothing, but picking two does" {
  oslo = only("city", ["Oslo", "Oslo"])
  expect_steps(stored(["city"]), ask("customers", [], [oslo]), [:keep(oslo, "city"), :drop("city")])

  refused: List<Reason> = [:cannot_combine("customers", "place")]
  expect_obstacles(stored(["store"]), ask("customers", [], [oslo]), refused)
  expect_obstacles(
    stored(["city"]),
    ask("customers", [], [only("city", ["Oslo", "Rome"])]),
    refused,
  )
}

test "a filtered summary answers only requests that stay inside its filter" {
  north = only("region", ["North"])
  oslo = only("city", ["Oslo"])
  summary = stored(["city"], [north])
  expect_steps(summary, ask("sales", ["city"], [oslo]), [:keep(oslo, "city")])
  expect_obstacles(summary, ask("sales", ["city"]), [:too_narrow(north)])
  expect_obstacles(summary, ask("sales", [], [only("city", ["Rome"])]), [:too_narrow(north)])
}

test "a filter needs a stored level, unless the summary has applied it already" {
  north = only("region", ["North"])
  oslo = only("city", ["Oslo"])
  expect_steps(stored([], [north]), ask("customers", [], [only("city", ["Oslo", "Bergen"])]), [])
  expect_obstacles(stored([], [north]), ask("sales", [], [oslo]), [:cannot_filter(oslo)])
}

test "every obstacle is given" {
  weekly = Summary { ..stored([]), grain: :week, measures: ["shelf space"] }
  reasons: List<Reason> = [
    :lacks_measure("sales"),
    :grain_does_not_nest(:week, :month),
    :lacks_level("item"),
  ]
  expect_obstacles(weekly, ask("sales", ["item"]), reasons)
}
