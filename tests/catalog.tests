import summaries { Catalog, Measure, Summary }
import ./shop { catalog, dimensions, only, summary }

test "a catalog keeps its summaries in order" {
  stored = catalog([summary("b", :day, 1), summary("a", :month, 1)]).summaries
  expect stored.map(it => it.name) == ["b", "a"]
}

test "a summary has a name of its own, and uses only known names" {
  daily = summary("daily", :day, 1)
  expect catalog([daily, daily]) fails :duplicate_summary("daily")
  expect catalog([Summary { ..daily, measures: ["sale"] }]) fails :unknown_measure("sale")
  expect catalog([Summary { ..daily, levels: ["town"] }]) fails :unknown_level("town")
  expect catalog([Summary { ..daily, filters: [only("town", ["Oslo"])] }]) fails :unknown_level(
    "town"
  )
  expect catalog([Summary { ..daily, filters: [only("city", [])] }]) fails :empty_filter("city")
}

test "a measure has a name of its own, and combines along dimensions, not levels" {
  sales = Measure { name: "sales", along: ["time"] }
  expect Catalog(dimensions(), [sales, sales], []) fails :duplicate_measure("sales")
  expect Catalog(dimensions(), [Measure { ..sales, along: ["city"] }], []) fails :unknown_dimension(
    "city"
  )
}
