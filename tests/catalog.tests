import summaries { Balance, Catalog, Dimension, Measure, Nesting, Summary }
import ./places { nesting }
import ./shop { catalog, dimensions, only, summary }

test "a catalog keeps its summaries in order" {
  stored = catalog([summary("b", :day, 1), summary("a", :month, 1)]).summaries
  expect stored.map(it => it.name) == ["b", "a"]
}

test "a summary has a name of its own, and uses only known names" {
  daily = summary("daily", :day, 1)
  expect catalog([daily, daily]) fails :duplicate_summary("daily")
  expect catalog([Summary { ..daily, measures: ["sale"] }]) fails :unknown_measure("sale")
  expect catalog([Summary { ..daily, levels: ["town"] }]) fails :unknown_level("town")
  expect catalog([Summary { ..daily, filters: [only("town", ["Oslo"])] }]) fails :unknown_level(
    "town"
  )
  expect catalog([Summary { ..daily, filters: [only("city", [])] }]) fails :empty_filter("city")
}

test "a measure has a name of its own, and combines along dimensions, not levels" {
  sales = Measure { name: "sales", along: ["time"] }
  expect Catalog(dimensions(), [sales, sales], []) fails :duplicate_measure("sales")
  expect Catalog(dimensions(), [Measure { ..sales, along: ["city"] }], []) fails :unknown_dimension(
    "city"
  )
}

test "a balance may be combined along any dimension but time" {
  stock = Measure { name: "stock", along: ["place", "product"], balance: each(Balance.all) }
  expect Catalog(dimensions(), [stock], []) succeeds

  added_up = Measure { ..stock, along: ["time", "place"] }
  expect Catalog(dimensions(), [added_up], []) fails :balance_along_time("stock")
}

// Stores lie in cities and in districts, and both of those lie in regions. The listed nestings
// give the groups, and may add to that.
fn described(listed: [Nesting]) -> Catalog {
  var nestings: List<Nesting> = [
    nesting("store", "city", []),
    nesting("store", "district", []),
    nesting("city", "region", []),
    nesting("district", "region", []),
  ]

  nestings.extend(listed)
  Catalog([Dimension { ..dimensions()[0], nestings }], [], [])
}

const by_city = nesting("store", "city", [("Oslo", "s1 s2"), ("Bergen", "s3")])
const by_district = nesting("store", "district", [("Inland", "s1"), ("Coast", "s2 s3")])

// A summary of Oslo alone would be taken to cover the North, and s3 would be lost.
test "a region can't leave out a city whose store lies in it by another route" {
  north = nesting("district", "region", [("North", "Inland Coast")])
  just_oslo = nesting("city", "region", [("North", "Oslo")])
  both = nesting("city", "region", [("North", "Oslo Bergen")])
  expect described([by_city, by_district, just_oslo, north]) fails :incomplete_group(
    "North",
    "Bergen",
  )
  expect described([by_city, by_district, both, north]) succeeds
}

// Oslo's total would be counted toward a region that it only partly belongs to.
test "a city that nests in a region can't have stores in two" {
  regions = nesting("district", "region", [("East", "Inland"), ("West", "Coast")])
  expect described([by_city, by_district, regions]) fails :two_parents("Oslo", "East", "West")
}

// A summary of s1 alone would be taken to cover the North, and s2 would be lost.
test "a region can't leave out a store whose city lies in it by way of another store" {
  oslo = nesting("store", "city", [("Oslo", "s1 s2")])
  just_one = nesting("store", "region", [("North", "s1")])
  expect described([oslo, just_one]) fails :incomplete_group("North", "s2")
  expect described([oslo, nesting("store", "region", [("North", "s1 s2")])]) succeeds
}

// The Coast's total would be counted toward a region that it only partly belongs to.
test "a district can't join two cities that lie in different regions" {
  expect described([
    nesting("store", "city", [("Oslo", "s1 s2"), ("Rome", "s3 s4")]),
    nesting("store", "district", [("Coast", "s2 s3"), ("Hills", "s1"), ("Plain", "s4")]),
    nesting("store", "region", []),
    nesting("city", "region", [("South", "Rome")]),
    nesting("district", "region", [("North", "Hills")]),
  ]) fails :two_parents(_, _, _)
}

// A summary of s1 alone would be taken to cover Oslo, and so the North, and s2 would be lost.
test "a store that's in a region can't be left out of all of the region's cities" {
  oslo = nesting("store", "city", [("Oslo", "s1")])
  stores = nesting("store", "region", [("North", "s1 s2")])
  cities = nesting("city", "region", [("North", "Oslo")])
  expect described([oslo, stores, cities]) fails :no_place("s2", "North", "city")

  // Bergen's stores aren't listed, so s2 may be there.
  expect described([oslo, stores, nesting("city", "region", [("North", "Oslo Bergen")])]) succeeds
}

test "a city may have no stores yet" {
  expect described([
    nesting("store", "city", [("Oslo", "s1")]),
    nesting("store", "region", [("North", "s1")]),
    nesting("city", "region", [("North", "Oslo Bergen")]),
  ]) succeeds
}

// A summary of the East alone would be taken to cover the Coast, and s1 would be lost.
test "a district's store can't be in one region if all of the district's cities are in another" {
  with_store_in = ["East", "West"].map(region => Dimension {
    ..dimensions()[0],
    nestings: [
      nesting("store", "city", []),
      nesting("store", "district", [("Coast", "s1")]),
      nesting("store", "region", [(region, "s1")]),
      nesting("city", "district", [("Coast", "Oslo")]),
      nesting("city", "region", [("East", "Oslo")]),
    ],
  })

  expect Catalog([with_store_in[0]], [], []) succeeds
  expect Catalog([with_store_in[1]], [], []) fails :no_place("s1", "Coast", "city")
}
