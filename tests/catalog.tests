import summaries { Balance, Catalog, Dimension, Group, Measure, Nesting, Summary }
import ./shop { catalog, dimensions, only, summary }

test "a catalog keeps its summaries in order" {
  stored = catalog([summary("b", :day, 1), summary("a", :month, 1)]).summaries
  expect stored.map(it => it.name) == ["b", "a"]
}

test "a summary has a name of its own, and uses only known names" {
  daily = summary("daily", :day, 1)
  expect catalog([daily, daily]) fails :duplicate_summary("daily")
  expect catalog([Summary { ..daily, measures: ["sale"] }]) fails :unknown_measure("sale")
  expect catalog([Summary { ..daily, levels: ["town"] }]) fails :unknown_level("town")
  expect catalog([Summary { ..daily, filters: [only("town", ["Oslo"])] }]) fails :unknown_level(
    "town"
  )
  expect catalog([Summary { ..daily, filters: [only("city", [])] }]) fails :empty_filter("city")
}

test "a measure has a name of its own, and combines along dimensions, not levels" {
  sales = Measure { name: "sales", along: ["time"] }
  expect Catalog(dimensions(), [sales, sales], []) fails :duplicate_measure("sales")
  expect Catalog(dimensions(), [Measure { ..sales, along: ["city"] }], []) fails :unknown_dimension(
    "city"
  )
}

test "a balance may be combined along any dimension but time" {
  stock = Measure { name: "stock", along: ["place", "product"], balance: each(Balance.all) }
  expect Catalog(dimensions(), [stock], []) succeeds

  added_up = Measure { ..stock, along: ["time", "place"] }
  expect Catalog(dimensions(), [added_up], []) fails :balance_along_time("stock")
}

// Stores lie in cities and in districts, and both of those lie in regions.
fn with_regions(by_city: [Group], by_district: [Group]) -> Catalog {
  cities: List<Group> = [group("Oslo", ["s1", "s2"]), group("Bergen", ["s3"])]
  districts: List<Group> = [group("Inland", ["s1"]), group("Coast", ["s2", "s3"])]
  nestings: List<Nesting> = [
    Nesting { level: "store", parent: "city", groups: cities },
    Nesting { level: "store", parent: "district", groups: districts },
    Nesting { level: "city", parent: "region", groups: by_city },
    Nesting { level: "district", parent: "region", groups: by_district },
  ]

  Catalog([Dimension { ..dimensions()[0], nestings }], [], [])
}

fn group(name: Str, take members: List<Text>) -> Group { Group { name, members } }

// A summary of Oslo alone would be taken to cover the North, and s3 would be lost.
test "a region can't leave out a city whose store lies in it by another route" {
  north = group("North", ["Inland", "Coast"])
  just_oslo = group("North", ["Oslo"])
  expect with_regions([just_oslo], [north]) fails :incomplete_group("North", "Bergen")
  expect with_regions([group("North", ["Oslo", "Bergen"])], [north]) succeeds
}

// Oslo's total would be counted toward a region that it only partly belongs to.
test "a city that nests in a region can't have stores in two" {
  regions = [group("East", ["Inland"]), group("West", ["Coast"])]
  expect with_regions([], regions) fails :two_parents("Oslo", "East", "West")
}

// Stores lie in cities and in districts, and all three lie in regions. A nesting has no groups
// unless they're given here.
fn described(listed: [(Str, Str, Group)]) -> Catalog {
  var nestings = List<Nesting>()
  for (level, parent) in [
    ("store", "city"),
    ("store", "district"),
    ("store", "region"),
    ("city", "region"),
    ("district", "region"),
  ] {
    groups = listed.filter(it => it.0 == level and it.1 == parent).map(it => it.2)
    nestings.push(Nesting { level, parent, groups })
  }

  Catalog([Dimension { ..dimensions()[0], nestings }], [], [])
}

// A summary of s1 alone would be taken to cover the North, and s2 would be lost.
test "a region can't leave out a store whose city lies in it by way of another store" {
  oslo = ("store", "city", group("Oslo", ["s1", "s2"]))
  just_one = ("store", "region", group("North", ["s1"]))
  expect described([oslo, just_one]) fails :incomplete_group("North", "s2")
  expect described([oslo, ("store", "region", group("North", ["s1", "s2"]))]) succeeds
}

// The Coast's total would be counted toward a region that it only partly belongs to.
test "a district can't join two cities that lie in different regions" {
  expect described([
    ("store", "city", group("Oslo", ["s1", "s2"])),
    ("store", "city", group("Rome", ["s3", "s4"])),
    ("store", "district", group("Coast", ["s2", "s3"])),
    ("store", "district", group("Hills", ["s1"])),
    ("store", "district", group("Plain", ["s4"])),
    ("district", "region", group("North", ["Hills"])),
    ("city", "region", group("South", ["Rome"])),
  ]) fails :two_parents(_, _, _)
}

// A summary of s1 alone would be taken to cover Oslo, and so the North, and s2 would be lost.
test "a store that's in a region can't be left out of all of the region's cities" {
  stores = ("store", "region", group("North", ["s1", "s2"]))
  oslo = ("store", "city", group("Oslo", ["s1"]))
  cities = ("city", "region", group("North", ["Oslo"]))
  expect described([stores, oslo, cities]) fails :no_place("s2", "North", "city")

  // Bergen's stores aren't listed, so s2 may be there.
  expect described([stores, oslo, ("city", "region", group("North", ["Oslo", "Bergen"]))]) succeeds
}

test "a city may have no stores yet" {
  expect described([
    ("store", "region", group("North", ["s1"])),
    ("store", "city", group("Oslo", ["s1"])),
    ("city", "region", group("North", ["Oslo", "Bergen"])),
  ]) succeeds
}

// A summary of the East alone would be taken to cover the Coast, and s1 would be lost.
test "a district's store can't be in one region if all of the district's cities are in another" {
  with_store_in = [group("East", ["s1"]), group("West", ["s1"])].map(region => Dimension {
    ..dimensions()[0],
    nestings: [
      Nesting { level: "store", parent: "city" },
      Nesting { level: "store", parent: "district", groups: [group("Coast", ["s1"])] },
      Nesting { level: "store", parent: "region", groups: [region] },
      Nesting { level: "city", parent: "district", groups: [group("Coast", ["Oslo"])] },
      Nesting { level: "city", parent: "region", groups: [group("East", ["Oslo"])] },
    ],
  })

  expect Catalog([with_store_in[0]], [], []) succeeds
  expect Catalog([with_store_in[1]], [], []) fails :no_place("s1", "Coast", "city")
}
