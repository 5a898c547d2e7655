fn place(nestings: [(Str, Str)]) -> Dimension {
  Dimension {
    name: "place",
    levels: ["store", "city", "region", "district"],
    nestings: nestings.map(((level, parent)) => Nesting { level, parent }),
  }
}

test "levels nest through a chain, upward only, and not across branches" {
  levels = Levels([place([("city", "region"), ("store", "city"), ("store", "district")])])
  expect levels.nests_in("store", "store") and levels.nests_in("store", "region")
  expect not levels.nests_in("region", "city")
  expect not levels.nests_in("city", "district") and not levels.nests_in("district", "region")
  expect levels.dimension_of("city") == "place"
}

test "the order of a dimension's levels says nothing about how they nest" {
  expect not Levels([place([])]).nests_in("store", "city")
}

test "levels can't nest in a circle" {
  expect Levels([place([("store", "city"), ("city", "store")])]) fails :circular_levels(_)
  expect Levels([place([("city", "city")])]) fails :circular_levels(["city"])
}

test "a level can't nest in another dimension's" {
  product = Dimension { name: "product", levels: ["brand"] }
  expect Levels([product, place([("store", "brand")])]) fails :foreign_level("brand", "place")
  expect Levels([product, place([("brand", "store")])]) fails :foreign_level("brand", "place")
}

test "names can't be used twice" {
  buyer = Dimension { name: "buyer", levels: ["city"] }
  expect Levels([place([]), place([])]) fails :duplicate_dimension("place")
  expect Levels([place([]), buyer]) fails :duplicate_level("city")
  expect Levels([Dimension { name: "twins", levels: ["a", "a"] }]) fails :duplicate_level("a")
}

test "nobody can declare time, and so say that weeks nest in months" {
  nestings: List<Nesting> = [Nesting { level: "week", parent: "month" }]
  own_time = Dimension { name: "time", levels: ["week", "month"], nestings }
  expect Levels([own_time]) fails :duplicate_dimension("time")
}
