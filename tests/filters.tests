// How a request's filters are compared with a summary's, and how they're printed.

import summaries { Catalog, Cost, Dimension, Filter, Plan, Request, Summary }
import ./places { nesting }
import ./shop { only, year_2026 }

fn of_chains(name: Str, take chains: List<Text>, cost: Cost) -> Summary {
  Summary { ..shop.summary(name, :year, cost), levels: ["store"], filters: [only("chain", chains)] }
}

test "what was found for one summary's chains isn't taken to hold for another's" {
  place = Dimension {
    name: "place",
    levels: ["store", "country", "chain"],
    nestings: [
      nesting("store", "country", [("US", "s1 s2")]),
      nesting("store", "chain", [("Acme", "s1"), ("Bolt", "s2"), ("Cato", "s3")]),
    ],
  }

  var stored: List<Summary> = [
    of_chains("a", ["Acme"], 1),
    of_chains("bc", ["Bolt", "Cato"], 2),
    of_chains("ab", ["Acme", "Bolt"], 3),
  ]

  if each(false, true) { stored.reverse() }
  catalog = Catalog([place, shop.dimensions()[1]], shop.measures(), stored)
  filters = [only("country", ["US"])]
  plan = catalog.plan(Request { measures: ["sales"], period: year_2026(), grain: :year, filters })
  expect "{plan}" == """
    read ab for 2026-01-01 to 2026-12-31 (cost 3)
      combine along place
    total cost 3
    rejected a (cost 1): it only covers chain in (Acme)
    rejected bc (cost 2): it only covers chain in (Bolt, Cato)
    """
}

fn plan_by_city(take filters: List<Filter>) -> Plan {
  cities = Summary { ..shop.summary("cities", :year, 1), levels: ["city"] }
  request = Request {
    measures: ["sales"],
    period: year_2026(),
    grain: :year,
    levels: ["city"],
    filters,
  }

  shop.catalog([cities]).plan(request)
}

test "filters that list the same members in different orders are both applied" {
  plan = plan_by_city([only("city", ["Oslo", "Bergen"]), only("city", ["Bergen", "Oslo"])])
  expect "{plan}" == """
    read cities for 2026-01-01 to 2026-12-31 (cost 1)
      keep city in (Oslo, Bergen)
      keep city in (Bergen, Oslo)
    total cost 1
    """
}

test "a member's name is neither checked nor quoted" {
  expect "{plan_by_city([only("city", ["Olso"])]).parts[0].steps}" == "[keep city in (Olso)]"
  expect "{plan_by_city([only("city", ["Washington, DC"])]).parts[0].steps}"
    == "[keep city in (Washington, DC)]"
}
