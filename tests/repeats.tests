// A request that's gathered from several places may name a measure, a level or a filter twice.

import summaries { Request, Summary }
import ./shop { catalog, only, summary, year_2026 }

test "a measure, a level and a filter that are given twice lead to one step or reason each" {
  by_city = Summary { ..summary("by_city", :month, 4), levels: ["city"] }
  budget = Summary { ..summary("budget", :month, 2), measures: ["stock"], levels: ["region"] }
  oslo = only("city", ["Oslo"])
  plan = catalog([by_city, budget]).plan(Request {
    measures: ["sales", "sales"],
    period: year_2026(),
    grain: :month,
    levels: ["city", "city"],
    filters: [oslo, oslo],
  })

  expect plan.measures.map(it => it.name) == ["sales", "sales"]
  expect "{plan}" == """
    read by_city for 2026-01-01 to 2026-12-31 (cost 48)
      keep city in (Oslo)
    total cost 48
    rejected budget (cost 24): it doesn't hold sales; it has no level that nests in city; it can't be narrowed to city in (Oslo)
    """
}

test "a filter that a summary gives twice is one reason, where it first comes" {
  (north, tea) = (only("region", ["North"]), only("item", ["tea"]))
  narrow = Summary { ..summary("narrow", :month, 1), filters: [north, tea, north] }
  shop = catalog([narrow, summary("monthly", :month, 2)])
  plan = shop.plan(Request { measures: ["sales"], period: year_2026() })
  expect plan.rejected[0].reasons == [:too_narrow(north), :too_narrow(tea)]
}
