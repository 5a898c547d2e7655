// A request that's gathered from several places may name a measure, a level or a filter twice.
// A group that's gathered from a table's rows may list a member many times.

import random
import summaries { NoAnswer, Request, Summary }
import ./places { Places }
import ./shop { catalog, only, summary, year_2026 }
import ./slips
import ./world { Case, Hierarchy }

test "a measure, a level and a filter that are given twice lead to one step or reason each" {
  by_city = Summary { ..summary("by_city", :month, 4), levels: ["city"] }
  budget = Summary { ..summary("budget", :month, 2), measures: ["shelf space"], levels: ["region"] }
  oslo = only("city", ["Oslo"])
  plan = catalog([by_city, budget]).plan(Request {
    measures: ["sales", "sales"],
    period: year_2026(),
    grain: :month,
    levels: ["city", "city"],
    filters: [oslo, oslo],
  })

  expect plan.measures.map(it => it.name) == ["sales", "sales"]
  expect "{plan}" == """
    read by_city for 2026-01-01 to 2026-12-31 (cost 48)
      keep city in (Oslo)
    total cost 48
    rejected budget (cost 24): it doesn't hold sales; it has no level that nests in city; it can't be narrowed to city in (Oslo)
    """
}

test "a filter that a summary gives twice is one reason, where it first comes" {
  (north, tea) = (only("region", ["North"]), only("item", ["tea"]))
  narrow = Summary { ..summary("narrow", :month, 1), filters: [north, tea, north] }
  shop = catalog([narrow, summary("monthly", :month, 2)])
  plan = shop.plan(Request { measures: ["sales"], period: year_2026() })
  expect plan.rejected[0].reasons == [:too_narrow(north), :too_narrow(tea)]
}

// Gives some of the items again, each somewhere after its first place.
fn repeat_some<T: Copy>(edit rng: random.Rng, edit items: List<T>) {
  for at in reverse 0..items.size {
    for _ in 0..rng.below(3) { items.insert(at + 1 + rng.below(items.size - at), items[at]) }
  }
}

fn answer(case: Case) -> Text {
  plan = case.catalog().plan(case.request) catch NoAnswer(e) { return "{e}" }
  expect plan.measures.map(it => it.name) == case.request.measures
  "{plan}"
}

test "repeating what a request or a summary says changes only the plan's measures" {
  set_time_limit(120s)
  hierarchy = each(Hierarchy.all)
  for seed in 0..1_000 {
    var case = world.make_case(hierarchy, u64(seed)), rng = random.new(u64(seed))
    expected = answer(case)
    repeat_some(edit rng, edit case.request.measures)
    repeat_some(edit rng, edit case.request.levels)
    repeat_some(edit rng, edit case.request.filters)
    for edit it in case.stored {
      repeat_some(edit rng, edit it.measures)
      repeat_some(edit rng, edit it.levels)
      repeat_some(edit rng, edit it.filters)
    }

    expect answer(case) == expected
  }
}

fn repeat_members(edit known: Places, seed: u64) {
  var rng = random.new(seed)
  for edit nesting in known.nestings {
    for edit group in nesting.groups { repeat_some(edit rng, edit group.members) }
  }
}

test "repeating a group's members changes no answer" {
  set_time_limit(120s)
  hierarchy = each(Hierarchy.all)
  for seed in 0..1_000 {
    var case = world.make_case(hierarchy, u64(seed))
    expected = answer(case)
    repeat_members(edit case.places, u64(seed))
    expect answer(case) == expected
  }
}

test "repeating a group's members doesn't change whether a catalog is refused, or why" {
  set_time_limit(120s)
  var refused = 0
  for seed in 0..5_000 {
    var known = slips.with_a_slip(u64(seed))
    expected = known.mistake()
    repeat_members(edit known, u64(seed))
    expect known.mistake() == expected
    if expected is not none { refused += 1 }
  }

  expect 500 < refused < 4_500
}
