// Made-up catalogs and requests for the shop, and a plain account of its stores and calendar. None
// of this calls the package's own rules.

import random
import summaries { Filter, Grain, Period, Request, Summary }
import time { Date }
import ./shop

pub const stores: List<Text> = ["s1", "s2", "s3", "s4"]
pub const items: List<Text> = ["tea", "jam"]

// What each of the stores belongs to at this level.
pub table owners(level: Str) -> List<Text> {
  "store"    => ["s1", "s2", "s3", "s4"]
  "city"     => ["Oslo", "Oslo", "Bergen", "Rome"]
  "region"   => ["North", "North", "North", "South"]
  "district" => ["Inland", "Coast", "Coast", "Inland"]
  else       => []
}

pub fn dimension_of(level: Str) -> Text {
  if level == "item" { "product" } else { "place" }
}

pub fn period_name(grain: Grain, date: Date) -> Text {
  match grain {
    :day => "{date}"
    :week => "week of {date.monday()}"
    :month => "{date.year_month()}"
    :quarter => "{date.year} Q{(date.month + 2) / 3}"
    :year => "{date.year}"
    :whole => "all"
    else => panic("the made-up cases have no other grain")
  }
}

pub fn allows(request: Request, dimension: Str) -> Bool {
  shop.measures().all(it => not request.measures.has(it.name) or it.along.has(dimension))
}

pub data Case { stored: List<Summary>, request: Request }

pub fn make_case(seed: u64) -> Case {
  var rng = random.new(seed), stored = List<Summary>()
  request = Request {
    measures: some_of(edit rng, ["stock", "open hours", "customers"], 6)
      + ["sales"]
      + some_of(edit rng, ["smallest sale", "largest sale"], 2),
    period: make_period(edit rng),
    grain: make_grain(edit rng),
    levels: make_levels(edit rng, 6),
    filters: make_filters(edit rng, 8),
  }

  // Most summaries resemble the request, or hardly any would be suitable.
  for number in 0..rng.below(12) {
    var summary = shop.summary("summary {number}", make_grain(edit rng), rng.below(6))
    summary.overhead = rng.below(3) * rng.below(4)
    summary.period = make_period(edit rng)
    summary.levels = if rng.below(2) == 0 { request.levels } else { make_levels(edit rng, 2) }
    summary.filters = if rng.below(3) == 0 { request.filters } else { make_filters(edit rng, 12) }
    if rng.below(4) == 0 { summary.period = shop.days("2025-12-01", "2026-02-28") }
    if rng.below(8) == 0 {
      _ = summary.measures.remove(rng.below(summary.measures.size))
    }

    stored.push(summary)
  }

  Case { stored, request }
}

// Picks each of the choices one time in `odds`.
fn some_of(edit rng: random.Rng, choices: [Text], odds: Int) -> List<Text> {
  var picked = List<Text>()
  for choice in choices {
    if rng.below(odds) == 0 { picked.push(choice) }
  }

  picked
}

fn make_grain(edit rng: random.Rng) -> Grain {
  grains: List<Grain> = [:day, :day, :week, :month, :month, :quarter, :year, :whole]
  grains[rng.below(grains.size)]
}

// The days are at or near the ends of weeks, months and a year.
fn make_period(edit rng: random.Rng) -> Period {
  firsts = ["2025-12-01", "2025-12-29", "2025-12-31", "2026-01-01", "2026-01-12", "2026-02-01"]
  lasts = ["2025-12-31", "2026-01-04", "2026-01-11", "2026-01-31", "2026-02-01", "2026-02-28"]
  first = firsts[rng.below(firsts.size)]
  last = lasts[rng.below(lasts.size)]
  shop.days(first, if last < first { first } else { last })
}

fn make_levels(edit rng: random.Rng, odds: Int) -> List<Text> {
  some_of(edit rng, ["store", "city", "region", "district", "item"], odds)
}

fn make_filters(edit rng: random.Rng, odds: Int) -> List<Filter> {
  var filters = List<Filter>()
  for level in make_levels(edit rng, odds) {
    members =
      some_of(edit rng, if level == "item" { items } else { Set.of(owners(level)).keys() }, 2)
    if not members.is_empty() { filters.push(Filter { level, members }) }
  }

  filters
}
