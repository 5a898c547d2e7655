// Made-up catalogs and requests for the shop, and a plain account of its calendar. None
// of this calls the package's own rules.

import random
import summaries {
  Balance, Catalog, Cost, Filter, Grain, Measure, Period, Request, Summary, Weekday,
}
import time { Date }
import ./places { Places }
import ./shop

pub const items: List<Text> = ["tea", "jam"]

pub fn dimension_of(level: Str) -> Text {
  if level == "item" { "product" } else { "place" }
}

pub fn every_grain() -> List<Grain> {
  var grains: List<Grain> = [:day, :week, :month, :quarter, :year, :whole]
  for weekday in Weekday.all { grains.push(:week_from(weekday)) }
  for month in 1..=12 { grains.extend([:quarter_from(month), :year_from(month)]) }
  grains
}

// The day that a weekly grain's periods start on, where 1 is Monday.
fn first_weekday(grain: Grain) -> Int? {
  match grain {
    :week => 1
    :week_from(weekday) => Int(weekday) + 1
    else => none
  }
}

// The months that a period starts in, for a grain that's made of months.
fn first_months(grain: Grain) -> List<Int> {
  match grain {
    :month => List.filled_by(12, i => i + 1)
    :quarter => [1, 4, 7, 10]
    :year => [1]
    :quarter_from(month) => List.filled_by(4, i => (month - 1 + 3 * i) % 12 + 1)
    :year_from(month) => [month]
    else => []
  }
}

pub fn grain_nests(fine: Grain, coarse: Grain) -> Bool {
  if fine is :day or coarse is :whole { return true }
  if coarse is :day { return false }
  if first_weekday(coarse) is some(weekday) { return first_weekday(fine) == weekday }
  first_months(coarse).all(month => first_months(fine).has(month))
}

// Names the period that this date is in, by going back to where it starts.
pub fn period_name(grain: Grain, date: Date) -> Text {
  if grain is :day { return "{date}" }
  if grain is :whole { return "all" }

  var start = date
  if first_weekday(grain) is some(weekday) {
    while start.weekday() != weekday { start = start.plus_days(-1) else panic("too early") }
  } else {
    start = date.with_day(1)
    months = first_months(grain)
    while not months.has(start.month) { start = start.plus_months(-1) else panic("too early") }
  }

  "from {start}"
}

// The first and last day of each total.
pub fn totals(period: Period, grain: Grain) -> List<(Date, Date)> {
  dates = period.first().through(period.last())
  dates.chunks_by(date => period_name(grain, date)).map(run => (run[0], run[run.size - 1]))
}

// The day that each total takes its balance from.
pub fn balance_days(period: Period, grain: Grain, balance: Balance) -> List<Date> {
  totals(period, grain).map(it => if balance is :opening { it.0 } else { it.1 })
}

const all_measures: List<Measure> = shop.measures()

const balance_names: List<Text> =
  all_measures.filter(it => it.balance is not none).map(it => it.name)

pub fn declared_measures(request: Request) -> List<Measure> {
  request.measures.flat_map(name => all_measures.filter(it => it.name == name))
}

pub fn is_for_balances(request: Request) -> Bool {
  declared_measures(request).all(it => it.balance is not none)
}

pub fn allows(request: Request, dimension: Str) -> Bool {
  declared_measures(request).all(it => lets_rows_combine(it, dimension))
}

pub fn lets_rows_combine(measure: Measure, dimension: Str) -> Bool {
  measure.along.has(dimension) or (dimension == "time" and measure.balance is not none)
}

// Where a case's stores are: in the shop's own hierarchy, or in one that's made up for the case.
pub type Hierarchy = shop | made_up

pub data Case { places: Places, stored: List<Summary>, request: Request }

pub fn Case.catalog(self) -> Catalog {
  Catalog([@places.dimension(), shop.dimensions()[1]], all_measures, @stored)
}

// A made-up summary only gets its balances from with_balances, which leaves some of them out.
fn without_balances(name: Str, grain: Grain, cost: Cost) -> Summary {
  var summary = shop.summary(name, grain, cost)
  summary.measures.retain(it => not balance_names.has(it))
  summary
}

pub fn make_case(hierarchy: Hierarchy, seed: u64) -> Case {
  var rng = random.new(seed), stored = List<Summary>()
  known = if hierarchy is :shop { places.of_shop() } else { places.made_up(edit rng) }
  request = Request {
    measures: some_of(edit rng, ["shelf space", "open hours", "customers"], 6)
      + ["sales"]
      + some_of(edit rng, ["smallest sale", "largest sale"], 2),
    period: make_period(edit rng),
    grain: make_grain(edit rng),
    levels: make_levels(edit rng, known, 6),
    filters: make_filters(edit rng, known, 8),
  }

  // Most summaries resemble the request, or hardly any would be suitable.
  for number in 0..rng.below(12) {
    var summary = without_balances("summary {number}", make_grain(edit rng), rng.below(6))
    if rng.below(8) == 0 { summary.grain = request.grain }
    summary.overhead = rng.below(3) * rng.below(4)
    summary.period = make_period(edit rng)
    summary.levels = if rng.below(2) == 0 {
      request.levels
    } else {
      make_levels(edit rng, known, 2)
    }

    summary.filters = if rng.below(3) == 0 {
      request.filters
    } else {
      make_filters(edit rng, known, 12)
    }

    if rng.below(3) == 0 { summary.filters = restate(edit rng, known, request.filters) }
    if rng.below(4) == 0 { summary.period = shop.days("2025-12-01", "2026-02-28") }
    if rng.below(8) == 0 {
      _ = summary.measures.remove(rng.below(summary.measures.size))
    }

    stored.push(summary)
  }

  Case { places: known, stored, request }
}

// A case with a dear summary of every day, and many of a few days each, so a plan has many parts.
// The dearer of those lack the measures, so they can be cheaper than a part and still go unused.
pub fn make_patchwork(seed: u64) -> Case {
  var case = make_case(:shop, seed), rng = random.new(seed)
  Request { period, levels, filters, .. } = case.request
  every_day = Summary { ..without_balances("every day", :day, 10), period, levels, filters }
  case.stored.push(every_day)

  dates = period.first().through(period.last())
  for number in 0..20 {
    first = rng.below(dates.size)
    last = min(first + rng.below(15), dates.size - 1)
    var patch = Summary { ..every_day, name: "patch {number}", cost: rng.below(11) }
    patch.period = shop.days("{dates[first]}", "{dates[last]}")
    patch.overhead = rng.below(3) * rng.below(12)
    if rng.below(4) == 0 { patch.grain = make_grain(edit rng) }
    if patch.cost > 3 { patch.measures = [] }
    case.stored.push(patch)
  }

  case
}

// Has the case ask for some balances, which most of its summaries hold.
pub fn with_balances(take case: Case, seed: u64, are_alone: Bool) -> Case {
  if are_alone { case.request.measures.clear() }
  var rng = random.new(~seed)
  case.request.measures.push(balance_names[rng.below(2)])
  case.request.measures.append(some_of(edit rng, balance_names, 3))
  rng.shuffle(edit case.request.measures)
  for edit summary in case.stored {
    if summary.measures.is_empty() { continue }
    left_out = some_of(edit rng, balance_names, 16)
    summary.measures.append(balance_names.filter(name => not left_out.has(name)))
  }

  case
}

// Has the case ask for batches, from a day to about as long as its period. Every fourth asks for
// balances too, and every eighth for nothing else.
pub fn with_batches(take case: Case, seed: u64) -> Case {
  var rng = random.new(seed +% 1_000_000)
  case.request.batch_days = 1 + rng.below([3, 15, 40, 95][rng.below(4)])
  if seed % 4 == 0 { with_balances(case, seed, seed % 8 == 0) } else { case }
}

// Picks each of the choices one time in `odds`.
fn some_of(edit rng: random.Rng, choices: [Text], odds: Int) -> List<Text> {
  var picked = List<Text>()
  for choice in choices {
    if rng.below(odds) == 0 { picked.push(choice) }
  }

  picked
}

// The fiscal periods start in or near the months that make_period uses.
fn make_grain(edit rng: random.Rng) -> Grain {
  if rng.below(4) == 0 {
    month = [12, 1, 2, 5][rng.below(4)]
    weekday = Weekday.all[rng.below(7)]
    return [Grain.week_from(weekday), :quarter_from(month), :year_from(month)][rng.below(3)]
  }

  grains: List<Grain> = [:day, :day, :week, :month, :month, :quarter, :year, :whole]
  grains[rng.below(grains.size)]
}

// The days are at or near the ends of weeks, months and a year.
fn make_period(edit rng: random.Rng) -> Period {
  firsts = ["2025-12-01", "2025-12-29", "2025-12-31", "2026-01-01", "2026-01-12", "2026-02-01"]
  lasts = ["2025-12-31", "2026-01-04", "2026-01-11", "2026-01-31", "2026-02-01", "2026-02-28"]
  first = firsts[rng.below(firsts.size)]
  last = lasts[rng.below(lasts.size)]
  shop.days(first, if last < first { first } else { last })
}

fn make_levels(edit rng: random.Rng, known: Places, odds: Int) -> List<Text> {
  some_of(edit rng, known.levels() + ["item"], odds)
}

fn make_filters(edit rng: random.Rng, known: Places, odds: Int) -> List<Filter> {
  var filters = List<Filter>()
  for level in make_levels(edit rng, known, odds) {
    members = some_of(edit rng, if level == "item" { items } else { known.members(level) }, 2)
    if not members.is_empty() { filters.push(Filter { level, members }) }
  }

  filters
}

// Returns filters that let through the same stores, and perhaps more, but name other levels.
fn restate(edit rng: random.Rng, known: Places, filters: [Filter]) -> List<Filter> {
  var restated = List<Filter>()
  for filter in filters.filter(it => it.level != "item") {
    level = rng.choice(known.levels()) else panic("there are levels")
    restated.push(Filter { level, members: known.spanning(level, filter) })
  }

  restated
}
