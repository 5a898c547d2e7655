// Measures, summaries and requests, and the names that they may use.

import ./calendar { Grain, Period }
import ./invalid { Invalid }
import ./levels { Dimension, Levels, time_dimension }
import ./members { Filter, Members }

// A measure has one operation, since two don't commute: the sum of each store's best day isn't the
// best day's sum.
pub type Operation = sum | min | max

// A balance's total for a period is its value on the period's first day, or on its last.
pub type Balance = opening | closing

// Something that is totaled. Two of its totals may be combined only along the dimensions that are
// named in `along`, which may include "time". A stock level can be summed along place but not time,
// and a count of distinct customers along nothing.
pub data Measure {
  name: Text,
  along: List<Text>,
  operation: Operation = :sum,
  // A balance can't have "time" in `along`.
  balance: Balance? = none,
}

// In any unit, such as rows or bytes, as long as all of a catalog's summaries use the same one.
pub type Cost = Int where 0 <= it

// A stored table of totals.
pub data Summary {
  name: Text,
  measures: List<Text>,
  grain: Grain,
  // The levels that it's broken down by. Any dimension that has none here is totaled over.
  levels: List<Text> = [],
  // The days that it holds. If they end in the middle of a month, say, then the last monthly total
  // is for the month so far.
  period: Period,
  // It holds only the data that passes all of these.
  filters: List<Filter> = [],
  // The cost of reading one period of its grain, such as one month of a monthly summary.
  cost: Cost,
  // Added once for each part of a plan that reads it.
  overhead: Cost = 0,
}

// Asks for totals over a period, by `grain` and `levels`, of the data that passes all the filters.
pub data Request {
  measures: List<Text>,
  period: Period,
  grain: Grain = :whole,
  levels: List<Text> = [],
  filters: List<Filter> = [],
  // Has each part give batches of this many days, to fetch one at a time. It has to be at least 1.
  batch_days: Int? = none,
}

pub type Schema {
  pub readonly levels: Levels,
  pub readonly members: Members,
  pub readonly measures: Map<Text, Measure>,
}

pub fn Schema.new(dimensions: [Dimension], measures: [Measure]) -> Schema fails Invalid {
  claim if succeeds { result.is_as_described(dimensions, measures) }
  claim if succeeds {
    every it in measures { it.balance is none or not it.along.has(time_dimension) }
  }

  levels = Levels(dimensions)
  members = Members(dimensions, levels)
  var schema = Schema { levels, members, measures: Map() }
  for at, measure in measures {
    invariant schema.is_as_described(dimensions, measures[..at])

    if schema.measures.has(measure.name) { fail :duplicate_measure(measure.name) }
    for dimension in measure.along {
      if not schema.levels.has_dimension(dimension) { fail :unknown_dimension(dimension) }
    }

    if measure.balance is not none and measure.along.has(time_dimension) {
      fail :balance_along_time(measure.name)
    }

    schema.measures[measure.name] = measure
  }

  schema
}

// Checks the names that a summary or a request uses.
pub fn Schema.check_names(self, measures: [Text], level_names: [Text], filters: [Filter])
    fails Invalid {
  for measure in measures {
    if not @measures.has(measure) { fail :unknown_measure(measure) }
  }

  for level in level_names { @levels.check(level) }
  for filter in filters {
    @levels.check(filter.level)

    // Some callers would mean "nothing" by this, and others "everything".
    if filter.members.is_empty() { fail :empty_filter(filter.level) }
  }
}

pub fn Schema.measure(self, name: Str) -> Measure {
  @measures.get(name) else panic("measures are checked as they come in")
}

pub fn Schema.balance_of(self, measure: Str) -> Balance? { (try @measures.get(measure)).balance }

// Whether rows that have this measure may be combined. A balance doesn't stand in the way along
// time, since a plan first blanks it for every day but one.
pub fn Schema.may_combine(self, measure: Str, dimension: Str) -> Bool {
  @measures.get(measure) is some(known)
    and (known.along.has(dimension) or (dimension == time_dimension and known.balance is not none))
}

pub spec fn Schema.is_as_described(self, dimensions: [Dimension], measures: [Measure]) -> Bool {
  @levels.match_nestings(dimensions) and @members.match_groups(dimensions) and @has_just(measures)
}

// Each of these measures is kept unchanged under its own name, and there are no others.
spec fn Schema.has_just(self, measures: [Measure]) -> Bool {
  (every measure in measures { @measures.get(measure.name) == measure })
    and every name, measure in @measures { measure.name == name and measures.has(measure) }
}
