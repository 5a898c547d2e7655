// Whether a summary has what a request needs, and what remains to be done to its rows.

import time { Date }
import ./balances_alone
import ./calendar { Grain, Period }
import ./cover { Goal }
import ./every_day
import ./members { Filter }
import ./question { Question }
import ./rules
import ./schema { Balance, Request, Schema, Summary }

// Why a summary can't answer a request by itself.
pub type Reason =
  | lacks_measure(Text)
  // None of the summary's levels nests in this one, which the request groups by.
  | lacks_level(Text)
  | grain_does_not_nest(stored: Grain, wanted: Grain)
  // This filter of the summary's may have left out data that the request wants.
  | too_narrow(Filter)
  // This filter of the request's can't be applied, since no stored level nests in its level.
  | cannot_filter(Filter)
  | cannot_combine(measure: Text, dimension: Text)
  // The request has days outside the summary's period.
  | lacks_days(held: Period)
  // The request starts, or ends, in the middle of a stored total.
  | cannot_start_on(Date)
  | cannot_end_on(Date)

pub Reason is Shown {
  fn text(self) -> Text {
    match self {
      :lacks_measure(measure) => "it doesn't hold {measure}"
      :lacks_level(level) => "it has no level that nests in {level}"
      :grain_does_not_nest(stored, wanted) => "{stored} don't nest in {wanted}"
      :too_narrow(filter) => "it only covers {filter}"
      :cannot_filter(filter) => "it can't be narrowed to {filter}"
      :cannot_combine(measure, dimension) => "{measure} can't be combined along {dimension}"
      :lacks_days(held) => "it only covers {held}"
      :cannot_start_on(date) => "none of its totals starts on {date}"
      :cannot_end_on(date) => "none of its totals ends on {date}"
    }
  }
}

// Something to do to rows of totals. A row's `stored` member is one that the summary has.
pub type Step =
  // Keep only the rows whose `stored` member is, or lies in, one of the filter's.
  | keep(filter: Filter, stored: Text)
  // Give each row the member of `level` that its `stored` member lies in.
  | look_up(level: Text, stored: Text)
  // Replace each row's period with the period of this grain that it lies in.
  | look_up_period(Grain)
  // Drop this stored level's column. It's redundant, so no rows become alike.
  | drop(level: Text)
  // Drop this dimension's columns, apart from the requested ones, and merge the rows that are then
  // alike, by each measure's operation. The dimension may be "time". Blanks are skipped, and the
  // result is blank if there's nothing else.
  | combine(dimension: Text)
  // Blank this measure in each row whose stored total doesn't end on a requested total's last day,
  // or for an opening balance, start on its first.
  | take_at(measure: Text, balance: Balance)

pub Step is Shown {
  fn text(self) -> Text {
    match self {
      :keep(filter, stored) if stored == filter.level => "keep {filter}"
      :keep(filter, stored) => "keep {filter}, going by {stored}"
      :look_up(level, stored) => "look up {level} from {stored}"
      :look_up_period(:whole) => "drop the dates"
      :look_up_period(grain) => "turn the dates into {grain}"
      :drop(level) => "drop {level}"
      :combine(dimension) => "combine along {dimension}"
      :take_at(measure, balance) => "take {measure} at {balance.name}"
    }
  }
}

// Returns the reasons why no part of this summary is of any use for the request.
pub fn obstacles(question: Question, summary: Summary) -> List<Reason> {
  proved require question.summaries.has(summary)

  claim result.is_empty() == rules.suits(question.schema, summary, question.request)
  claim are_always_true(question, summary, result)

  Question { schema, request, .. } = question
  var reasons = missing_data(question, summary)
  combined = combined_dimensions(schema, summary, request)
  for at, dimension in combined {
    invariant reasons.is_empty()
      == (rules.has_the_data(schema, summary, request)
        and every i in 0..at { rules.allows(schema, request, combined[i]) })

    reasons.append(refusals(schema, request, dimension))
  }

  reasons
}

fn missing_data(question: Question, summary: Summary) -> List<Reason> {
  proved require question.summaries.has(summary)

  claim result.is_empty() == rules.has_the_data(question.schema, summary, question.request)
  claim are_always_true(question, summary, result)

  Question { schema, request, compared, .. } = question
  measures = request.measures.filter(measure => not summary.measures.has(measure))
  levels = request.levels.filter(level => source_of(schema, summary, level) is none)
  too_narrow = compared.too_narrow(summary)
  unapplied = compared.unapplied(summary, request)
    .filter(filter => source_of(schema, summary, filter.level) is none)

  var reasons = measures.map(measure => Reason.lacks_measure(measure))
  if not calendar.nests_in(summary.grain, request.grain) {
    reasons.push(:grain_does_not_nest(summary.grain, request.grain))
  }

  reasons.append(levels.map(level => Reason.lacks_level(level)))
  reasons.append(too_narrow.map(filter => Reason.too_narrow(filter)))
  reasons.append(unapplied.map(filter => Reason.cannot_filter(filter)))
  reasons
}

// Returns the reasons why this summary couldn't be read, if the request were for just this period.
pub fn time_obstacles(question: Question, summary: Summary, period: Period) -> List<Reason> {
  claim result.is_empty()
    == cover.can_read(summary, Goal { ..question.goal, period }, period.first_day, period.last_day)
  claim rules.are_true(question.schema, summary, Request { ..question.request, period }, result)

  if question.goal.need is :every_day {
    every_day.obstacles(question, summary, period)
  } else {
    balances_alone.obstacles(summary, Goal { ..question.goal, period })
  }
}

// Returns a reason for each requested measure that can't be combined along this dimension.
pub fn refusals(schema: Schema, request: Request, dimension: Text) -> List<Reason> {
  claim result.is_empty() == rules.allows(schema, request, dimension)
  claim every reason in result {
    reason is :cannot_combine(name, along)
      and along == dimension
      and rules.forbids(schema, request, name, dimension)
  }

  request.measures
    .filter(measure => not schema.may_combine(measure, dimension))
    .map(measure => Reason.cannot_combine(measure, dimension))
}

// The summary must have no obstacles.
pub fn steps(question: Question, summary: Summary) -> List<Step> {
  proved require question.summaries.has(summary)

  claim rules.applies_filters(question.schema, summary, question.request, result)
  claim rules.reaches_levels(question.schema, summary, question.request, result)
  claim every step in result { step is not :take_at(_, _) | :look_up_period(_) }
  claim every step in result {
    rules.is_sound(question.schema, summary, question.request, step)
  }

  claim every step in result {
    if step is :combine(dimension) {
      rules.is_merged(question.schema, summary, question.request, dimension)
    }
  }

  Question { schema, request, compared, .. } = question
  var found = List<Step>()
  for filter in compared.unapplied(summary, request) {
    stored = source_of(schema, summary, filter.level) else panic("the summary has no obstacles")
    found.push(:keep(filter, stored))
  }

  for at, level in request.levels {
    invariant every earlier in request.levels[..at] {
      summary.levels.has(earlier)
        or any stored in summary.levels { found.has(:look_up(earlier, stored)) }
    }

    stored = source_of(schema, summary, level) else panic("the summary has no obstacles")
    if stored != level { found.push_unique(:look_up(level, stored)) }
  }

  // Every part has to end with the same columns, or the rows of two parts wouldn't line up.
  for level in summary.levels {
    if is_fixed(schema, request, level) and not request.levels.has(level) {
      found.push_unique(:drop(level))
    }
  }

  for dimension in combined_dimensions(schema, summary, request) { found.push(:combine(dimension)) }
  found
}

// Returns a stored level that tells which member of `level` a row belongs to.
fn source_of(schema: Schema, summary: Summary, level: Text) -> Text? {
  claim (result is not none) == rules.can_tell(schema, summary, level)
  claim if result is some(stored) { rules.tells(schema, summary, stored, level) }

  if summary.levels.has(level) { return level }
  summary.levels.first_where(stored => schema.levels.nests_in(stored, level))
}

// Returns the dimensions along which several stored rows could fall into one row of the answer.
fn combined_dimensions(schema: Schema, summary: Summary, request: Request) -> List<Text> {
  claim every dimension: Text {
    result.has(dimension) == rules.is_merged(schema, summary, request, dimension)
  }

  var dimensions = List<Text>()
  for level in summary.levels {
    if not is_fixed(schema, request, level) {
      dimensions.push_unique(schema.levels.dimension_of(level))
    }
  }

  dimensions
}

// Whether all the data in one row of the answer belongs to a single member of this level.
fn is_fixed(schema: Schema, request: Request, level: Text) -> Bool {
  claim result == rules.is_fixed(schema, request, level)

  request.levels.any(wanted => schema.levels.nests_in(wanted, level))
    or request.filters.any(filter => {
      schema.levels.nests_in(filter.level, level)
        and filter.members.all(member => member == filter.members[0])
    })
}

// The claims above are written in these terms.

// The reasons would be true whatever period was requested.
pub spec fn are_always_true(question: Question, summary: Summary, reasons: [Reason]) -> Bool {
  every period: Period {
    rules.are_true(question.schema, summary, Request { ..question.request, period }, reasons)
  }
}
