// What a plan promises, in the terms that the claims on planning use. None of this is ever run.

part balance_rules, batch_rules

import time { DayNumber }
import ./answers { Part, Plan, Rejection }
import ./balances { Need }
import ./calendar { Grain, Period, ends_total, ordinal, starts_total }
import ./chains
import ./cover { Goal }
import ./fit { Reason, Step }
import ./levels { time_dimension }
import ./members { Fact, Filter, passes }
import ./prices
import ./schema { Balance, Request, Schema, Summary }

pub spec fn covers_exactly(parts: [Part], period: Period) -> Bool {
  chains.covers(periods_of(parts), period)
}

pub spec fn periods_of(parts: [Part]) -> [Period] { parts.map(it => it.period) }

// The same thing, as its user would feel it: no day is lost, added or counted twice.
pub proof fn each_day_is_read_once(parts: [Part], period: Period, day: DayNumber) {
  require covers_exactly(parts, period)

  claim parts.count(it => it.period.first_day <= day <= it.period.last_day)
    == if period.first_day <= day <= period.last_day { 1 } else { 0 }

  chains.has_each_day_once(periods_of(parts), period.first_day, period.last_day + 1, day)
}

// The part reads whole totals that its summary holds, each of which lies in one requested total.
// For balances alone, it's just a stored total's first or last day that has to lie in one.
pub spec fn splits_no_total(it: Part, goal: Goal) -> Bool {
  stored = it.summary
  lines_up = if goal.need is :every_day {
    starts_total(stored.period, stored.grain, it.period.first_day)
      and ends_total(stored.period, stored.grain, it.period.last_day)
  } else {
    can_give(stored, goal, it.period)
  }

  lines_up
    and calendar.nests_in(stored.grain, goal.grain)
    and not (calendar.is_weekly(stored.grain) and calendar.is_made_of_months(goal.grain))
}

// The plan has the requested measures, in order, just as they were declared.
pub spec fn gives_measures(schema: Schema, request: Request, plan: Plan) -> Bool {
  plan.measures.size == request.measures.size
    and every i, name in request.measures { schema.measures.get(name) == plan.measures[i] }
}

pub spec fn allows(schema: Schema, request: Request, dimension: Text) -> Bool {
  opaque

  every name in request.measures { lets_rows_combine(schema, name, dimension) }
}

// Rows that have a balance may be combined along time, since only one day's values are left in
// them.
spec fn lets_rows_combine(schema: Schema, name: Text, dimension: Text) -> Bool {
  schema.measures.get(name) is some(measure)
    and (measure.along.has(dimension) or (dimension == time_dimension and measure.balance != none))
}

pub spec fn are_allowed(schema: Schema, request: Request, steps: [Step]) -> Bool {
  every step in steps {
    if step is :combine(dimension) { allows(schema, request, dimension) }
  }
}

// The request groups by this level or a finer one, or picks a single member of one of those.
pub spec fn is_fixed(schema: Schema, request: Request, level: Text) -> Bool {
  (any wanted in request.levels { schema.levels.nests_in(wanted, level) })
    or any filter in request.filters {
      schema.levels.nests_in(filter.level, level)
        and every member in filter.members { member == filter.members[0] }
    }
}

// Two stored rows that differ along this dimension could belong to one row of the answer.
pub spec fn is_merged(schema: Schema, summary: Summary, request: Request, dimension: Text) -> Bool {
  any level in summary.levels {
    schema.levels.is_in(level, dimension) and not is_fixed(schema, request, level)
  }
}

pub spec fn merges_only_as_allowed(schema: Schema, summary: Summary, request: Request) -> Bool {
  every dimension: Text {
    if is_merged(schema, summary, request, dimension) { allows(schema, request, dimension) }
  }
}

// The same thing, as its user would feel it. If two facts count toward one row of the answer, no
// stored level of a forbidden dimension tells them apart, so nothing is combined along it.
pub proof fn forbidden_rows_never_meet(
  schema: Schema,
  summary: Summary,
  request: Request,
  a: Fact,
  b: Fact,
) {
  require merges_only_as_allowed(schema, summary, request)
  require passes_all(a, request.filters) and passes_all(b, request.filters)
  require every level in request.levels { a.get(level) == b.get(level) }

  // This is what it means for levels to nest.
  require every fine: Text {
    every coarse: Text {
      if schema.levels.nests_in(fine, coarse) and a.get(fine) == b.get(fine) {
        a.get(coarse) == b.get(coarse)
      }
    }
  }

  claim every level in summary.levels {
    every dimension: Text {
      if schema.levels.is_in(level, dimension) and not allows(schema, request, dimension) {
        a.get(level) == b.get(level)
      }
    }
  }
}

// Whatever the steps say, a day that continues a requested total also continues a stored one, in
// the same part. So each requested total is a single stored total.
pub spec fn needs_no_time_combined(it: Part, request: Request) -> Bool {
  every day: DayNumber {
    if it.period.has_day(day) and not starts_total(request.period, request.grain, day) {
      day > it.period.first_day
        and ordinal(it.summary.grain, day - 1) == ordinal(it.summary.grain, day)
    }
  }
}

pub spec fn part_combines_only_as_allowed(schema: Schema, request: Request, it: Part) -> Bool {
  opaque

  are_allowed(schema, request, it.steps)
    and merges_only_as_allowed(schema, it.summary, request)
    and (allows(schema, request, time_dimension) or needs_no_time_combined(it, request))
}

pub spec fn combines_only_as_allowed(schema: Schema, request: Request, plan: Plan) -> Bool {
  are_allowed(schema, request, plan.final_steps)
    and every it in plan.parts { part_combines_only_as_allowed(schema, request, it) }
}

// A stored row's member of `stored` says which member of `level` the row belongs to.
pub spec fn tells(schema: Schema, summary: Summary, stored: Text, level: Text) -> Bool {
  summary.levels.has(stored) and (stored == level or schema.levels.nests_in(stored, level))
}

pub spec fn can_tell(schema: Schema, summary: Summary, level: Text) -> Bool {
  any stored in summary.levels { tells(schema, summary, stored, level) }
}

pub spec fn is_implied(schema: Schema, filter: Filter, others: [Filter]) -> Bool {
  any other in others { schema.members.is_known_to_include(filter, other) }
}

// The summary could answer the request for some days.
pub spec fn suits(schema: Schema, summary: Summary, request: Request) -> Bool {
  has_the_data(schema, summary, request) and merges_only_as_allowed(schema, summary, request)
}

pub spec fn has_the_data(schema: Schema, summary: Summary, request: Request) -> Bool {
  (every measure in request.measures { summary.measures.has(measure) })
    and calendar.nests_in(summary.grain, request.grain)
    and (every level in request.levels { can_tell(schema, summary, level) })
    and (every filter in summary.filters { is_implied(schema, filter, request.filters) })
    and every filter in request.filters {
      is_implied(schema, filter, summary.filters) or can_tell(schema, summary, filter.level)
    }
}

// Reading these summaries for these periods would answer the request. The parts' steps and costs
// don't matter here.
pub spec fn would_answer(
  schema: Schema,
  summaries: [Summary],
  request: Request,
  parts: [Part],
) -> Bool {
  covers_exactly(parts, request.period) and every it in parts {
    summaries.has(it.summary)
      and suits(schema, it.summary, request)
      and splits_no_total(it, goal_of(schema, request))
      and (allows(schema, request, time_dimension) or needs_no_time_combined(it, request))
  }
}

// The request has a measure, and names only declared measures and levels. None of its filters is
// empty, and any batch size is at least 1.
pub spec fn is_valid(schema: Schema, request: Request) -> Bool {
  request.measures.size > 0
    and (every name in request.measures { schema.measures.has(name) })
    and (every level in request.levels { schema.levels.has(level) })
    and has_valid_batch_size(request)
    and every filter in request.filters {
      schema.levels.has(filter.level) and filter.members.size > 0
    }
}

// The part has every requested measure. Of all the facts that the groups allow, its summary holds
// and its steps keep just those that the request asks for.
pub spec fn has_just_the_requested_data(schema: Schema, request: Request, it: Part) -> Bool {
  opaque

  (every measure in request.measures { it.summary.measures.has(measure) }) and every fact: Fact {
    if schema.members.are_true_of(fact) {
      (passes_all(fact, it.summary.filters) and is_kept(fact, it.steps))
        == passes_all(fact, request.filters)
    }
  }
}

pub spec fn passes_all(fact: Fact, filters: [Filter]) -> Bool {
  every filter in filters { passes(fact, filter) }
}

pub spec fn is_kept(fact: Fact, steps: [Step]) -> Bool {
  every step in steps {
    if step is :keep(filter, _) { passes(fact, filter) }
  }
}

// The steps apply the request's filters and no others, and only skip those that the summary has.
pub spec fn applies_filters(
  schema: Schema,
  summary: Summary,
  request: Request,
  steps: [Step],
) -> Bool {
  (every step in steps {
    if step is :keep(filter, _) { request.filters.has(filter) }
  })
    and every filter in request.filters {
      is_implied(schema, filter, summary.filters)
        or any step in steps { step is :keep(kept, _) and kept == filter }
    }
}

// No step is missing, and each can be taken and keeps the totals true. Their order isn't covered.
pub spec fn has_right_steps(schema: Schema, request: Request, plan: Plan) -> Bool {
  (every it in plan.parts { part_has_right_steps(schema, request, it) })
    and (every step in plan.final_steps { step == :combine(time_dimension) })
    and (plan.final_steps.size > 0 or every it in plan.parts {
      starts_total(request.period, request.grain, it.period.first_day)
    })
}

pub spec fn part_has_right_steps(schema: Schema, request: Request, it: Part) -> Bool {
  opaque

  (every step in it.steps { is_sound(schema, it.summary, request, step) })
    and reaches_levels(schema, it.summary, request, it.steps)
    and it.steps.has(:look_up_period(request.grain))
      == (shares_a_total(request, it) or not calendar.nests_in(request.grain, it.summary.grain))
    and (it.steps.has(:combine(time_dimension)) or not reads_several_for_one(request, it))
}

spec fn shares_a_total(request: Request, it: Part) -> Bool {
  not starts_total(request.period, request.grain, it.period.first_day)
    or not ends_total(request.period, request.grain, it.period.last_day)
}

// The same thing, as its user would feel it. If two parts each have a day of one requested total,
// both give their rows that total's label, and the rows are then merged. So it doesn't come out
// twice, however the stored rows were labeled.
pub proof fn shared_totals_are_merged(
  schema: Schema,
  request: Request,
  plan: Plan,
  earlier: Int,
  later: Int,
  a: DayNumber,
  b: DayNumber,
) {
  require covers_exactly(plan.parts, request.period) and has_right_steps(schema, request, plan)
  require 0 <= earlier < later < plan.parts.size
  require plan.parts[earlier].period.has_day(a) and plan.parts[later].period.has_day(b)
  require ordinal(request.grain, a) == ordinal(request.grain, b)

  claim plan.parts[earlier].steps.has(:look_up_period(request.grain))
  claim plan.parts[later].steps.has(:look_up_period(request.grain))
  claim plan.final_steps.has(:combine(time_dimension))

  end = plan.parts[earlier].period.last_day
  start = plan.parts[later].period.first_day
  prove request.period.first_day <= end < start <= request.period.last_day
  prove every day: DayNumber {
    if a <= day <= b { ordinal(request.grain, day) == ordinal(request.grain, a) }
  }
}

pub spec fn reads_several_for_one(request: Request, it: Part) -> Bool {
  if it.need is :every_day {
    spans_totals(it.summary, request, it.period)
  } else {
    has_two_in_one_period(request.grain, it.totals)
  }
}

pub spec fn is_sound(schema: Schema, summary: Summary, request: Request, step: Step) -> Bool {
  match step {
    :keep(filter, stored) => tells(schema, summary, stored, filter.level)
    :look_up(level, stored) => request.levels.has(level) and tells(schema, summary, stored, level)
    :look_up_period(grain) => grain == request.grain
    :drop(level) => summary.levels.has(level)
      and not request.levels.has(level)
      and is_fixed(schema, request, level)
    :combine(dimension) =>
      dimension == time_dimension or is_merged(schema, summary, request, dimension)
    :take_at(name, balance) => request.measures.has(name) and is_balance(schema, name, balance)
  }
}

// Each requested level gets a column, and each other stored level loses its own.
pub spec fn reaches_levels(
  schema: Schema,
  summary: Summary,
  request: Request,
  steps: [Step],
) -> Bool {
  (every level in request.levels {
    summary.levels.has(level) or any step in steps { step is :look_up(found, _) and found == level }
  })
    and (every level in summary.levels {
      if is_fixed(schema, request, level) and not request.levels.has(level) {
        steps.has(:drop(level))
      }
    })
    and every dimension: Text {
      if is_merged(schema, summary, request, dimension) { steps.has(:combine(dimension)) }
    }
}

pub spec fn repeats_no_step(parts: [Part]) -> Bool {
  every it in parts { it.steps.all_distinct(step => step) }
}

// In this period, some requested total is spread over several of the summary's.
pub spec fn spans_totals(summary: Summary, request: Request, period: Period) -> Bool {
  any day: DayNumber {
    period.first_day < day <= period.last_day
      and starts_total(summary.period, summary.grain, day)
      and not starts_total(request.period, request.grain, day)
  }
}

pub spec fn is_used(summary: Summary, parts: [Part]) -> Bool {
  any it in parts { it.summary.name == summary.name }
}

pub spec fn price_alone(summary: Summary, goal: Goal) -> Int {
  prices.price(summary, goal, goal.period.first_day, goal.period.last_day)
}

// The summary holds a day of the part, and would cost less if it could be read for all of them.
pub spec fn undercuts(summary: Summary, goal: Goal, it: Part) -> Bool {
  max(summary.period.first_day, it.period.first_day)
      <= min(summary.period.last_day, it.period.last_day)
    and prices.price(summary, goal, it.period.first_day, it.period.last_day)
      < prices.price(it.summary, goal, it.period.first_day, it.period.last_day)
}

// Each unused summary that's cheaper for the whole period or for a part is rejected, and no other
// is. It's explained for the whole period if it's cheaper for that.
pub spec fn explains_cheaper(
  schema: Schema,
  summaries: [Summary],
  request: Request,
  parts: [Part],
  rejected: [Rejection],
) -> Bool {
  opaque

  (every summary in summaries {
    if is_passed_over(summary, goal_of(schema, request), parts) {
      any it in rejected { it.summary == summary.name }
    }
  })
    and every it in rejected {
      any summary in summaries { explains_passed_over(schema, summary, request, parts, it) }
    }
}

pub spec fn is_passed_over(summary: Summary, goal: Goal, parts: [Part]) -> Bool {
  not is_used(summary, parts)
    and (price_alone(summary, goal) < total_price(goal, parts)
      or any it in parts { undercuts(summary, goal, it) })
}

pub spec fn explains_passed_over(
  schema: Schema,
  summary: Summary,
  request: Request,
  parts: [Part],
  it: Rejection,
) -> Bool {
  goal = goal_of(schema, request)
  not is_used(summary, parts)
    and if price_alone(summary, goal) < total_price(goal, parts) {
      not it.is_for_part and explains(schema, summary, request, it)
    } else {
      it.is_for_part and explains_for_part(schema, summary, request, parts, it)
    }
}

// It's explained as if the request were for just the earliest part that it undercuts.
pub spec fn explains_for_part(
  schema: Schema,
  summary: Summary,
  request: Request,
  parts: [Part],
  it: Rejection,
) -> Bool {
  goal = goal_of(schema, request)
  any i in 0..parts.size {
    undercuts(summary, goal, parts[i])
      and (every earlier in 0..i { not undercuts(summary, goal, parts[earlier]) })
      and explains(schema, summary, Request { ..request, period: parts[i].period }, it)
  }
}

pub spec fn explains_each(
  schema: Schema,
  summaries: [Summary],
  request: Request,
  rejected: [Rejection],
) -> Bool {
  (every summary in summaries {
    any it in rejected { explains(schema, summary, request, it) }
  })
    and every it in rejected {
      any summary in summaries { explains(schema, summary, request, it) }
    }
}

pub spec fn explains(schema: Schema, summary: Summary, request: Request, it: Rejection) -> Bool {
  opaque

  it.summary == summary.name
    and it.period == request.period
    and it.cost == price_alone(summary, goal_of(schema, request))
    and it.reasons.size > 0
    and it.reasons.all_distinct(reason => reason)
    and are_true(schema, summary, request, it.reasons)
}

pub spec fn are_true(
  schema: Schema,
  summary: Summary,
  request: Request,
  reasons: [Reason],
) -> Bool {
  every reason in reasons { is_true(schema, summary, request, reason) }
}

spec fn is_true(schema: Schema, summary: Summary, request: Request, reason: Reason) -> Bool {
  wanted = request.period
  goal = goal_of(schema, request)
  match reason {
    :lacks_measure(name) => request.measures.has(name) and not summary.measures.has(name)
    :lacks_level(level) => request.levels.has(level) and not can_tell(schema, summary, level)
    :grain_does_not_nest(fine, coarse) =>
      fine == summary.grain and coarse == request.grain and not calendar.nests_in(fine, coarse)
    :too_narrow(filter) =>
      summary.filters.has(filter) and not is_implied(schema, filter, request.filters)
    :cannot_filter(filter) => request.filters.has(filter)
      and not is_implied(schema, filter, summary.filters)
      and not can_tell(schema, summary, filter.level)
    :cannot_combine(name, dimension) => forbids(schema, request, name, dimension)
      and (is_merged(schema, summary, request, dimension)
        or (dimension == time_dimension and spans_totals(summary, request, wanted)))
    :lacks_days(_) | :cannot_start_on(_) | :cannot_end_on(_) if goal.need is not :every_day =>
      is_true_of_needed_days(summary, goal, reason)
    :lacks_days(held) => held == summary.period
      and (wanted.first_day < held.first_day or held.last_day < wanted.last_day)
    :cannot_start_on(date) =>
      date == wanted.first() and not starts_total(summary.period, summary.grain, wanted.first_day)
    :cannot_end_on(date) =>
      date == wanted.last() and not ends_total(summary.period, summary.grain, wanted.last_day)
  }
}

pub spec fn forbids(schema: Schema, request: Request, name: Text, dimension: Text) -> Bool {
  request.measures.has(name) and not lets_rows_combine(schema, name, dimension)
}

pub spec fn goal_of(schema: Schema, request: Request) -> Goal {
  Goal {
    period: request.period,
    grain: request.grain,
    may_combine: allows(schema, request, time_dimension),
    need: need_of(schema, request.measures),
  }
}

pub spec fn is_goal_of(schema: Schema, request: Request, goal: Goal) -> Bool {
  goal == goal_of(schema, request)
}

pub spec fn total_price(goal: Goal, parts: [Part]) -> Int {
  parts.sum(it => prices.price(it.summary, goal, it.period.first_day, it.period.last_day))
}
