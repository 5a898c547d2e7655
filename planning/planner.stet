// Puts a plan together: which summaries to read, for which days, and what to do with their rows.

part proofs/planner

import time { Date, DayNumber }
import ./balances { Need }
import ./batches
import ./calendar { Grain, Period, ends_total, starts_total }
import ./comparisons { Comparisons }
import ./cover { Goal, Read }
import ./fit { Reason, Step }
import ./levels { time_dimension }
import ./lists { without_repeats }
import ./members { Fact, Filter, passes }
import ./rules
import ./schema { Balance, Measure, Request, Schema, Summary }

// Read the summary's rows for this period, and take the steps in order. They leave the rows with
// just the requested grain and levels.
pub data Part {
  summary: Summary,
  period: Period,
  need: Need = :every_day,
  // For balances alone, read just these stored totals instead. They're in order, and may reach
  // outside the period. This is empty if every day is needed.
  totals: List<Period> = [],
  // If the request gave a batch size, read the rows for each of these instead, put them together,
  // and take the steps once. They're in order. This is empty for balances alone.
  batches: List<Period> = [],
  steps: List<Step>,
  cost: i128,
}

pub data Plan {
  // In order of time. Together they cover the requested period, and no day twice.
  parts: List<Part>,
  // What to do once the parts' rows have been put together.
  final_steps: List<Step>,
  // The requested measures, which say what operation to combine with.
  measures: List<Measure>,
  cost: i128,
  // Each unused summary that would have cost less than this plan, cheapest first. Then each other
  // one that would have cost less than a part, in the order of the parts and then cheapest first.
  rejected: List<Rejection>,
}

// `cost` is what the summary would cost if it could be read for all of `period`. The reasons say
// why it can't. If they're only about its days, it was also tried as one of several parts, and that
// led to no better plan.
pub data Rejection {
  summary: Text,
  period: Period,
  // Whether the period is that of one part of the plan, and not the whole request's.
  is_for_part: Bool = false,
  cost: i128,
  reasons: List<Reason>,
}

pub data NoAnswer {
  // The summaries can cover the request up to the day before this, and no further.
  stuck_on: Date,
  // Every summary, cheapest first.
  rejected: List<Rejection>,
}

pub Plan is Shown {
  fn text(self) -> Text {
    var lines = List<Text>()
    for it in @parts {
      lines.push("read {it.summary.name}{when_read(it.need)} for {it.period} (cost {it.cost})")
      if it.batches.size > 1 {
        for batch in it.batches { lines.push("  fetch {batch}") }
      }

      for step in it.steps { lines.push("  {step}") }
    }

    for step in @final_steps { lines.push("then {step}") }
    lines.push("total cost {@cost}")
    for rejection in @rejected { lines.push("{rejection}") }
    lines.join("\n")
  }
}

table when_read(need: Need) -> Str {
  :every_day           => ""
  :opening             => " at opening"
  :closing             => " at closing"
  :opening_and_closing => " at opening and closing"
}

pub Rejection is Shown {
  fn text(self) -> Text {
    days = if @is_for_part { " for {@period}" } else { "" }
    "rejected {@summary}{days} (cost {@cost}): {@reasons.map(reason => "{reason}").join("; ")}"
  }
}

pub NoAnswer is Shown {
  fn text(self) -> Text {
    var lines: List<Text> = ["no plan covers the request, and none gets as far as {@stuck_on}"]
    for rejection in @rejected { lines.push("{rejection}") }
    lines.join("\n")
  }
}

// The request's names and batch size have to have been checked.
pub fn plan(schema: Schema, summaries: [Summary], request: Request) -> Plan fails NoAnswer {
  proved require rules.has_valid_batch_size(request) and summaries.all_distinct(it => it.name)

  spec wanted = rules.goal_of(schema, request)

  claim if succeeds { rules.covers_exactly(result.parts, request.period) }
  claim if succeeds {
    every it in result.parts { rules.has_just_the_requested_data(schema, request, it) }
  }

  claim if succeeds { rules.has_right_steps(schema, request, result) }
  claim if succeeds { rules.repeats_no_step(result.parts) }
  claim if succeeds { rules.gives_measures(schema, request, result) }
  claim if succeeds { rules.combines_only_as_allowed(schema, request, result) }
  claim if succeeds {
    every it in result.parts {
      summaries.has(it.summary) and rules.splits_no_total(it, wanted)
    }
  }

  claim if succeeds {
    every it in result.parts { reads_balances_rightly(schema, request, it) }
  }

  claim if succeeds {
    every it in result.parts { rules.has_right_batches(request, it) }
  }

  claim if succeeds { result.cost == rules.total_price(wanted, result.parts) }
  claim if succeeds { rules.would_answer(schema, summaries, request, result.parts) }
  claim every other: [Part] {
    if rules.would_answer(schema, summaries, request, other) {
      succeeds and result.cost <= rules.total_price(wanted, other)
    }
  }

  claim if succeeds {
    rules.explains_cheaper(schema, summaries, request, result.parts, result.rejected)
  }

  claim if succeeds { result.rejected.all_distinct(it => it.summary) }
  claim if fails NoAnswer { rejected, .. } {
    rules.explains_each(schema, summaries, request, rejected)
  }

  goal = goal_of(schema, request)
  compared = comparisons.compare(schema, summaries, request)
  usable = suitable(schema, summaries, request, compared)
  prove every other: [Part] {
    if rules.would_answer(schema, summaries, request, other) {
      cover.is_cover(usable, goal, as_reads(usable, other))
        and cover.total_price(usable, goal, as_reads(usable, other))
          == rules.total_price(goal, other)
    }
  } by {
    every_answer_is_searched(schema, usable, request, goal, other)
  }

  prove every summary in summaries {
    if can_answer_alone(schema, summary, request, goal) {
      cover.is_cover(usable, goal, read_alone(usable, summary, goal))
        and cover.total_price(usable, goal, read_alone(usable, summary, goal))
          == rules.price_alone(summary, goal)
    }
  }

  reads = cover.cheapest(usable, goal) catch e {
    rejected = reject(schema, summaries, request, compared, goal)
    fail NoAnswer { stuck_on: Date.from_day_number(e.day), rejected }
  }

  parts = plan_parts(schema, usable, request, compared, goal, reads)
  cost = parts.sum(it => it.cost)
  prove rules.would_answer(schema, summaries, request, parts)
  prove is_cheapest(schema, summaries, request, parts)
  prove every summary in summaries { cannot_do_better(schema, summary, request, goal, parts) } by {
    cheapest_is_not_bettered(schema, summaries, request, goal, parts, summary)
  }

  Plan {
    parts,
    final_steps: final_steps(goal, parts),
    measures: request.measures.map(name => schema.measure(name)),
    cost,
    rejected: reject_cheaper(schema, summaries, request, compared, goal, parts, cost),
  }
}

fn goal_of(schema: Schema, request: Request) -> Goal {
  claim rules.is_goal_of(schema, request, result)

  may_combine = request.measures.all(measure => schema.may_combine(measure, time_dimension))
  need = balances.need_of(schema, request)
  Goal { period: request.period, grain: request.grain, may_combine, need }
}

// Returns the summaries that could answer the request for some days.
fn suitable(
  schema: Schema,
  summaries: [Summary],
  request: Request,
  compared: Comparisons,
) -> List<Summary> {
  proved require every it in summaries { comparisons.are_right(schema, it, request, compared) }

  claim every summary: Summary {
    result.has(summary) == (summaries.has(summary) and rules.suits(schema, summary, request))
  }

  summaries.filter(summary => fit.obstacles(schema, summary, request, compared).is_empty())
}

fn plan_parts(
  schema: Schema,
  usable: [Summary],
  request: Request,
  compared: Comparisons,
  goal: Goal,
  reads: [Read],
) -> List<Part> {
  proved require every it in usable { comparisons.are_right(schema, it, request, compared) }
  proved require rules.is_goal_of(schema, request, goal) and cover.is_cover(usable, goal, reads)
  proved require every summary in usable { rules.suits(schema, summary, request) }
  proved require rules.has_valid_batch_size(request)

  claim rules.covers_exactly(result, request.period)
  claim every it in result { usable.has(it.summary) and rules.splits_no_total(it, goal) }

  claim every it in result { rules.has_just_the_requested_data(schema, request, it) }
  claim every it in result { rules.part_has_right_steps(schema, request, it) }
  claim every it in result { reads_balances_rightly(schema, request, it) }
  claim every it in result { rules.has_right_batches(request, it) }
  claim rules.repeats_no_step(result)
  claim every it in result { rules.part_combines_only_as_allowed(schema, request, it) }
  claim every it in result {
    it.cost == cover.price(it.summary, goal, it.period.first_day, it.period.last_day)
  }

  claim goal.may_combine
    or every it in result { starts_total(goal.period, goal.grain, it.period.first_day) }
  claim rules.total_price(goal, result) == cover.total_price(usable, goal, reads)

  prove every at, it in reads {
    goal.period.has_day(it.period.first_day) and goal.period.has_day(it.period.last_day)
  } by {
    cover.reads_lie_inside(usable, goal, reads, at)
  }

  reads.map(it => plan_part(schema, usable[it.source], request, compared, goal, it.period))
}

fn plan_part(
  schema: Schema,
  summary: Summary,
  request: Request,
  compared: Comparisons,
  goal: Goal,
  period: Period,
) -> Part {
  proved require comparisons.are_right(schema, summary, request, compared)
  proved require rules.is_goal_of(schema, request, goal)
  proved require rules.suits(schema, summary, request) and rules.has_valid_batch_size(request)
  proved require goal.period.has_day(period.first_day) and goal.period.has_day(period.last_day)
  proved require cover.can_read(summary, goal, period.first_day, period.last_day)

  claim result.summary == summary and result.period == period
  claim result.cost == cover.price(summary, goal, period.first_day, period.last_day)
  claim rules.part_combines_only_as_allowed(schema, request, result)
  claim rules.part_has_right_steps(schema, request, result)
  claim result.steps.all_distinct(step => step)
  claim rules.lists_its_totals(goal, result)
  claim rules.has_right_batches(request, result)
  claim rules.takes_just_what_it_has_to(schema, request, result)
  claim rules.gives_just_the_right_days(schema, request, result) by {
    only_the_right_days_are_left(schema, request, goal, result)
  }

  claim rules.has_just_the_requested_data(schema, request, result) by {
    filters_lose_and_add_nothing(schema, request, result)
  }

  totals = if goal.need is :every_day {
    List<Period>()
  } else {
    balances.totals(summary, goal, period)
  }

  var steps = balances.steps(schema, summary, request, goal, period, totals)
  steps.append(fit.steps(schema, summary, request, compared))
  if has_shared_total(goal, period) or not calendar.nests_in(goal.grain, summary.grain) {
    steps.push(:look_up_period(goal.grain))
  }

  combines = if goal.need is :every_day {
    cover.combines_within(summary, goal, period)
  } else {
    balances.share_a_total(goal, totals)
  }

  if combines { steps.push(:combine(time_dimension)) }
  Part {
    summary,
    period,
    need: goal.need,
    totals,
    batches: batches_of(summary, request, goal, period),
    steps: without_repeats(steps),
    cost: cover.cost_of(summary, goal, period),
  }
}

// Whether a part has only some days of a requested total. Its rows then have to be labeled as that
// total, whatever their grain, or they wouldn't merge with the other parts'.
fn has_shared_total(goal: Goal, period: Period) -> Bool {
  not starts_total(goal.period, goal.grain, period.first_day)
    or not ends_total(goal.period, goal.grain, period.last_day)
}

// For balances alone, a part's totals already say what to fetch.
fn batches_of(summary: Summary, request: Request, goal: Goal, period: Period) -> List<Period> {
  proved require rules.has_valid_batch_size(request)

  size = request.batch_days else return []
  if goal.need is :every_day { batches.cut(period, summary.grain, size) } else { [] }
}

// The parts' rows have to be combined if some requested total is shared between two parts.
fn final_steps(goal: Goal, parts: [Part]) -> List<Step> {
  are_apart = parts.all(it => starts_total(goal.period, goal.grain, it.period.first_day))
  if are_apart { [] } else { [:combine(time_dimension)] }
}

// How many periods a summary of some grain is priced for, over the whole request and for each part.
type Counts { whole: Int, by_part: List<Int> }

fn counts_of(grain: Grain, goal: Goal, parts: [Part]) -> Counts {
  claim result.are_for(grain, goal, parts)

  Counts {
    whole: cover.periods_paid_for(grain, goal, goal.period),
    by_part: parts.map(it => cover.periods_paid_for(grain, goal, it.period)),
  }
}

// Explains the unused summaries that look cheaper than the plan, or than one of its parts.
fn reject_cheaper(
  schema: Schema,
  summaries: [Summary],
  request: Request,
  compared: Comparisons,
  goal: Goal,
  parts: [Part],
  cost: i128,
) -> List<Rejection> {
  proved require every it in summaries { comparisons.are_right(schema, it, request, compared) }
  proved require rules.is_goal_of(schema, request, goal) and cost == rules.total_price(goal, parts)
  proved require every it in parts {
    it.cost == cover.price(it.summary, goal, it.period.first_day, it.period.last_day)
      and rules.splits_no_total(it, goal)
  }

  proved require every summary in summaries {
    cannot_do_better(schema, summary, request, goal, parts)
  }

  claim rules.explains_cheaper(schema, summaries, request, parts, result)
  claim if summaries.all_distinct(it => it.name) { result.all_distinct(it => it.summary) }

  used = Set.of(parts.map(it => it.summary.name))
  var rejected = List<Rejection>(), by_grain = Map<Grain, Counts>()
  for at, summary in summaries {
    invariant every grain, counts in by_grain { counts.are_for(grain, goal, parts) }
    invariant rules.explains_cheaper(schema, summaries[..at], request, parts, rejected)
    invariant if summaries.all_distinct(it => it.name) { rejected.all_distinct(it => it.summary) }

    if used.has(summary.name) { continue }
    counts = by_grain.get_or_insert_by(summary.grain, () => counts_of(summary.grain, goal, parts))
    if reject_if_cheaper(schema, summary, request, compared, goal, parts, cost, counts)
        is some(rejection) {
      rejected.push(rejection)
    }
  }

  rejected.sorted_by(it => (it.is_for_part, it.period.first_day, it.cost))
}

fn reject_if_cheaper(
  schema: Schema,
  summary: Summary,
  request: Request,
  compared: Comparisons,
  goal: Goal,
  parts: [Part],
  cost: i128,
  counts: Counts,
) -> Rejection? {
  proved require counts.are_for(summary.grain, goal, parts)
  proved require comparisons.are_right(schema, summary, request, compared)
  proved require rules.is_goal_of(schema, request, goal) and cost == rules.total_price(goal, parts)
  proved require every it in parts {
    it.cost == cover.price(it.summary, goal, it.period.first_day, it.period.last_day)
      and rules.splits_no_total(it, goal)
  }

  proved require not rules.is_used(summary, parts)
  proved require cannot_do_better(schema, summary, request, goal, parts)

  claim (result is not none) == rules.is_passed_over(summary, goal, parts)
  claim if result is some(it) {
    it.summary == summary.name and rules.explains_passed_over(schema, summary, request, parts, it)
  }

  whole_cost = cover.cost_for(summary, counts.whole)
  if whole_cost < cost {
    return rejection_of(schema, summary, request, compared, goal, whole_cost)
  }

  for at, it in parts {
    invariant every earlier in 0..at { not rules.undercuts(summary, goal, parts[earlier]) }

    if not undercuts(summary, it, counts.by_part[at]) { continue }

    period = it.period
    part_cost = cover.cost_for(summary, counts.by_part[at])
    prove part_cost == rules.price_alone(summary, Goal { ..goal, period }) by {
      if goal.need is not :every_day {
        balances.run_is_priced_alike(summary.grain, goal, period, period.last_day + 1)
      }
    }

    rejection = rejection_of(
      schema,
      summary,
      Request { ..request, period },
      compared,
      Goal { ..goal, period },
      part_cost,
    )

    return Rejection { ..rejection, is_for_part: true }
  }

  none
}

// `count` is how many periods the summary would be priced for in this part.
fn undercuts(summary: Summary, it: Part, count: Int) -> Bool {
  summary.period.first_day <= it.period.last_day
    and it.period.first_day <= summary.period.last_day
    and cover.cost_for(summary, count) < it.cost
}

fn reject(
  schema: Schema,
  summaries: [Summary],
  request: Request,
  compared: Comparisons,
  goal: Goal,
) -> List<Rejection> {
  proved require every it in summaries { comparisons.are_right(schema, it, request, compared) }
  proved require rules.is_goal_of(schema, request, goal)
  proved require every summary in summaries { not can_answer_alone(schema, summary, request, goal) }

  claim rules.explains_each(schema, summaries, request, result)

  grains = without_repeats(summaries.map(it => it.grain))
  counts = Map.of(grains, grain => (grain, cover.periods_paid_for(grain, goal, goal.period)))
  rejected = summaries.map(it => {
    rejection_of(schema, it, request, compared, goal, cover.cost_for(it, counts[it.grain]))
  })

  rejected.sorted_by(it => it.cost)
}

fn rejection_of(
  schema: Schema,
  summary: Summary,
  request: Request,
  compared: Comparisons,
  goal: Goal,
  cost: i128,
) -> Rejection {
  proved require cost == rules.price_alone(summary, goal)
  proved require comparisons.are_right(schema, summary, request, compared)
  proved require rules.is_goal_of(schema, request, goal)
  proved require not can_answer_alone(schema, summary, request, goal)

  claim rules.explains(schema, summary, request, result) and not result.is_for_part

  reasons = fit.obstacles(schema, summary, request, compared)
    + time_obstacles(schema, summary, request, goal)
  Rejection { summary: summary.name, period: goal.period, cost, reasons: without_repeats(reasons) }
}

// Returns the reasons why this summary can't be read for the whole of the requested period.
fn time_obstacles(schema: Schema, summary: Summary, request: Request, goal: Goal) -> List<Reason> {
  proved require rules.is_goal_of(schema, request, goal)

  claim result.is_empty()
    == cover.can_read(summary, goal, goal.period.first_day, goal.period.last_day)
  claim rules.are_true(schema, summary, request, result)

  if goal.need is not :every_day { return balances.obstacles(summary, goal) }

  held = summary.period
  wanted = goal.period
  var reasons = List<Reason>()
  if not held.has_day(wanted.first_day) or not held.has_day(wanted.last_day) {
    reasons.push(:lacks_days(held))
  }

  if held.has_day(wanted.first_day) and not starts_total(held, summary.grain, wanted.first_day) {
    reasons.push(:cannot_start_on(wanted.first()))
  }

  if held.has_day(wanted.last_day) and not ends_total(held, summary.grain, wanted.last_day) {
    reasons.push(:cannot_end_on(wanted.last()))
  }

  if not goal.may_combine and cover.combines_within(summary, goal, wanted) {
    reasons.append(fit.refusals(schema, request, time_dimension))
  }

  reasons
}
