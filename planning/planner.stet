// Puts a plan together: which summaries to read, for which days, and what to do with their rows.

import time { Date }
import ./calendar { Period, ends_total, starts_total }
import ./cover { Goal }
import ./fit { Reason, Step }
import ./levels { time_dimension }
import ./rules
import ./schema { Measure, Request, Schema, Summary }

// Read the summary's rows for this period, and take the steps in order. They leave the rows with
// just the requested grain and levels.
pub data Part { summary: Summary, period: Period, steps: List<Step>, cost: i128 }

pub data Plan {
  // In order of time. Together they cover the requested period, and no day twice.
  parts: List<Part>,
  // What to do once the parts' rows have been put together.
  final_steps: List<Step>,
  // The requested measures, which say what operation to combine with.
  measures: List<Measure>,
  cost: i128,
  // Each unused summary that would have cost less than this plan, cheapest first.
  rejected: List<Rejection>,
}

// `cost` is what the summary would cost if it could be read for the whole requested period. The
// reasons say why it can't. If they're only about its days, it was also tried as one of several
// parts, and that led to no better plan.
pub data Rejection { summary: Text, cost: i128, reasons: List<Reason> }

pub data NoAnswer {
  // The summaries can cover the request up to the day before this, and no further.
  stuck_on: Date,
  // Every summary, cheapest first.
  rejected: List<Rejection>,
}

pub Plan is Shown {
  fn text(self) -> Text {
    var lines = List<Text>()
    for it in @parts {
      lines.push("read {it.summary.name} for {it.period} (cost {it.cost})")
      for step in it.steps { lines.push("  {step}") }
    }

    for step in @final_steps { lines.push("then {step}") }
    lines.push("total cost {@cost}")
    for rejection in @rejected { lines.push("{rejection}") }
    lines.join("\n")
  }
}

pub Rejection is Shown {
  fn text(self) -> Text {
    "rejected {@summary} (cost {@cost}): {@reasons.map(reason => "{reason}").join("; ")}"
  }
}

pub NoAnswer is Shown {
  fn text(self) -> Text {
    var lines: List<Text> = ["no plan covers the request, and none gets as far as {@stuck_on}"]
    for rejection in @rejected { lines.push("{rejection}") }
    lines.join("\n")
  }
}

// The request's names have to have been checked.
pub fn plan(schema: Schema, summaries: [Summary], request: Request) -> Plan fails NoAnswer {
  claim if succeeds { rules.covers_exactly(result.parts, request.period) }
  claim if succeeds { rules.combines_only_as_allowed(schema, request, result) }
  claim if succeeds {
    every it in result.parts {
      summaries.has(it.summary) and rules.splits_no_total(it, request)
    }
  }

  may_combine = request.measures.all(measure => schema.may_combine(measure, time_dimension))
  goal = Goal { period: request.period, grain: request.grain, may_combine }
  usable = summaries.filter(summary => fit.obstacles(schema, summary, request).is_empty())
  reads = cover.cheapest(usable, goal) catch e {
    rejected = reject(schema, summaries, request, goal)
    fail NoAnswer { stuck_on: Date.from_day_number(e.day), rejected }
  }

  parts = reads.map(it => plan_part(schema, usable[it.source], request, goal, it.period))
  shares_a_total = parts.any(it => not starts_total(goal.period, goal.grain, it.period.first_day))

  cost = parts.sum(it => it.cost)
  used = Set.of(parts.map(it => it.summary.name))
  cheaper = summaries.filter(summary => {
    cover.cost_of(summary, goal.period) < cost and not used.has(summary.name)
  })

  Plan {
    parts,
    final_steps: if shares_a_total { [:combine(time_dimension)] } else { [] },
    measures: request.measures.map(name => schema.measure(name)),
    cost,
    rejected: reject(schema, cheaper, request, goal),
  }
}

fn plan_part(
  schema: Schema,
  summary: Summary,
  request: Request,
  goal: Goal,
  period: Period,
) -> Part {
  proved require rules.is_goal_of(schema, request, goal)
  proved require rules.merges_only_as_allowed(schema, summary, request)
  proved require cover.can_read(summary, goal, period.first_day, period.last_day)

  claim result.summary == summary and result.period == period
  claim result.cost == cover.price(summary, period.first_day, period.last_day)
  claim rules.are_allowed(schema, request, result.steps)
  claim goal.may_combine or rules.needs_no_time_combined(result, request)

  var steps = fit.steps(schema, summary, request)
  if not calendar.nests_in(goal.grain, summary.grain) { steps.push(:look_up_period(goal.grain)) }

  if cover.combines_within(summary, goal, period) { steps.push(:combine(time_dimension)) }
  Part { summary, period, steps, cost: cover.cost_of(summary, period) }
}

// None of these summaries can answer the request by itself.
fn reject(schema: Schema, summaries: [Summary], request: Request, goal: Goal) -> List<Rejection> {
  var rejected = List<Rejection>()
  for summary in summaries {
    reasons =
      fit.obstacles(schema, summary, request) + time_obstacles(schema, summary, request, goal)
    if reasons.is_empty() {
      panic("the search would have chosen a summary that has no obstacles")
    }

    rejected.push(Rejection {
      summary: summary.name,
      cost: cover.cost_of(summary, goal.period),
      reasons,
    })
  }

  rejected.sorted_by(rejection => rejection.cost)
}

// Returns the reasons why this summary can't be read for the whole of the requested period.
fn time_obstacles(schema: Schema, summary: Summary, request: Request, goal: Goal) -> List<Reason> {
  held = summary.period
  wanted = goal.period
  var reasons = List<Reason>()
  if not held.has_day(wanted.first_day) or not held.has_day(wanted.last_day) {
    reasons.push(:lacks_days(held))
  }

  if held.has_day(wanted.first_day) and not starts_total(held, summary.grain, wanted.first_day) {
    reasons.push(:cannot_start_on(wanted.first()))
  }

  if held.has_day(wanted.last_day) and not ends_total(held, summary.grain, wanted.last_day) {
    reasons.push(:cannot_end_on(wanted.last()))
  }

  if not goal.may_combine and cover.combines_within(summary, goal, wanted) {
    reasons.append(fit.refusals(schema, request, time_dimension))
  }

  reasons
}
