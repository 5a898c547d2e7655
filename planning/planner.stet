// Puts a plan together: which summaries to read, for which days, and what to do with their rows.

import time { Date }
import ./calendar { Period }
import ./cover { Goal }
import ./fit { Step }
import ./levels { time_dimension }
import ./schema { Measure, Request, Schema, Summary }

// Read the summary's rows for this period, and take the steps in order.
pub data Part { summary: Summary, period: Period, steps: List<Step>, cost: i128 }

pub data Plan {
  // In order of time. Together they cover the requested period, and no day twice.
  parts: List<Part>,
  // What to do once the parts' rows have been put together.
  final_steps: List<Step>,
  // The requested measures, which say what operation to combine with.
  measures: List<Measure>,
  cost: i128,
}

pub data NoAnswer {
  // The summaries can cover the request up to the day before this, and no further.
  stuck_on: Date,
}

// The request's names have to have been checked.
pub fn plan(schema: Schema, summaries: [Summary], request: Request) -> Plan fails NoAnswer {
  may_combine = request.measures.all(measure => schema.may_combine(measure, time_dimension))
  goal = Goal { period: request.period, grain: request.grain, may_combine }
  usable = summaries.filter(summary => fit.obstacles(schema, summary, request).is_empty())
  reads = cover.cheapest(usable, goal) catch e {
    fail NoAnswer { stuck_on: Date.from_day_number(e.day) }
  }

  parts = reads.map(it => plan_part(schema, usable[it.source], request, goal, it.period))
  shares_a_total =
    parts.any(it => not calendar.starts_total(goal.period, goal.grain, it.period.first_day))

  Plan {
    parts,
    final_steps: if shares_a_total { [:combine(time_dimension)] } else { [] },
    measures: request.measures.map(name => schema.measure(name)),
    cost: parts.sum(it => it.cost),
  }
}

fn plan_part(
  schema: Schema,
  summary: Summary,
  request: Request,
  goal: Goal,
  period: Period,
) -> Part {
  var steps = fit.steps(schema, summary, request)
  if goal.grain != :whole and not calendar.nests_in(goal.grain, summary.grain) {
    steps.push(:look_up_period(goal.grain))
  }

  if cover.combines_within(summary, goal, period) { steps.push(:combine(time_dimension)) }
  Part { summary, period, steps, cost: cover.cost_of(summary, period) }
}
