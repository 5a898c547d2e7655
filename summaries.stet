// Picks the cheapest stored summaries that can correctly answer a request for totals.

pub module

import ./planning/answers
import ./planning/balances
import ./planning/calendar
import ./planning/fit
import ./planning/invalid
import ./planning/levels
import ./planning/members
import ./planning/planner
import ./planning/rules
import ./planning/schema { Schema }

pub type Period = calendar.Period
pub type BadPeriod = calendar.BadPeriod
pub type Grain = calendar.Grain
pub type Weekday = calendar.Weekday
pub type Dimension = levels.Dimension
pub type Nesting = levels.Nesting
pub type Group = levels.Group
pub type Filter = members.Filter
pub type Measure = schema.Measure
pub type Operation = schema.Operation
pub type Balance = schema.Balance
pub type Cost = schema.Cost
pub type Summary = schema.Summary
pub type Request = schema.Request
pub type Plan = answers.Plan
pub type Part = answers.Part
pub type Need = balances.Need
pub type Step = fit.Step
pub type Rejection = answers.Rejection
pub type Reason = fit.Reason
pub type NoAnswer = answers.NoAnswer
pub type Invalid = invalid.Invalid

// The stored summaries, and the dimensions and measures that they share.
pub type Catalog { schema: Schema, pub readonly summaries: List<Summary> }
  // A rejection names its summary, so the name has to say which one it is.
  claim @summaries.all_distinct(it => it.name)

// Checks the description. Time is built in, so it isn't one of the dimensions to give here.
pub fn Catalog.new(
  dimensions: [Dimension],
  measures: [Measure],
  take summaries: List<Summary>,
) -> Catalog fails Invalid {
  claim if succeeds {
    result.summaries == summaries and result.schema.is_as_described(dimensions, measures)
  }

  claim if succeeds {
    every it in measures {
      it.balance is none or not it.along.has(levels.time_dimension)
    }
  }

  schema = Schema(dimensions, measures)
  var names = Set<Text>()
  for summary in summaries {
    if names.has(summary.name) { fail :duplicate_summary(summary.name) }
    names.add(summary.name)
    schema.check_names(summary.measures, summary.levels, summary.filters)
  }

  Catalog { schema, summaries }
}

// Returns the cheapest way to answer the request, from one summary or from several that cover
// separate periods.
pub fn Catalog.plan(self, request: Request) -> Plan fails Invalid | NoAnswer {
  spec goal = rules.goal_of(@schema, request)

  // The parts cover the requested period, with no gap or overlap.
  claim if succeeds { rules.covers_exactly(result.parts, request.period) }

  // Each part has every requested measure, for just the data that passes the request's filters.
  claim if succeeds {
    every it in result.parts { rules.has_just_the_requested_data(@schema, request, it) }
  }

  // The steps lead to the requested levels and grain, and no part has one twice.
  claim if succeeds { rules.has_right_steps(@schema, request, result) }
  claim if succeeds { rules.repeats_no_step(result.parts) }

  // The measures come as they were declared, and none is combined along a dimension that forbids
  // it.
  claim if succeeds { rules.gives_measures(@schema, request, result) }
  claim if succeeds { rules.combines_only_as_allowed(@schema, request, result) }

  // No stored total is split, and weeks are never used for months.
  claim if succeeds {
    every it in result.parts {
      @summaries.has(it.summary) and rules.splits_no_total(it, goal)
    }
  }

  // A balance comes from just the last day of each requested total, or the first.
  claim if succeeds {
    every it in result.parts {
      rules.lists_its_totals(goal, it)
        and rules.takes_just_what_it_has_to(@schema, request, it)
        and rules.gives_just_the_right_days(@schema, request, it)
    }
  }

  // Batches have each of a part's days once, and split no stored total.
  claim if succeeds {
    every it in result.parts { rules.has_right_batches(request, it) }
  }

  // Only a mistake in the request makes it invalid, and every mistake does.
  claim (fails Invalid) == not rules.is_valid(@schema, request)

  // The plan answers the request, and nothing else that would is cheaper. If anything would, a
  // valid request gets a plan.
  claim if succeeds {
    rules.would_answer(@schema, @summaries, request, result.parts)
  }

  claim if succeeds { result.cost == rules.total_price(goal, result.parts) }
  claim every other: [Part] {
    if rules.is_valid(@schema, request)
        and rules.would_answer(@schema, @summaries, request, other) {
      succeeds and result.cost <= rules.total_price(goal, other)
    }
  }

  // Each unused summary that looks cheaper is rejected once, for true reasons.
  claim if succeeds {
    rules.explains_cheaper(@schema, @summaries, request, result.parts, result.rejected)
  }

  claim if succeeds { result.rejected.all_distinct(it => it.summary) }

  // A refusal gives true reasons for every summary.
  claim if fails NoAnswer { rejected, .. } {
    rules.explains_each(@schema, @summaries, request, rejected)
  }

  @schema.check_names(request.measures, request.levels, request.filters)
  if request.batch_days is some(size) and size < 1 { fail Invalid.empty_batch }
  if request.measures.is_empty() { fail Invalid.no_measures }
  planner.plan(@schema, @summaries, request)
}
