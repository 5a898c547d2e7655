// Picks the summaries that a plan or a refusal has to explain, and prices them.

import ./answers { Part, Rejection }
import ./balances
import ./calendar { Grain }
import ./comparisons { Comparisons }
import ./cover { Goal }
import ./fit
import ./lists { without_repeats }
import ./rules
import ./schema { Request, Schema, Summary }

// How many periods a summary of some grain is priced for, over the whole request and for each part.
type Counts { whole: Int, by_part: List<Int> }

fn counts_of(grain: Grain, goal: Goal, parts: [Part]) -> Counts {
  claim result.are_for(grain, goal, parts)

  Counts {
    whole: cover.periods_paid_for(grain, goal, goal.period),
    by_part: parts.map(it => cover.periods_paid_for(grain, goal, it.period)),
  }
}

// Explains the unused summaries that look cheaper than the plan, or than one of its parts.
pub fn reject_cheaper(
  schema: Schema,
  summaries: [Summary],
  request: Request,
  compared: Comparisons,
  goal: Goal,
  parts: [Part],
  cost: i128,
) -> List<Rejection> {
  proved require every it in summaries { comparisons.are_right(schema, it, request, compared) }
  proved require rules.is_goal_of(schema, request, goal) and cost == rules.total_price(goal, parts)
  proved require every it in parts {
    it.cost == cover.price(it.summary, goal, it.period.first_day, it.period.last_day)
      and rules.splits_no_total(it, goal)
  }

  proved require every summary in summaries {
    cannot_do_better(schema, summary, request, goal, parts)
  }

  claim rules.explains_cheaper(schema, summaries, request, parts, result)
  claim if summaries.all_distinct(it => it.name) { result.all_distinct(it => it.summary) }

  used = Set.of(parts.map(it => it.summary.name))
  var rejected = List<Rejection>(), by_grain = Map<Grain, Counts>()
  for at, summary in summaries {
    invariant every grain, counts in by_grain { counts.are_for(grain, goal, parts) }
    invariant rules.explains_cheaper(schema, summaries[..at], request, parts, rejected)
    invariant if summaries.all_distinct(it => it.name) { rejected.all_distinct(it => it.summary) }

    if used.has(summary.name) { continue }
    counts = by_grain.get_or_insert_by(summary.grain, () => counts_of(summary.grain, goal, parts))
    if reject_if_cheaper(schema, summary, request, compared, goal, parts, cost, counts)
        is some(rejection) {
      rejected.push(rejection)
    }
  }

  rejected.sorted_by(it => (it.is_for_part, it.period.first_day, it.cost))
}

fn reject_if_cheaper(
  schema: Schema,
  summary: Summary,
  request: Request,
  compared: Comparisons,
  goal: Goal,
  parts: [Part],
  cost: i128,
  counts: Counts,
) -> Rejection? {
  proved require counts.are_for(summary.grain, goal, parts)
  proved require comparisons.are_right(schema, summary, request, compared)
  proved require rules.is_goal_of(schema, request, goal) and cost == rules.total_price(goal, parts)
  proved require every it in parts {
    it.cost == cover.price(it.summary, goal, it.period.first_day, it.period.last_day)
      and rules.splits_no_total(it, goal)
  }

  proved require not rules.is_used(summary, parts)
  proved require cannot_do_better(schema, summary, request, goal, parts)

  claim (result is not none) == rules.is_passed_over(summary, goal, parts)
  claim if result is some(it) {
    it.summary == summary.name and rules.explains_passed_over(schema, summary, request, parts, it)
  }

  whole_cost = cover.cost_for(summary, counts.whole)
  if whole_cost < cost {
    return rejection_of(schema, summary, request, compared, goal, whole_cost)
  }

  for at, it in parts {
    invariant every earlier in 0..at { not rules.undercuts(summary, goal, parts[earlier]) }

    if not undercuts(summary, it, counts.by_part[at]) { continue }

    period = it.period
    part_cost = cover.cost_for(summary, counts.by_part[at])
    prove part_cost == rules.price_alone(summary, Goal { ..goal, period }) by {
      if goal.need is not :every_day {
        balances.run_is_priced_alike(summary.grain, goal, period, period.last_day + 1)
      }
    }

    rejection = rejection_of(
      schema,
      summary,
      Request { ..request, period },
      compared,
      Goal { ..goal, period },
      part_cost,
    )

    return Rejection { ..rejection, is_for_part: true }
  }

  none
}

// `count` is how many periods the summary would be priced for in this part.
fn undercuts(summary: Summary, it: Part, count: Int) -> Bool {
  summary.period.first_day <= it.period.last_day
    and it.period.first_day <= summary.period.last_day
    and cover.cost_for(summary, count) < it.cost
}

pub fn reject(
  schema: Schema,
  summaries: [Summary],
  request: Request,
  compared: Comparisons,
  goal: Goal,
) -> List<Rejection> {
  proved require every it in summaries { comparisons.are_right(schema, it, request, compared) }
  proved require rules.is_goal_of(schema, request, goal)
  proved require every summary in summaries { not can_answer_alone(schema, summary, request, goal) }

  claim rules.explains_each(schema, summaries, request, result)

  grains = without_repeats(summaries.map(it => it.grain))
  counts = Map.of(grains, grain => (grain, cover.periods_paid_for(grain, goal, goal.period)))
  rejected = summaries.map(it => {
    rejection_of(schema, it, request, compared, goal, cover.cost_for(it, counts[it.grain]))
  })

  rejected.sorted_by(it => it.cost)
}

fn rejection_of(
  schema: Schema,
  summary: Summary,
  request: Request,
  compared: Comparisons,
  goal: Goal,
  cost: i128,
) -> Rejection {
  proved require cost == rules.price_alone(summary, goal)
  proved require comparisons.are_right(schema, summary, request, compared)
  proved require rules.is_goal_of(schema, request, goal)
  proved require not can_answer_alone(schema, summary, request, goal)

  claim rules.explains(schema, summary, request, result) and not result.is_for_part

  reasons = fit.obstacles(schema, summary, request, compared)
    + fit.time_obstacles(schema, summary, request, goal)
  Rejection { summary: summary.name, period: goal.period, cost, reasons: without_repeats(reasons) }
}

// The claims above are written in these terms.

spec fn Counts.are_for(self, grain: Grain, goal: Goal, parts: [Part]) -> Bool {
  @whole == cover.periods_priced(grain, goal, goal.period.first_day, goal.period.last_day)
    and @by_part.size == parts.size
    and every at, it in parts {
      @by_part[at] == cover.periods_priced(grain, goal, it.period.first_day, it.period.last_day)
    }
}

pub spec fn can_answer_alone(
  schema: Schema,
  summary: Summary,
  request: Request,
  goal: Goal,
) -> Bool {
  rules.suits(schema, summary, request)
    and cover.can_read(summary, goal, goal.period.first_day, goal.period.last_day)
}

// Wherever the summary looks cheaper, for the whole period or for a part, it can't answer.
pub spec fn cannot_do_better(
  schema: Schema,
  summary: Summary,
  request: Request,
  goal: Goal,
  parts: [Part],
) -> Bool {
  opaque

  (rules.price_alone(summary, goal) >= rules.total_price(goal, parts)
      or not can_answer_alone(schema, summary, request, goal))
    and every it in parts {
      if rules.undercuts(summary, goal, it) {
        not can_answer_alone(
          schema,
          summary,
          Request { ..request, period: it.period },
          Goal { ..goal, period: it.period },
        )
      }
    }
}
