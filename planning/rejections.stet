// Picks the summaries that a plan or a refusal has to explain, and prices them.

import ./answers { Part, Rejection }
import ./balances_alone
import ./calendar { Grain, Period }
import ./cover { Goal }
import ./fit
import ./lists { without_repeats }
import ./prices
import ./question { Question }
import ./rules
import ./schema { Request, Summary }

// How many periods a summary of some grain is priced for, over the whole request and for each part.
type Counts { whole: Int, by_part: List<Int> }

// Counting can mean going through every day, so it's done once for each grain, and kept in `known`.
fn counts_for(
  edit known: Map<Grain, Counts>,
  grain: Grain,
  goal: Goal,
  parts: [Part],
) -> edit Counts {
  known.get_or_insert_by(grain, () => Counts {
    whole: prices.count_paid_periods(grain, goal, goal.period),
    by_part: parts.map(it => prices.count_paid_periods(grain, goal, it.period)),
  })
}

// Explains the unused summaries that look cheaper than the plan, or than one of its parts.
pub fn reject_cheaper(question: Question, parts: [Part], cost: i128) -> List<Rejection> {
  proved require is_unbeaten(question, parts, cost)

  claim rules.explains_cheaper(question.schema, question.summaries, question.request, parts, result)
  claim result.all_distinct(it => it.summary)

  Question { schema, summaries, request, goal, .. } = question
  used = Set.of(parts.map(it => it.summary.name))
  var rejected = List<Rejection>(), known = Map<Grain, Counts>()
  for at, summary in summaries {
    invariant are_counted(known, goal, parts)
    invariant rules.explains_cheaper(schema, summaries[..at], request, parts, rejected)
    invariant every it in rejected {
      any earlier in 0..at { summaries[earlier].name == it.summary }
    }

    invariant rejected.all_distinct(it => it.summary)

    if used.has(summary.name) { continue }
    counts = counts_for(edit known, summary.grain, goal, parts)
    if reject_if_cheaper(question, summary, parts, cost, counts) is some(rejection) {
      rejected.push(rejection)
    }
  }

  rejected.sorted_by(it => (it.is_for_part, it.period.first_day, it.cost))
}

fn reject_if_cheaper(
  question: Question,
  summary: Summary,
  parts: [Part],
  cost: i128,
  counts: Counts,
) -> Rejection? {
  proved require is_unbeaten(question, parts, cost)
    and counts.are_for(summary.grain, question.goal, parts)
  proved require question.summaries.has(summary) and not rules.is_used(summary, parts)

  claim (result is not none) == rules.is_passed_over(summary, question.goal, parts)
  claim if result is some(it) {
    it.summary == summary.name
      and rules.explains_passed_over(question.schema, summary, question.request, parts, it)
  }

  goal = question.goal
  whole_cost = prices.cost_of_count(summary, counts.whole)
  if whole_cost < cost {
    return rejection_of(question, summary, goal.period, whole_cost)
  }

  for at, it in parts {
    invariant every earlier in 0..at { not rules.undercuts(summary, goal, parts[earlier]) }

    if not undercuts(summary, it, counts.by_part[at]) { continue }

    period = it.period
    part_cost = prices.cost_of_count(summary, counts.by_part[at])
    prove part_cost == rules.price_alone(summary, Goal { ..goal, period }) by {
      if goal.need is not :every_day {
        balances_alone.run_is_priced_alike(summary.grain, goal, period, period.last_day + 1)
      }
    }

    return Rejection { ..rejection_of(question, summary, period, part_cost), is_for_part: true }
  }

  none
}

// `count` is how many periods the summary would be priced for in this part.
fn undercuts(summary: Summary, it: Part, count: Int) -> Bool {
  summary.period.first_day <= it.period.last_day
    and it.period.first_day <= summary.period.last_day
    and prices.cost_of_count(summary, count) < it.cost
}

// Explains every summary, for a request that has no plan.
pub fn reject_all(question: Question) -> List<Rejection> {
  proved require every it in question.summaries {
    not can_answer_alone(question, it, question.goal.period)
  }

  claim rules.explains_each(question.schema, question.summaries, question.request, result)

  Question { summaries, goal, .. } = question
  var known = Map<Grain, Counts>()
  rejected = summaries.map(it => {
    invariant are_counted(known, goal, [])

    counts = counts_for(edit known, it.grain, goal, [])
    rejection_of(question, it, goal.period, prices.cost_of_count(it, counts.whole))
  })

  rejected.sorted_by(it => it.cost)
}

// Explains the summary as if the request were for just this period.
fn rejection_of(question: Question, summary: Summary, period: Period, cost: i128) -> Rejection {
  proved require question.summaries.has(summary) and not can_answer_alone(question, summary, period)
  proved require cost == rules.price_alone(summary, Goal { ..question.goal, period })

  claim rules.explains(question.schema, summary, Request { ..question.request, period }, result)
  claim not result.is_for_part

  reasons = fit.obstacles(question, summary) + fit.time_obstacles(question, summary, period)
  Rejection { summary: summary.name, period, cost, reasons: without_repeats(reasons) }
}

// The claims above are written in these terms.

spec fn Counts.are_for(self, grain: Grain, goal: Goal, parts: [Part]) -> Bool {
  @whole == prices.periods_priced(grain, goal, goal.period.first_day, goal.period.last_day)
    and @by_part.size == parts.size
    and every at, it in parts {
      @by_part[at] == prices.periods_priced(grain, goal, it.period.first_day, it.period.last_day)
    }
}

spec fn are_counted(known: Map<Grain, Counts>, goal: Goal, parts: [Part]) -> Bool {
  every grain, counts in known { counts.are_for(grain, goal, parts) }
}

// The summary could answer by itself, if the request were for just this period.
pub spec fn can_answer_alone(question: Question, summary: Summary, period: Period) -> Bool {
  rules.suits(question.schema, summary, question.request)
    and cover.can_read(summary, Goal { ..question.goal, period }, period.first_day, period.last_day)
}

// Wherever the summary looks cheaper, for the whole period or for a part, it can't answer.
pub spec fn cannot_do_better(question: Question, summary: Summary, parts: [Part]) -> Bool {
  opaque

  goal = question.goal
  (rules.price_alone(summary, goal) >= rules.total_price(goal, parts)
      or not can_answer_alone(question, summary, goal.period))
    and every it in parts {
      if rules.undercuts(summary, goal, it) { not can_answer_alone(question, summary, it.period) }
    }
}

// The parts can be read, their costs are right and add up to `cost`, and no summary can do better.
spec fn is_unbeaten(question: Question, parts: [Part], cost: i128) -> Bool {
  goal = question.goal
  cost == rules.total_price(goal, parts)
    and (every it in parts {
      it.cost == prices.price(it.summary, goal, it.period.first_day, it.period.last_day)
        and rules.splits_no_total(it, goal)
    })
    and every summary in question.summaries { cannot_do_better(question, summary, parts) }
}
