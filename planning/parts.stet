// Turns the reads that the search chose into a plan's parts, with the steps to take on their rows.

part proofs/parts

import time { DayNumber }
import ./answers { Part }
import ./balances
import ./balances_alone
import ./calendar { Period, ends_total, starts_total }
import ./chains
import ./cover { Goal, Read }
import ./every_day
import ./fit { Step }
import ./levels { time_dimension }
import ./lists { without_repeats }
import ./members { Fact, Filter, passes }
import ./prices
import ./question { Question }
import ./rules
import ./schema { Balance, Request, Schema, Summary }

// The side of a part that depends on the kind of request.
pub data Reading {
  totals: List<Period> = [],
  batches: List<Period> = [],
  // The kinds of balance that it reads for a wrong day.
  to_blank: List<Balance>,
  // Whether it reads several stored totals for one requested total.
  combines: Bool,
}

pub fn plan_parts(question: Question, usable: [Summary], reads: [Read]) -> List<Part> {
  spec schema = question.schema
  spec request = question.request
  spec goal = question.goal

  proved require every it in usable {
    question.summaries.has(it) and rules.suits(schema, it, request)
  }

  proved require cover.is_cover(usable, goal, reads)

  claim rules.covers_exactly(result, request.period)
  claim every it in result { usable.has(it.summary) and rules.splits_no_total(it, goal) }

  claim every it in result { rules.has_just_the_requested_data(schema, request, it) }
  claim every it in result { rules.part_has_right_steps(schema, request, it) }
  claim every it in result { reads_balances_rightly(schema, request, it) }
  claim every it in result { rules.has_right_batches(request, it) }
  claim rules.repeats_no_step(result)
  claim every it in result { rules.part_combines_only_as_allowed(schema, request, it) }
  claim every it in result {
    it.cost == prices.price(it.summary, goal, it.period.first_day, it.period.last_day)
  }

  claim goal.may_combine
    or every it in result { starts_total(goal.period, goal.grain, it.period.first_day) }
  claim rules.total_price(goal, result) == cover.total_price(usable, goal, reads)

  prove every at, it in reads {
    goal.period.has_day(it.period.first_day) and goal.period.has_day(it.period.last_day)
  } by {
    chains.lies_inside(cover.periods_of(reads), goal.period, at)
  }

  reads.map(it => plan_part(question, usable[it.source], it.period))
}

fn plan_part(question: Question, summary: Summary, period: Period) -> Part {
  spec schema = question.schema
  spec request = question.request
  spec goal = question.goal

  proved require question.summaries.has(summary) and rules.suits(schema, summary, request)
  proved require goal.period.has_day(period.first_day) and goal.period.has_day(period.last_day)
  proved require cover.can_read(summary, goal, period.first_day, period.last_day)

  claim result.summary == summary and result.period == period
  claim result.cost == prices.price(summary, goal, period.first_day, period.last_day)
  claim rules.part_combines_only_as_allowed(schema, request, result)
  claim rules.part_has_right_steps(schema, request, result)
  claim result.steps.all_distinct(step => step)
  claim rules.lists_its_totals(goal, result)
  claim rules.has_right_batches(request, result)
  claim rules.takes_just_what_it_has_to(schema, request, result)
  claim rules.gives_just_the_right_days(schema, request, result) by {
    only_the_right_days_are_left(schema, request, goal, result)
  }

  claim rules.has_just_the_requested_data(schema, request, result) by {
    filters_lose_and_add_nothing(schema, request, result)
  }

  Reading { totals, batches, to_blank, combines } = if question.goal.need is :every_day {
    every_day.reading(question, summary, period)
  } else {
    balances_alone.reading(question, summary, period)
  }

  var steps = balances.steps(question.schema, question.request, to_blank)
  steps.append(fit.steps(question, summary))
  if needs_relabeling(summary, question.goal, period) {
    steps.push(:look_up_period(question.goal.grain))
  }

  if combines { steps.push(:combine(time_dimension)) }
  Part {
    summary,
    period,
    need: question.goal.need,
    totals,
    batches,
    steps: without_repeats(steps),
    cost: prices.cost_to_read(summary, question.goal, period),
  }
}

// Rows of a finer grain have to be labeled as their requested total. So do those of a part that
// shares one, whatever their grain, or they wouldn't merge with the other parts'.
fn needs_relabeling(summary: Summary, goal: Goal, period: Period) -> Bool {
  shares_a_total_with_another_part(goal, period) or not calendar.nests_in(goal.grain, summary.grain)
}

fn shares_a_total_with_another_part(goal: Goal, period: Period) -> Bool {
  not starts_total(goal.period, goal.grain, period.first_day)
    or not ends_total(goal.period, goal.grain, period.last_day)
}

// The parts' rows have to be combined if some requested total is shared between two parts.
pub fn final_steps(goal: Goal, parts: [Part]) -> List<Step> {
  are_apart = parts.all(it => starts_total(goal.period, goal.grain, it.period.first_day))
  if are_apart { [] } else { [:combine(time_dimension)] }
}

// The claims above are written in these terms.

pub spec fn reads_balances_rightly(schema: Schema, request: Request, it: Part) -> Bool {
  rules.lists_its_totals(rules.goal_of(schema, request), it)
    and rules.takes_just_what_it_has_to(schema, request, it)
    and rules.gives_just_the_right_days(schema, request, it)
}

// The reading has the right totals and batches for a part, and says what its steps have to do.
pub spec fn Reading.is_right(self, question: Question, summary: Summary, period: Period) -> Bool {
  Question { schema, request, goal, .. } = question
  it = Part {
    summary,
    period,
    need: goal.need,
    totals: @totals,
    batches: @batches,
    steps: [],
    cost: 0,
  }

  rules.lists_its_totals(goal, it)
    and rules.has_right_batches(request, it)
    and @combines == rules.reads_several_for_one(request, it)
    and every balance: Balance {
      if balances.has_balance(schema, request, balance) {
        @to_blank.has(balance) == rules.has_to_blank(summary, goal, period, @totals, balance)
      }
    }
}
