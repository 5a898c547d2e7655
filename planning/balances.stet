// Opening and closing balances, whose total for a period is their value on one of its days.

import time { DayNumber }
import ./calendar { Grain, Period, ends_total, starts_total }
import ./cover { Goal }
import ./fit { Step }
import ./schema { Balance, Request, Schema, Summary }

// Whether some total takes its balance from this day, when `period` is divided by `grain`.
fn is_taken_on(period: Period, grain: Grain, balance: Balance, day: DayNumber) -> Bool {
  match balance {
    :opening => starts_total(period, grain, day)
    :closing => ends_total(period, grain, day)
  }
}

fn has_balance(schema: Schema, request: Request, balance: Balance) -> Bool {
  request.measures.any(name => schema.balance_of(name) == balance)
}

// Returns a step for each requested balance that a part would otherwise give for a wrong day.
pub fn steps(
  schema: Schema,
  summary: Summary,
  request: Request,
  goal: Goal,
  period: Period,
) -> List<Step> {
  to_blank = Balance.all.filter(balance => {
    has_balance(schema, request, balance) and reads_a_wrong_day(summary, goal, period, balance)
  })

  request.measures.filter_map(name => {
    balance = try schema.balance_of(name)
    if to_blank.has(balance) { Step.take_at(name, balance) } else { none }
  })
}

fn reads_a_wrong_day(summary: Summary, goal: Goal, period: Period, balance: Balance) -> Bool {
  for day in period.first_day..period.last_day + 1 {
    if is_taken_on(summary.period, summary.grain, balance, day)
        and not is_taken_on(goal.period, goal.grain, balance, day) {
      return true
    }
  }

  false
}
