// Opening and closing balances, whose total for a period is their value on one of its days. They
// may be requested alone, or beside other measures.

import time { DayNumber }
import ./calendar { Grain, Period, ends_total, starts_total }
import ./fit { Step }
import ./rules
import ./schema { Balance, Request, Schema }

// Which days of each requested total are needed. Only balances can do with less than every day.
pub type Need = every_day | opening | closing | opening_and_closing

pub fn need_of(schema: Schema, request: Request) -> Need {
  claim result == rules.need_of(schema, request.measures)

  if request.measures.any(name => schema.balance_of(name) is none) { return :every_day }
  match (has_balance(schema, request, :opening), has_balance(schema, request, :closing)) {
    (true, true) => :opening_and_closing
    (true, false) => :opening
    (false, true) => :closing
    (false, false) => :every_day
  }
}

pub fn has_balance(schema: Schema, request: Request, balance: Balance) -> Bool {
  request.measures.any(name => schema.balance_of(name) == balance)
}

// Whether some total takes its balance from this day, when `period` is divided by `grain`.
pub fn is_taken_on(period: Period, grain: Grain, balance: Balance, day: DayNumber) -> Bool {
  match balance {
    :opening => starts_total(period, grain, day)
    :closing => ends_total(period, grain, day)
  }
}

// Returns a step for each requested balance of these kinds, in the request's order.
pub fn steps(schema: Schema, request: Request, to_blank: [Balance]) -> List<Step> {
  claim every step in result {
    step is :take_at(name, balance)
      and request.measures.has(name)
      and rules.is_balance(schema, name, balance)
  }

  claim every name: Text {
    every balance: Balance {
      result.has(:take_at(name, balance))
        == (request.measures.has(name)
          and rules.is_balance(schema, name, balance)
          and to_blank.has(balance))
    }
  }

  request.measures.filter_map(name => {
    balance = try schema.balance_of(name)
    if to_blank.has(balance) { Step.take_at(name, balance) } else { none }
  })
}
