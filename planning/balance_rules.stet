// What a plan promises about balances, in the terms that the claims use. None of this is ever run.

part of rules

pub spec fn is_balance(schema: Schema, name: Text, balance: Balance) -> Bool {
  schema.measures.get(name) is some(measure) and measure.balance == balance
}

pub spec fn need_of(schema: Schema, names: [Text]) -> Need {
  opaque

  if names.size == 0 { return :every_day }
  if every name in names { is_balance(schema, name, :opening) } { return :opening }
  if every name in names { is_balance(schema, name, :closing) } { return :closing }
  are_balances = every name in names {
    is_balance(schema, name, :opening) or is_balance(schema, name, :closing)
  }

  if are_balances { :opening_and_closing } else { :every_day }
}

// The day is the first of one of the period's totals, or for a closing balance, the last.
pub spec fn is_balance_day(period: Period, grain: Grain, balance: Balance, day: DayNumber) -> Bool {
  if balance is :opening {
    starts_total(period, grain, day)
  } else {
    ends_total(period, grain, day)
  }
}

// The request is for balances alone, and wants one of this kind for this day.
pub spec fn wants(goal: Goal, balance: Balance, day: DayNumber) -> Bool {
  is_balance_day(goal.period, goal.grain, balance, day) and match balance {
    :opening => goal.need is :opening | :opening_and_closing
    :closing => goal.need is :closing | :opening_and_closing
  }
}

pub spec fn is_needed(goal: Goal, day: DayNumber) -> Bool {
  wants(goal, :opening, day) or wants(goal, :closing, day)
}

pub spec fn lacks_balance(summary: Summary, goal: Goal, balance: Balance, day: DayNumber) -> Bool {
  wants(goal, balance, day) and not is_balance_day(summary.period, summary.grain, balance, day)
}

// The summary has each balance that's wanted from `first` up to the day before `end`.
pub spec fn has_balances(summary: Summary, goal: Goal, first: DayNumber, end: Int) -> Bool {
  every day: DayNumber {
    if first <= day < end {
      not lacks_balance(summary, goal, :opening, day)
        and not lacks_balance(summary, goal, :closing, day)
    }
  }
}

// The period is a run of whole requested totals, each of which the summary can give.
pub spec fn can_give(summary: Summary, goal: Goal, period: Period) -> Bool {
  starts_total(goal.period, goal.grain, period.first_day)
    and ends_total(goal.period, goal.grain, period.last_day)
    and has_balances(summary, goal, period.first_day, period.last_day + 1)
}

// How many of the grain's periods have a needed day from `first` up to the day before `end`.
pub spec fn periods_needed(grain: Grain, goal: Goal, first: DayNumber, end: Int) -> Int {
  decreases end - first

  if end <= first { return 0 }
  day = DayNumber.of(end - 1) else return 0
  periods_needed(grain, goal, first, day)
    + if is_first_needed(grain, goal, first, day) { 1 } else { 0 }
}

// From `first` on, this is the earliest needed day in its period of the grain.
pub spec fn is_first_needed(grain: Grain, goal: Goal, first: DayNumber, day: DayNumber) -> Bool {
  is_needed(goal, day) and every earlier: DayNumber {
    if first <= earlier < day and is_needed(goal, earlier) {
      ordinal(grain, earlier) != ordinal(grain, day)
    }
  }
}

// These are the summary's totals that have a needed day from `first` up to the day before `end`.
// They're in order, and each is there once.
pub spec fn are_needed_totals(
  summary: Summary,
  goal: Goal,
  first: DayNumber,
  end: Int,
  totals: [Period],
) -> Bool {
  (every total in totals {
    calendar.is_total(summary.period, summary.grain, total) and any day: DayNumber {
      first <= day < end and is_needed(goal, day) and total.has_day(day)
    }
  })
    and (every day: DayNumber {
      if first <= day < end and is_needed(goal, day) {
        any total in totals { total.has_day(day) }
      }
    })
    and every i in 1..totals.size { totals[i - 1].last_day < totals[i].first_day }
}

pub spec fn lists_its_totals(goal: Goal, it: Part) -> Bool {
  it.need == goal.need
    and if goal.need is :every_day {
      it.totals.size == 0
    } else {
      are_needed_totals(it.summary, goal, it.period.first_day, it.period.last_day + 1, it.totals)
    }
}

// Of these stored totals, which are in order, two lie in one period of the grain.
pub spec fn has_two_in_one_period(grain: Grain, totals: [Period]) -> Bool {
  any i in 1..totals.size {
    ordinal(grain, totals[i - 1].last_day) == ordinal(grain, totals[i].first_day)
  }
}

// A part reads a stored total whose balance of this kind is the value on this day.
pub spec fn reads_day(
  summary: Summary,
  need: Need,
  period: Period,
  totals: [Period],
  balance: Balance,
  day: DayNumber,
) -> Bool {
  if need is :every_day {
    period.has_day(day) and is_balance_day(summary.period, summary.grain, balance, day)
  } else {
    any total in totals {
      day == if balance is :opening { total.first_day } else { total.last_day }
    }
  }
}

// A part reads a stored total that taking this kind of balance would blank.
pub spec fn has_to_blank(
  summary: Summary,
  goal: Goal,
  period: Period,
  totals: [Period],
  balance: Balance,
) -> Bool {
  any day: DayNumber {
    reads_day(summary, goal.need, period, totals, balance, day)
      and not is_balance_day(goal.period, goal.grain, balance, day)
  }
}

pub spec fn takes_just_what_it_has_to(schema: Schema, request: Request, it: Part) -> Bool {
  opaque

  every name: Text {
    every balance: Balance {
      it.steps.has(:take_at(name, balance))
        == (request.measures.has(name)
          and is_balance(schema, name, balance)
          and has_to_blank(it.summary, goal_of(schema, request), it.period, it.totals, balance))
    }
  }
}

// The same thing, as its user would feel it. A balance's value on a day is read, and isn't blanked,
// exactly when that's a day of the part that some requested total takes its balance from. Each day
// is in one part, so no value is lost or doubled, and no other day's is mixed in or stands in.
pub spec fn gives_just_the_right_days(schema: Schema, request: Request, it: Part) -> Bool {
  opaque

  every name in request.measures {
    every balance: Balance {
      every day: DayNumber {
        is_right = is_balance_day(request.period, request.grain, balance, day)
        is_blanked = it.steps.has(:take_at(name, balance)) and not is_right
        if is_balance(schema, name, balance) {
          (reads_day(it.summary, it.need, it.period, it.totals, balance, day) and not is_blanked)
            == (it.period.has_day(day) and is_right)
        }
      }
    }
  }
}

pub spec fn is_true_of_needed_days(summary: Summary, goal: Goal, reason: Reason) -> Bool {
  match reason {
    :lacks_days(held) => held == summary.period
      and any day: DayNumber { is_needed(goal, day) and not held.has_day(day) }
    :cannot_start_on(date) => is_first_lacked(summary, goal, :opening, date.day_number())
    :cannot_end_on(date) => is_first_lacked(summary, goal, :closing, date.day_number())
    else => false
  }
}

// Of the days that the summary holds, this is the earliest for which it lacks a wanted balance.
pub spec fn is_first_lacked(
  summary: Summary,
  goal: Goal,
  balance: Balance,
  day: DayNumber,
) -> Bool {
  summary.period.has_day(day)
    and lacks_balance(summary, goal, balance, day)
    and every earlier: DayNumber {
      if summary.period.first_day <= earlier < day {
        not lacks_balance(summary, goal, balance, earlier)
      }
    }
}
