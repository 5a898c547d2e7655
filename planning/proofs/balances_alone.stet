// Why no stored total serves two requested ones, and what follows for the days that a part reads.

part of balances_alone

// Days on either side of a requested total's start are in different stored totals.
proof fn start_divides(
  grain: Grain,
  goal: Goal,
  before: DayNumber,
  start: DayNumber,
  after: DayNumber,
) {
  require calendar.nests_in(grain, goal.grain) and starts_total(goal.period, goal.grain, start)
  require goal.period.first_day <= before < start <= after

  claim ordinal(grain, before) < ordinal(grain, after)

  // The stored grain turns wherever the requested one does, and its numbers never fall.
  calendar.ordinals_rise(grain, before, start - 1)
  if ordinal(grain, start - 1) == ordinal(grain, start) {
    calendar.nesting_never_straddles(grain, goal.grain, start - 1, start)
  }
}

pub proof fn earlier_totals_are_apart(grain: Grain, goal: Goal, first: DayNumber, day: DayNumber) {
  require calendar.nests_in(grain, goal.grain)
  require first <= day and starts_total(goal.period, goal.grain, first)

  claim rules.is_first_needed(grain, goal, first, day)
    == rules.is_first_needed(grain, goal, goal.period.first_day, day)

  prove every earlier: DayNumber {
    if goal.period.first_day <= earlier < first { ordinal(grain, earlier) < ordinal(grain, day) }
  } by {
    start_divides(grain, goal, earlier, first, day)
  }
}

// A total is all in one period of its grain, so no other starts or ends inside it.
proof fn total_is_unbroken(summary: Summary, total: Period, day: DayNumber) {
  require calendar.is_total(summary.period, summary.grain, total) and total.has_day(day)

  claim ordinal(summary.grain, day) == ordinal(summary.grain, total.first_day)
  claim starts_total(summary.period, summary.grain, day) == (day == total.first_day)
  claim ends_total(summary.period, summary.grain, day) == (day == total.last_day)
}

// A needed day is either in a total that has been listed, or in a later period than them all.
proof fn is_listed_or_later(
  summary: Summary,
  goal: Goal,
  first: DayNumber,
  day: DayNumber,
  listed: [Period],
) {
  require rules.are_needed_totals(summary, goal, first, day, listed)
  require summary.period.has_day(day) or not rules.is_needed(goal, day)

  claim if rules.is_first_needed(summary.grain, goal, first, day) {
    every total in listed {
      ordinal(summary.grain, total.last_day) < ordinal(summary.grain, day)
    }
  } else {
    not rules.is_needed(goal, day) or any total in listed { total.has_day(day) }
  }

  prove every total in listed {
    every other: DayNumber {
      if total.has_day(other) {
        ordinal(summary.grain, other) == ordinal(summary.grain, total.last_day)
      }
    }
  }

  prove every total in listed {
    if total.last_day < day <= summary.period.last_day {
      ordinal(summary.grain, total.last_day) < ordinal(summary.grain, day)
    }
  }
}

// A part's totals may reach outside its period, but never to a day that another part gives.
pub proof fn own_days_are_read(
  summary: Summary,
  goal: Goal,
  period: Period,
  listed: [Period],
  balance: Balance,
  day: DayNumber,
) {
  require calendar.nests_in(summary.grain, goal.grain) and rules.can_give(summary, goal, period)
  require rules.are_needed_totals(summary, goal, period.first_day, period.last_day + 1, listed)
  require rules.wants(goal, balance, day)

  claim rules.reads_day(summary, goal.need, period, listed, balance, day) == period.has_day(day)

  if period.has_day(day) {
    if listed.first_where(it => it.has_day(day)) is some(total) {
      total_is_unbroken(summary, total, day)
    }
  } else {
    prove every total in listed {
      every own: DayNumber {
        if total.has_day(own) and period.has_day(own) {
          ordinal(summary.grain, total.first_day) != ordinal(summary.grain, day)
        }
      }
    } by {
      total_is_unbroken(summary, total, own)
      if day < own {
        start_divides(summary.grain, goal, day, period.first_day, own)
      } else {
        start_divides(summary.grain, goal, own, period.last_day + 1, day)
      }
    }
  }
}

// A run of whole requested totals has the same needed days if it's requested by itself.
pub proof fn run_is_priced_alike(grain: Grain, goal: Goal, run: Period, end: Int) {
  require starts_total(goal.period, goal.grain, run.first_day)
  require ends_total(goal.period, goal.grain, run.last_day) and end <= run.last_day + 1
  decreases max(end - run.first_day, 0)

  claim rules.periods_needed(grain, Goal { ..goal, period: run }, run.first_day, end)
    == rules.periods_needed(grain, goal, run.first_day, end)

  if end > run.first_day { run_is_priced_alike(grain, goal, run, end - 1) }
}

// This is the earliest day that the summary holds and lacks the balance for, if any.
spec fn is_first_miss(summary: Summary, goal: Goal, balance: Balance, found: DayNumber?) -> Bool {
  if found is some(day) { return rules.is_first_lacked(summary, goal, balance, day) }
  every day: DayNumber {
    if summary.period.has_day(day) { not rules.lacks_balance(summary, goal, balance, day) }
  }
}
