// Why a part gives just the requested data, and each balance for just the right days.

part of parts

proof fn filters_lose_and_add_nothing(schema: Schema, request: Request, it: Part) {
  require rules.has_the_data(schema, it.summary, request)
  require rules.applies_filters(schema, it.summary, request, it.steps)

  claim rules.has_just_the_requested_data(schema, request, it)

  prove every fact: Fact {
    every outer: Filter {
      every inner: Filter {
        if schema.members.are_true_of(fact)
            and schema.members.is_known_to_include(outer, inner)
            and passes(fact, inner) {
          passes(fact, outer)
        }
      }
    }
  } by {
    members.inclusion_loses_nothing(schema.members, outer, inner, fact)
  }
}

proof fn only_the_right_days_are_left(schema: Schema, request: Request, goal: Goal, it: Part) {
  require rules.is_goal_of(schema, request, goal) and rules.splits_no_total(it, goal)
  require rules.lists_its_totals(goal, it) and rules.takes_just_what_it_has_to(schema, request, it)
  require goal.period.has_day(it.period.first_day) and goal.period.has_day(it.period.last_day)

  claim rules.gives_just_the_right_days(schema, request, it)

  prove every day: DayNumber {
    if it.period.first_day < day
        and calendar.ordinal(it.summary.grain, day - 1) == calendar.ordinal(it.summary.grain, day) {
      calendar.ordinal(goal.grain, day - 1) == calendar.ordinal(goal.grain, day)
    }
  } by {
    calendar.nesting_never_straddles(it.summary.grain, goal.grain, day - 1, day)
  }

  prove every balance: Balance {
    every day: DayNumber {
      if rules.wants(goal, balance, day) {
        rules.reads_day(it.summary, goal.need, it.period, it.totals, balance, day)
          == it.period.has_day(day)
      }
    }
  } by {
    balances_alone.own_days_are_read(it.summary, goal, it.period, it.totals, balance, day)
  }
}
