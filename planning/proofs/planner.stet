// Why the search, which knows only of reads, leaves out no way to answer a request.

part of planner

spec fn as_reads(usable: [Summary], parts: [Part]) -> [Read] {
  require usable.size <= 1 << 48

  parts.map(it => Read { source: source_of(usable, it.summary), period: it.period })
}

spec fn source_of(usable: [Summary], summary: Summary) -> Size {
  require usable.size <= 1 << 48
  claim if usable.has(summary) { result < usable.size and usable[result] == summary }

  Size.of(usable.find(summary) else 0) else 0
}

proof fn every_answer_is_searched(
  schema: Schema,
  usable: [Summary],
  request: Request,
  goal: Goal,
  parts: [Part],
) {
  require usable.size <= 1 << 48
  require rules.is_goal_of(schema, request, goal)
    and rules.would_answer(schema, usable, request, parts)

  claim cover.is_cover(usable, goal, as_reads(usable, parts))
  claim cover.total_price(usable, goal, as_reads(usable, parts)) == rules.total_price(goal, parts)

  prove every i, it in parts {
    cover.can_read(it.summary, goal, it.period.first_day, it.period.last_day)
  } by {
    if i + 1 < parts.size and not goal.may_combine {
      prove starts_total(goal.period, goal.grain, parts[i + 1].period.first_day)
    }
  }
}

proof fn filters_lose_and_add_nothing(schema: Schema, request: Request, it: Part) {
  require rules.has_the_data(schema, it.summary, request)
  require rules.applies_filters(schema, it.summary, request, it.steps)

  claim rules.has_just_the_requested_data(schema, request, it)

  prove every fact: Fact {
    every outer: Filter {
      every inner: Filter {
        if schema.members.are_true_of(fact)
            and schema.members.is_known_to_include(outer, inner)
            and passes(fact, inner) {
          passes(fact, outer)
        }
      }
    }
  } by {
    members.inclusion_loses_nothing(schema.members, outer, inner, fact)
  }
}

spec fn reads_balances_rightly(schema: Schema, request: Request, it: Part) -> Bool {
  rules.lists_its_totals(rules.goal_of(schema, request), it)
    and rules.takes_just_what_it_has_to(schema, request, it)
    and rules.gives_just_the_right_days(schema, request, it)
}

proof fn only_the_right_days_are_left(schema: Schema, request: Request, goal: Goal, it: Part) {
  require rules.is_goal_of(schema, request, goal) and rules.splits_no_total(it, goal)
  require rules.lists_its_totals(goal, it) and rules.takes_just_what_it_has_to(schema, request, it)
  require goal.period.has_day(it.period.first_day) and goal.period.has_day(it.period.last_day)

  claim rules.gives_just_the_right_days(schema, request, it)

  prove every day: DayNumber {
    if it.period.first_day < day
        and calendar.ordinal(it.summary.grain, day - 1) == calendar.ordinal(it.summary.grain, day) {
      calendar.ordinal(goal.grain, day - 1) == calendar.ordinal(goal.grain, day)
    }
  } by {
    calendar.nesting_never_straddles(it.summary.grain, goal.grain, day - 1, day)
  }

  prove every balance: Balance {
    every day: DayNumber {
      if rules.wants(goal, balance, day) {
        rules.reads_day(it.summary, goal.need, it.period, it.totals, balance, day)
          == it.period.has_day(day)
      }
    }
  } by {
    balances.own_days_are_read(it.summary, goal, it.period, it.totals, balance, day)
  }
}

spec fn Counts.are_for(self, grain: Grain, goal: Goal, parts: [Part]) -> Bool {
  @whole == cover.periods_priced(grain, goal, goal.period.first_day, goal.period.last_day)
    and @by_part.size == parts.size
    and every at, it in parts {
      @by_part[at] == cover.periods_priced(grain, goal, it.period.first_day, it.period.last_day)
    }
}

spec fn can_answer_alone(schema: Schema, summary: Summary, request: Request, goal: Goal) -> Bool {
  rules.suits(schema, summary, request)
    and cover.can_read(summary, goal, goal.period.first_day, goal.period.last_day)
}

spec fn read_alone(usable: [Summary], summary: Summary, goal: Goal) -> [Read] {
  require usable.size <= 1 << 48

  [Read { source: source_of(usable, summary), period: goal.period }]
}

spec fn is_cheapest(schema: Schema, summaries: [Summary], request: Request, parts: [Part]) -> Bool {
  goal = rules.goal_of(schema, request)
  every other: [Part] {
    if rules.would_answer(schema, summaries, request, other) {
      rules.total_price(goal, parts) <= rules.total_price(goal, other)
    }
  }
}

// Wherever the summary looks cheaper, for the whole period or for a part, it can't answer.
spec fn cannot_do_better(
  schema: Schema,
  summary: Summary,
  request: Request,
  goal: Goal,
  parts: [Part],
) -> Bool {
  opaque

  (rules.price_alone(summary, goal) >= rules.total_price(goal, parts)
      or not can_answer_alone(schema, summary, request, goal))
    and every it in parts {
      if rules.undercuts(summary, goal, it) {
        not can_answer_alone(
          schema,
          summary,
          Request { ..request, period: it.period },
          Goal { ..goal, period: it.period },
        )
      }
    }
}

// If it could, putting it in the part's place would make a plan that's cheaper than the cheapest.
proof fn cheapest_is_not_bettered(
  schema: Schema,
  summaries: [Summary],
  request: Request,
  goal: Goal,
  parts: [Part],
  summary: Summary,
) {
  require rules.is_goal_of(schema, request, goal) and summaries.has(summary)
  require rules.would_answer(schema, summaries, request, parts)
    and is_cheapest(schema, summaries, request, parts)
  require rules.price_alone(summary, goal) >= rules.total_price(goal, parts)
    or not can_answer_alone(schema, summary, request, goal)

  claim cannot_do_better(schema, summary, request, goal, parts)

  prove every at, it in parts {
    if can_answer_alone(
      schema,
      summary,
      Request { ..request, period: it.period },
      Goal { ..goal, period: it.period },
    ) {
      not rules.undercuts(summary, goal, it)
    }
  } by {
    can_stand_in(schema, summaries, request, goal, parts, at, summary)
  }
}

// A summary that could answer a request for just a part's days could take that part's place.
proof fn can_stand_in(
  schema: Schema,
  summaries: [Summary],
  request: Request,
  goal: Goal,
  parts: [Part],
  at: Int,
  summary: Summary,
) {
  require 0 <= at < parts.size

  spec it = parts[at]
  spec swapped = parts.with_item_at(at, Part { ..it, summary })

  require rules.is_goal_of(schema, request, goal) and summaries.has(summary)
  require rules.would_answer(schema, summaries, request, parts)
  require can_answer_alone(
    schema,
    summary,
    Request { ..request, period: it.period },
    Goal { ..goal, period: it.period },
  )

  claim rules.would_answer(schema, summaries, request, swapped)
  claim rules.total_price(goal, swapped)
    == rules.total_price(goal, parts)
      - cover.price(it.summary, goal, it.period.first_day, it.period.last_day)
      + cover.price(summary, goal, it.period.first_day, it.period.last_day)

  parts_lie_inside(parts, request.period, at)
  prove rules.suits(schema, summary, request)
}

proof fn parts_lie_inside(parts: [Part], period: Period, at: Int) {
  require rules.covers_exactly(parts, period) and 0 <= at < parts.size

  claim period.first_day <= parts[at].period.first_day
    and parts[at].period.last_day <= period.last_day
}
