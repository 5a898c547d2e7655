// Why the search, which knows only of reads, leaves out no way to answer a request.

part of planner

spec fn as_reads(usable: [Summary], parts: [Part]) -> [Read] {
  require usable.size <= 1 << 48

  parts.map(it => Read { source: source_of(usable, it.summary), period: it.period })
}

spec fn source_of(usable: [Summary], summary: Summary) -> Size {
  require usable.size <= 1 << 48
  claim if usable.has(summary) { result < usable.size and usable[result] == summary }

  Size.of(usable.find(summary) else 0) else 0
}

proof fn every_answer_is_searched(
  schema: Schema,
  usable: [Summary],
  request: Request,
  goal: Goal,
  parts: [Part],
) {
  require usable.size <= 1 << 48
  require rules.is_goal_of(schema, request, goal)
    and rules.would_answer(schema, usable, request, parts)

  claim cover.is_cover(usable, goal, as_reads(usable, parts))
  claim cover.total_price(usable, goal, as_reads(usable, parts)) == rules.total_price(goal, parts)

  prove every i, it in parts {
    cover.can_read(it.summary, goal, it.period.first_day, it.period.last_day)
  } by {
    if i + 1 < parts.size and not goal.may_combine {
      prove starts_total(goal.period, goal.grain, parts[i + 1].period.first_day)
    }
  }
}

spec fn read_alone(usable: [Summary], summary: Summary, goal: Goal) -> [Read] {
  require usable.size <= 1 << 48

  [Read { source: source_of(usable, summary), period: goal.period }]
}

// The parts answer the request, and nothing else that would is cheaper.
spec fn is_cheapest(question: Question, parts: [Part]) -> Bool {
  Question { schema, summaries, request, goal, .. } = question
  rules.would_answer(schema, summaries, request, parts) and every other: [Part] {
    if rules.would_answer(schema, summaries, request, other) {
      rules.total_price(goal, parts) <= rules.total_price(goal, other)
    }
  }
}

// If a summary that looks cheaper for a part could answer for it, putting it in the part's place
// would make a plan that's cheaper than the cheapest.
proof fn cheapest_is_not_bettered(question: Question, parts: [Part], summary: Summary) {
  spec goal = question.goal

  require question.summaries.has(summary) and is_cheapest(question, parts)
  require rules.price_alone(summary, goal) >= rules.total_price(goal, parts)
    or not can_answer_alone(question, summary, goal.period)

  claim cannot_do_better(question, summary, parts)

  prove every at, it in parts {
    if can_answer_alone(question, summary, it.period) { not rules.undercuts(summary, goal, it) }
  } by {
    can_stand_in(question, parts, at, summary)
  }
}

// A summary that could answer a request for just a part's days could take that part's place.
proof fn can_stand_in(question: Question, parts: [Part], at: Int, summary: Summary) {
  require 0 <= at < parts.size

  spec goal = question.goal
  spec it = parts[at]
  spec swapped = parts.with_item_at(at, Part { ..it, summary })

  require rules.would_answer(question.schema, question.summaries, question.request, parts)
  require question.summaries.has(summary) and can_answer_alone(question, summary, it.period)

  claim rules.would_answer(question.schema, question.summaries, question.request, swapped)
  claim rules.total_price(goal, swapped)
    == rules.total_price(goal, parts)
      - prices.price(it.summary, goal, it.period.first_day, it.period.last_day)
      + prices.price(summary, goal, it.period.first_day, it.period.last_day)

  chains.lies_inside(rules.periods_of(parts), goal.period, at)
}
