// Why the search, which knows only of reads, leaves out no way to answer a request.

part of planner

spec fn as_reads(usable: [Summary], parts: [Part]) -> [Read] {
  require usable.size <= 1 << 48

  parts.map(it => Read { source: source_of(usable, it.summary), period: it.period })
}

spec fn source_of(usable: [Summary], summary: Summary) -> Size {
  require usable.size <= 1 << 48
  claim if usable.has(summary) { result < usable.size and usable[result] == summary }

  Size.of(usable.find(summary) else 0) else 0
}

proof fn every_answer_is_searched(
  schema: Schema,
  usable: [Summary],
  request: Request,
  goal: Goal,
  parts: [Part],
) {
  require usable.size <= 1 << 48
  require rules.is_goal_of(schema, request, goal)
    and rules.would_answer(schema, usable, request, parts)

  claim cover.is_cover(usable, goal, as_reads(usable, parts))
  claim cover.total_price(usable, as_reads(usable, parts)) == rules.total_price(parts)

  prove every i, it in parts {
    cover.can_read(it.summary, goal, it.period.first_day, it.period.last_day)
  } by {
    rules.each_day_is_read_once(parts, request.period, it.period.last_day)
    if i + 1 < parts.size and not goal.may_combine {
      prove starts_total(goal.period, goal.grain, parts[i + 1].period.first_day)
    }
  }
}
