// Puts a plan together: which summaries to read, for which days, and what to do with their rows.

part proofs/planner

import time { Date }
import ./answers { NoAnswer, Part, Plan }
import ./calendar { starts_total }
import ./chains
import ./cover { Goal, Read }
import ./fit
import ./parts { final_steps, plan_parts, reads_balances_rightly }
import ./prices
import ./question { Question }
import ./rejections { can_answer_alone, cannot_do_better }
import ./rules
import ./schema { Request, Schema, Summary }

// The request's names and batch size have to have been checked.
pub fn plan(schema: Schema, summaries: [Summary], request: Request) -> Plan fails NoAnswer {
  proved require rules.has_valid_batch_size(request) and summaries.all_distinct(it => it.name)

  spec wanted = rules.goal_of(schema, request)

  claim if succeeds { rules.covers_exactly(result.parts, request.period) }
  claim if succeeds {
    every it in result.parts { rules.has_just_the_requested_data(schema, request, it) }
  }

  claim if succeeds { rules.has_right_steps(schema, request, result) }
  claim if succeeds { rules.repeats_no_step(result.parts) }
  claim if succeeds { rules.gives_measures(schema, request, result) }
  claim if succeeds { rules.combines_only_as_allowed(schema, request, result) }
  claim if succeeds {
    every it in result.parts {
      summaries.has(it.summary) and rules.splits_no_total(it, wanted)
    }
  }

  claim if succeeds {
    every it in result.parts { reads_balances_rightly(schema, request, it) }
  }

  claim if succeeds {
    every it in result.parts { rules.has_right_batches(request, it) }
  }

  claim if succeeds { result.cost == rules.total_price(wanted, result.parts) }
  claim if succeeds { rules.would_answer(schema, summaries, request, result.parts) }
  claim every other: [Part] {
    if rules.would_answer(schema, summaries, request, other) {
      succeeds and result.cost <= rules.total_price(wanted, other)
    }
  }

  claim if succeeds {
    rules.explains_cheaper(schema, summaries, request, result.parts, result.rejected)
  }

  claim if succeeds { result.rejected.all_distinct(it => it.summary) }
  claim if fails NoAnswer { rejected, .. } {
    rules.explains_each(schema, summaries, request, rejected)
  }

  question = Question(schema, summaries, request)
  goal = question.goal
  usable = suitable(question)
  prove every other: [Part] {
    if rules.would_answer(schema, summaries, request, other) {
      cover.is_cover(usable, goal, as_reads(usable, other))
        and cover.total_price(usable, goal, as_reads(usable, other))
          == rules.total_price(goal, other)
    }
  } by {
    every_answer_is_searched(schema, usable, request, goal, other)
  }

  prove every summary in summaries {
    if can_answer_alone(question, summary, goal.period) {
      cover.is_cover(usable, goal, read_alone(usable, summary, goal))
        and cover.total_price(usable, goal, read_alone(usable, summary, goal))
          == rules.price_alone(summary, goal)
    }
  }

  reads = cover.cheapest(usable, goal) catch e {
    fail NoAnswer {
      stuck_on: Date.from_day_number(e.day),
      rejected: rejections.reject_all(question),
    }
  }

  parts = plan_parts(question, usable, reads)
  cost = parts.sum(it => it.cost)
  prove is_cheapest(question, parts)
  prove every summary in summaries { cannot_do_better(question, summary, parts) } by {
    cheapest_is_not_bettered(question, parts, summary)
  }

  Plan {
    parts,
    final_steps: final_steps(goal, parts),
    measures: request.measures.map(name => schema.measure(name)),
    cost,
    rejected: rejections.reject_cheaper(question, parts, cost),
  }
}

// Returns the summaries that could answer the request for some days.
fn suitable(question: Question) -> List<Summary> {
  claim every summary: Summary {
    result.has(summary)
      == (question.summaries.has(summary)
        and rules.suits(question.schema, summary, question.request))
  }

  question.summaries.filter(summary => fit.obstacles(question, summary).is_empty())
}
