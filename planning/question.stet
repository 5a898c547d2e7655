// A request, with all that each stage of planning needs to know about it.

import ./balances
import ./comparisons { Comparisons }
import ./cover { Goal }
import ./levels { time_dimension }
import ./rules
import ./schema { Request, Schema, Summary }

pub type Question {
  pub readonly schema: read Schema,
  pub readonly summaries: [Summary],
  pub readonly request: read Request,
  pub readonly goal: Goal,
  pub readonly compared: Comparisons,
}
  claim rules.has_valid_batch_size(@request) and @summaries.all_distinct(it => it.name)
  claim rules.is_goal_of(@schema, @request, @goal)
  claim every it in @summaries { comparisons.are_right(@schema, it, @request, @compared) }

// The request's names and batch size have to have been checked.
pub fn Question.new(schema: Schema, summaries: [Summary], request: Request) -> Question {
  proved require rules.has_valid_batch_size(request) and summaries.all_distinct(it => it.name)

  claim identical(result.schema, schema) and result.summaries == summaries
  claim result.request == request

  goal = goal_of(schema, request)
  Question {
    schema,
    summaries,
    request,
    goal,
    compared: comparisons.compare(schema, summaries, request),
  }
}

fn goal_of(schema: Schema, request: Request) -> Goal {
  claim rules.is_goal_of(schema, request, result)

  may_combine = request.measures.all(measure => schema.may_combine(measure, time_dimension))
  need = balances.need_of(schema, request)
  Goal { period: request.period, grain: request.grain, may_combine, need }
}
