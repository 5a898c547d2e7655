// Compares each summary's filters with a request's. That can mean going through every store, so
// it's done once for a whole plan.

import ./members { Filter, Findings }
import ./rules
import ./schema { Request, Schema, Summary }

type Comparison {
  // For each of the summary's filters, whether it lets through all that's requested.
  is_wide_enough: List<Bool>,
  // For each of the request's filters, whether all of the summary's data passes it already.
  is_applied: List<Bool>,
}

// A summary has no entry if it or the request has no filters, since there's nothing to compare.
pub type Comparisons { by_summary: Map<Text, Comparison> }

pub fn compare(schema: Schema, summaries: [Summary], request: Request) -> Comparisons {
  proved require summaries.all_distinct(it => it.name)

  claim every it in summaries { are_right(schema, it, request, result) }

  var compared = Comparisons { by_summary: Map() }, findings = Findings()
  for at, it in summaries {
    invariant every later in summaries[at..] { not compared.by_summary.has(later.name) }
    invariant every earlier in summaries[..at] { are_right(schema, earlier, request, compared) }

    if it.filters.is_empty() or request.filters.is_empty() { continue }
    compared.by_summary[it.name] = Comparison {
      is_wide_enough: which_are_implied(schema, it.filters, request.filters, edit findings),
      is_applied: which_are_implied(schema, request.filters, it.filters, edit findings),
    }
  }

  compared
}

// For each filter, whether all data that passes the `others` is known to pass it too.
fn which_are_implied(
  schema: Schema,
  filters: [Filter],
  others: [Filter],
  edit findings: Findings,
) -> List<Bool> {
  proved require findings.are_true(schema.members)

  claim findings.are_true(schema.members) and tell_implied(schema, filters, others, result)

  var answers = List<Bool>()
  for at, filter in filters {
    invariant findings.are_true(schema.members)
    invariant tell_implied(schema, filters[..at], others, answers)

    answers.push(others.any(other => schema.members.includes(filter, other, edit findings)))
  }

  answers
}

// Returns the summary's filters that may have left out data that the request wants.
pub fn Comparisons.too_narrow(self, summary: Summary) -> List<Filter> {
  it = @by_summary.get(summary.name) else return summary.filters
  unless(summary.filters, it.is_wide_enough)
}

// Returns the request's filters that some of the summary's data may not pass.
pub fn Comparisons.unapplied(self, summary: Summary, request: Request) -> List<Filter> {
  it = @by_summary.get(summary.name) else return request.filters
  unless(request.filters, it.is_applied)
}

// Returns the filters whose answer is false.
fn unless(filters: [Filter], answers: [Bool]) -> List<Filter> {
  require answers.size == filters.size

  claim every filter: Filter {
    result.has(filter) == any at, it in filters { it == filter and not answers[at] }
  }

  var left = List<Filter>()
  for at, filter in filters {
    if not answers[at] { left.push(filter) }
  }

  left
}

// The claims above are written in these terms.

pub spec fn are_right(
  schema: Schema,
  summary: Summary,
  request: Request,
  compared: Comparisons,
) -> Bool {
  opaque

  it = compared.by_summary.get(summary.name)
    else return summary.filters.size == 0 or request.filters.size == 0

  tell_implied(schema, summary.filters, request.filters, it.is_wide_enough)
    and tell_implied(schema, request.filters, summary.filters, it.is_applied)
}

spec fn tell_implied(schema: Schema, filters: [Filter], others: [Filter], answers: [Bool]) -> Bool {
  answers.size == filters.size
    and every at, filter in filters { answers[at] == rules.is_implied(schema, filter, others) }
}
