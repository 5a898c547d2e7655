// Compares each summary's filters with a request's. That can mean going through every store, so
// it's done once for a whole plan.

import ./members { Filter, Findings }
import ./rules
import ./schema { Request, Schema, Summary }

// The filters are borrowed, since one may have thousands of members, and every summary has an
// entry.
type Comparison { too_narrow: List<read Filter>, unapplied: List<read Filter> }

// A summary has no entry if it or the request has no filters, since there's nothing to compare.
pub type Comparisons { by_summary: Map<Text, Comparison> }

pub fn compare(schema: Schema, summaries: [Summary], request: Request) -> Comparisons {
  proved require summaries.all_distinct(it => it.name)

  claim every it in summaries { are_right(schema, it, request, result) }

  var compared = Comparisons { by_summary: Map() }, findings = Findings()
  for at, it in summaries {
    invariant every later in summaries[at..] { not compared.by_summary.has(later.name) }
    invariant every earlier in summaries[..at] { are_right(schema, earlier, request, compared) }

    if it.filters.is_empty() or request.filters.is_empty() { continue }
    compared.by_summary[it.name] = Comparison {
      too_narrow: not_implied(schema, it.filters, request.filters, edit findings),
      unapplied: not_implied(schema, request.filters, it.filters, edit findings),
    }
  }

  compared
}

// Returns the filters that some data may fail, even though it passes the `others`.
fn not_implied(
  schema: Schema,
  filters: [Filter],
  others: [Filter],
  edit findings: Findings,
) -> List<read Filter> {
  from filters
  proved require findings.are_true(schema.members)

  claim findings.are_true(schema.members) and are_not_implied(schema, filters, others, result)

  var found = List<read Filter>()
  for filter in filters {
    if not others.any(other => schema.members.includes(filter, other, edit findings)) {
      found.push(filter)
    }
  }

  found
}

// Returns the summary's filters that may have left out data that the request wants.
pub fn Comparisons.too_narrow(self, summary: Summary) -> List<Filter> {
  it = @by_summary.get(summary.name) else return summary.filters
  it.too_narrow.map(filter => copy filter)
}

// Returns the request's filters that some of the summary's data may not pass.
pub fn Comparisons.unapplied(self, summary: Summary, request: Request) -> List<Filter> {
  it = @by_summary.get(summary.name) else return request.filters
  it.unapplied.map(filter => copy filter)
}

// The claims above are written in these terms.

pub spec fn are_right(
  schema: Schema,
  summary: Summary,
  request: Request,
  compared: Comparisons,
) -> Bool {
  opaque

  it = compared.by_summary.get(summary.name)
    else return summary.filters.size == 0 or request.filters.size == 0

  are_not_implied(schema, summary.filters, request.filters, it.too_narrow)
    and are_not_implied(schema, request.filters, summary.filters, it.unapplied)
}

// `found` has just those filters that the others don't imply.
spec fn are_not_implied(
  schema: Schema,
  filters: [Filter],
  others: [Filter],
  found: [read Filter],
) -> Bool {
  (every it in found { filters.has(it) and not rules.is_implied(schema, it, others) })
    and every filter in filters {
      rules.is_implied(schema, filter, others) or any it in found { it == filter }
    }
}
