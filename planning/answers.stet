// What a request gets, which is a plan or a refusal, and how each is worded.

import time { Date }
import ./balances { Need }
import ./calendar { Period }
import ./fit { Reason, Step }
import ./schema { Measure, Summary }

// Read the summary's rows for this period, and take the steps in order. They leave the rows with
// just the requested grain and levels.
pub data Part {
  summary: Summary,
  period: Period,
  need: Need = :every_day,
  // For balances alone, read just these stored totals instead. They're in order, and may reach
  // outside the period. This is empty if every day is needed.
  totals: List<Period> = [],
  // If the request gave a batch size, read the rows for each of these instead, put them together,
  // and take the steps once. They're in order. This is empty for balances alone.
  batches: List<Period> = [],
  steps: List<Step>,
  cost: i128,
}

pub data Plan {
  // In order of time. Together they cover the requested period, and no day twice.
  parts: List<Part>,
  // What to do once the parts' rows have been put together.
  final_steps: List<Step>,
  // The requested measures, which say what operation to combine with.
  measures: List<Measure>,
  cost: i128,
  // Each unused summary that would have cost less than this plan, cheapest first. Then each other
  // one that would have cost less than a part, in the order of the parts and then cheapest first.
  rejected: List<Rejection>,
}

// `cost` is what the summary would cost if it could be read for all of `period`. The reasons say
// why it can't. If they're only about its days, it was also tried as one of several parts, and that
// led to no better plan.
pub data Rejection {
  summary: Text,
  period: Period,
  // Whether the period is that of one part of the plan, and not the whole request's.
  is_for_part: Bool = false,
  cost: i128,
  reasons: List<Reason>,
}

pub data NoAnswer {
  // The summaries can cover the request up to the day before this, and no further.
  stuck_on: Date,
  // Every summary, cheapest first.
  rejected: List<Rejection>,
}

pub Plan is Shown {
  fn text(self) -> Text {
    var lines = List<Text>()
    for it in @parts {
      lines.push("read {it.summary.name}{when_read(it.need)} for {it.period} (cost {it.cost})")
      if it.batches.size > 1 {
        for batch in it.batches { lines.push("  fetch {batch}") }
      }

      for step in it.steps { lines.push("  {step}") }
    }

    for step in @final_steps { lines.push("then {step}") }
    lines.push("total cost {@cost}")
    for rejection in @rejected { lines.push("{rejection}") }
    lines.join("\n")
  }
}

table when_read(need: Need) -> Str {
  :every_day           => ""
  :opening             => " at opening"
  :closing             => " at closing"
  :opening_and_closing => " at opening and closing"
}

pub Rejection is Shown {
  fn text(self) -> Text {
    days = if @is_for_part { " for {@period}" } else { "" }
    "rejected {@summary}{days} (cost {@cost}): {@reasons.map(reason => "{reason}").join("; ")}"
  }
}

pub NoAnswer is Shown {
  fn text(self) -> Text {
    var lines: List<Text> = ["no plan covers the request, and none gets as far as {@stuck_on}"]
    for rejection in @rejected { lines.push("{rejection}") }
    lines.join("\n")
  }
}
