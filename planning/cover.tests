import time { Date }
import /tests/shop { days, held, summary }

fn total(first: Str, last: Str) -> Goal {
  Goal { period: days(first, last), grain: :whole, may_combine: true }
}

// Returns a line for each read, or says where the search got stuck.
fn reads(summaries: [Summary], goal: Goal) -> List<Text> {
  found = cheapest(summaries, goal) catch e { return ["stuck on {Date.from_day_number(e.day)}"] }
  found.map(it => "{summaries[it.source].name} {it.period}")
}

test "whole months come from the monthly summary, and the ends from the daily one" {
  summaries = [summary("daily", :day, 1), summary("monthly", :month, 1)]
  expect reads(summaries, total("2026-01-30", "2026-04-02")) == [
    "daily 2026-01-30 to 2026-01-31",
    "monthly 2026-02-01 to 2026-03-31",
    "daily 2026-04-01 to 2026-04-02",
  ]
}

test "an overhead can make one read cheaper than several" {
  summaries = [Summary { ..summary("daily", :day, 1), overhead: 60 }, summary("monthly", :month, 1)]
  expect reads(summaries, total("2026-01-30", "2026-04-02")) == ["daily 2026-01-30 to 2026-04-02"]
}

test "summaries that overlap aren't both read for the same day" {
  summaries = [
    held("old", :month, "2025-01-01", "2025-12-31"),
    held("new", :day, "2025-12-15", "2026-01-31"),
  ]
  expect reads(summaries, total("2025-11-01", "2026-01-10"))
    == ["old 2025-11-01 to 2025-12-31", "new 2026-01-01 to 2026-01-10"]
}

test "a gap of one day isn't bridged" {
  summaries = [
    held("old", :day, "2026-01-01", "2026-01-14"),
    held("new", :day, "2026-01-16", "2026-01-31"),
  ]
  expect reads(summaries, total("2026-01-01", "2026-01-31")) == ["stuck on 2026-01-15"]
  expect reads([], total("2026-01-01", "2026-01-31")) == ["stuck on 2026-01-01"]
}

test "a month is passed over if the weeks after it wouldn't line up" {
  summaries = [held("monthly", :month, "2026-01-01", "2026-01-31"), summary("weekly", :week, 5)]
  expect reads(summaries, total("2026-01-01", "2026-02-15")) == ["weekly 2026-01-01 to 2026-02-15"]
  expect reads(summaries, total("2026-01-01", "2026-02-14")) == ["stuck on 2026-02-09"]
}

test "a month so far can be finished with days, unless time can't be combined" {
  summaries = [held("monthly", :month, "2026-01-01", "2026-02-20"), summary("daily", :day, 1)]
  goal = Goal { period: days("2026-01-01", "2026-02-21"), grain: :month, may_combine: true }
  expect reads(summaries, goal)
    == ["monthly 2026-01-01 to 2026-02-20", "daily 2026-02-21 to 2026-02-21"]
  expect reads(summaries, Goal { ..goal, may_combine: false }) == ["stuck on 2026-02-01"]
}

test "without combining, a day can stand for a month only if the request has just that day of it" {
  summaries = [summary("monthly", :month, 1), summary("daily", :day, 0)]
  goal = Goal { period: days("2026-01-01", "2026-02-01"), grain: :month, may_combine: false }
  expect reads(summaries, goal)
    == ["monthly 2026-01-01 to 2026-01-31", "daily 2026-02-01 to 2026-02-01"]
}

test "a tie goes to fewer reads, and then to the earlier summary" {
  summaries = [
    held("january", :day, "2026-01-01", "2026-01-31"),
    summary("a", :day, 1),
    summary("b", :day, 1),
  ]
  expect reads(summaries, total("2026-01-01", "2026-02-10")) == ["a 2026-01-01 to 2026-02-10"]
}

test "the largest costs can be read at either end of the calendar" {
  most = Int.max_value()
  all = Summary { ..held("all", :day, "0000-01-01", "9999-12-31"), cost: most, overhead: most }
  expect reads([all], total("0000-01-01", "0000-01-02")) == ["all 0000-01-01 to 0000-01-02"]
  expect reads([all], total("9999-12-30", "9999-12-31")) == ["all 9999-12-30 to 9999-12-31"]
  expect prices.cost_to_read(all, total("0000-01-01", "9999-12-31"), all.period)
    == i128(most) * 3_652_426
}
