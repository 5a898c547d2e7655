fn batches_of(first: Str, last: Str, grain: Grain, size: Int) -> List<Text> {
  cut(Period.parse(first, last), grain, size).map(it => "{it}")
}

test "each batch has the size's days, and the last has what's left" {
  expect batches_of("2026-01-01", "2026-01-07", :day, 3)
    == ["2026-01-01 to 2026-01-03", "2026-01-04 to 2026-01-06", "2026-01-07 to 2026-01-07"]
  expect batches_of("2026-01-01", "2026-01-06", :day, 3)
    == ["2026-01-01 to 2026-01-03", "2026-01-04 to 2026-01-06"]
}

test "a period that's no longer than the size is one batch" {
  grain = each(Grain.day, Grain.week, Grain.month, Grain.whole)
  size = each(69, 70, Int.max_value())
  expect batches_of("2026-01-01", "2026-03-10", grain, size) == ["2026-01-01 to 2026-03-10"]
}

test "a batch stops early rather than end inside a stored total" {
  expect batches_of("2026-01-05", "2026-02-08", :week, each(14..=20))
    == ["2026-01-05 to 2026-01-18", "2026-01-19 to 2026-02-01", "2026-02-02 to 2026-02-08"]
  expect batches_of("2026-01-01", "2026-05-31", :month, 60) == [
    "2026-01-01 to 2026-02-28",
    "2026-03-01 to 2026-03-31",
    "2026-04-01 to 2026-04-30",
    "2026-05-01 to 2026-05-31",
  ]
}

test "a stored total that's longer than the size is a batch of its own" {
  size = each(1, 30)
  expect batches_of("2026-01-01", "2026-03-31", :month, size)
    == ["2026-01-01 to 2026-01-31", "2026-02-01 to 2026-02-28", "2026-03-01 to 2026-03-31"]
  expect batches_of("2026-01-01", "2026-03-31", :whole, size) == ["2026-01-01 to 2026-03-31"]
}

test "a short total at either end counts for just its own days" {
  expect batches_of("2026-01-01", "2026-01-21", :week, 11)
    == ["2026-01-01 to 2026-01-11", "2026-01-12 to 2026-01-21"]
}

test "batches can be cut at both ends of the calendar" {
  expect batches_of("0000-01-01", "0000-01-03", :day, 2)
    == ["0000-01-01 to 0000-01-02", "0000-01-03 to 0000-01-03"]
  expect batches_of("9999-12-29", "9999-12-31", :day, 2)
    == ["9999-12-29 to 9999-12-30", "9999-12-31 to 9999-12-31"]
  expect batches_of("0000-01-01", "9999-12-31", :day, Int.max_value())
    == ["0000-01-01 to 9999-12-31"]
}
