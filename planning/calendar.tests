import /tests/world { every_grain }

fn day(text: Str) -> DayNumber { (Date.parse(text) else panic("that's a date")).day_number() }

// Says where periods start as a person with a wall calendar would.
fn starts_on(grain: Grain, date: Date) -> Bool {
  match grain {
    :day => true
    :week => date.weekday() == 1
    :month => date.day == 1
    :quarter => date.day == 1 and date.month is 1 | 4 | 7 | 10
    :year => date.day == 1 and date.month == 1
    :week_from(weekday) => date.weekday() == Int(weekday) + 1
    :quarter_from(month) => date.day == 1 and date.month % 3 == month % 3
    :year_from(month) => date.day == 1 and date.month == month
    :whole => false
  }
}

test "a period includes both of its ends" {
  expect "{Period.parse("2026-02-01", "2026-02-28")}" == "2026-02-01 to 2026-02-28"
  expect "{Period.parse("0000-01-01", "9999-12-31")}" == "0000-01-01 to 9999-12-31"
  one_day = Period.parse("2026-02-01", "2026-02-01")
  expect one_day.first() == one_day.last()
}

test "a period has to be two real dates in order" {
  expect Period.parse("2026-02-01", "2026-02-29") fails :not_a_date("2026-02-29")
  expect Period.parse("2026-02-02", "2026-02-01") fails :backward(_, _)
}

test "a grain's periods are numbered in order, at any date" {
  start = day(each("0000-01-01", "1968-06-01", "2099-01-01", "9997-10-22"))
  for grain in every_grain() {
    for today in start + 1..=start + 800 {
      step = if starts_on(grain, Date.from_day_number(today)) { 1 } else { 0 }
      expect ordinal(grain, today) == ordinal(grain, today - 1) + step
    }
  }
}

test "weeks don't nest in months, quarters or years" {
  expect not nests_in(:week, each(Grain.month, Grain.quarter, Grain.year))
}

test "a grain nests in another exactly when it starts a period whenever the other does" {
  dates = Date.from_day_number(day("2024-01-01")).through(Date.from_day_number(day("2026-12-31")))
  for coarse in every_grain() {
    starts = dates.filter(date => starts_on(coarse, date))
    for fine in every_grain() {
      expect nests_in(fine, coarse) == starts.all(date => starts_on(fine, date))
    }
  }
}

test "a period that starts and ends in mid-month has a short total at each end" {
  period = Period.parse("2024-01-15", "2024-03-10")
  around = List.filled_by(120, i => Date.from_day_number(day("2023-12-20") + i))
  starts = around.filter(date => starts_total(period, :month, date.day_number()))
  ends = around.filter(date => ends_total(period, :month, date.day_number()))
  expect "{starts}" == "[2024-01-15, 2024-02-01, 2024-03-01]"
  expect "{ends}" == "[2024-01-31, 2024-02-29, 2024-03-10]"
  expect count_touched(:month, period) == 3
}

test "the total that a day is in stops at the ends of the period" {
  period = Period.parse("2024-01-15", "2024-03-10")
  expect "{total_with(period, :month, day("2024-01-31"))}" == "2024-01-15 to 2024-01-31"
  expect "{total_with(period, :month, day("2024-02-10"))}" == "2024-02-01 to 2024-02-29"
  expect "{total_with(period, :month, day("2024-03-01"))}" == "2024-03-01 to 2024-03-10"
  expect "{total_with(period, :day, day("2024-03-01"))}" == "2024-03-01 to 2024-03-01"
  expect total_with(period, each(Grain.year, Grain.whole), day("2024-02-10")) == period
}
