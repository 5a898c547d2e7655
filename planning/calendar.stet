// Periods of days, and the grains that totals are kept by. How grains nest comes from the calendar
// and can't be declared, so nobody can say that weeks nest in months.

import time { Date, DayNumber }

// A run of one or more days, which includes both of its ends.
pub type Period { pub readonly first_day: DayNumber, pub readonly last_day: DayNumber }
  where first_day <= last_day

pub Period is Equal

pub Period is Shown {
  fn text(self) -> Text { "{@first()} to {@last()}" }
}

pub type BadPeriod = not_a_date(Text) | backward(first: Date, last: Date)

pub BadPeriod is Shown {
  fn text(self) -> Text {
    match self {
      :not_a_date(text) => "\"{text}\" isn't a date in the form YYYY-MM-DD"
      :backward(first, last) => "the period from {first} to {last} ends before it starts"
    }
  }
}

pub fn Period.of(first: Date, last: Date) -> Period fails BadPeriod {
  if last.day_number() < first.day_number() { fail :backward(first, last) }
  between(first.day_number(), last.day_number())
}

// Reads two dates in the form YYYY-MM-DD.
pub fn Period.parse(first: Str, last: Str) -> Period fails BadPeriod {
  Period.of(parse_date(first), parse_date(last))
}

fn parse_date(text: Str) -> Date fails BadPeriod { Date.parse(text) else fail :not_a_date(text) }

pub fn Period.first(self) -> Date { Date.from_day_number(@first_day) }

pub fn Period.last(self) -> Date { Date.from_day_number(@last_day) }

pub fn Period.has_day(self, day: DayNumber) -> Bool { @first_day <= day <= @last_day }

pub fn between(first_day: DayNumber, last_day: DayNumber) -> Period {
  require first_day <= last_day

  Period { first_day, last_day }
}

pub type Weekday = monday | tuesday | wednesday | thursday | friday | saturday | sunday

// How time is divided into totals.
pub type Grain =
  | day
  | week  // Starts on Monday.
  | month
  | quarter
  | year
  | week_from(Weekday)
  | quarter_from(time.Month)  // Fiscal quarters, one of which starts in this month, from 1 to 12.
  | year_from(time.Month)
  | whole  // One total for the whole period.

pub Grain is Shown {
  fn text(self) -> Text {
    match self {
      :day => "days"
      :week => "weeks"
      :month => "months"
      :quarter => "quarters"
      :year => "years"
      :week_from(weekday) => "weeks from {weekday.name[..1].upper_ascii()}{weekday.name[1..]}"
      :quarter_from(month) => "quarters from {time.month_names[month - 1]}"
      :year_from(month) => "years from {time.month_names[month - 1]}"
      :whole => "whole periods"
    }
  }
}

// A grain in the form that arithmetic needs. An offset is how long after Monday or January a period
// starts.
type Cycle = days | weeks(offset: u8) | months(length: Months, offset: u8) | endless
type Months = Int where 1 <= it <= 12

fn cycle(grain: Grain) -> Cycle {
  match grain {
    :day => :days
    :week => :weeks(0)
    :month => :months(1, 0)
    :quarter => :months(3, 0)
    :year => :months(12, 0)
    :week_from(weekday) => :weeks(u8(Int(weekday)))
    :quarter_from(month) => :months(3, u8((month - 1) % 3))
    :year_from(month) => :months(12, u8(month - 1))
    :whole => :endless
  }
}

// Whether each period of `fine` always lies inside one period of `coarse`.
pub fn nests_in(fine: Grain, coarse: Grain) -> Bool {
  claim if is_weekly(fine) and is_made_of_months(coarse) { not result }

  match (cycle(fine), cycle(coarse)) {
    (:days, _) | (_, :endless) => true
    (:weeks(offset), :weeks(other)) => offset == other
    (:months(length, offset), :months(longer, other)) =>
      longer % length == 0 and other % length == offset
    else => false
  }
}

// Numbers a grain's periods in order, and returns the number of the one that this day is in.
pub fn ordinal(grain: Grain, day: DayNumber) -> Int {
  match cycle(grain) {
    :days => day
    :weeks(offset) => (day + 3 - offset).floor_div(7)  // Day 0 is three days after a Monday.
    :months(length, offset) => (month_number(day) - offset).floor_div(length)
    :endless => 0
  }
}

fn month_number(day: DayNumber) -> Int {
  date = Date.from_day_number(day)
  date.year * 12 + date.month - 1
}

// How many of a grain's periods this period touches.
pub fn count_touched(grain: Grain, period: Period) -> Int {
  ordinal(grain, period.last_day) - ordinal(grain, period.first_day) + 1
}

// Whether a total starts on this day, when `period` is divided by `grain`. The first and last
// totals may be short.
pub fn starts_total(period: Period, grain: Grain, day: DayNumber) -> Bool {
  day == period.first_day or (period.first_day < day <= period.last_day and turns(grain, day - 1))
}

pub fn ends_total(period: Period, grain: Grain, day: DayNumber) -> Bool {
  day == period.last_day or (period.first_day <= day < period.last_day and turns(grain, day))
}

// Returns the days of the total that this day is in, when `period` is divided by `grain`.
pub fn total_with(period: Period, grain: Grain, day: DayNumber) -> Period {
  require period.has_day(day)

  claim is_total(period, grain, result) and result.has_day(day)

  // Any other total is at most a year long, but this one could take long to go through.
  if grain is :whole { return period }

  var first = day, last = day
  while not starts_total(period, grain, first) {
    invariant period.first_day <= first <= day and ordinal(grain, first) == ordinal(grain, day)

    first -= 1
  }

  while not ends_total(period, grain, last) {
    invariant day <= last <= period.last_day and ordinal(grain, last) == ordinal(grain, day)

    last += 1
  }

  between(first, last)
}

// Whether the next day is in a new period.
fn turns(grain: Grain, day: DayNumber) -> Bool { ordinal(grain, day) != ordinal(grain, day + 1) }

// These days are exactly one total, when `period` is divided by `grain`.
pub spec fn is_total(period: Period, grain: Grain, days: Period) -> Bool {
  starts_total(period, grain, days.first_day)
    and ends_total(period, grain, days.last_day)
    and ordinal(grain, days.first_day) == ordinal(grain, days.last_day)
}

pub spec fn is_weekly(grain: Grain) -> Bool { grain is :week | :week_from(_) }

pub spec fn is_made_of_months(grain: Grain) -> Bool {
  grain is :month | :quarter | :year | :quarter_from(_) | :year_from(_)
}

// If one grain is said to nest in another, no period of the first straddles two of the second.
pub proof fn nesting_never_straddles(fine: Grain, coarse: Grain, a: DayNumber, b: DayNumber) {
  require nests_in(fine, coarse), ordinal(fine, a) == ordinal(fine, b)

  claim ordinal(coarse, a) == ordinal(coarse, b)
}

// A period that has ended never comes back.
pub proof fn ordinals_rise(grain: Grain, a: DayNumber, b: DayNumber) {
  require a <= b

  claim ordinal(grain, a) <= ordinal(grain, b)
}
