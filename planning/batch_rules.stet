// What a plan promises about batches, in the terms that the claims use. None of this is ever run.

part of rules

pub spec fn has_valid_batch_size(request: Request) -> Bool {
  if request.batch_days is some(size) { size >= 1 } else { true }
}

// A part has batches just when the request gives a size, and isn't for balances alone.
pub spec fn has_right_batches(request: Request, it: Part) -> Bool {
  opaque

  if request.batch_days is some(size) and it.need is :every_day {
    are_batches(it.period, it.summary.grain, size, it.batches)
  } else {
    it.batches.size == 0
  }
}

pub spec fn are_batches(period: Period, grain: Grain, size: Int, batches: [Period]) -> Bool {
  chains.covers(batches, period) and every batch in batches { is_batch(period, grain, size, batch) }
}

// The batch is whole stored totals. It's no longer than the size unless it's just one, and no
// further total would fit.
pub spec fn is_batch(period: Period, grain: Grain, size: Int, batch: Period) -> Bool {
  starts_total(period, grain, batch.first_day)
    and ends_total(period, grain, batch.last_day)
    and (batch.last_day < batch.first_day + size or calendar.is_total(period, grain, batch))
    and every day: DayNumber {
      if batch.last_day < day < batch.first_day + size { not ends_total(period, grain, day) }
    }
}

// A batch has the size's days, or else what's left of the part, wherever that splits no stored
// total. For a daily summary, it never does.
pub proof fn batches_have_the_size(request: Request, it: Part, size: Int, at: Int) {
  require has_right_batches(request, it) and request.batch_days == size and size >= 1
  require 0 <= at < it.batches.size

  spec batch = it.batches[at]
  spec last = min(batch.first_day + size - 1, it.period.last_day)

  claim if it.summary.grain is :day or ends_total(it.period, it.summary.grain, last) {
    batch.last_day == last
  }

  calendar.ordinals_rise(it.summary.grain, batch.first_day, last)
  if last < batch.last_day {
    calendar.ordinals_rise(it.summary.grain, last + 1, batch.last_day)
  }
}

// The same thing, as its user would feel it: no day is lost, added or fetched twice.
pub proof fn each_day_is_fetched_once(request: Request, it: Part, day: DayNumber) {
  require has_right_batches(request, it) and it.batches.size > 0

  claim it.batches.count(batch => batch.first_day <= day <= batch.last_day)
    == if it.period.first_day <= day <= it.period.last_day { 1 } else { 0 }

  chains.has_each_day_once(it.batches, it.period.first_day, it.period.last_day + 1, day)
}

// Nor is any stored total, since a batch that has one of its days has all of them.
pub proof fn no_batch_splits_a_total(
  request: Request,
  goal: Goal,
  it: Part,
  batch: Period,
  total: Period,
  day: DayNumber,
) {
  require has_right_batches(request, it) and lists_its_totals(goal, it)
  require splits_no_total(it, goal) and it.batches.has(batch)
  require calendar.is_total(it.summary.period, it.summary.grain, total)
  require total.has_day(day) and batch.has_day(day)

  claim batch.first_day <= total.first_day and total.last_day <= batch.last_day

  spec grain = it.summary.grain
  if total.first_day < batch.first_day {
    calendar.ordinals_rise(grain, total.first_day, batch.first_day - 1)
    calendar.ordinals_rise(grain, batch.first_day - 1, batch.first_day)
  }

  if batch.last_day < total.last_day {
    calendar.ordinals_rise(grain, total.first_day, batch.last_day)
    calendar.ordinals_rise(grain, batch.last_day, batch.last_day + 1)
  }
}
