// Cuts a part's period into batches, which are fetched one at a time.

import time { DayNumber }
import ./calendar { Grain, Period }
import ./chains
import ./rules

// Returns batches of `size` days, in order, for a period that's stored by this grain. A stored
// total that two batches shared would be fetched twice or not at all, so a batch stops early
// rather than end inside one. A total that's longer than the size is a batch of its own.
pub fn cut(period: Period, grain: Grain, size: Int) -> List<Period> {
  proved require size >= 1

  claim rules.are_batches(period, grain, size, result)
  claim terminates

  var found = List<Period>(), first: Int = period.first_day
  while first <= period.last_day {
    // The batches so far have just the days before `first`.
    invariant chains.is_chain(found, period.first_day, first)

    batch = batch_from(period, grain, size, first)
    found.push(batch)
    first = batch.last_day + 1
  }

  found
}

fn batch_from(period: Period, grain: Grain, size: Int, first: DayNumber) -> Period {
  proved require size >= 1 and calendar.starts_total(period, grain, first)

  claim result.first_day == first and rules.is_batch(period, grain, size, result)

  // This comes first, since adding a huge size to a day would overflow.
  if period.last_day - first < size { return calendar.between(first, period.last_day) }

  too_far = calendar.total_with(period, grain, first + size)
  if too_far.first_day == first { too_far } else { calendar.between(first, too_far.first_day - 1) }
}
