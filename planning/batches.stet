// Cuts a part's period into batches, which are fetched one at a time.

import time { DayNumber }
import ./calendar { Grain, Period }

// Returns batches of `size` days, in order, for a period that's stored by this grain. A stored
// total that two batches shared would be fetched twice or not at all, so a batch stops early
// rather than end inside one. A total that's longer than the size is a batch of its own.
pub fn cut(period: Period, grain: Grain, size: Int) -> List<Period> {
  require size >= 1

  var found = List<Period>(), first: Int = period.first_day
  while first <= period.last_day {
    batch = batch_from(period, grain, size, first)
    found.push(batch)
    first = batch.last_day + 1
  }

  found
}

fn batch_from(period: Period, grain: Grain, size: Int, first: DayNumber) -> Period {
  // This comes first, since adding a huge size to a day would overflow.
  if period.last_day - first < size { return calendar.between(first, period.last_day) }

  too_far = calendar.total_with(period, grain, first + size)
  if too_far.first_day == first { too_far } else { calendar.between(first, too_far.first_day - 1) }
}
