// Picks the cheapest stored summaries that can correctly answer a request for totals.

pub module

import ./planning/calendar

pub type Period = calendar.Period
pub type BadPeriod = calendar.BadPeriod
pub type Grain = calendar.Grain
pub type Weekday = calendar.Weekday
