// Picks the cheapest stored summaries that can correctly answer a request for totals.

pub module

import ./planning/calendar
import ./planning/invalid
import ./planning/levels
import ./planning/members

pub type Period = calendar.Period
pub type BadPeriod = calendar.BadPeriod
pub type Grain = calendar.Grain
pub type Weekday = calendar.Weekday
pub type Dimension = levels.Dimension
pub type Nesting = levels.Nesting
pub type Group = levels.Group
pub type Filter = members.Filter
pub type Invalid = invalid.Invalid
