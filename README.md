# summaries
A Stet package that picks the cheapest stored summary that can correctly answer a request for totals, or several that cover separate periods. It gives the steps that remain, and says why each cheaper summary was rejected. It only plans: it reads no data and uses no ports.

Add it with `stet add PATH/TO/THIS/FOLDER reports/summaries`, and then:

```stet
import reports/summaries { Catalog, Dimension, Measure, Nesting, Period, Request, Summary }

fn main() {
  place = Dimension {
    name: "place",
    levels: ["city", "region"],
    nestings: [Nesting { level: "city", parent: "region" }],
  }

  sales = Measure { name: "sales", along: ["time", "place"] }
  so_far = Period.parse("2026-01-01", "2026-04-10")
  first_quarter = Period.parse("2026-01-01", "2026-03-31")
  daily = Summary {
    name: "daily",
    measures: ["sales"],
    grain: :day,
    levels: ["city"],
    period: so_far,
    cost: 4,
  }

  weekly = Summary { ..daily, name: "weekly", grain: :week, levels: ["region"], cost: 2 }
  monthly = Summary { ..weekly, name: "monthly", grain: :month, period: first_quarter }
  catalog = Catalog([place], [sales], [daily, weekly, monthly])

  request = Request { measures: ["sales"], period: so_far, grain: :month, levels: ["region"] }
  Console.print("{catalog.plan(request)}")
}
```
```text
read monthly for 2026-01-01 to 2026-03-31 (cost 6)
read daily for 2026-04-01 to 2026-04-10 (cost 40)
  look up region from city
  combine along place
  turn the dates into months
  combine along time
total cost 46
rejected weekly (cost 30): weeks don't nest in months
```
demo/main.stet is a longer program, with filters and a request that's refused.

## Describing your summaries
| Type | What it says |
|-|-|
| `Dimension` | Its levels, and a `Nesting` for each level that lies inside another. They may branch, as when stores lie in both cities and sales districts. Every level needs a name of its own. |
| `Group` | Optional, in a `Nesting`: that North is made up of Oslo and Bergen. It lets a summary of the North answer for Oslo. **List all of a group's members,** or a summary of just those you listed will be taken to cover the group. |
| `Measure` | The dimensions that it may be combined `along`, which can include `"time"`, and whether by `:sum` (the default), `:min` or `:max`. Every other dimension is forbidden. For an average, store a sum and a count. |
| `Grain` | `:day`, `:week` (from Monday), `:month`, `:quarter`, `:year`, `:week_from(:sunday)`, the fiscal `:quarter_from(2)` and `:year_from(4)`, or `:whole` for one total. Time is built in, and the calendar decides what nests. |
| `Period` | A first and a last day, both included, from `Period.parse` or `Period.of`. |
| `Filter` | A level and some of its members. Data has to pass every filter in a list. |
| `Summary` | Its measures, grain and levels, and the period and filters that it covers. `cost` is for each day, week or month of it that's read, in any unit, such as rows. `overhead` is added for each part that reads it. For a flat price, give only an overhead and a cost of 0. |
| `Request` | The measures and period, and optionally a grain, levels and filters. |

A summary's period may start or end in the middle of a month, say. Its total for that month is then taken to be for just the days inside the period. The same goes for a request.

## Using a plan
`Catalog(dimensions, measures, summaries)` fails with `Invalid` if a name is unknown or repeated, levels nest in a circle, or a member has two parents at one level. `catalog.plan(request)` returns a `Plan`, or fails with `Invalid` or `NoAnswer`. All three can be printed, and are also plain data.

For each of `plan.parts`, read the rows of its `summary` for its `period`, and take its `steps` in order. Put the rows together, and take `plan.final_steps`.

| Step | What to do |
|-|-|
| `:keep(filter, stored)` | Keep the rows whose member of the level `stored` is, or lies in, one of the filter's. |
| `:look_up(level, stored)` | Add a column for `level`, by looking it up from `stored`. |
| `:look_up_period(grain)` | Replace each row's period with the one of this grain that it lies in. |
| `:drop(level)` | Drop a redundant column. |
| `:combine(dimension)` | Drop that dimension's columns that weren't requested, and merge the rows that are then alike. `plan.measures` has each measure's operation. |

`plan.rejected` has each unused summary that would have been cheaper for the whole period, with its reasons. A `NoAnswer` has the reasons for every summary, and the first day that no plan gets as far as. planning/fit.stet lists the reasons.

Planning takes time in proportion to the days requested times the summaries. With 100,000 stores, 20 summaries over a year took about 15 ms, and 1,000 over ten years about 0.3 s (test/large.stet).

## What's proved
These hold for every plan that's returned. The claims are on `Catalog.plan`, and their terms are in planning/rules.stet.
- The parts cover the requested period exactly. Each of its days is in one part, and no other day is in any.
- No step combines a measure along a dimension that forbids it, and no summary is chosen whose rows would need that. If time is forbidden, each requested total comes from a single stored period.
- Each part reads whole stored totals inside its summary's period, and the summary's grain nests in the requested one. Weeks are never used for months, quarters or years, and a period of a grain that nests never straddles two of the other.
- No other way to cover the period with suitable summaries costs less, and `NoAnswer` is never the result when there is such a way.

The proofs take as given where a grain's periods start and end, which levels nest, and which summaries are suitable by their levels and filters. Those are only tested.

## What's only tested
- The calendar, against a plain account of each grain.
- That the steps give the right totals, and that filters neither lose data nor add any. Plans for 3,000 made-up catalogs are carried out and compared with totals from the raw facts.
- That no suitable summary is turned down, that ties go to fewer parts, and that every cheaper summary is listed, by comparing with a slow model.
- The reasons themselves, the checks on a description, and the printed text. That each rejection has at least one reason is checked on every call.

Nothing can check that your description matches what's really stored.
