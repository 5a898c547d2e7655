# summaries
A Stet package that picks the cheapest stored summary that can correctly answer a request for totals, or several that cover separate periods. It gives the steps that remain, and says why each cheaper summary was rejected. It only plans: it reads no data and uses no ports.

Add it with `stet add PATH/TO/THIS/FOLDER reports/summaries`, and then:

```stet
import reports/summaries { Catalog, Dimension, Measure, Nesting, Period, Request, Summary }

fn main() {
  place = Dimension {
    name: "place",
    levels: ["city", "region"],
    nestings: [Nesting { level: "city", parent: "region" }],
  }

  sales = Measure { name: "sales", along: ["time", "place"] }
  so_far = Period.parse("2026-01-01", "2026-04-10")
  first_quarter = Period.parse("2026-01-01", "2026-03-31")
  daily = Summary {
    name: "daily",
    measures: ["sales"],
    grain: :day,
    levels: ["city"],
    period: so_far,
    cost: 4,
  }

  weekly = Summary { ..daily, name: "weekly", grain: :week, levels: ["region"], cost: 2 }
  monthly = Summary { ..weekly, name: "monthly", grain: :month, period: first_quarter }
  catalog = Catalog([place], [sales], [daily, weekly, monthly])

  request = Request { measures: ["sales"], period: so_far, grain: :month, levels: ["region"] }
  Console.print("{catalog.plan(request)}")
}
```
```text
read monthly for 2026-01-01 to 2026-03-31 (cost 6)
read daily for 2026-04-01 to 2026-04-10 (cost 40)
  look up region from city
  combine along place
  turn the dates into months
  combine along time
total cost 46
rejected weekly (cost 30): weeks don't nest in months
```
demo/main.stet is a longer program, with filters and a request that's refused.

## Month-end stock
Stock, cash and headcount are never added up over time. Declare such a measure as a `:closing` or an `:opening` balance. Its total for a period, stored or requested, is then its value on that period's last day, or its first. This is demo/month_end.stet:

```stet
import reports/summaries { Catalog, Measure, Period, Request, Summary }

fn main() {
  stock = Measure { name: "stock", along: [], balance: :closing }
  so_far = Period.parse("2026-01-01", "2026-04-10")
  closed = Period.parse("2026-01-01", "2026-02-28")
  daily = Summary { name: "daily", measures: ["stock"], grain: :day, period: so_far, cost: 4 }
  monthly = Summary { ..daily, name: "monthly", grain: :month, period: closed, cost: 2 }
  catalog = Catalog([], [stock], [daily, monthly])

  plan = catalog.plan(Request { measures: ["stock"], period: so_far, grain: :month })
  Console.print("{plan}")
  for it in plan.parts { Console.print("from {it.summary.name}, fetch {it.totals}") }
}
```
```text
read monthly at closing for 2026-01-01 to 2026-02-28 (cost 4)
read daily at closing for 2026-03-01 to 2026-04-10 (cost 8)
  turn the dates into months
total cost 12
from monthly, fetch [2026-01-01 to 2026-01-31, 2026-02-01 to 2026-02-28]
from daily, fetch [2026-03-31 to 2026-03-31, 2026-04-10 to 2026-04-10]
```
A request for balances alone needs just those days. Each part is a run of whole requested totals, and its summary needs a total that ends on each last day, or starts on each first. Those totals may reach outside the request, and the summary needn't hold the other days. It's priced for each period of its grain that has a needed day. Weeks still never answer for months.

A request that has any other measure needs every day. A step such as `take stock at closing` then blanks the balance for the other days, before anything is combined.

## Fetching a long part in batches
If one query for a whole part could time out, give the request a `batch_days` of 1 or more. Each part then has `batches`, which are periods in order of time. Read the summary's rows for each, put them all together, and take the part's steps once. This is demo/batches.stet:

```stet
import reports/summaries { Catalog, Measure, Period, Request, Summary }

fn main() {
  sales = Measure { name: "sales", along: ["time"] }
  so_far = Period.parse("2026-01-01", "2026-03-10")
  daily = Summary { name: "daily", measures: ["sales"], grain: :day, period: so_far, cost: 40 }
  catalog = Catalog([], [sales], [daily])

  request = Request { measures: ["sales"], period: so_far, grain: :month, batch_days: 30 }
  plan = catalog.plan(request)
  Console.print("{plan}")
  for it in plan.parts {
    Console.print("{it.summary.name} takes {it.batches.size} queries")
  }
}
```
```text
read daily for 2026-01-01 to 2026-03-10 (cost 2760)
  fetch 2026-01-01 to 2026-01-30
  fetch 2026-01-31 to 2026-03-01
  fetch 2026-03-02 to 2026-03-10
  turn the dates into months
  combine along time
total cost 2760
daily takes 3 queries
```
Each batch has that many days, and the last has whatever is left. A part that's no longer than the size is one batch, and prints no `fetch` line. Batches are free, and change nothing else in a plan. A request with no size has none, and nor does one for balances alone, whose `totals` already say what to fetch.

**A batch never splits a stored total,** which would then be fetched twice or not at all. So a batch of a weekly summary, say, stops early at the end of the last week that fits, and a size of 30 gives four weeks. A stored total that's longer than the size is a batch of its own, so a monthly summary with that size is fetched a month at a time.

## Describing your summaries
| Type | What it says |
|-|-|
| `Dimension` | Its levels, and a `Nesting` for each level that lies inside another. They may branch, as when stores lie in both cities and sales districts. Every level needs a name of its own. |
| `Group` | Optional, in a `Nesting`: that North is made up of Oslo and Bergen. It lets a summary of the North answer for Oslo. **List all of a group's members,** or a summary of just those you listed will be taken to cover the group. A member may be listed more than once. |
| `Measure` | The dimensions that it may be combined `along`, which can include `"time"`, and whether by `:sum` (the default), `:min` or `:max`. Every other dimension is forbidden. For an average, store a sum and a count. Its optional `balance` is `:opening` or `:closing`. |
| `Grain` | `:day`, `:week` (from Monday), `:month`, `:quarter`, `:year`, `:week_from(:sunday)`, the fiscal `:quarter_from(2)` and `:year_from(4)`, or `:whole` for one total. Time is built in, and the calendar decides what nests. |
| `Period` | A first and a last day, both included, from `Period.parse` or `Period.of`. |
| `Filter` | A level and some of its members. Data has to pass every filter in a list. The members' names aren't checked, so a misspelled one just matches no data. |
| `Summary` | Its measures, grain and levels, and the period and filters that it covers. `cost` is for each day, week or month of it that's read, in any unit, such as rows. `overhead` is added for each part that reads it. For a flat price, give only an overhead and a cost of 0. |
| `Request` | One or more measures and a period, and optionally a grain, levels, filters and `batch_days`. |

A summary's period may start or end in the middle of a month, say. Its total for that month is then taken to be for just the days inside the period. The same goes for a request.

## Using a plan
`Catalog(dimensions, measures, summaries)` fails with `Invalid` if a name is unknown or repeated, levels nest in a circle, a balance has `"time"` in its `along`, or it finds that the groups contradict each other, as when a store is in a region but can't be in any of its cities. `catalog.plan(request)` returns a `Plan`, or fails with `Invalid` or `NoAnswer`. All three can be printed, and are also plain data.

For each of `plan.parts`, read the rows of its `summary` for its `period`, and take its `steps` in order. If it has `batches`, read the rows for each of those instead, and take the steps once, on all of them. If its `need` isn't `:every_day`, the request is for balances alone, so read just the stored totals whose periods are in its `totals` instead. Put the rows together, and take `plan.final_steps`.

| Step | What to do |
|-|-|
| `:take_at(measure, balance)` | Blank the measure in each row whose stored total doesn't end on a requested total's last day, or for `:opening`, start on its first. Go by the date: a store with no row on that day has no balance. |
| `:keep(filter, stored)` | Keep the rows whose member of the level `stored` is, or lies in, one of the filter's. |
| `:look_up(level, stored)` | Add a column for `level`, by looking it up from `stored`. |
| `:look_up_period(grain)` | Replace each row's period with the one of this grain that it lies in. A monthly summary's April 1 to 10 becomes April, so that it merges with another part's April. |
| `:drop(level)` | Drop a redundant column. |
| `:combine(dimension)` | Drop that dimension's columns that weren't requested, and merge the rows that are then alike. `plan.measures` has each measure's operation. Skip blanks, and give a blank if there's nothing else. |

`plan.rejected` has each unused summary that would have been cheaper for the whole period, with its reasons. After those comes each other unused summary that holds a day of some part, and would have been cheaper for that part's days. It's listed once, for the earliest such part:
```text
rejected north for 2026-12-01 to 2026-12-10 (cost 50): it only covers region in (North)
```
Every `Rejection` has the `period` that it was priced for, and `is_for_part` says whether that's a part's. A `NoAnswer` has the reasons for every summary, and the first day that no plan gets as far as. planning/fit.stet lists the reasons.

Planning takes time in proportion to the days requested times the summaries. With 100,000 stores, 20 summaries over a year took about 15 ms, and 1,000 over ten years about 0.3 s. So did 16,000 one-day summaries for a plan of 8,000 parts (test/report_times.stet). Time and memory also grow with a filter's members times the summaries, since each rejection and part has its own copy. A filter of 50,000 stores that 1,000 summaries couldn't apply took 5 s and 2 GB.

Comparing a country with a chain, say, can mean going through its stores, which took about 20 ms for 100,000. A plan does that once, and again only for a filter that differs in a member that settled the answer. A country from 3,650 one-day summaries of a chain took about 50 ms (test/fail_if_slow.stet). Where they each left out one of the country's 200 chains, it took 1.5 s.

Balances alone take from a small fraction of the time that sales do to about seven times as long. Opening and closing balances by month, from 1,000 summaries over ten years, took about 0.1 s. Refusing stock up to 9999-12-31, from 1,000 daily summaries of 2026, took 0.4 s, where sales took 5 s. On top of that, a balance's days are counted once for each grain that's stored, even by summaries that are of no use. Up to 9999, that takes up to 0.2 s a grain, and took 8 s with all 37.

Batches add time in proportion to the days at most. The whole calendar in 3.7 million one-day batches took about 0.1 s to plan, and 0.3 s to print.

Building a catalog of 100,000 stores took 0.15 to 0.4 s. One of 300,000, whose groups repeated their members for each store, took 0.8 s. It's slower where a long list of cities has the stores of only some: one region of 10,000 such cities, beside 10,000 districts, took 3 s.

## What's proved
The claims are on `Catalog.new` and `Catalog.plan`, and most of their terms are in planning/rules.stet, planning/balance_rules.stet and planning/batch_rules.stet. They cover the calls that return or fail, and don't rule out a panic or a call that never ends.

A catalog holds what you described:
- Its summaries and measures are the ones that you gave, unchanged, and no two summaries have the same name. No balance has `"time"` in its `along`.
- A level nests in another exactly when a chain of your nestings says so.
- It knows every group that you listed, and assumes nothing about members that doesn't follow from those lists.

For every plan that's returned:
- The parts cover the requested period exactly. Each of its days is in one part, and no other day is in any.
- Each part's summary holds every requested measure. Its filters and `:keep` steps together let through just the data that the request asks for, for any data that agrees with your groups. Data from a store that a list wrongly leaves out isn't covered.
- `plan.measures` has the requested measures in order, each with its declared operation.
- No step combines a measure along a dimension that forbids it, and no summary is chosen whose rows would need that. If a measure that isn't a balance forbids time, each requested total comes from a single stored period.
- A balance comes from exactly the last day of each requested total, or for an opening balance, the first. One part reads that day's value, and every other day's value that's read is blanked. A part has a `:take_at` step just when it has something to blank.
- For balances alone, each part is a run of whole requested totals. Its `totals` lists just the stored totals that have a day it needs, in order and each once.
- Each part reads whole stored totals inside its summary's period, and the summary's grain nests in the requested one. So no stored total straddles two requested ones, and weeks are never used for months, quarters or years.
- A part has batches just when the request gives a size and isn't for balances alone. They're in order, each of the part's days is in exactly one, and no other day is in any. None splits a stored total.
- A batch has exactly the size's days, or what's left of the part, unless that would split a stored total. Then it has as many whole totals as fit, or one if none does.
- No step is missing that's needed to reach the requested levels and grain, fiscal ones included. A level is only looked up or filtered by way of a stored level that nests in it. No part has the same step twice.
- If two parts have days of one requested total, both turn their dates into the requested grain, and the final steps combine along time. Any other part has that `:look_up_period` step just when it's stored at a finer grain.
- The plan is the cheapest of those that are allowed (see "Where the proofs stop").
- `plan.rejected` has every unused summary that would have cost less, for the whole period or for a part of which it holds a day, and no other. Each is there once, with its cost for the whole period if it's cheaper for that, and otherwise for the earliest such part.
- Each rejection has at least one reason and no reason twice, and every reason is true for the period that it gives. None says that a balance can't be combined along time. For balances alone, a reason such as "none of its totals ends on 2026-03-31" names the earliest such day that's needed and in the summary's period.

When there's no plan:
- A request fails with `Invalid` exactly when it has no measures, an unknown measure or level, an empty filter, or a batch size below 1.
- It fails with `NoAnswer` only if there's no allowed plan. Every summary is then listed for the whole period, with true reasons and no reason twice.

Where the proofs stop:
- **Not every plan that would work is allowed,** so you may get a dearer one, or none. Summaries are only joined period by period, never to get different regions or measures from each. For balances alone, a total's opening and closing values have to come from one summary. Grains, levels and filters are compared by the cautious rules in NOTES.md, and a rejection's reasons go by those too. `rules.would_answer` has the exact terms.
- **The order of the steps is only tested,** such as that a balance is blanked before anything is combined.
- **The calendar is only tested,** apart from what's said above about weeks and straddling. The proofs take it from the code: where a grain's periods start and end, and which grains nest.

## What's only tested
The made-up catalogs here are 3,000 with one hierarchy, and 3,000 with hierarchies of their own, in which levels branch and groups may be unlisted. The slow model also gets 700 with many short summaries. Plans are carried out and modeled again with balances added to each request, and with balances alone. Those with one hierarchy are also carried out and modeled in batches.
- The calendar, against a plain account of each grain.
- That the steps are in the right order, and give the right numbers. Plans for the made-up catalogs, and for every pair of grains that nest, are carried out and compared with sums, minimums and maximums of the raw facts. A balance is compared with the facts of its one day. Stored rows are labeled by their own days, and each requested total has to come out as one row.
- That a part combines along time only if it reads several stored totals for one requested total.
- That a rejection gives all of its reasons, the order of the rejections, each part's own cost, the day that a `NoAnswer` is stuck on, and that ties go to fewer parts. These are compared with a slow model on the made-up catalogs.
- That a batch size changes nothing but the batches. The rules above are proved with or without one, and 4,000 made-up requests get the very same plan or refusal both ways.
- That a step or a reason stays where it first comes. Repeating measures, levels and filters in 2,000 of the made-up catalogs and requests doesn't change the printed answer.
- That repeating a group's members changes nothing. It's tried on 2,000 of the made-up catalogs and requests, and on 5,000 hierarchies with a member left out or misplaced.
- How long a call takes. test/fail_if_slow.stet times repeated members, filters on different branches and open-ended balances, each against a plainer input.
- Which descriptions `Catalog` accepts and refuses. In 5,000 made-up hierarchies with a member left out or misplaced, it refuses none that could be true, and no summary that lacks a store answers for a group that the store is shown to be in. A few that can't be true are still accepted.
- Which mistake an `Invalid` names, that a tie between like summaries goes to the first, and the printed text.

Nothing can check that your description matches what's really stored.
