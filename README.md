# summaries
Reporting systems store totals by day, by month, by region and so on, and reading the wrong ones gives plausible nonsense. This Stet package picks the cheapest stored summary that can correctly answer a request for totals, or several that cover separate periods. It gives the steps that remain, and says why each cheaper summary was rejected. It only plans, so it reads no data and uses no ports.

## Planning a request
Describe your summaries once in a `Catalog`, and then ask it for a plan. In your own project, run `stet add PATH/TO/THIS/FOLDER reports/summaries`, save this as report.stet, and run `stet run report.stet`:

```stet
import reports/summaries { Catalog, Dimension, Measure, Nesting, Period, Request, Summary }

fn main() {
  place = Dimension {
    name: "place",
    levels: ["city", "region"],
    nestings: [Nesting { level: "city", parent: "region" }],
  }

  sales = Measure { name: "sales", along: ["time", "place"] }
  so_far = Period.parse("2026-01-01", "2026-04-10")
  first_quarter = Period.parse("2026-01-01", "2026-03-31")
  daily = Summary {
    name: "daily",
    measures: ["sales"],
    grain: :day,
    levels: ["city"],
    period: so_far,
    cost: 4,
  }

  weekly = Summary { ..daily, name: "weekly", grain: :week, levels: ["region"], cost: 2 }
  monthly = Summary { ..weekly, name: "monthly", grain: :month, period: first_quarter }
  catalog = Catalog([place], [sales], [daily, weekly, monthly])

  request = Request { measures: ["sales"], period: so_far, grain: :month, levels: ["region"] }
  Console.print("{catalog.plan(request)}")
}
```
```text
read monthly for 2026-01-01 to 2026-03-31 (cost 6)
read daily for 2026-04-01 to 2026-04-10 (cost 40)
  look up region from city
  combine along place
  turn the dates into months
  combine along time
total cost 46
rejected weekly (cost 30): weeks don't nest in months
```
The first quarter comes from the monthly summary, and April's days from the daily one. The weekly one is cheaper, but a week can lie in two months. For a longer program, with filters and a request that's refused, run `stet run demo/main.stet` in this folder.

## Month-end stock
Stock, cash and headcount are never added up over time. Declare such a measure as a `:closing` or an `:opening` balance. Its total for a period, stored or requested, is then its value on that period's last day, or its first. Leaving `"time"` out of a measure's `along` doesn't make it a balance. This is demo/month_end.stet:

```stet
import reports/summaries { Catalog, Measure, Period, Request, Summary }

fn main() {
  stock = Measure { name: "stock", along: [], balance: :closing }
  so_far = Period.parse("2026-01-01", "2026-04-10")
  closed = Period.parse("2026-01-01", "2026-02-28")
  daily = Summary { name: "daily", measures: ["stock"], grain: :day, period: so_far, cost: 4 }
  monthly = Summary { ..daily, name: "monthly", grain: :month, period: closed, cost: 2 }
  catalog = Catalog([], [stock], [daily, monthly])

  plan = catalog.plan(Request { measures: ["stock"], period: so_far, grain: :month })
  Console.print("{plan}")
  for it in plan.parts { Console.print("from {it.summary.name}, fetch {it.totals}") }
}
```
```text
read monthly at closing for 2026-01-01 to 2026-02-28 (cost 4)
read daily at closing for 2026-03-01 to 2026-04-10 (cost 8)
  turn the dates into months
total cost 12
from monthly, fetch [2026-01-01 to 2026-01-31, 2026-02-01 to 2026-02-28]
from daily, fetch [2026-03-31 to 2026-03-31, 2026-04-10 to 2026-04-10]
```
A request for balances alone needs just those days. Each part is a run of whole requested totals, and its summary needs a total that ends on each last day, or starts on each first. Those totals may reach outside the request, and the summary needn't hold the other days. It's priced for each period of its grain that has a needed day. Weeks still never answer for months.

A request that has any other measure needs every day. A step such as `take stock at closing` then blanks the balance for the other days, before anything is combined.

## Fetching a long part in batches
If one query for a whole part could time out, give the request a `batch_days` of 1 or more. Each part then has `batches`, which are periods in order of time. Read the summary's rows for each, put them all together, and take the part's steps once. This is demo/batches.stet:

```stet
import reports/summaries { Catalog, Measure, Period, Request, Summary }

fn main() {
  sales = Measure { name: "sales", along: ["time"] }
  so_far = Period.parse("2026-01-01", "2026-03-10")
  daily = Summary { name: "daily", measures: ["sales"], grain: :day, period: so_far, cost: 40 }
  catalog = Catalog([], [sales], [daily])

  request = Request { measures: ["sales"], period: so_far, grain: :month, batch_days: 30 }
  plan = catalog.plan(request)
  Console.print("{plan}")
  for it in plan.parts {
    Console.print("{it.summary.name} takes {it.batches.size} queries")
  }
}
```
```text
read daily for 2026-01-01 to 2026-03-10 (cost 2760)
  fetch 2026-01-01 to 2026-01-30
  fetch 2026-01-31 to 2026-03-01
  fetch 2026-03-02 to 2026-03-10
  turn the dates into months
  combine along time
total cost 2760
daily takes 3 queries
```
Each batch has that many days, and the last has whatever is left. A part that's no longer than the size is one batch, and prints no `fetch` line. Batches are free, and change nothing else in a plan. A request with no size has none, and nor does one for balances alone, whose `totals` already say what to fetch.

**A batch never splits a stored total,** which would then be fetched twice or not at all. So a batch of a weekly summary, say, stops early at the end of the last week that fits, and a size of 30 gives four weeks. A stored total that's longer than the size is a batch of its own, so a monthly summary with that size is fetched a month at a time.

## Describing your summaries
| Type | What it says |
|-|-|
| `Dimension` | Its levels, and a `Nesting` for each level that lies inside another. They may branch, as when stores lie in both cities and sales districts. Every level needs a name of its own. |
| `Group` | Optional, in a `Nesting`: that North is made up of Oslo and Bergen. It lets a summary of the North answer for Oslo. It has to list **all** of the group's members. A member may be listed more than once. |
| `Measure` | The dimensions that it may be combined `along`, which can include `"time"`, and whether by `:sum` (the default), `:min` or `:max`. Every other dimension is forbidden. Its optional `balance` is `:opening` or `:closing`. |
| `Grain` | `:day`, `:week` (from Monday), `:month`, `:quarter`, `:year`, `:week_from(:sunday)`, the fiscal `:quarter_from(2)` and `:year_from(4)`, or `:whole` for one total. Time is built in, and the calendar decides what nests. |
| `Period` | A first and a last day, both included, from `Period.parse` or `Period.of`. |
| `Filter` | A level and some of its members. Data has to pass every filter in a list. |
| `Summary` | Its measures, grain and levels, and the period and filters that it covers. `cost` is for each day, week or month of it that's read, in any unit, such as rows. `overhead` is added for each part that reads it, and several parts may. For a flat price, give only an overhead and a cost of 0. |
| `Request` | One or more measures and a period, and optionally a grain, levels, filters and `batch_days`. |

A summary's period may start or end in the middle of a month, say. Its total for that month is then taken to be for just the days inside the period. The same goes for a request.

## Using a plan
`Catalog(dimensions, measures, summaries)` fails with `Invalid` if a name is unknown or repeated, levels nest in a circle, a balance has `"time"` in its `along`, or it finds that the groups contradict each other, as when a store is in a region but can't be in any of its cities. `catalog.plan(request)` returns a `Plan`, or fails with `Invalid` or `NoAnswer`. All three can be printed, and are also plain data.

A plan uses several summaries whenever they cost less together, even if one would do. Of two plans with the same cost, the one with fewer parts wins. Of two summaries that are alike, the one that was listed first does.

For each of `plan.parts`, read the rows of its `summary` for its `period`, and take its `steps` in order. If it has `batches`, read the rows for each of those instead, and take the steps once, on all of them. If its `need` isn't `:every_day`, the request is for balances alone, so read just the stored totals whose periods are in its `totals` instead. Put the rows together, and take `plan.final_steps`.

| Step | What to do |
|-|-|
| `:take_at(measure, balance)` | Blank the measure in each row whose stored total doesn't end on a requested total's last day, or for `:opening`, start on its first. Go by the date: a store with no row on that day has no balance. |
| `:keep(filter, stored)` | Keep the rows whose member of the level `stored` is, or lies in, one of the filter's. |
| `:look_up(level, stored)` | Add a column for `level`, by looking it up from `stored`. |
| `:look_up_period(grain)` | Replace each row's period with the one of this grain that it lies in. A monthly summary's April 1 to 10 becomes April, so that it merges with another part's April. |
| `:drop(level)` | Drop a redundant column. |
| `:combine(dimension)` | Drop that dimension's columns that weren't requested, and merge the rows that are then alike. `plan.measures` has each measure's operation. Skip blanks, and give a blank if there's nothing else. |

`plan.rejected` has each unused summary that would have been cheaper for the whole period, with its reasons. After those comes each other unused summary that holds a day of some part, and would have been cheaper for that part's days. It's listed once, for the earliest such part:
```text
rejected north for 2026-12-01 to 2026-12-10 (cost 50): it only covers region in (North)
```
Every `Rejection` has the `period` that it was priced for, and `is_for_part` says whether that's a part's. The period is only printed if it is. A `NoAnswer` has the reasons for every summary, and the first day that no plan gets as far as. planning/fit.stet lists the reasons.

## Limits
Not every plan that would work is allowed, so you may get a dearer one, or none:
- Summaries are only joined period by period, and never to get different regions or measures from each.
- For balances alone, a total's opening and closing values have to come from one summary.
- Grains, levels and filters are compared by the cautious rules in NOTES.md, and a rejection's reasons go by those too. For example, a summary that's filtered to every known region doesn't answer a request with no filter.

Your description is trusted:
- Nothing can check that it matches what's really stored.
- If a group leaves out a member, a summary of just those that you listed will be taken to cover the group.
- Not every contradiction between groups is refused. A store with no listed city is accepted even if each city that's open to it lies in some further group whose list leaves the store out. A plan may then lose that store's data.
- The names of a filter's members aren't checked, so a misspelled one just matches no data.

Some things can't be said or written:
- A measure is combined only by its sum, minimum or maximum. For an average, store a sum and a count.
- The calendar runs from the year 0 to 9999, and has no hours or 4-4-5 retail periods.
- A batch can't split a stored total, so it may be shorter or longer than the size that you gave.
- A summary or a request can't be written as JSON. To keep them in a file, copy them into types of your own.
- A comma in a member's name isn't quoted when it's printed, so `city in (Washington, DC)` may be one city or two.

Some inputs are slow, and can take seconds or more:
- Each rejection and part has its own copy of a filter, so time and memory grow with a filter's members times the summaries. That can come to gigabytes.
- Comparing a country with a chain, say, can mean going through its stores. A plan does that once, and again for each filter that differs in a member that settled the answer.
- A balance's days are counted once for each grain that's stored, even by summaries that are of no use. That shows in a request that runs for centuries.
- A catalog is slow to build if a region lists many cities, and only some of those list their stores.

## How long it takes
Planning takes time in proportion to the days requested times the summaries, and batches add time in proportion to the days at most. Balances alone can take many times as long as sales, or far less. These times are from one machine. The last four are the slow inputs above.

| Job | Time |
|-|-|
| Building a catalog of 100,000 stores | 0.2 s |
| Planning a year from 20 summaries | 10 ms |
| Planning ten years from 1,000 summaries, for sales or balances | 0.2 s |
| Cutting the whole calendar into one-day batches | 0.2 s |
| Rejecting 1,000 summaries for a filter of 50,000 stores | 3 s, and 2 GB |
| Comparing a country of 100,000 stores with 200 summaries that each leave out one of its chains | 1 s |
| Refusing stock up to the year 9999, with all 37 grains stored | 5 s |
| Building a region of 200,000 stores in 40,000 districts, where half of its 30,000 cities list theirs | 1 minute |

## What's proved
The claims are on `Catalog.new` and `Catalog.plan`, and most of their terms are in planning/rules.stet, planning/balance_rules.stet, planning/batch_rules.stet and planning/chains.stet. They cover the calls that return or fail, and don't rule out a panic or a call that never ends.

A catalog holds what you described:
- Its summaries and measures are the ones that you gave, unchanged, and no two summaries have the same name. No balance has `"time"` in its `along`.
- A level nests in another exactly when a chain of your nestings says so.
- It knows every group that you listed, and assumes nothing about members that doesn't follow from those lists.

For every plan that's returned:
- The parts cover the requested period exactly. Each of its days is in one part, and no other day is in any.
- Each part's summary holds every requested measure. Its filters and `:keep` steps together let through just the data that the request asks for, for any data that agrees with your groups. Data from a store that a list wrongly leaves out isn't covered.
- `plan.measures` has the requested measures in order, each with its declared operation.
- No step combines a measure along a dimension that forbids it, and no summary is chosen whose rows would need that. If a measure that isn't a balance forbids time, each requested total comes from a single stored period.
- A balance comes from exactly the last day of each requested total, or for an opening balance, the first. One part reads that day's value, and every other day's value that's read is blanked. A part has a `:take_at` step just when it has something to blank.
- For balances alone, each part is a run of whole requested totals. Its `totals` lists just the stored totals that have a day it needs, in order and each once.
- Each part reads whole stored totals inside its summary's period, and the summary's grain nests in the requested one. So no stored total straddles two requested ones, and weeks are never used for months, quarters or years.
- A part has batches just when the request gives a size and isn't for balances alone. They're in order, each of the part's days is in exactly one, and no other day is in any. None splits a stored total.
- A batch has exactly the size's days, or what's left of the part, unless that would split a stored total. Then it has as many whole totals as fit, or one if none does.
- No step is missing that's needed to reach the requested levels and grain, fiscal ones included. A level is only looked up or filtered by way of a stored level that nests in it. No part has the same step twice.
- If two parts have days of one requested total, both turn their dates into the requested grain, and the final steps combine along time. Any other part has that `:look_up_period` step just when it's stored at a finer grain.
- The plan is the cheapest of those that are allowed. "Limits" says which those are, and `rules.would_answer` has the exact terms.
- `plan.rejected` has every unused summary that would have cost less, for the whole period or for a part of which it holds a day, and no other. Each is there once, with its cost for the whole period if it's cheaper for that, and otherwise for the earliest such part.
- Each rejection has at least one reason and no reason twice, and every reason is true for the period that it gives. None says that a balance can't be combined along time. For balances alone, a reason such as "none of its totals ends on 2026-03-31" names the earliest such day that's needed and in the summary's period.

When there's no plan:
- A request fails with `Invalid` exactly when it has no measures, an unknown measure or level, an empty filter, or a batch size below 1.
- It fails with `NoAnswer` only if there's no allowed plan. Every summary is then listed for the whole period, with true reasons and no reason twice.

## What's only tested
The made-up catalogs here are 3,000 with one hierarchy, and 3,000 with hierarchies of their own, in which levels branch and groups may be unlisted. The slow model also gets 700 with many short summaries. Plans are carried out and modeled again with balances added to each request, and with balances alone. Those with one hierarchy are also carried out and modeled in batches.
- The calendar is compared with a plain account of each grain. Apart from what's said above about weeks and straddling, the proofs take it from the code: where a grain's periods start and end, and which grains nest.
- The steps are in the right order, so that a balance is blanked before anything is combined, and they give the right numbers. Plans for the made-up catalogs, and for every pair of grains that nest, are carried out and compared with sums, minimums and maximums of the raw facts. A balance is compared with the facts of its one day. Stored rows are labeled by their own days, and each requested total has to come out as one row.
- A part combines along time only if it reads several stored totals for one requested total.
- A rejection gives all of its reasons, the rejections are in order, each part's own cost is right, a `NoAnswer` is stuck on the right day, and ties go to fewer parts. These are compared with a slow model on the made-up catalogs.
- A batch size changes nothing but the batches. The rules above are proved with or without one, and 4,000 made-up requests get the very same plan or refusal both ways.
- A step or a reason stays where it first comes. Repeating measures, levels and filters in 2,000 of the made-up catalogs and requests doesn't change the printed answer.
- Repeating a group's members changes nothing. That's tried on 2,000 of the made-up catalogs and requests, and on 5,000 hierarchies with a member left out or misplaced.
- `Catalog` accepts and refuses the right descriptions. In 5,000 made-up hierarchies with a member left out or misplaced, it refuses none that could be true, and no summary that lacks a store answers for a group that the store is shown to be in.
- An `Invalid` names the right mistake, a tie between like summaries goes to the first, and the printed text is as shown here.
- Large inputs aren't too slow. test/fail_if_slow.stet times repeated members, filters on different branches and open-ended balances, and fails if one takes far longer than a plainer input. test/report_times.stet checks the answers for other large inputs, and just prints their times.

To check it all, run `stet prove --thorough` and `stet test --thorough --scripts` in this folder.
