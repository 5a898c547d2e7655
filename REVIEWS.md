# Reviews

## 2027-01-09, at d8d94f5: no bug found
Everything was tried through a program that adds the package, as a user's would.
- 100,000 made-up requests in the years 1 to 9999, with fiscal grains, balances, ties and the largest costs, each with and without a batch size. The 37,000 plans were carried out batch by batch and matched the raw facts, on a calendar that was written apart. For the half with no levels, a separate search agreed on the cost, the number of parts and the day that a `NoAnswer` is stuck on.
- 60,000 made-up hierarchies, many of them contradictory. Each that NOTES.md says is refused was, and none that could be true was. 40 that can't be true were accepted (see 2 below).
- Bad dates, both ends of the calendar, odd names, empty catalogs and requests, extreme batch sizes, and README.md's three examples.
- Large inputs: 1,000 summaries over ten years (up to 1.2 s), 20 over the whole calendar (up to 18 s, for balances), a filter of 50,000 stores, 500 measures and 200,000 stores.

### For the owner to decide
None of these is counted as a bug, but each could hurt a user. The worst come first.

1. **A month that two parts share can come out as two rows.** `monthly` holds 2026-01-01 to 2026-04-10 at a cost of 1, and `daily` all of 2026 at 5. Sales by month for April read `monthly` to April 10, with no steps, and `daily` for the rest, and then combine along time. A caller that labels a row by its month gets one row, rightly. One that labels it by its days, as `totals` and `:take_at` do, gets April 1 to 10, and also April 1 to 30 with just 20 days' sales. "Using a plan" doesn't say which is meant. Should such a part turn its dates into months too?
2. **A contradiction that's accepted can lose a store without warning.** Stores nest in cities, and cities in regions and districts. North lists the city Oslo and the stores s1 and s2. D1 lists the city Oslo and just the store s1. That can't be true, but is accepted, as NOTES.md allows. A summary of D1 then answers for North, though by D1's list it lacks s2. Should it be refused?
3. **A misspelled member gets a plan that matches no data.** With North listed as Oslo, a filter on the city `Olso` gives `keep city in (Olso)`, as README.md says. Should a caller be able to say that a level's members are all listed? That would also let a summary of North and South answer a request with no filter, which now gets `NoAnswer`.
4. **Opening and closing balances together can be refused when both are stored.** One daily summary holds the first half of 2026, and another the second. Opening cash and closing stock for the year get `NoAnswer`, stuck on 2026-01-01. Each alone gets a plan that costs 1, and both with sales added get one that costs 365. NOTES.md says that both days come from one summary. Should two be allowed?
5. **A batch may be shorter or longer than the ticket says.** A size of 30 gives 28 days of a weekly summary, and all 31 of January from a monthly one. This is NOTES.md's open question. The totals came out right in every case above.
6. **A partly listed hierarchy can take half a minute to build.** Take 200,000 stores in 40,000 districts, and one region that lists all of them and its 30,000 cities. If only the first 15,000 cities list their stores, `Catalog` takes 28 s. If only the last 15,000 do, or all, it takes under 1 s. README.md warns of this, with an example of 3 s. Is that fast enough?

## 2027-01-09, at b7f2369: two bugs, both of speed
No wrong answer was found. This review looked where the one above didn't, through an optimized program that adds the package.
- 100,000 made-up requests over three dimensions at once, each with up to seven branching levels. Members of different levels shared names, groups repeated their members, and a nesting's groups came in two halves. Every catalog was accepted. The 16,000 plans were carried out apart, and each total had just the right facts, each once.
- 150,000 hierarchies of that kind, many with a member added, dropped or moved. Each that NOTES.md says is refused was, and reordering one never changed whether it was.
- A level that nests in itself, a repeated level, a chain of 200 levels, filters that exclude each other, requests as a Map's keys, and 50 tasks that share a catalog.
- Large inputs of other shapes than those in test/large.stet, which gave what follows.

### Bugs
1. **Filters of one member each can make a plan take a minute.**
   - Input: stores nest in countries and in chains. The country US lists 100,000 stores, and the chain Acme lists those and one more. There's a summary of sales for each of the 3,650 days from 2017-01-01, by day and store, each filtered to `chain in (Acme)`. Ask for total sales over those days, with the filter `country in (US)`.
   - Right answer: a plan in about a second at most. README.md says that time goes by the days times the summaries, and by a filter's members, and gives 0.3 s for 1,000 summaries over ten years with 100,000 stores. The same request with the filter `chain in (Acme)` takes 15 ms.
   - What it did: the plan took 57 s. Asking for just 2017-01-01 took 36 s, for a plan of one part. With 1,000 summaries, those took 20 s and 13 s.
2. **A group that repeats its members can make a catalog take minutes to build.**
   - Input: a table with a row for each of 300,000 stores, where store i is in city i % 1000, region i % 10 and the one country. Make the groups by adding each row's store to its city, its city to its region, and its region to its country. So a region lists each of its cities 300 times, and the country lists each region 30,000 times.
   - Right answer: a catalog in a second or two. Nothing rules the repeats out, and they're accepted. The lists have 900,000 names in all, and with the repeats left out the catalog takes 0.6 s. README.md's warning is about partly listed cities, and here every group is listed.
   - What it did: `Catalog` took 208 s. It took 4 s for 50,000 stores, and 20 s for 100,000.

### For the owner to decide
The six above still stand. These aren't counted as bugs either.

7. **An open-ended request for a balance can take minutes to refuse.** 1,000 daily summaries hold just 2026. Closing stock by month from 2026-01-01 to 9999-12-31 took 196 s to give `NoAnswer`, stuck on 2027-01-01. Sales took 4 s. README.md does say that time goes by the days requested, but also that balances take "up to about ten times as long", and this is about 50. Should days that no summary holds take any time?
8. **A long filter over many parts takes gigabytes.** A filter of 20,000 stores, over 3,650 one-day summaries by store, took 2.9 GB and 2.7 s. README.md warns of this. Is that small enough?
9. **A summary or a request can't be written as JSON.** A caller's `data Saved is Json { stored: List<Summary> }` doesn't compile, because of `Period`, and a `Filter` is refused too. So a caller that keeps its catalog in a file has to copy the types. Should they be `Json`?
10. **A comma in a member's name makes a reason read as nonsense.** A summary of the city `Washington, DC`, asked for the cities `Washington` and `DC`, is rightly rejected, but prints `it only covers city in (Washington, DC); it can't be narrowed to city in (Washington, DC)`. Should such names be quoted?
