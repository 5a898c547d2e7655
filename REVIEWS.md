# Reviews

## 2027-01-09, at d8d94f5: no bug found
Everything was tried through a program that adds the package, as a user's would.
- 100,000 made-up requests in the years 1 to 9999, with fiscal grains, balances, ties and the largest costs, each with and without a batch size. The 37,000 plans were carried out batch by batch and matched the raw facts, on a calendar that was written apart. For the half with no levels, a separate search agreed on the cost, the number of parts and the day that a `NoAnswer` is stuck on.
- 60,000 made-up hierarchies, many of them contradictory. Each that NOTES.md says is refused was, and none that could be true was. 40 that can't be true were accepted (see 2 below).
- Bad dates, both ends of the calendar, odd names, empty catalogs and requests, extreme batch sizes, and README.md's three examples.
- Large inputs: 1,000 summaries over ten years (up to 1.2 s), 20 over the whole calendar (up to 18 s, for balances), a filter of 50,000 stores, 500 measures and 200,000 stores.

### For the owner to decide
None of these is counted as a bug, but each could hurt a user. The worst come first.

1. **A month that two parts share can come out as two rows.** `monthly` holds 2026-01-01 to 2026-04-10 at a cost of 1, and `daily` all of 2026 at 5. Sales by month for April read `monthly` to April 10, with no steps, and `daily` for the rest, and then combine along time. A caller that labels a row by its month gets one row, rightly. One that labels it by its days, as `totals` and `:take_at` do, gets April 1 to 10, and also April 1 to 30 with just 20 days' sales. "Using a plan" doesn't say which is meant. Should such a part turn its dates into months too?
2. **A contradiction that's accepted can lose a store without warning.** Stores nest in cities, and cities in regions and districts. North lists the city Oslo and the stores s1 and s2. D1 lists the city Oslo and just the store s1. That can't be true, but is accepted, as NOTES.md allows. A summary of D1 then answers for North, though by D1's list it lacks s2. Should it be refused?
3. **A misspelled member gets a plan that matches no data.** With North listed as Oslo, a filter on the city `Olso` gives `keep city in (Olso)`, as README.md says. Should a caller be able to say that a level's members are all listed? That would also let a summary of North and South answer a request with no filter, which now gets `NoAnswer`.
4. **Opening and closing balances together can be refused when both are stored.** One daily summary holds the first half of 2026, and another the second. Opening cash and closing stock for the year get `NoAnswer`, stuck on 2026-01-01. Each alone gets a plan that costs 1, and both with sales added get one that costs 365. NOTES.md says that both days come from one summary. Should two be allowed?
5. **A batch may be shorter or longer than the ticket says.** A size of 30 gives 28 days of a weekly summary, and all 31 of January from a monthly one. This is NOTES.md's open question. The totals came out right in every case above.
6. **A partly listed hierarchy can take half a minute to build.** Take 200,000 stores in 40,000 districts, and one region that lists all of them and its 30,000 cities. If only the first 15,000 cities list their stores, `Catalog` takes 28 s. If only the last 15,000 do, or all, it takes under 1 s. README.md warns of this, with an example of 3 s. Is that fast enough?
