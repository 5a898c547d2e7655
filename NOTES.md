# Notes

## Open questions about the spec
None.

## Rules that must always hold
1. A measure is never combined along a dimension that forbids it, whether within one summary or between several. Rows that have a balance are only combined along time once all but one day's values are blank.
2. Weeks are never taken to nest in months. No stored total is split, or counted toward a period or a level that it only partly belongs to. A balance's total belongs to just its last day, or its first.
3. The periods that a plan reads cover the request exactly, with no gap or overlap.
4. A summary is never used for data that it doesn't hold, and adds no data that the request leaves out.
5. No suitable summary, or set of summaries, is cheaper than the plan. If there is one at all, the request gets a plan.
6. Every unused summary that would have cost less, for the whole period or for one part of which it holds a day, is listed exactly once, with at least one reason. Every reason is true for the period that it was priced for.
7. No part has the same step twice, and no rejection has the same reason twice.
8. Carrying out a plan gives each balance's value on exactly the requested total's last day, or first. Values from two days are never combined, within a part or between parts, and no nearby day stands in.
9. If a part has batches, each of its days is in exactly one of them, and no other day is in any. By rule 2, so is each stored total that it reads.
10. Giving a batch size of 1 or more never changes a plan's parts, steps, costs or rejections, or a refusal.
11. Carrying out a plan never gives two rows for one requested total, even if stored rows are labeled by their own first and last days and only the plan's steps relabel them.
12. Repeating a member in a group's list never changes whether a catalog is accepted, or any answer.

## Other rules
### Answers
- Rejections for the whole period come cheapest first. Those for parts come by part, and then cheapest first. Ties go in the catalog's order.
- A summary is rejected for a part if it's cheaper and holds any of the part's days, even one that isn't needed. It's priced for all of the part's needed days, overhead included, and a tie isn't cheaper. Its reasons are those that it would get if the request asked for just that part.
- A batch's days are counted from its own first day, so one that stops early moves those after it. A `:whole` summary's part is never cut.
- A part that's read for both kinds of balance prints "at opening and closing", whichever the request names first.
- A measure that a request names twice is in `plan.measures` twice. Two filters that list their members differently count as different, so each gets its own step or reason.
- If a request has several mistakes, a wrong name or an empty filter is named first, then a batch size below 1, and then a lack of measures.

### Which summaries are suitable
"Suitable" in rule 5 goes by these cautious rules.
- Nesting in time goes by the grains, and not by the dates. Weeks aren't used for a monthly request even if a month is exactly four weeks, and a `:whole` summary only answers a `:whole` request. Weeks can be part of one total over a period.
- A user's own dimension is believed, and isn't treated as time even if its levels are named "week" and "month".
- A stored total is trusted to be right at its own grain and levels, even for a measure that can't be combined.
- Nothing is combined along a dimension if the request groups by the stored level or a finer one, or filters one of those down to a single member. A city that has only one store still counts as combining stores.
- A level that the request groups by needs a stored level that nests in it, even if the summary is filtered to one member. So does the level of a request's filter, unless one of the summary's own filters lies inside that filter. A filter isn't rewritten to a coarser level, even if its cities make up a whole region.
- Each of a summary's filters has to include one of the request's filters by itself. Two filters aren't intersected to show that, and a level is never assumed to have only the members that are listed.
- A filter includes a member if it names it, if the member is listed under one that it names, or if the member is a group that has some list of members that are all included. Nothing more is worked out. So a filter with all of the North's stores doesn't include a city in the North whose own stores aren't listed.

### Descriptions
- Names are compared exactly.
- A description is refused for any of the following. What's said of stores, cities and regions goes for other levels too.
  - A filter or a group has no members.
  - A member lies in two groups of one level, or in a group that doesn't list it, by any route through the groups. For this alone, and not to compare filters, a city that nests in regions lies in the region of any of its stores, and so do its other stores.
  - A store lies in a region, and each city that the region lists either has a list without the store, or lies in one group while the store lies in another of that level. A city whose stores aren't listed may have none.
