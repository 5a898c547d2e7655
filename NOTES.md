# Notes

## Open questions about the spec
None.

## Rules that must always hold
1. A measure is never combined along a dimension that forbids it, whether within one summary or between several. Rows that have a balance are only combined along time once all but one day's values are blank.
2. Weeks are never taken to nest in months. No stored total is split, or counted toward a period or a level that it only partly belongs to. A balance's total belongs to just its last day, or its first.
3. The periods that a plan reads cover the request exactly, with no gap or overlap.
4. A summary is never used for data that it doesn't hold, and adds no data that the request leaves out.
5. No suitable summary, or set of summaries, is cheaper than the plan. If there is one at all, the request gets a plan.
6. Every unused summary that would have cost less, for the whole period or for one part of which it holds a day, is listed exactly once, with at least one reason. Every reason is true for the period that it was priced for.
7. No part has the same step twice, and no rejection has the same reason twice.
8. Carrying out a plan gives each balance's value on exactly the requested total's last day, or first. Values from two days are never combined, within a part or between parts, and no nearby day stands in.
9. If a part has batches, each of its days is in exactly one of them, and no other day is in any. By rule 2, so is each stored total that it reads.
10. Giving a batch size of 1 or more never changes a plan's parts, steps, costs or rejections, or a refusal.
11. Carrying out a plan never gives two rows for one requested total, even if stored rows are labeled by their own first and last days and only the plan's steps relabel them.
12. Repeating a member in a group's list never changes whether a catalog is accepted, or any answer.

## Other rules
- Several summaries are used whenever they cost less together, even if one would do.
- The summaries that are cheaper for the whole period are listed first, cheapest first. Then come those that are only cheaper for a part, each for the earliest such part: by part, then cheapest first. Ties go in the catalog's order.
- A summary is priced for all of a part's needed days, overhead included, even if it holds only some. A tie with the part isn't cheaper. Its reasons are those that it would get if the request asked for just those days.
- Every rejection gives the period that it was priced for, but prints it only if that's a part's.
- Of two plans with the same cost, the one with fewer parts wins. Of two summaries that are alike, the one that was listed first does.
- A summary may be read more than once in a plan, and its overhead is paid each time.
- A part that's stored at the requested grain turns its dates into that grain, or drops them, just when it shares a requested total with another part.
- Every part has all of the requested measures. Summaries are never joined to get different measures or different regions from each.
- A request for balances alone needs just the last day of each requested total, or the first, or both. A request with any other measure needs every day.
- A part that's read for both kinds of balance prints "at opening and closing", whichever the request names first. Both days of a requested total come from one summary.
- For balances alone, a summary is rejected for a part if it's cheaper and holds any of the part's days, even one that isn't needed.
- A batch stops at the last whole stored total that fits, and a total that's longer than the size is a batch of its own.
- A batch's days are counted from its own first day, so one that stops early moves those after it. A `:whole` summary's part is never cut.
- A batch size below 1 is invalid even if no summary could answer. If the request also has a wrong name or an empty filter, that's the mistake that's named.
- A request with no measures is invalid even if no summary could answer. If it has any other mistake, that's the one that's named.
- A measure that can't be combined along time is only a balance if it's declared as one.
- The calendar decides how time nests, and has no hours or 4-4-5 retail periods. A user's own dimension is believed, and isn't treated as time even if its levels are named "week" and "month".
- Nesting in time goes by the grains, and not by the dates. Weeks aren't used for a monthly request even if a month is exactly four weeks, and a `:whole` summary only answers a `:whole` request. Weeks can be part of one total over a period.
- Nothing is combined along a dimension if the request groups by the stored level or a finer one, or filters one of those down to a single member. A city that has only one store still counts as combining stores.
- A stored total is trusted to be right at its own grain and levels, even for a measure that can't be combined.
- "Suitable" in rule 5 goes by the cautious rules below about levels and filters. They turn down some summaries that could answer, so a request may get a dearer plan or none.
- A level is never assumed to have only the members that are listed. So a summary that's filtered to every known region doesn't answer a request with no filter.
- Each of a summary's filters has to include one of the request's filters by itself. Two filters aren't intersected to show that.
- A filter includes a member if it names it, if the member is listed under one that it names, or if the member is a group that has some list of members that are all included. Nothing more is worked out. So a filter with all of the North's stores doesn't include a city in the North whose own stores aren't listed.
- A request's filter needs a stored level that nests in its level, unless one of the summary's own filters lies inside it. It isn't rewritten to a coarser level, even if its cities make up a whole region.
- A level that the request groups by needs a stored level that nests in it, even if the summary is filtered to one member.
- Names are compared exactly. A filter or a group with no members is refused.
- A measure that a request names twice is in `plan.measures` twice. A step or a reason that would be repeated is given once, where it first comes. Two filters that list their members differently count as different.
- A city that nests in regions lies in the region of any of its stores, and so do its other stores. The same goes for other levels. This is used to refuse a description, and not to compare filters.
- A description is refused if that, or any route through the groups, puts a member in two groups of one level, or in a group that doesn't list it.
- A description is refused if a store lies in a region, and each city that the region lists either has a list without the store, or lies in one group while the store lies in another of that level. The same goes for other levels. A city whose stores aren't listed may have none.
- Not every contradiction is refused. A store with no listed city is accepted even if each city that's open to it lies in some further group whose list leaves the store out.
- A group's list is otherwise trusted to be complete.
