# Notes

## Open questions about the spec
- **What is "cheapest"?** The spec gives no measure. Here each summary states a cost for each of its stored periods that is read, and may add an overhead for each read. With only an overhead, it has a flat price.
- **May several summaries be used when one would do?** Here they may, if they cost less together. An overhead makes splitting less attractive.
- **What is a "cheaper one"?** Here it's a summary that the plan doesn't use, and that would cost less than the plan if it could be read for the whole requested period. So a January table that costs 100 and lacks a measure is priced at 1,200 for a year, and isn't mentioned, even if the plan pays 310 for January. The alternative is to explain each summary that would have been cheaper for any stretch of days, which makes the list longer.
- **How hard should it look for a suitable summary?** It uses the cautious rules below about levels and filters, and "suitable" in rule 5 means suitable by those. Some summaries that could answer are turned down, so a request may get a dearer plan or none. The likeliest are a summary by region for a filter that names all of a region's cities, and a summary of just Oslo for a request for Oslo by city.
- **Who says how time nests?** Here the calendar does, and it has no hours or 4-4-5 retail periods. The user declares the levels of every other dimension, and is believed. So a dimension of their own with levels named "week" and "month" isn't treated as time, and nests as they say.
- **Should a filter's members have to be known?** Here they needn't be in any group, since groups are optional. So a request for "Nroth" gets a plan that keeps no rows. The alternative is to let a level say that all of its members are listed, and refuse any other.
- **Must every contradiction in the groups be refused?** Here only those below are. A store with no listed city is still accepted if each city that's open to it lies in some further group whose list leaves the store out. Refusing them all would take a search through every combination of groups.

## Rules that must always hold
1. A measure is never combined along a dimension that forbids it, whether within one summary or between several.
2. Weeks are never taken to nest in months. No stored total is split, or counted toward a period or a level that it only partly belongs to.
3. The periods that a plan reads cover the request exactly, with no gap or overlap.
4. A summary is never used for data that it doesn't hold, and adds no data that the request leaves out.
5. No suitable summary, or set of summaries, is cheaper than the plan. If there is one at all, the request gets a plan.
6. Every cheaper summary that was passed over is listed, with a reason.

## Other rules
- Of two plans with the same cost, the one with fewer parts wins. Of two summaries that are alike, the one that was listed first does.
- A summary may be read more than once in a plan, and its overhead is paid each time.
- Every part has all of the requested measures. Summaries are never joined to get different measures or different regions from each.
- Nesting in time goes by the grains, and not by the dates. Weeks aren't used for a monthly request even if a month is exactly four weeks, and a `:whole` summary only answers a `:whole` request. Weeks can be part of one total over a period.
- Nothing is combined along a dimension if the request groups by the stored level or a finer one, or filters one of those down to a single member. A city that has only one store still counts as combining stores.
- A stored total is trusted to be right at its own grain and levels, even for a measure that can't be combined.
- A level is never assumed to have only the members that are listed. So a summary that's filtered to every known region doesn't answer a request with no filter.
- Each of a summary's filters has to include one of the request's filters by itself. Two filters aren't intersected to show that.
- A filter includes a member if it names it, if the member is listed under one that it names, or if the member is a group that has some list of members that are all included. Nothing more is worked out. So a filter with all of the North's stores doesn't include a city in the North whose own stores aren't listed.
- A request's filter needs a stored level that nests in its level, unless one of the summary's own filters lies inside it. It isn't rewritten to a coarser level, even if its cities make up a whole region.
- A level that the request groups by needs a stored level that nests in it, even if the summary is filtered to one member.
- Names are compared exactly. A filter or a group with no members is refused.
- A measure that a request names twice is in `plan.measures` twice, and a filter that it gives twice is applied twice. A reason may then be repeated too.
- A city that nests in regions lies in the region of any of its stores, and so do its other stores. The same goes for other levels. This is used to refuse a description, and not to compare filters.
- A description is refused if that, or any route through the groups, puts a member in two groups of one level, or in a group that doesn't list it.
- A description is refused if a store lies in a region, and each city that the region lists either has a list without the store, or lies in one group while the store lies in another of that level. The same goes for other levels. A city whose stores aren't listed may have none.
- A group's list is otherwise trusted to be complete.
