# Notes

## Open questions about the spec
- **What is "cheapest"?** The spec gives no measure. Here each summary states a cost for each of its stored periods that is read, and may add an overhead for each read. With only an overhead, it has a flat price.
- **May several summaries be used when one would do?** Here they may, if they cost less together. An overhead makes splitting less attractive.
- **What is a "cheaper one"?** Here it's a summary that the plan doesn't use, and that would cost less than the plan if it could be read for the whole requested period.
- **Who says how time nests?** Here the calendar does, so that nobody can declare that weeks nest in months. The user declares the levels of every other dimension. Hours and 4-4-5 retail calendars can't be described.

## Rules that must always hold
1. A measure is never combined along a dimension that forbids it, whether within one summary or between several.
2. Weeks are never taken to nest in months. No stored total is split, or counted toward a period or a level that it only partly belongs to.
3. The periods that a plan reads cover the request exactly, with no gap or overlap.
4. A summary is never used for data that it doesn't hold, and adds no data that the request leaves out.
5. No suitable summary, or set of summaries, is cheaper than the plan. If there is one at all, the request gets a plan.
6. Every cheaper summary that was passed over is listed, with a reason.
