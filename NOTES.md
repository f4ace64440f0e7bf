# Notes

## Open questions
- **Is a return money?** The spec doesn't say, so it may be revenue, conversions or reach. The
  program makes the total as large as it can, and doesn't take the spend off it. So it spends money
  that earns less than it costs.
- **Can a group limit be a floor?** Limits are taken to be ceilings on a group's total spend.
- **When is a channel "worthwhile"?** It's taken to be when the best split funds it. The program
  looks for that budget for each channel that the given budget drops.

## Rules that must always hold
1. My allocations and my unspent money add up to my budget, to the cent.
2. Each channel gets either nothing or at least its minimum buy, and never more than its maximum.
3. No group gets more than its limit.
4. No split that keeps to these rules returns more than the bound that I'm shown.
5. A split is called optimal only when its gap from the bound is within the tolerance that I asked
   for.
6. If I'm told that a channel becomes worthwhile at some budget, a run with that budget funds it.
