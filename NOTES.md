# Notes

## Open questions
- **Is a return money?** The spec doesn't say, so it may be revenue, conversions or reach. The
  program makes the total as large as it can, and doesn't take the spend off it. So it spends money
  that earns less than it costs.
- **Can a group limit be a floor?** Limits are taken to be ceilings on a group's total spend.
- **When is a channel "worthwhile"?** It's taken to be when the best split funds it. The program
  looks for that budget for each channel that the given budget drops.
- **Does a channel count as worthwhile if it's funded only briefly?** The look can step over that.
  A channel that's funded from 100,400 to about 101,000, and again from 300,300, may be reported at
  either, depending on the starting budget. If it's never funded again, it may be "none found".
  Smaller steps would miss less, and take longer in proportion.
- **Should the look use a finer tolerance than the split?** It uses the same one, so that rule 6
  holds. A channel that earns less than the tolerance of the total can then be reported well past the
  budget at which the very best split funds it, such as 1,601 for 1,001.
- **Do campaigns have dozens of groups that all reach their limits?** The search treats the groups
  as one problem, so its time multiplies with each. With 50 regions of 4 channels, it can give up
  after a minute, 0.05% short of what the regions earn if each is run alone, which takes 0.1 seconds
  in all. Searching them separately would need a new kind of bound, and a new proof of rule 4.

## Rules that must always hold
1. My allocations and my unspent money add up to my budget, to the cent.
2. Each channel gets either nothing or at least its minimum buy, and never more than its maximum.
3. No group gets more than its limit.
4. No split that keeps to these rules returns more than the bound that I'm shown.
5. A split is called optimal only when its gap from the bound is within the tolerance that I asked
   for.
6. If I'm told that a channel becomes worthwhile at some budget, a run with that budget and the same
   options funds it. One that's marked as rough (`~`) is the exception.

## Other rules
- Money stays unspent if the limits leave it nowhere to go, or if it would earn less than a
  millionth more, and only then. That counts dropped channels too, whatever the tolerance. What the
  search leaves over is offered first to the channel that would gain the most from it.
- Among identical channels, those listed first get the most.
- Names are matched without regard to case or surrounding spaces, and have to be unique among the
  channels and among the groups. A field that isn't known is refused.
- The highest returns of all the channels together can't be more than a trillion.
- A channel's return is worked out to a millionth: rounded down between points, and to the nearest on
  a Hill or logistic curve. The total and the bound are of those returns.
- The text report shows returns to two places, or to six if the total is under 1,000. Each is rounded
  by itself, and the bound and the gap are rounded up.
- A gap of a few millionths for each channel can be left by rounding, and a Hill or logistic curve
  can leave about 0.00005% more. A tolerance that's finer than that is reported as not met. If a
  search ends with a wider gap before it reaches `--max-nodes`, the text report says that it got stuck.
- A worthwhile budget is the first above the given one that's found to fund the channel, rounded up to
  four significant digits. It's only as sharp as the tolerance, and the channel may be dropped again
  at a higher budget. It's `--up-to` itself, unrounded, if that's the first to fund the channel.
- Without `--up-to`, the look ends at the budget plus enough to earn 99% of what each channel can.
  An `--up-to` that isn't above the budget skips the look.
- The exit code is about the split alone, and rough thresholds don't change it.
