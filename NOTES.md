# Notes

## Rules that must always hold
1. My allocations and my unspent money add up to my budget, to the cent.
2. Each channel gets either nothing or at least its minimum buy, and never more than its maximum.
3. No group gets more than its limit.
4. No split that keeps to these rules has a surplus above the bound that I'm shown. Surplus is
   return minus hurdle times spend, so without a hurdle it's the return.
5. A split is called optimal only when its gap from the bound is within the tolerance that I asked
   for, which is a share of its return.
6. If I'm told that a channel becomes worthwhile at some budget, a run with that budget and the same
   options and hurdle funds it. One that's marked as rough (`~`) is the exception. "Never" is true
   at every budget.
7. Every funded channel returns more than the hurdle times its spend, even if the search gave up.
8. With `--round`, every spend that I'm shown is a whole multiple of the amount. That includes what a
   dropped channel would get.
9. Every return, surplus and total that I'm shown is that of the spends beside it.
10. With `--round`, no split in the same multiples beats mine by more than the tolerance, unless I'm
    told that the search gave up.
11. No channel is funded with money that would all earn more in one other channel that can take it,
    whatever the options. A gain of up to two millionths doesn't count, as rounding can make one.

## Other rules
- Without `--round`, money stays unspent if the limits leave it nowhere to go, or if it would add less
  than a millionth to the surplus, and only then. No one channel could raise the surplus, beyond
  rounding, by giving money back or by taking what's unspent. That counts dropped channels too,
  whatever the tolerance or node limit. What the search leaves over is offered first to the channel
  that would gain the most.
- Money that breaks rule 11 goes to the channel where it earns the most, and on a tie to the one listed
  first. The largest spends move first.
- Breaking even is judged a channel at a time. Of two splits that fund different channels for the
  same surplus, either may be chosen.
- If no channel beats the hurdle within its limits, spending nothing is optimal, with a bound of 0.
- Returns of billions on a Hill or logistic curve have errors of more than a millionth. If such a
  curve exactly breaks even at best, those errors decide. It may then be funded for a surplus that's
  only such an error, or be "none found" and leave a gap that's put down to rounding.
- A hurdle of 0 gives the same split and worthwhile budgets as none, in the report for a hurdle.
- The file's hurdle has to be valid even if `--hurdle` overrides it, and can't be null.
- Among identical channels, those listed first get the most, unless simple rounding stands, and had to
  drop one whose spend can go neither down nor up.
- Names are matched without regard to case or surrounding spaces, and have to be unique among the
  channels and among the groups. A field that isn't known is refused.
- The highest returns of all the channels together can't be more than a trillion.
- A channel's return is worked out to a millionth: rounded down between points, and to the nearest on
  a Hill or logistic curve. The total and the bound are of those returns.
- The text report shows returns and surpluses to two places, or to six if the total return is under
  1,000. Each is rounded by itself, and the bound and the gap are rounded up.
- A gap of a few millionths for each channel can be left by rounding, and a Hill or logistic curve
  can leave about 0.00005% more. A tolerance that's finer than that is reported as not met. If a
  search ends with a wider gap before it reaches `--max-nodes`, the text report says that it got stuck.
- A worthwhile budget is the first above the given one that's found to fund the channel, rounded up to
  four significant digits. It's only as sharp as the tolerance, and the channel may be dropped again
  at a higher budget. It's `--up-to` itself, unrounded, if that's the first to fund the channel.
- Without `--up-to`, the look ends at the budget plus enough for each channel to earn all that it can
  on a curve of points. On a Hill or logistic curve that's 99%, or its greatest surplus if it only
  beats the hurdle beyond that. An `--up-to` that isn't above the budget skips the look.
- The exit code is about the split alone, and rough thresholds don't change it.

### Rounding
- With `--round`, simple rounding is tried first:
  - Each spend of the unrounded split goes down to the multiple at or below it.
  - If that multiple isn't 0, and is under the minimum buy or has no positive surplus, the channel
    gives all its money back. It then gets the next multiple up, if that has a positive surplus and
    fits the budget, its maximum and its groups. These channels are served before any other, the one
    with the greatest surplus there first, and on a tie the one listed first.
  - The rest goes out one amount at a time, to the channel whose surplus it raises most, and on a tie
    to the one listed first. A channel is passed over if the amount would break its maximum or a
    group's limit, or leave it under its minimum buy. Once a Hill or logistic curve has been handed
    10,000 amounts, floating-point errors in its further gains may be overlooked.
- If that split is optimal, it stands, unless money has to move for rule 11. Otherwise the splits in
  multiples are searched, and only a better one replaces it. After a move or a search, no channel keeps
  money that it could give back at no loss of surplus, or could gain from what's unspent.
- That search has a node limit of its own, as large as the first one's. The JSON's `nodes` counts only
  the first. A worthwhile budget is rough if either ran out.
- The bound is the unrounded split's. The gap, "optimal" and the exit code are the rounded split's. A
  gap is put down to rounding, unless either search missed the tolerance for another reason.
- Worthwhile budgets are those at which the rounded split funds the channel, and needn't be multiples
  themselves. Each channel's part of where the look ends goes up to a multiple. The reasons for "never"
  take no account of the amount, so a channel whose limits allow no multiple is "none found".
