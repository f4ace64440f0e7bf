# Notes

## Rules that must always hold
1. My allocations and my unspent money add up to my budget, to the cent.
2. Each channel gets either nothing or at least its minimum buy, and never more than its maximum.
3. No group gets more than its limit.
4. No split that keeps to these rules has a surplus above the bound that I'm shown. Surplus is
   return minus hurdle times spend, so without a hurdle it's the return.
5. A split is called optimal only when its gap from the bound is within the tolerance that I asked
   for, which is a share of its return.
6. If I'm told that a channel becomes worthwhile at some budget, a run with that budget and the same
   options and hurdle funds it. One that's marked as rough (`~`) is the exception. "Never" is true
   at every budget.
7. Every funded channel returns more than the hurdle times its spend, even if the search gave up.
8. With `--round`, every spend that I'm shown is a whole multiple of the amount. That includes what a
   dropped channel would get.
9. Every return, surplus and total that I'm shown is that of the spends beside it.
10. With `--round`, no split in the same multiples beats mine by more than the tolerance, unless I'm
    told that the search gave up.
11. No channel is funded with money that would all earn more in one other channel that can take it,
    whatever the options. A gain of up to two millionths doesn't count, as rounding can make one. Such
    money moves, largest spend first, to where it earns the most, and on a tie to the first listed.

## Other rules

### The campaign file
- Names are matched without regard to case or surrounding spaces, and have to be unique among the
  channels and among the groups. A field that isn't known is refused.
- The file's hurdle has to be valid even if `--hurdle` overrides it, and can't be null.
- The highest returns of all the channels together can't be more than a trillion.

### The split
- Unless an optimal simple rounding stands as it is, no channel keeps money that it could give back at
  no loss of surplus. Money then stays unspent only if the limits leave it nowhere to go, or if it would
  add less than a millionth to any one channel's surplus, whatever the tolerance or node limit. What's
  left over is offered first to the channel that would gain the most, funded or dropped.
- Breaking even is judged a channel at a time. Of two splits that fund different channels for the
  same surplus, either may be chosen.
- Among identical channels, those listed first get the most, unless simple rounding stands, and had to
  drop one whose spend can go neither down nor up.

### Returns and gaps
- A channel's return is worked out to a millionth: rounded down between points, and to the nearest on
  a Hill or logistic curve. The total and the bound are of those returns.
- The text report shows returns and surpluses to two places, or to six if the total return is under
  1,000. Each is rounded by itself.
- A gap of a few millionths for each channel can be left by rounding, and a Hill or logistic curve
  can leave about 0.00005% more. A tolerance that's finer than that is reported as not met. The gap is
  put down to rounding, unless either search missed the tolerance for another reason. One that ends with
  a wider gap before it reaches `--max-nodes` is said to have got stuck.
- Returns of billions on a Hill or logistic curve have errors of more than a millionth. If such a
  curve exactly breaks even at best, those errors decide. It may then be funded for a surplus that's
  only such an error, or be "none found" and leave a gap that's put down to rounding.

### Worthwhile budgets
- A worthwhile budget is the first above the given one that's found to fund the channel, rounded up to
  four significant digits. It needn't be a multiple of `--round`'s amount, and the channel may be dropped
  again at a higher budget. It's `--up-to` itself, unrounded, if that's the first to fund the channel.
- In the look's default end, a Hill or logistic curve that only beats the hurdle beyond 99% counts as
  far as its greatest surplus. With `--round`, each channel's part goes up to a multiple.
- The reasons for "never" take no account of `--round`, so a channel whose limits allow no multiple is
  "none found".
- The exit code is about the split alone, and rough budgets don't change it.

### Rounding
- Simple rounding goes in this order:
  - Each spend of the unrounded split goes down to the multiple at or below it.
  - If that multiple isn't 0, and is under the minimum buy or has no positive surplus, the channel
    gives all its money back. It then gets the next multiple up, if that has a positive surplus and
    fits the budget, its maximum and its groups. These channels are served before any other, the one
    with the greatest surplus there first, and on a tie the one listed first.
  - The rest goes out one amount at a time, to the channel whose surplus it raises most, and on a tie
    to the one listed first. A channel is passed over if the amount would break its maximum or a
    group's limit, or leave it under its minimum buy. Once a Hill or logistic curve has been handed
    10,000 amounts, floating-point errors in its further gains may be overlooked.
- The search in multiples has a node limit of its own, as large as the first one's.
