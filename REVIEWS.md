# Reviews

## 2027-01-07, at da7ca73
I found two bugs. The program wasn't changed.

### What I tried
- About 100,000 drawn campaigns, from cents to a trillion, with groups, hurdles and `--round`, against
  a model of my own: the money, the limits, the returns, the bound (against every split of the tiny
  ones), handing out one amount at a time, and for some, reruns at the worthwhile budgets. None
  panicked, hung or broke a rule. The only differences were floating-point errors, of at most 0.000032.
- About 6,700 worthwhile budgets against a scan in steps of 0.3%. That led to bug 1.
- Up to 5,000 channels, 500 groups and 2,000 points on a curve, and identical or fixed-price channels.
- Odd names and numbers, repeated and unknown fields, a file cut short, a link, pipes, the report fed
  back in, a full disk and the edges of `--round`. All were handled properly.

### Bug 1: a stray cent funds a channel, and gives a false worthwhile budget
```json
{"budget": 40000, "channels": [
  {"name": "Radio", "curve": {"type": "points", "points": [[10000, 9000], [20000, 63000], [40000, 90000]]}},
  {"name": "Print", "curve": {"type": "points", "points": [[30000, 12000], [60000, 84000], [120000, 120000]]}},
  {"name": "TV", "curve": {"type": "points", "points": [[25000, 19000], [50000, 133000], [100000, 190000]]}}]}
```
With no options, it prints:
```
Dropped channel  Worthwhile at  Would get
Print                40,010.00       0.01
TV                   40,010.00       9.99
```
**The right answer** for Print is 121,000.00, where it would get 51,000.00. README.md says that a
channel is worthwhile when the best split funds it. At 40,010 the spare 10.00 returns 0.76 for each
1.00 in TV and 0.40 in Print, so the best split gives Print nothing. The program itself says 121,000
with `--tolerance 0`, `--round 1` or `--budget 41000`.

The cent shows in splits too. With `--budget 40010`, Print gets 0.01 "at its minimum buy", though it
has no minimum buy. It isn't marked as dropped, and it's missing from the last table. That split is
within the tolerance, but the advice is off by a factor of three, with no `~`. README.md warns of
that only for small channels, and Print isn't one.

It's common when channels have no minimum buy. Of 63,000 drawn campaigns of two to six channels, with
round figures and default options, 2.7% had a stray spend of 1.00 or less that would earn more in
another funded channel. Of their 132,000 worthwhile budgets, 1,230 rested on one. For half of those,
real money first came at a budget over 10% higher, and at worst eight times as high.

### Bug 2: fixed prices and a budget that isn't round take a minute, and the search gives up
This writes a campaign of slots with varied prices and returns. Run it with the argument 5000, and run
the program on its output with `--up-to 0`.
```python
import json, random, sys
r = random.Random(1)
def slot(i):
    price = r.randint(5, 200) * 100
    curve = {"type": "points", "points": [[price, int(price * r.uniform(1, 3))]]}
    return {"name": f"Slot {i}", "min_buy": price, "max_spend": price, "curve": curve}
print(json.dumps({"budget": 100050, "channels": [slot(i) for i in range(int(sys.argv[1]))]}))
```
**The right answer** is an optimal return of 299,765, within seconds. Every price is a multiple of
100, so the last 50 can buy nothing, and `--budget 100000 --tolerance 0` shows that return to be the
best in 0.15 s. README.md says that 5,000 varied channels take under a second.

The program takes 57 to 69 s, reaches `--max-nodes` and exits with 1. Its split is right and it says
that it gave up, so this is the lesser bug. 1,000 slots with `--budget 250075.50` give up after 13 s.

### For the owner to decide
README.md or NOTES.md describes each of these, but they could hurt a user. In the first three, the
report shows the gap and exits with 1, but doesn't say which channel rounding dropped.

1. **With `--round`, a larger budget can lose the best channel.** TV has a minimum buy of 30,500 and
   the points `[[30500, 300000]]`, and Search has `[[100000, 100000]]`. With `--round 1000`, a budget
   of 50,000 returns 319,000. One of 50,600 drops TV and returns 50,000. Should another channel give
   up an amount, so that a minimum buy can be met?
2. **A spend that can't go down is served first, however little it earns.** Search has
   `[[9000, 90000]]`, and Print has a minimum buy of 11,000 and `[[11000, 12000]]`. With a budget of
   20,000 and `--round 10000`, Print gets it all and returns 12,000. By the ticket's rule for freed
   money, Search would get 10,000 and return 90,000. This is the open question in NOTES.md.
3. **A fixed price that isn't a multiple can leave the whole budget unspent.** TV costs exactly 80,500
   and returns 240,000. Radio has a minimum buy of 30,000 and `[[100000, 200000]]`. With a budget of
   100,000 and `--round 1000`, nothing is funded, though Radio would return 200,000. Radio is said to
   be worthwhile only at 110,500, and TV is "none found", though no budget could buy it.
4. **The look steps over budgets that fund a channel, and `--round` makes more of those.** Take two
   Hill curves of steepness 1.5, whose saturation, half spend and minimum buy are 256,000, 53,000 and
   7,500, and 61,000, 18,000 and 12,500. With a budget of 30,000 and `--round 1000`, the second is said
   to be worthwhile at 68,000. It's funded at every whole thousand from 61,000, and dropped again at
   61,500, 62,500 and so on. Without `--round`, a drawn campaign was told 192,700 for a channel that
   gets 30,500 at 116,500.
5. **The look's end ignores the amount.** One channel with `[[1000, 5000]]`, a budget of 1,000 and
   `--round 5000` is "none found" up to 1,990. It's funded at 5,000.

The two slow kinds of campaign in README.md, and a huge return that exactly breaks even, behaved as
described, and the report said that they weren't shown to be optimal.

## 2027-01-07, a second review, at 5986c23
I found one more bug, which is about speed. I found no new answer that breaks a rule. The program
wasn't changed, so the two bugs above still stand.

### What I tried
- About 115,000 drawn campaigns of up to 80 channels, for panics, time and searches that give up. They
  had stepped prices, returns in tiny units, channels of very different sizes, tolerances down to 0,
  and hurdles that a channel only just beats. Another 40,000 had every number at its extremes. None
  panicked or took 20 s.
- Worthwhile budgets against the same campaign with its channels reversed, with `--tolerance 0`, with
  `--budget 0` and with a higher `--up-to`. That led to points 6 and 7.
- Up to 5,000 identical channels, which led to bug 3. Curves of 100,000 points took under a second,
  and 2,000 groups that mostly reach their limits took 21 s.
- Odd forms of numbers in options and in the file, repeated options, UTF-16, a byte-order mark, two
  campaigns in one file, a million nested lists, a folder, and closed input and output. All were
  handled properly.

### Bug 3: identical channels take three minutes for a split that's found in under a second
This writes a campaign of 5,000 stores with the same curve. Run the program on it with `--up-to 0`.
```python
import json
curve = {"type": "hill", "saturation": 30000, "half_spend": 10000, "steepness": 1}
stores = [{"name": f"Store {i}", "min_buy": 10000, "curve": curve} for i in range(5000)]
print(json.dumps({"budget": 30005000, "channels": stores}))
```
**The right answer** is an optimal return of 45,003,749.69, in about a second. With `--max-nodes 1`,
the program itself gives that return in 0.6 s, calls it optimal at the default tolerance, and exits
with 0. `--budget 30000000` also takes 0.6 s. README.md gives under a second for 5,000 varied
channels, and its slow kinds are channels that are "nearly but not exactly alike", and full groups.

With the default limit, the program prints nothing for 177 s, and then gives the same return. It uses
6,007 nodes, so this isn't bug 2, where the search can't close the gap and gives up.

An S-shaped curve does it too. With a steepness of 3, no minimum buy and a budget of 5,005,000, it
takes 46 s to return 7,944,408.54. With `--max-nodes 1`, it takes 1.1 s, is optimal, and returns 500
more.

### For the owner to decide
Each of these keeps to README.md and NOTES.md, but could hurt a user. The report shows a gap and exits
with 1 only in the last two.

6. **An optimal split can fund a small channel where it earns almost nothing.** TV is a Hill curve
   with a saturation of 100,000,000, a half spend of 20,000,000 and a steepness of 3. Flyers is a
   logistic one with a saturation of 3,000, a midpoint of 1,000, a width of 100 and a minimum buy of
   500. With a budget of 20,000,000, Flyers gets 500.00 to return 19.94, where TV would return 1,875
   on it. That's within the tolerance, but it's the kind of spend that SPEC.md wants dropped. With
   `--tolerance 0.001`, Flyers is dropped, and is worthwhile only at 27,100,000. In 20,000 drawn
   campaigns of mixed sizes, 135 channels got more than 1.00 that `--tolerance 0` drops. README.md
   warns of small channels' worthwhile budgets, but not of their place in the split.
7. **The look can end just short of a good channel, even without `--round`.** TV has the points
   `[[1000000, 5000000]]`, and Radio has `[[5000, 20000]]`. With a budget of 5,000, Radio is "none
   found" up to 1,000,000, and with `--budget 0` up to 995,000. It returns 4 for each 1.00, and
   `--up-to 2000000` finds it at 1,001,000. Should the look go on while a channel is sure to enter?
8. **With `--round`, money that earns nothing is spent, even under a hurdle.** Print is sold in two
   packages, `[[10000, 30000], [20499.99, 30000], [20500, 60000]]`. With a budget of 20,500, a hurdle
   of 1 and `--round 1000`, it gets 20,000 to return 30,000, which 10,000 would return too. That halves
   the surplus. The ticket says that a spend normally goes down to the multiple below, but the hurdle's
   ticket said that no channel could gain by giving money back. Should it go further down?
9. **With returns in a small unit, a finer `--round` can leave most of the budget unspent.** Returns
   are shares of an audience. TV costs exactly 80,500.50 and returns 0.24, and Radio has
   `[[200000, 0.15]]`. With a budget of 100,000, `--round 10` gives Radio all of it, and returns 0.075.
   `--round 1` leaves 80,500 unspent and returns 0.014625, as 1.00 more earns under a millionth.
