# Reviews

## 2027-01-07, at da7ca73
I found two bugs. The program wasn't changed.

### What I tried
- About 100,000 drawn campaigns, from cents to a trillion, with groups, hurdles and `--round`, against
  a model of my own: the money, the limits, the returns, the bound (against every split of the tiny
  ones), handing out one amount at a time, and for some, reruns at the worthwhile budgets. None
  panicked, hung or broke a rule. The only differences were floating-point errors, of at most 0.000032.
- About 6,700 worthwhile budgets against a scan in steps of 0.3%. That led to bug 1.
- Up to 5,000 channels, 500 groups and 2,000 points on a curve, and identical or fixed-price channels.
- Odd names and numbers, repeated and unknown fields, a file cut short, a link, pipes, the report fed
  back in, a full disk and the edges of `--round`. All were handled properly.

### Bug 1: a stray cent funds a channel, and gives a false worthwhile budget
```json
{"budget": 40000, "channels": [
  {"name": "Radio", "curve": {"type": "points", "points": [[10000, 9000], [20000, 63000], [40000, 90000]]}},
  {"name": "Print", "curve": {"type": "points", "points": [[30000, 12000], [60000, 84000], [120000, 120000]]}},
  {"name": "TV", "curve": {"type": "points", "points": [[25000, 19000], [50000, 133000], [100000, 190000]]}}]}
```
With no options, it prints:
```
Dropped channel  Worthwhile at  Would get
Print                40,010.00       0.01
TV                   40,010.00       9.99
```
**The right answer** for Print is 121,000.00, where it would get 51,000.00. README.md says that a
channel is worthwhile when the best split funds it. At 40,010 the spare 10.00 returns 0.76 for each
1.00 in TV and 0.40 in Print, so the best split gives Print nothing. The program itself says 121,000
with `--tolerance 0`, `--round 1` or `--budget 41000`.

The cent shows in splits too. With `--budget 40010`, Print gets 0.01 "at its minimum buy", though it
has no minimum buy. It isn't marked as dropped, and it's missing from the last table. That split is
within the tolerance, but the advice is off by a factor of three, with no `~`. README.md warns of
that only for small channels, and Print isn't one.

It's common when channels have no minimum buy. Of 63,000 drawn campaigns of two to six channels, with
round figures and default options, 2.7% had a stray spend of 1.00 or less that would earn more in
another funded channel. Of their 132,000 worthwhile budgets, 1,230 rested on one. For half of those,
real money first came at a budget over 10% higher, and at worst eight times as high.

### Bug 2: fixed prices and a budget that isn't round take a minute, and the search gives up
This writes a campaign of slots with varied prices and returns. Run it with the argument 5000, and run
the program on its output with `--up-to 0`.
```python
import json, random, sys
r = random.Random(1)
def slot(i):
    price = r.randint(5, 200) * 100
    curve = {"type": "points", "points": [[price, int(price * r.uniform(1, 3))]]}
    return {"name": f"Slot {i}", "min_buy": price, "max_spend": price, "curve": curve}
print(json.dumps({"budget": 100050, "channels": [slot(i) for i in range(int(sys.argv[1]))]}))
```
**The right answer** is an optimal return of 299,765, within seconds. Every price is a multiple of
100, so the last 50 can buy nothing, and `--budget 100000 --tolerance 0` shows that return to be the
best in 0.15 s. README.md says that 5,000 varied channels take under a second.

The program takes 57 to 69 s, reaches `--max-nodes` and exits with 1. Its split is right and it says
that it gave up, so this is the lesser bug. 1,000 slots with `--budget 250075.50` give up after 13 s.

### For the owner to decide
README.md or NOTES.md describes each of these, but they could hurt a user. In the first three, the
report shows the gap and exits with 1, but doesn't say which channel rounding dropped.

1. **With `--round`, a larger budget can lose the best channel.** TV has a minimum buy of 30,500 and
   the points `[[30500, 300000]]`, and Search has `[[100000, 100000]]`. With `--round 1000`, a budget
   of 50,000 returns 319,000. One of 50,600 drops TV and returns 50,000. Should another channel give
   up an amount, so that a minimum buy can be met?
2. **A spend that can't go down is served first, however little it earns.** Search has
   `[[9000, 90000]]`, and Print has a minimum buy of 11,000 and `[[11000, 12000]]`. With a budget of
   20,000 and `--round 10000`, Print gets it all and returns 12,000. By the ticket's rule for freed
   money, Search would get 10,000 and return 90,000. This is the open question in NOTES.md.
3. **A fixed price that isn't a multiple can leave the whole budget unspent.** TV costs exactly 80,500
   and returns 240,000. Radio has a minimum buy of 30,000 and `[[100000, 200000]]`. With a budget of
   100,000 and `--round 1000`, nothing is funded, though Radio would return 200,000. Radio is said to
   be worthwhile only at 110,500, and TV is "none found", though no budget could buy it.
4. **The look steps over budgets that fund a channel, and `--round` makes more of those.** Take two
   Hill curves of steepness 1.5, whose saturation, half spend and minimum buy are 256,000, 53,000 and
   7,500, and 61,000, 18,000 and 12,500. With a budget of 30,000 and `--round 1000`, the second is said
   to be worthwhile at 68,000. It's funded at every whole thousand from 61,000, and dropped again at
   61,500, 62,500 and so on. Without `--round`, a drawn campaign was told 192,700 for a channel that
   gets 30,500 at 116,500.
5. **The look's end ignores the amount.** One channel with `[[1000, 5000]]`, a budget of 1,000 and
   `--round 5000` is "none found" up to 1,990. It's funded at 5,000.

The two slow kinds of campaign in README.md, and a huge return that exactly breaks even, behaved as
described, and the report said that they weren't shown to be optimal.
