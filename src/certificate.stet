// The search leaves behind a tree of the cuts that it made, with prices at each leaf. This module
// turns any such tree into a bound on every split, so the search itself needs no proof.
import ./amounts { Cents, multiples_within }
import ./campaign { Campaign }
import ./polyline { Polyline }
import ./pricing { Prices, Range, is_possible, is_within }

// Divides the splits by whether a channel's spend is at most `threshold`.
//
// `twins` are channels that could trade places with that one. Every split has a mirror image in
// which the twins above the threshold come first. So the upper side raises the earlier twins as
// well, and the lower side holds the later ones down, which makes it a cut on how many are above.
// Without that, the search would take identical channels one at a time.
pub data Cut { channel: Size, threshold: Cents, twins: List<Size> = [] }
pub type Side = below | above

// A fork's two sides are at `below` and `above` in the list of nodes.
pub type Node = leaf(Prices) | fork(cut: Cut, below: Size, above: Size)

// The root is the first node.
pub data Certificate { nodes: List<Node> }

// Returns ranges that hold every split.
pub fn full_ranges(campaign: Campaign) -> List<Range> {
  claim result.size == campaign.channels.size
  claim every spends: List<Int> {
    if campaign.allows(spends) { is_within(result, spends) }
  }

  ranges = campaign.channels.map(channel => {
    (_, high) =
      multiples_within(channel.min_buy, campaign.reach(channel), campaign.step) else (0, 0)
    Range { low: 0, high }
  })

  prove every spends: List<Int> {
    if campaign.allows(spends) { is_within(ranges, spends) }
  } by {
    prove every i in 0..spends.size { ranges[i].low <= spends[i] <= ranges[i].high } by {
      campaign.is_within_reach(spends, i)
    }
  }

  ranges
}

pub fn are_twins(
  campaign: Campaign,
  outlines: [Polyline],
  ranges: [Range],
  i: Size,
  j: Size,
) -> Bool {
  claim result == can_trade_places(campaign, outlines, ranges, i, j)

  (a, b) = (campaign.channels[i], campaign.channels[j])
  ranges[i] == ranges[j]
    and (a.min_buy, a.max_spend) == (b.min_buy, b.max_spend)
    and a.groups == b.groups
    and outlines[i] == outlines[j]
}

// Narrows `ranges` to one side of the cut, skipping the spends that the minimum buy or the
// campaign's step rules out.
pub fn Cut.narrow(self, side: Side, campaign: Campaign, edit ranges: List<Range>) {
  claim @has_side(side, campaign, old ranges, ranges)

  min_buy = campaign.channels[@channel].min_buy
  match side {
    :below => {
      high = if @threshold < min_buy { 0 } else { @threshold }
      ranges[@channel].high = high
      for twin in @twins {
        if twin > @channel { ranges[twin].high = high }
      }
    }
    :above => {
      low = max(@threshold + 1, min_buy).round_up(campaign.step)
      ranges[@channel].low = low
      for twin in @twins {
        if twin < @channel { ranges[twin].low = low }
      }
    }
  }
}

// Returns a limit on the surplus of every split that keeps the rules.
pub fn Certificate.bound(self, campaign: Campaign, outlines: [Polyline]) -> Int {
  claim every spends: List<Int> {
    every earnings: List<Int> {
      if is_possible(campaign, outlines, spends, earnings) {
        campaign.surplus(spends, earnings) <= result
      }
    }
  }

  @bound_within(0, campaign, outlines, full_ranges(campaign))
}

fn Certificate.bound_within(
  self,
  node: Size,
  campaign: Campaign,
  outlines: [Polyline],
  ranges: [Range],
) -> Int {
  claim is_bound(result, campaign, outlines, ranges)

  match @nodes[node] {
    :leaf(prices) => prices.bound(campaign, outlines, ranges)
    :fork(cut, below, above) => {
      if not cut.twins.all(twin => are_twins(campaign, outlines, ranges, cut.channel, twin)) {
        panic("a cut's twins differ")
      }

      var lower = copy ranges, upper = copy ranges
      cut.narrow(:below, campaign, edit lower)
      cut.narrow(:above, campaign, edit upper)
      bound = max(
        @bound_within(below, campaign, outlines, lower),
        @bound_within(above, campaign, outlines, upper),
      )

      prove every spends: List<Int> {
        every earnings: List<Int> {
          if is_possible(campaign, outlines, spends, earnings) and is_within(ranges, spends) {
            campaign.surplus(spends, earnings) <= bound
          }
        }
      } by {
        cut.loses_nothing(campaign, outlines, ranges, lower, upper, bound, spends, earnings, 0)
      }

      bound
    }
  }
}

spec fn is_bound(bound: Int, campaign: Campaign, outlines: [Polyline], ranges: [Range]) -> Bool {
  every spends: List<Int> {
    every earnings: List<Int> {
      if is_possible(campaign, outlines, spends, earnings) and is_within(ranges, spends) {
        campaign.surplus(spends, earnings) <= bound
      }
    }
  }
}

spec fn can_trade_places(
  campaign: Campaign,
  outlines: [Polyline],
  ranges: [Range],
  i: Int,
  j: Int,
) -> Bool {
  0 <= min(i, j)
    and max(i, j) < min(campaign.channels.size, min(outlines.size, ranges.size))
    and ranges[i] == ranges[j]
    and outlines[i] == outlines[j]
    and campaign.channels[i].min_buy == campaign.channels[j].min_buy
    and campaign.channels[i].max_spend == campaign.channels[j].max_spend
    and campaign.channels[i].groups == campaign.channels[j].groups
}

spec fn Cut.involves(self, i: Int) -> Bool {
  i == @channel or any twin in @twins { twin == i }
}

// Says that `narrowed` is one side of `ranges`.
spec fn Cut.has_side(
  self,
  side: Side,
  campaign: Campaign,
  ranges: [Range],
  narrowed: [Range],
) -> Bool {
  if @channel >= campaign.channels.size or narrowed.size != ranges.size { return false }
  min_buy = campaign.channels[@channel].min_buy
  every i in 0..ranges.size {
    is_raised = side == :above and i <= @channel and @involves(i)
    is_lowered = side == :below and i >= @channel and @involves(i)
    narrowed[i].low
        == (if is_raised {
          max(@threshold + 1, min_buy).round_up(campaign.step)
        } else {
          ranges[i].low
        })
      and narrowed[i].high
        == (if not is_lowered {
          ranges[i].high
        } else if @threshold < min_buy {
          0
        } else {
          @threshold
        })
  }
}

// Every split is on one side of a cut, or has a mirror image that is. This brings the twins that
// are above the threshold to the front one at a time, and those before `next` are there already.
proof fn Cut.loses_nothing(
  self,
  campaign: Campaign,
  outlines: [Polyline],
  ranges: [Range],
  lower: [Range],
  upper: [Range],
  bound: Int,
  spends: List<Int>,
  earnings: List<Int>,
  next: Int,
) {
  require is_possible(campaign, outlines, spends, earnings) and is_within(ranges, spends)
  require 0 <= next <= @channel + 1 and every i in 0..next {
    if @involves(i) { spends[i] > @threshold }
  }

  require every twin in @twins { can_trade_places(campaign, outlines, ranges, @channel, twin) }
  require @has_side(:below, campaign, ranges, lower) and is_bound(bound, campaign, outlines, lower)
  require @has_side(:above, campaign, ranges, upper) and is_bound(bound, campaign, outlines, upper)
  claim campaign.surplus(spends, earnings) <= bound
  decreases @channel + 1 - next

  if next > @channel {
    // The channel and all its earlier twins are above the threshold.
    prove is_within(upper, spends)
  } else if not @involves(next) or spends[next] > @threshold {
    @loses_nothing(campaign, outlines, ranges, lower, upper, bound, spends, earnings, next + 1)
  } else if (@twins + [@channel]).first_where(i => i >= @channel and spends[i] > @threshold)
      is some(later) {
    // A later twin is above the threshold, and can trade places with this one.
    mirror_is_possible(campaign, outlines, ranges, spends, earnings, next, later)
    @loses_nothing(
      campaign,
      outlines,
      ranges,
      lower,
      upper,
      bound,
      spends.swapped(next, later),
      earnings.swapped(next, later),
      next + 1,
    )
  } else {
    // Neither the channel nor any later twin is above the threshold.
    prove is_within(lower, spends)
  }
}

proof fn mirror_is_possible(
  campaign: Campaign,
  outlines: [Polyline],
  ranges: [Range],
  spends: List<Int>,
  earnings: List<Int>,
  i: Int,
  j: Int,
) {
  require is_possible(campaign, outlines, spends, earnings) and i != j
  require can_trade_places(campaign, outlines, ranges, i, j)
  claim is_possible(campaign, outlines, spends.swapped(i, j), earnings.swapped(i, j))
  claim earnings.swapped(i, j).sum() == earnings.sum()
    and spends.swapped(i, j).sum() == spends.sum()

  prove every g in 0..campaign.groups.size {
    campaign.group_spend(g, spends.swapped(i, j)) == campaign.group_spend(g, spends)
  } by {
    // A swap is two changes, and in any group they cancel out.
    campaign.changes_one_spend(g, spends, i, spends[j])
    campaign.changes_one_spend(g, spends.with_item_at(i, spends[j]), j, spends[i])
  }
}
