// The search leaves behind a tree of the cuts that it made, with prices at each leaf. This module
// turns any such tree into a bound on every split, so the search itself needs no proof.
import ./amounts { Cents }
import ./campaign { Campaign }
import ./polyline { Polyline }
import ./pricing { Prices, Range, is_possible, is_within }

// Divides the splits by whether a channel's spend is at most `threshold`.
pub data Cut { channel: Size, threshold: Cents }
pub type Side = below | above

// A fork's two sides are at `below` and `above` in the list of nodes.
pub type Node = leaf(Prices) | fork(cut: Cut, below: Size, above: Size)

// The root is the first node.
pub data Certificate { nodes: List<Node> }

// Returns ranges that hold every split.
pub fn full_ranges(campaign: Campaign) -> List<Range> {
  claim result.size == campaign.channels.size
  claim every spends: List<Int> {
    if campaign.allows(spends) { is_within(result, spends) }
  }

  ranges = campaign.channels.map(channel => Range { low: 0, high: campaign.reach(channel) })
  prove every spends: List<Int> {
    if campaign.allows(spends) { is_within(ranges, spends) }
  } by {
    prove every i in 0..spends.size { ranges[i].low <= spends[i] <= ranges[i].high } by {
      campaign.is_within_reach(spends, i)
    }
  }

  ranges
}

// Narrows `ranges` to one side of the cut, skipping the spends that the minimum buy rules out.
pub fn Cut.narrow(self, side: Side, campaign: Campaign, edit ranges: List<Range>) {
  min_buy = campaign.channels[@channel].min_buy
  match side {
    :below => ranges[@channel].high = if @threshold < min_buy { 0 } else { @threshold }
    :above => ranges[@channel].low = max(@threshold + 1, min_buy)
  }
}

// Returns a limit on the return of every split that keeps the rules.
pub fn Certificate.bound(self, campaign: Campaign, outlines: [Polyline]) -> Int {
  claim every spends: List<Int> {
    every earnings: List<Int> {
      if is_possible(campaign, outlines, spends, earnings) { earnings.sum() <= result }
    }
  }

  @bound_within(0, campaign, outlines, full_ranges(campaign))
}

fn Certificate.bound_within(
  self,
  node: Size,
  campaign: Campaign,
  outlines: [Polyline],
  ranges: [Range],
) -> Int {
  claim every spends: List<Int> {
    every earnings: List<Int> {
      if is_possible(campaign, outlines, spends, earnings) and is_within(ranges, spends) {
        earnings.sum() <= result
      }
    }
  }

  match @nodes[node] {
    :leaf(prices) => prices.bound(campaign, outlines, ranges)
    :fork(cut, below, above) => {
      var lower = copy ranges, upper = copy ranges
      cut.narrow(:below, campaign, edit lower)
      cut.narrow(:above, campaign, edit upper)
      max(
        @bound_within(below, campaign, outlines, lower),
        @bound_within(above, campaign, outlines, upper),
      )
    }
  }
}
