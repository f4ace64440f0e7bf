// Money is stray if all that a channel gets would earn more in one other channel. The tolerance
// can hide that, but the channel then seems worth funding when it isn't.
import ./amounts { max_cents }
import ./campaign { Campaign }

// Rule 11 of NOTES.md.
pub spec fn has_no_strays(campaign: Campaign, spends: [Int]) -> Bool {
  every from in 0..spends.size {
    every to in 0..spends.size { not is_better_home(campaign, spends, from, to) }
  }
}

// The same money is spent either way, so the surplus changes just as the return does.
spec fn is_better_home(campaign: Campaign, spends: [Int], from: Int, to: Int) -> Bool {
  count = min(spends.size, campaign.channels.size)
  if not (0 <= from < count and 0 <= to < count and from != to) { return false }

  (giver, taker) = (campaign.channels[from].curve, campaign.channels[to].curve)
  both = spends[from] + spends[to]
  spends[from] > 0
    and spends[to] >= 0
    and both <= max_cents
    and taker.never_falls()
    and campaign.allows(spends.with_item_at(from, 0).with_item_at(to, both))
    and taker.response(both) - taker.response(spends[to]) - giver.response(spends[from]) > 2
}
