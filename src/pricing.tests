import ./samples {
  best_by_brute_force, channel, group, points, small_campaign, with_and_without_hurdle,
  with_and_without_step,
}
import ./outline

test "the right prices give a tight bound, and others a looser one" {
  campaign = Campaign {
    budget: 15,
    channels: [channel(points([(10, 50)]), groups: [0]), channel(points([(20, 40)]))],
    groups: [group(5)],
  }

  outlines = outline.of_channels(campaign, 0.001)
  ranges = [Range { low: 0, high: 15 }; 2]
  expect Prices { scale: 10, budget: 20, groups: [30] }.bound(campaign, outlines, ranges) == 45
  expect Prices { scale: 1, budget: 2, groups: [0] }.bound(campaign, outlines, ranges) == 60
  expect Prices { scale: 1, budget: 0, groups: [0] }.bound(campaign, outlines, ranges) == 80

  // At 3 millionths a cent, only the first channel pays, and its group allows it 5 cents.
  hurdled = Campaign { ..campaign, hurdle: 0.0003 }
  expect Prices { scale: 10, budget: 0, groups: [20] }.bound(hurdled, outlines, ranges) == 10

  // In multiples of 4 cents, only 12 of the budget can be used, and 4 of the group's limit.
  in_fours = campaign.rounded_to(4)
  expect Prices { scale: 10, budget: 20, groups: [30] }.bound(in_fours, outlines, ranges) == 36
}

test "any prices give a true bound" (seed: u64, scale: Scale, budget: u32, for_groups: [u32; 3]) {
  campaign =
    with_and_without_step(with_and_without_hurdle(small_campaign(seed, has_formulas: true), seed))
  prices = Prices {
    scale,
    budget,
    groups: List.filled_by(campaign.groups.size, g => for_groups[g]),
  }

  ranges = campaign.channels.map(_ => Range { low: 0, high: campaign.budget })
  expect prices.bound(campaign, outline.of_channels(campaign, 0.001), ranges)
    >= best_by_brute_force(campaign)
}
