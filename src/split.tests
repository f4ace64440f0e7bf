import ./samples { channel, group, keeps_the_rules, points, small_campaign, with_and_without_step }

test "wishes are cut to the limits, and dropped if that's below the minimum buy" {
  curve = points([(1, 1)])
  campaign = Campaign {
    budget: 100,
    channels: [channel(curve, 10, [0]), channel(curve, 10, [0]), channel(curve), channel(curve)],
    groups: [group(45)],
  }

  expect Split.fit(campaign, [40, 40, 40, 40]) == Split { spends: [40, 0, 40, 20], unspent: 0 }
  expect Split.fit(campaign, [9, 50, 0, 5]) == Split { spends: [0, 45, 0, 5], unspent: 50 }
}

test "wishes are met just when they keep the rules" (seed: u64, wanted: [u8; 4]) {
  campaign = with_and_without_step(small_campaign(seed, has_formulas: false))
  wishes = List.filled_by(campaign.channels.size, i => Int(wanted[i] % 8))
  split = Split.fit(campaign, wishes)
  expect keeps_the_rules(campaign, split.spends)
  expect (split.spends == wishes) == keeps_the_rules(campaign, wishes)
}
