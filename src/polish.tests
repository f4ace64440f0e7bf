import ./samples {
  channel, group, hill, keeps_the_rules, points, small_campaign, with_and_without_hurdle,
  with_and_without_step,
}

test "equal concave channels end up with equal spends" {
  channels = List.filled(3, channel(hill(100_000_000_000, 1_000_000, 2.0)))
  spends = polished(Campaign { budget: 6_000_000, channels, groups: [] }, [
    1_500_000, 2_000_000, 2_400_000,
  ]).spends
  expect spends.sum() == 6_000_000
  expect spends.all(spend => (spend - 2_000_000).abs() <= 25)
}

test "money that earns nothing isn't spent" {
  channels: List<Channel> = [
    channel(points([(100, 50)])),
    channel(points([(100, 50)]), min_buy: 150),
    channel(points([(100, 0)])),
  ]

  expect polished(Campaign { budget: 1_000, channels, groups: [] }, [300, 300, 300]).spends
    == [100, 150, 0]
}

test "money that only breaks even is given back" {
  channels: List<Channel> = [channel(points([(10, 40), (30, 80)])), channel(points([(20, 40)]), 20)]
  campaign = Campaign { budget: 50, channels, groups: [], hurdle: 0.0002 }
  expect polished(campaign, [30, 20]) == Split { spends: [10, 0], unspent: 40 }
}

test "polishing keeps the rules and loses no surplus" (seed: u64, wanted: [u8; 4]) {
  campaign =
    with_and_without_step(with_and_without_hurdle(small_campaign(seed, has_formulas: true), seed))
  before = Split.fit(campaign, List.filled_by(campaign.channels.size, i => Int(wanted[i] % 12)))
  spends = polished(campaign, before.spends).spends
  expect keeps_the_rules(campaign, spends)
  expect Split.fit(campaign, spends).surpluses(campaign).sum() >= before.surpluses(campaign).sum()
}

test "of identical channels, the first ones are funded" {
  channels = List.filled(3, channel(points([(100, 50)]), min_buy: 100))
  expect polished(Campaign { budget: 200, channels, groups: [] }, [0, 100, 100]).spends
    == [100, 100, 0]
}

test "channels that differ only in a limit don't trade places" {
  free = channel(points([(100, 50)]), min_buy: 10)
  limited = each(Channel { ..free, max_spend: 30 }, Channel { ..free, groups: [0] })
  campaign = Campaign {
    budget: 130,
    channels: [limited, free, channel(points([(20, 5)]), min_buy: 20)],
    groups: [group(30)],
  }

  expect polished(campaign, [30, 100, 0]).spends == [30, 100, 0]
}
