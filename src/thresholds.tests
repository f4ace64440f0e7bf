import random
import ./samples {
  best_by_brute_force, channel, group, hill, lump, most_for, of_any_size, points, small_campaign,
  surplus_of, varied_campaign, varied_effort, with_and_without_hurdle, with_hurdle, with_step,
}

const exact = Effort { tolerance: 0, max_nodes: 100_000 }
const usual = Effort { tolerance: 0.01, max_nodes: 100_000 }

fn thresholds_of(campaign: Campaign, effort: Effort) -> List<Threshold> {
  find(campaign, plan.best(campaign, effort), default_horizon(campaign), effort)
}

fn entering(index: Size, budget: Int, spend: Int, take replaces: List<Size> = []) -> Threshold {
  Threshold { channel: index, outlook: :enters(Entry { budget, spend, replaces }) }
}

test "a channel that's funded only briefly is found at its first entry" {
  // The second channel is worth having only until the budget covers the third, 0.5% later.
  channels: List<Channel> = [lump(50_000, 100), lump(100_200, 300), lump(100_700, 900)]
  expect thresholds_of(Campaign { budget: 60_000, channels, groups: [] }, exact)
    == [entering(1, 100_200, 100_200, [0]), entering(2, 100_700, 100_700, [1])]
}

test "a twin enters where two halves beat one whole" {
  // With a steepness of 2, 2 f(B / 2) = f(B) when B is the half spend times the root of 2.
  channels = List.filled(2, channel(hill(1_000_000_000, 1_000_000, 2.0)))
  found = thresholds_of(Campaign { budget: 500_000, channels, groups: [] }, usual)
  expect found.size == 1
  expect found[0].outlook is :enters(entry) and entry.budget == 1_415_000
}

test "channels that never enter say why" {
  channels: List<Channel> = [lump(100, 0), lump(200, 9, [0]), lump(100, 5, [0]), lump(100, 7, [0])]
  expect thresholds_of(Campaign { budget: 100, channels, groups: [group(150)] }, exact) == [
    Threshold { channel: 2, outlook: :not_up_to(300) },
    Threshold { channel: 0, outlook: :worthless },
    Threshold { channel: 1, outlook: :unaffordable },
  ]
}

test "a channel is below the hurdle only if no budget and no older reason explains it" {
  s_curve = channel(points([(100, 100), (200, 500)]))  // It beats the hurdle from 151 on.
  channels: List<Channel> = [
    lump(100, 0),
    lump(200, 9, [0]),
    lump(100, 200),
    Channel { ..s_curve, max_spend: 150 },
    Channel { ..s_curve, groups: [0] },
    Channel { ..s_curve, min_buy: 250 },
    s_curve,
  ]

  campaign = Campaign { budget: 100, channels, groups: [group(150)], hurdle: 0.0002 }
  expect thresholds_of(campaign, exact) == [
    entering(6, 151, 151),
    Threshold { channel: 0, outlook: :worthless },
    Threshold { channel: 1, outlook: :unaffordable },
    Threshold { channel: 2, outlook: :below_hurdle },
    Threshold { channel: 3, outlook: :below_hurdle },
    Threshold { channel: 4, outlook: :below_hurdle },
    Threshold { channel: 5, outlook: :below_hurdle },
  ]
}

test "a channel is never worthwhile just when no cent within its limits beats the hurdle" (
  seed: u64,
) {
  var rng = random.new(seed)
  var campaign = with_hurdle(varied_campaign(seed, of_any_size(edit rng, 500)), seed)
  for edit each_channel in campaign.channels {
    each_channel.max_spend = min(each_channel.max_spend, 1_000)
  }

  campaign.budget = 0

  unlimited = Campaign { ..campaign, budget: max_cents }
  for threshold in find(campaign, plan.best(campaign, usual), 0, usual) {
    i = threshold.channel
    most = most_for(unlimited, campaign.channels.map(_ => 0), i)
    can_pay = any spend in campaign.channels[i].min_buy..=most {
      surplus_of(campaign, i, spend) > 0
    }

    expect can_pay == (threshold.outlook is :not_up_to(_))
  }
}

test "by default the look reaches a channel that only beats the hurdle in its last 1%" {
  channels: List<Channel> = [channel(points([(50_000, 0), (100_000, 200_100)]))]
  expect thresholds_of(Campaign { budget: 0, channels, groups: [], hurdle: 0.0002 }, usual)
    == [entering(0, 99_960, 99_960)]

  s_curve = Channel { ..channel(hill(1_000_500, 200_000, 2.0)), max_spend: 100_000 }
  expect default_horizon(Campaign { budget: 0, channels: [s_curve], groups: [], hurdle: 0.0002 })
    == 100_000
}

test "a threshold is rough if a search on the way to it ran out" {
  campaign = Campaign { budget: 100, channels: [lump(100, 900), lump(100, 500)], groups: [] }
  expect thresholds_of(campaign, Effort { ..exact, max_nodes: 1 })
    == [Threshold { ..entering(1, 200, 100), is_rough: true }]
}

test "a threshold is rough if only the search at its own budget ran out" {
  channels: List<Channel> = [lump(200_001, 900_000), lump(200_001, 500_000)]
  found = thresholds_of(
    Campaign { budget: 190_000, channels, groups: [] },
    Effort { ..exact, max_nodes: 1 },
  )
  expect found[0] == Threshold { ..entering(0, 200_100, 200_001), is_rough: true }
}

test "a threshold just past a power of ten has four significant digits too" {
  (cost, rounded) =
    each((99_985, 99_990), (100_000, 100_000), (100_001, 100_100), (100_930, 101_000))
  campaign = Campaign { budget: each(90_000, 99_900), channels: [lump(cost, 5)], groups: [] }
  expect thresholds_of(campaign, usual) == [entering(0, rounded, cost)]
}

test "by default the look goes far enough to earn all that points can, and 99% of a formula" {
  line = channel(points([(10_000, 10_000)]))
  channels: List<Channel> = [
    line,
    Channel { ..line, max_spend: 2_000 },
    Channel { ..line, groups: [0] },
    channel(hill(1_000_000, 100, 1.0)),
  ]

  campaign = Campaign { budget: 100, channels, groups: [group(1_000)] }
  expect default_horizon(campaign) == 100 + 10_000 + 2_000 + 1_000 + 9_900
  expect default_horizon(campaign.rounded_to(3_000)) == 100 + 12_000 + 3_000 + 3_000 + 12_000
}

test "the scan reaches the largest budget" {
  campaign = Campaign { budget: 0, channels: [lump(max_cents, 5), lump(max_cents, 4)], groups: [] }
  expect thresholds_of(campaign, usual)
    == [entering(0, max_cents, max_cents), Threshold { channel: 1, outlook: :not_up_to(max_cents) }]
}

test "a run at the threshold funds the channel, and no smaller budget needs it" (seed: u64) {
  campaign = with_and_without_hurdle(small_campaign(seed, has_formulas: false), seed)
  current = plan.best(campaign, exact)
  found = find(campaign, current, 25, exact)
  expect found.size == current.split.spends.count(spend => spend == 0)
  for threshold in found {
    var last_without = 25
    if threshold.outlook is :enters(entry) {
      spends = plan.best(Campaign { ..campaign, budget: entry.budget }, exact).split.spends
      expect spends[threshold.channel] == entry.spend and entry.spend > 0
      last_without = entry.budget - 1
    }

    var without = copy campaign
    without.channels[threshold.channel].max_spend = 0
    for budget in campaign.budget..=last_without {
      expect best_by_brute_force(Campaign { ..without, budget })
        == best_by_brute_force(Campaign { ..campaign, budget })
    }
  }
}

test "with any curves and options, a firm threshold is what runs on either side of it show" (
  seed: u64,
) {
  var rng = random.new(seed)
  scale = 100 + of_any_size(edit rng, max_cents - 100)
  drawn = with_and_without_hurdle(varied_campaign(seed, scale), seed)
  unrounded = Campaign { ..drawn, budget: scale / 8 + rng.below(scale / 4) }
  campaign = if each(false, true) { with_step(unrounded, seed) } else { unrounded }
  scan = varied_effort(edit rng)
  full = Effort { ..scan, max_nodes: scan.max_nodes + rng.below(2) * 500 }
  for threshold in find(campaign, plan.best(campaign, full), scale, scan) {
    :enters(entry) = threshold.outlook else continue
    expect campaign.budget < entry.budget <= scale
    expect entry.budget == scale or previous_round_budget(entry.budget + 1) == entry.budget
    if threshold.is_rough { continue }

    at = plan.best(Campaign { ..campaign, budget: entry.budget }, full).split.spends
    expect at[threshold.channel] == entry.spend and entry.spend > 0
    expect entry.replaces.all(i => at[i] == 0)

    lower = max(previous_round_budget(entry.budget), campaign.budget)
    below = plan.best(Campaign { ..campaign, budget: lower }, full).split.spends
    expect below[threshold.channel] == 0
    for i, spend in below { expect entry.replaces.has(i) == (spend > 0 and at[i] == 0) }
  }
}

// Returns the highest budget below this one that has at most four significant digits.
fn previous_round_budget(budget: Int) -> Int {
  digits = "{budget - 1}"
  (digits.first_bytes(4).pad_end(digits.size, '0')).to_int() else panic("they're digits")
}

test "with rounding, a channel is worthwhile only once the budget covers a multiple for it" {
  channels: List<Channel> = [lump(250, 900), Channel { ..lump(50, 5), max_spend: 99 }]
  campaign = Campaign { budget: 260, channels, groups: [] }.rounded_to(100)
  expect thresholds_of(campaign, exact)
    == [entering(0, 300, 300), Threshold { channel: 1, outlook: :not_up_to(660) }]
}

test "with curves of points, no budget beyond the look's end does better, rounded or not" (
  seed: u64,
) {
  var rng = random.new(seed)
  scale = of_any_size(edit rng, max_cents / 100)
  drawn = with_and_without_hurdle(varied_campaign(seed, scale), seed)

  // Without groups, only the budget can keep a channel from its best spend.
  channels = drawn.channels
    .filter(each_channel => each_channel.curve is :points(_))
    .map(each_channel => Channel { ..each_channel, groups: [] })
  step = of_any_size(edit rng, 2 * scale)
  unrounded = Campaign { ..drawn, channels, groups: [] }
  campaign = each(unrounded, unrounded.rounded_to(step))
  effort = Effort { ..exact, max_nodes: 500 }
  at_end = plan.best(Campaign { ..campaign, budget: default_horizon(campaign) }, effort)
  expect at_end.score.surplus
    == plan.best(Campaign { ..campaign, budget: max_cents }, effort).score.surplus
}
