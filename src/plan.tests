import random
import ./amounts { max_cents }
import ./campaign { Channel, Group }
import ./curve { Formula }
import ./samples {
  any_campaign, best_by_brute_force, channel, group, hill, keeps_the_rules, lopsided_campaign,
  most_for, of_any_size, points, small_campaign, surplus_of, varied_campaign, varied_curve,
  varied_effort, with_and_without_hurdle, with_hurdle, with_step,
}

const usual = Effort { tolerance: 0.01, max_nodes: 100_000 }

// A rule is seldom put to the test by one campaign, so each run draws several.
fn for_drawn_plans(seed: u64, check: fn(Campaign, Plan)) {
  var rng = random.new(seed)
  for _ in 0..8 {
    campaign = varied_campaign(u64(rng.below(1 << 60)), of_any_size(edit rng, max_cents))
    check(campaign, best(campaign, varied_effort(edit rng)))
  }
}

// The best split, and its bound

test "one of two channels is funded properly, rather than both thinly" {
  curve = hill(1_000_000_000, 100_000, 4.0)
  campaign = Campaign { budget: 150_000, channels: [channel(curve), channel(curve)], groups: [] }
  expect best(campaign, usual).split.spends.sorted() == [0, 150_000]
}

test "with no tolerance, curves of points get the very best split" (seed: u64) {
  campaign = with_and_without_hurdle(small_campaign(seed, has_formulas: false), seed)
  plan = best(campaign, Effort { ..usual, tolerance: 0 })
  expect keeps_the_rules(campaign, plan.split.spends)
  expect plan.score.surplus == best_by_brute_force(campaign)
  expect plan.score.bound == plan.score.surplus and plan.is_optimal()
}

test "any curves get a split within the tolerance of the best" (seed: u64) {
  campaign = with_and_without_hurdle(small_campaign(seed, has_formulas: true), seed)
  plan = best(campaign, usual)
  highest = best_by_brute_force(campaign)
  expect keeps_the_rules(campaign, plan.split.spends)
  expect plan.score.surplus <= highest <= plan.score.bound
  expect plan.is_optimal() and (highest - plan.score.surplus) * 10_000 <= plan.score.total_return
}

test "amounts of any size are solved, to within rounding" (seed: u64) {
  campaign = with_and_without_hurdle(lopsided_campaign(seed), seed)
  plan = best(campaign, usual)
  expect keeps_the_rules(campaign, plan.split.spends) and not plan.hit_node_limit
  expect plan.is_optimal() or plan.score.gap() <= 8 * campaign.channels.size
}

test "the search doesn't chase a gap that's only rounding" {
  // Each channel earns a millionth for a million, so no cut can close a gap of one millionth.
  channels: List<Channel> = [
    channel(points([(300_000_000, 3)])),
    channel(points([(200_000_000, 2)])),
  ]
  plan = best(Campaign { budget: 450_000_000, channels, groups: [] }, usual)
  expect plan.score.bound == 4 and plan.node_count == 1
}

test "a search that's cut short still has a true bound" (
  seed: u64,
  nodes: u8,
  tolerance: Tolerance,
) {
  campaign = with_and_without_hurdle(small_campaign(seed, has_formulas: true), seed)
  max_nodes = 1 + Int(nodes % 6)
  plan = best(campaign, Effort { tolerance, max_nodes })
  expect plan.node_count <= max_nodes
  expect plan.score.surplus <= best_by_brute_force(campaign) <= plan.score.bound
}

// Rule 6 rests on this, since the look for thresholds gives each search fewer nodes than a run has.
test "a search that didn't run out gives the same split with more nodes" (seed: u64) {
  var rng = random.new(seed)
  campaign = any_campaign(edit rng, seed)
  effort = Effort { ..varied_effort(edit rng), max_nodes: 200 }
  full = best(campaign, effort)
  for max_nodes in [1, max(full.node_count - 1, 1), full.node_count, 1 + rng.below(200)] {
    (split, hit_node_limit) = best_split(campaign, Effort { ..effort, max_nodes })
    expect hit_node_limit == (full.hit_node_limit or max_nodes < full.node_count)
    if not hit_node_limit { expect split == full.split }
  }
}

// Overlapping groups

test "ten channels in a dozen overlapping groups get a tight bound" {
  limits_and_members: List<(Int, List<Size>)> = [
    (200_000, [3]),
    (1_200_000, [0, 3, 4, 7, 9]),
    (1_000_000, [1, 5, 7, 9]),
    (600_000, [2, 3, 5]),
    (600_000, [2, 5, 9]),
    (800_000, [0, 2, 6]),
    (800_000, [6, 8, 9]),
    (1_200_000, [0, 1, 3, 8, 9]),
    (800_000, [4, 8, 9]),
    (800_000, [0, 5, 9]),
    (600_000, [1, 4, 5]),
    (1_000_000, [0, 2, 6, 7, 8]),
  ]

  var channels = List.filled(10, channel(hill(10_000_000_000, 500_000, 2.0)))
  for g, (_, members) in limits_and_members {
    for i in members { channels[i].groups.push(g) }
  }

  groups = limits_and_members.map(((limit, _)) => group(limit))
  plan = best(Campaign { budget: 2_000_000, channels, groups }, usual)
  expect plan.score.total_return / 10_000 == 1_836_837 and plan.is_optimal()
}

test "equally good channels, limited by region, medium and product, are split without a search" {
  channels = List.filled_by(10 * 5 * 4, i => {
    (region, medium, product) = (i % 10, i / 10 % 5, i / 50)
    channel(points([(100_000, 2_000_000_000)]), groups: [region, 10 + medium, 15 + product])
  })

  // The limits allow 500.00 for each channel, which earns twice that.
  groups = [10, 5, 4].flat_map(count => List.filled(count, group(200 / count * 50_000)))
  plan = best(Campaign { budget: 200_000_000, channels, groups }, Effort { ..usual, max_nodes: 1 })
  expect plan.is_optimal() and plan.score.bound == 200 * 1_000_000_000
}

// Concave curves are their own envelopes, so there's nothing to cut.
test "concave curves need no search, however many tie and however their groups cross" (seed: u64) {
  var rng = random.new(seed), groups = List<Group>()
  var channels = List.filled_by(120 + rng.below(120), _ => {
    size = 10_000_000 * (2 + rng.below(3))
    channel(points([(size, 20_000 * size), (2 * size, 30_000 * size)]))
  })

  // Each pass shares the channels out among new groups, as regions or media would.
  for _ in 0..3 + rng.below(4) {
    (first, count) = (groups.size, 3 + rng.below(8))
    for edit each_channel in channels { each_channel.groups.push(first + rng.below(count)) }
    groups.grow_by(count, group(channels.size * 10_000_000 / count))
  }

  campaign = Campaign { budget: channels.size * 2_000_000 * (4 + rng.below(5)), channels, groups }
  expect best(campaign, Effort { ..usual, max_nodes: 1 }).is_optimal()
}

// Money that is left over, idle or stray

test "money that the search leaves over funds a dropped channel that it's enough for" {
  // The second channel promises more for the last 1,000 than the third, but costs 1,100. The first
  // is so large that the difference is within the tolerance.
  channels: List<Channel> = [
    channel(points([(1_000_000, 9_000_000)]), min_buy: 1_000_000),
    channel(points([(1_100, 880)]), min_buy: 1_100),
    channel(points([(1_000, 500)]), min_buy: 1_000, groups: [0]),
  ]

  roomy = Campaign { budget: 1_001_000, channels, groups: [group(1_001_000)] }
  expect best(roomy, usual).split == Split { spends: [1_000_000, 0, 1_000], unspent: 0 }
  expect best(Campaign { ..roomy, groups: [group(999)] }, usual).split
    == Split { spends: [1_000_000, 0, 0], unspent: 1_000 }
}

test "unspent money couldn't earn any channel more, whether it's funded or dropped" (seed: u64) {
  for_drawn_plans(seed, (campaign, plan) => {
    for i, each_channel in campaign.channels {
      most = most_for(campaign, plan.split.spends, i)
      expect each_channel.curve.response(most) <= plan.earnings[i]
    }
  })
}

test "no channel could earn as much for less" (seed: u64) {
  for_drawn_plans(seed, (campaign, plan) => {
    for i, spend in plan.split.spends {
      if spend == 0 { continue }
      next_lower = if spend > campaign.channels[i].min_buy { spend - 1 } else { 0 }
      expect campaign.channels[i].curve.response(next_lower) < plan.earnings[i]
    }
  })
}

test "no channel's money would all earn more in another, rounded or not" (seed: u64) {
  var rng = random.new(seed)
  for _ in 0..8 {
    next = u64(rng.below(1 << 60))
    drawn = varied_campaign(next, of_any_size(edit rng, max_cents))
    hurdled = if rng.below(2) == 0 { with_hurdle(drawn, next) } else { drawn }
    campaign = if rng.below(2) == 0 { with_step(hurdled, next) } else { hurdled }
    plan = best(campaign, varied_effort(edit rng))
    for from, spend in plan.split.spends {
      for to in 0..campaign.channels.size {
        var moved = copy plan.split.spends
        moved[from] = 0
        moved[to] += spend
        if not keeps_the_rules(campaign, moved) { continue }
        expect List.filled_by(moved.size, i => surplus_of(campaign, i, moved[i])).sum()
          <= plan.score.surplus + 2
      }
    }
  }
}

// Identical channels

test "among identical channels, those listed first get the most" (seed: u64) {
  for_drawn_plans(seed, (campaign, plan) => {
    for i, spend in plan.split.spends {
      for j in 0..i {
        if campaign.channels[j] == campaign.channels[i] { expect plan.split.spends[j] >= spend }
      }
    }
  })
}

test "under a hurdle too, the first of identical channels get the most" (seed: u64) {
  var rng = random.new(seed)
  drawn = with_hurdle(varied_campaign(seed, of_any_size(edit rng, max_cents)), seed)
  count = drawn.channels.size
  doubled = Campaign { ..drawn, channels: drawn.channels + drawn.channels }
  spends = best(doubled, varied_effort(edit rng)).split.spends
  expect every i in 0..count { spends[i] >= spends[count + i] }
}

test "forty identical channels take only a few nodes" {
  channels = List.filled(40, channel(hill(150_000_000_000, 5_000_000, 3.0), min_buy: 500_000))
  plan =
    best(Campaign { budget: 35_000_000, channels, groups: [] }, Effort { ..usual, max_nodes: 100 })
  expect plan.is_optimal()

  // Six channels at 58,333 return 552,236, and five at 70,000 return 549,679.
  expect plan.split.spends.count(spend => spend > 0) == 6
}

test "5,000 identical stores take only a few nodes" {
  channels = List.filled(5_000, channel(hill(30_000_000_000, 1_000_000, 1.0), min_buy: 1_000_000))
  plan = best(
    Campaign { budget: 3_000_500_000, channels, groups: [] },
    Effort { ..usual, max_nodes: 20 },
  )
  expect plan.is_optimal()
    and not plan.hit_node_limit
    and plan.score.total_return / 10_000 == 4_500_374_968
}

// A cut keeps a 32nd of its range from the ends, so up to 32 channels may still be taken singly.
test "however many identical channels there are, of any kind, 400 nodes are enough" (seed: u64) {
  var rng = random.new(seed)
  count = 500 + rng.below(300)
  size = 10_000 * of_any_size(edit rng, 10_000)

  // Each returns at least 1,000, so that no gap is down to whole millionths.
  curve = varied_curve(edit rng, size, 1_000_000_000 * of_any_size(edit rng, 1_000))
  channels = List.filled(count, channel(curve, [1, size, 1 + rng.below(size)][rng.below(3)]))
  campaign = with_and_without_hurdle(
    Campaign { budget: rng.below(count * size), channels, groups: [] },
    seed,
  )
  expect not best(campaign, Effort { ..usual, max_nodes: 400 }).hit_node_limit
}

// Hurdles

test "a hurdle of 0 gives the same plan as none" (seed: u64) {
  var rng = random.new(seed)
  campaign = varied_campaign(seed, of_any_size(edit rng, max_cents))
  effort = varied_effort(edit rng)
  expect best(Campaign { ..campaign, hurdle: 0 }, effort) == best(campaign, effort)
}

test "under a hurdle, funded channels beat it, and no other spend is better, down to the cent" (
  seed: u64,
) {
  var rng = random.new(seed)
  campaign = with_hurdle(varied_campaign(seed, of_any_size(edit rng, 500)), seed)
  spends = best(campaign, varied_effort(edit rng)).split.spends
  for i, spend in spends {
    surplus = surplus_of(campaign, i, spend)
    expect spend == 0 or surplus > 0

    var trial = copy spends
    for other in 0..=campaign.budget {
      trial[i] = other
      if other == spend or not keeps_the_rules(campaign, trial) { continue }
      expect surplus_of(campaign, i, other) <= surplus - if other < spend { 1 } else { 0 }
    }
  }
}

test "the search goes on if polishing gives back the return that made its gap small enough" {
  // The first split has 60 in the second channel, and 40 in the third, where it only breaks even.
  channels: List<Channel> = [
    channel(points([(60, 60_700)]), min_buy: 60),
    channel(points([(60, 60_800)]), min_buy: 60),
    channel(points([(40, 40_000), (70, 70_840)])),
  ]

  campaign = Campaign { budget: 100, channels, groups: [], hurdle: 0.1 }
  plan = best(campaign, Effort { ..usual, tolerance: 0.5 })
  expect plan.is_optimal() and plan.split.spends == [0, 0, 70]
}

// None of these returns more than 2.5 for each 1.00, and each returns just that somewhere.
fn breaking_even_at_best(size: Int) -> List<Channel> {
  saturation = 50_000 * size
  [
    channel(hill(saturation, size, 2.0)),
    channel(hill(saturation, size, 1.0), min_buy: size),
    channel(:smooth(Formula { saturation, shape: :logistic(0, size) })),
    channel(points([(size, 0), (2 * size, saturation)])),
    // This is a third of a millionth above the hurdle at its maximum, before it's rounded down.
    Channel { ..channel(points([(3, 75_001)])), max_spend: 1 },
  ]
}

test "if no channel beats the hurdle, spending nothing is optimal" {
  channels = breaking_even_at_best(each(100, 2_000_000, 2_000_000_000))
  campaign = Campaign {
    budget: max_cents,
    channels,
    groups: [],
    hurdle: each(2.5, 2.5001, 1_000_000),
  }

  plan = best(campaign, Effort { tolerance: each(0, 0.01, 100), max_nodes: 1 })
  expect plan.split.unspent == max_cents and plan.score.bound == 0 and plan.is_optimal()
}

test "a tiny channel is optimal beside huge ones that only break even" {
  channels = breaking_even_at_best(2_000_000_000) + [channel(hill(1_000_000, 10, 2.0))]
  plan = best(Campaign { budget: max_cents, channels, groups: [], hurdle: 2.5 }, usual)
  expect plan.split.spends.sum() == plan.split.spends[5] and plan.score.surplus > 0
  expect plan.is_optimal() and plan.node_count == 1
}

test "a small channel is optimal beside a large rival with a little less surplus" {
  // The rival keeps about 1.00 of a return of 50,000, and the other 1.01 of 2,501.01.
  channels: List<Channel> = [
    channel(hill(100_002_000_000, 2_000_000, 2.0)),
    channel(points([(100_000, 2_501_010_000)]), min_buy: 100_000),
  ]

  plan = best(Campaign { budget: 2_050_000, channels, groups: [], hurdle: 2.5 }, usual)
  expect plan.is_optimal() and plan.split.spends == [0, 100_000]
}

// Rounding

test "a rounded plan keeps the rules, the order of identical channels and the bound" (seed: u64) {
  var rng = random.new(seed)
  drawn = any_campaign(edit rng, seed)
  effort = varied_effort(edit rng)
  step = of_any_size(edit rng, max(drawn.budget, 1))
  plan = best(drawn.rounded_to(step), effort)
  expect keeps_the_rules(drawn, plan.split.spends)
    and plan.score.bound == best(drawn, effort).score.bound
  for i, spend in plan.split.spends {
    expect spend % step == 0 and (spend == 0 or surplus_of(drawn, i, spend) > 0)
    for j in 0..i {
      if drawn.channels[j] == drawn.channels[i] { expect plan.split.spends[j] >= spend }
    }
  }
}

// Returns a campaign of any size, whose budget holds so few multiples that every split can be
// tried.
fn coarsely_rounded(seed: u64) -> Campaign {
  var rng = random.new(seed)
  varied = varied_campaign(seed, of_any_size(edit rng, max_cents))
  with_level_stretches = small_campaign(seed, has_formulas: false)
  drawn = with_and_without_hurdle(each(varied, with_level_stretches), seed)
  drawn.rounded_to(max(drawn.budget / (1 + rng.below(12)) - rng.below(2), 1))
}

test "simple rounding stands if it's optimal or as good, and is never better" (seed: u64) {
  var rng = random.new(seed)
  (coarse, effort) = (coarsely_rounded(seed), varied_effort(edit rng))
  campaign = each(coarse, with_step(coarse, seed))
  simple = rounded(campaign, best(campaign.unrounded(), effort).split)
  plan = best(campaign, effort)
  score = Score.of(campaign, simple, plan.score.bound)
  expect plan.score.surplus >= score.surplus
  if score.is_within(effort.tolerance) {
    expect plan.is_optimal() and (plan.split == simple) == (rehomed(campaign, simple) is none)
  }

  // In a tie, it only gives back money that earns nothing.
  if plan.score.surplus == score.surplus {
    expect every i, spend in plan.split.spends { spend <= simple.spends[i] }
  }
}

test "unless it's optimal, a rounded split has no money that a channel could do without" (
  seed: u64,
) {
  var rng = random.new(seed)
  campaign = coarsely_rounded(seed)
  plan = best(campaign, varied_effort(edit rng))
  if plan.is_optimal() { return }

  for i, spend in plan.split.spends {
    for count in 0..spend / campaign.step {
      var trial = copy plan.split.spends
      trial[i] = count * campaign.step
      if keeps_the_rules(campaign, trial) {
        expect surplus_of(campaign, i, trial[i]) < surplus_of(campaign, i, spend)
      }
    }
  }
}

test "no split in the same multiples is better by more than the tolerance" (seed: u64) {
  campaign = coarsely_rounded(seed)
  highest = best_by_brute_force(campaign)
  for tolerance in [Tolerance(0), 0.01, 3] {
    plan = best(campaign, Effort { tolerance, max_nodes: 2_000 })
    expect plan.hit_node_limit
      or i128(highest - plan.score.surplus) * 1_000_000
        <= i128(plan.score.total_return) * tolerance.units
  }
}

test "a search in multiples that's cut short says so, if it may have missed a better split" (
  seed: u64,
) {
  var rng = random.new(seed)
  (campaign, effort) = (coarsely_rounded(seed), varied_effort(edit rng))
  plan = best(campaign, effort)
  missed = best_by_brute_force(campaign) - plan.score.surplus
  expect plan.may_miss_better_multiples
    or i128(missed) * 1_000_000 <= i128(plan.score.total_return) * effort.tolerance.units
}

// Rule 6 rests on this too.
test "searches that didn't run out give the same rounded split with more nodes" (seed: u64) {
  var rng = random.new(seed)
  (campaign, effort) = (coarsely_rounded(seed), varied_effort(edit rng))
  (split, hit_node_limit) = best_split(campaign, effort)
  if not hit_node_limit {
    expect split == best(campaign, Effort { ..effort, max_nodes: 2_000 }).split
  }
}
