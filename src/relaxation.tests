import random
import ./amounts { Hurdle }
import ./outline
import ./pricing { Range }
import ./samples { channel, group, points }

// Solves within `ranges`, and expects the spends to fit and the prices to prove them the best.
fn solve_within(edit relaxation: Relaxation, campaign: Campaign, ranges: [Range]) -> List<F64> {
  outlines = outline.of_channels(campaign, 0.001)
  for i, range in ranges {
    relaxation.set_envelope(
      i,
      Envelope.of_outline(
        outlines[i],
        campaign.channels[i].min_buy,
        range,
        campaign.rate(),
        step: 1,
      ),
    )
  }

  solution = relaxation.solve()
  var spent = 0.0, total = 0.0, by_group = campaign.groups.map(_ => 0.0)
  for i, position in solution.positions {
    expect F64(ranges[i].low) - 1e-5 <= position.spend <= F64(ranges[i].high) + 1e-5
    spent += position.spend
    total += position.surplus
    for g in campaign.channels[i].groups { by_group[g] += position.spend }
  }

  expect spent <= F64(campaign.budget) + 1e-5
  for g, spend in by_group { expect spend <= F64(campaign.groups[g].limit) + 1e-5 }
  expect (F64(solution.prices.bound(campaign, outlines, ranges)) - max(total, 0.0)).abs() <= 1.001
  solution.positions.map(position => position.spend)
}

test "three groups that overlap in a ring share out half cents" {
  curve = points([(100, 1_000)])
  campaign = Campaign {
    budget: 100,
    channels: [channel(curve, 1, [0, 1]), channel(curve, 1, [1, 2]), channel(curve, 1, [0, 2])],
    groups: [group(5), group(5), group(5)],
  }

  var relaxation = Relaxation.new(campaign)
  expect solve_within(edit relaxation, campaign, [Range { low: 0, high: 100 }; 3])
    == [2.5, 2.5, 2.5]
}

// The slopes are small whole numbers, so there are many ties.
test "each solve is optimal, wherever the last one ended" (seed: u64) {
  var rng = random.new(seed)
  groups = List.filled_by(rng.below(12), _ => group(30 + 10 * rng.below(10)))
  channels = List.filled_by(rng.below(30), _ => {
    first = 10 * rng.below(4)
    second = first + 10 * rng.below(4)
    var next = channel(points([(10, first), (20, second), (30, second + 10 * rng.below(2))]))
    for g in 0..groups.size {
      if rng.below(3) == 0 { next.groups.push(g) }
    }

    next
  })

  hurdle: Hurdle? = each(none, 0.0001, 0.0002)
  campaign = Campaign { budget: 30 + 10 * rng.below(40), channels, groups, hurdle }
  var relaxation = Relaxation.new(campaign)
  for _ in 0..6 {
    ranges = channels.map(_ => {
      low = rng.below(2)
      Range { low, high: low + rng.below(4) * rng.below(20) }
    })

    _ = solve_within(edit relaxation, campaign, ranges)
  }
}

// A search makes thousands of solves in a row, and overlapping groups give them inexact fractions.
test "solves stay optimal through a long search, however the groups overlap" (seed: u64) {
  var rng = random.new(seed)
  groups = List.filled_by(16 + rng.below(16), _ => group(500_000 + 100_000 * rng.below(10)))
  channels = List.filled_by(12 + rng.below(12), _ => {
    var next = channel(points([(1_000_000, 1_000_000 * (1 + rng.below(9)))]))
    for g in 0..groups.size {
      if rng.below(3) == 0 { next.groups.push(g) }
    }

    next
  })

  campaign = Campaign { budget: 3_000_000, channels, groups }
  var relaxation = Relaxation.new(campaign)
  for _ in 0..60 {
    ranges = channels.map(_ => Range { low: 0, high: 250_000 * rng.below(5) })
    _ = solve_within(edit relaxation, campaign, ranges)
  }
}
