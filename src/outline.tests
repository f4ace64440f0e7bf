import random
import ./amounts { max_cents, max_micros }
import ./campaign { Channel }
import ./curve { Shape }
import ./samples {
  any_campaign, channel, group, hill, most_for, of_any_size, varied_campaign,
  with_and_without_hurdle,
}

fn one_channel(edit rng: random.Rng, scale: Int) -> Campaign {
  steepness = if rng.below(4) == 0 {
    0.001 * F64(1e6).pow(rng.float())
  } else {
    0.5 + 5.0 * rng.float()
  }

  formula = Formula {
    saturation: of_any_size(edit rng, max_micros),
    shape: if rng.below(2) == 0 {
      :hill(1 + rng.below(scale), steepness)
    } else {
      :logistic(rng.below(scale), of_any_size(edit rng, scale))
    },
  }

  channels: List<Channel> = [channel(:smooth(formula), of_any_size(edit rng, scale))]
  Campaign { budget: scale, channels, groups: [] }
}

fn expect_close_above(campaign: Campaign, line: Polyline, error: F64, spend: Int) {
  curve = campaign.channels[0].curve
  excess = line.at(spend) - curve.response(spend)
  expect excess >= 0
  expect F64(excess) <= error * F64(curve.response(campaign.budget)) + 4.0
}

test "an outline is just above its curve at every cent" (seed: u64) {
  var rng = random.new(seed)
  campaign = one_channel(edit rng, 2_000)
  line = of_channels(campaign, 1e-3)[0]
  expect line.at(0) == 0
  for spend in campaign.channels[0].min_buy..=2_000 {
    expect_close_above(campaign, line, 1e-3, spend)
  }
}

test "an outline is just above its curve on every segment, at any scale" (seed: u64) {
  var rng = random.new(seed)
  scale = of_any_size(edit rng, max_cents)
  campaign = one_channel(edit rng, scale)
  error = F64(0.1).powi(3 + rng.below(4))
  line = of_channels(campaign, error)[0]
  for k in 2..line.points.size {
    (start, end) = (line.points[k - 1].spend, min(line.points[k].spend, scale))
    for spend in [start, (start + end) / 2, start + rng.below(end - start + 1), end] {
      expect_close_above(campaign, line, error, spend)
    }
  }
}

// What each channel could get if it were the only one funded, worked out without `Campaign.reach`.
fn highest_spends(campaign: Campaign) -> List<Int> {
  nothing_spent = List.filled(campaign.channels.size, 0)
  List.filled_by(campaign.channels.size, i => most_for(campaign, nothing_spent, i))
}

// Returns an error from the whole range that tolerances lead to.
fn any_error(edit rng: random.Rng) -> F64 { 5e-7 * F64(2_000.0).pow(rng.float()) }

test "under maximums and group limits, an outline covers every cent that its channel can get" (
  seed: u64,
) {
  var rng = random.new(seed)
  campaign = with_and_without_hurdle(varied_campaign(seed, of_any_size(edit rng, 3_000)), seed)
  outlines = of_channels(campaign, any_error(edit rng))
  for i, highest in highest_spends(campaign) {
    expect outlines[i].at(0) == 0
    for spend in campaign.channels[i].min_buy..=highest {
      expect outlines[i].at(spend) >= campaign.channels[i].curve.response(spend)
    }
  }
}

test "under maximums and group limits, an outline covers each of its segments, at any scale" (
  seed: u64,
) {
  var rng = random.new(seed)
  campaign = any_campaign(edit rng, seed)
  outlines = of_channels(campaign, any_error(edit rng))
  for i, highest in highest_spends(campaign) {
    (line, curve) = (outlines[i], campaign.channels[i].curve)
    for k in 1..line.points.size {
      start = max(line.points[k - 1].spend, campaign.channels[i].min_buy)
      end = min(line.points[k].spend, highest)
      if start > end { continue }

      for spend in [start, start + (end - start) / 3, start + rng.below(end - start + 1), end] {
        expect line.at(spend) >= curve.response(spend)
      }
    }
  }
}

// Drawn limits seldom fall on the bend, or on each other.
test "an outline covers its curve when a limit is next to the bend or the minimum buy" {
  saturation = 1_000_000_000_000
  logistic: Curve = :smooth(Formula { saturation, shape: :logistic(100, 7) })
  curve = each(logistic, hill(saturation, 126, 3.0))  // Both are steepest at 100.
  min_buy = each(1, 98, 99, 100, 101, 102)
  limit = each(98, 99, 100, 101, 102, 103, 140)
  (max_spend, group_limit, budget) = each((limit, 500, 500), (500, limit, 500), (500, 500, limit))
  campaign = Campaign {
    budget,
    channels: [channel(curve, 1, [0]), Channel { ..channel(curve, min_buy, [1, 2]), max_spend }],
    groups: [group(50), group(500), group(group_limit)],
  }

  line = of_channels(campaign, 1e-3)[1]
  expect every spend in min_buy..=limit { line.at(spend) >= curve.response(spend) }
}

test "together, the outlines overstate a split by no more than their error" (seed: u64) {
  var rng = random.new(seed)
  campaign = varied_campaign(seed, of_any_size(edit rng, max_cents))
  error = any_error(edit rng)
  outlines = of_channels(campaign, error)
  var excess = 0, earned = 0, best_alone = 0
  for i, highest in highest_spends(campaign) {
    if highest == 0 { continue }
    (min_buy, curve) = (campaign.channels[i].min_buy, campaign.channels[i].curve)
    spend = min_buy + rng.below(highest - min_buy + 1)
    excess += outlines[i].at(spend) - curve.response(spend)
    earned += curve.response(spend)
    best_alone = max(best_alone, curve.response(highest))
  }

  expect F64(excess) <= error * F64(max(earned, best_alone)) + 4.0 * F64(outlines.size)
}

// Here the curve is all but straight, and floats are tens of millionths apart.
test "an outline covers the rounding errors in the largest returns" {
  shape = each(Shape.hill(max_cents, 1.0), :hill(max_cents / 2, 0.001), :logistic(0, max_cents))
  curve: Curve = :smooth(Formula { saturation: max_micros, shape })
  (min_buy, max_spend) = (max_cents / 2, max_cents / 2 + 1_000)
  channels: List<Channel> = [Channel { ..channel(curve, min_buy), max_spend }]
  line = of_channels(Campaign { budget: max_cents, channels, groups: [] }, 5e-7)[0]
  expect every spend in min_buy..=max_spend { line.at(spend) >= curve.response(spend) }
}

// At its half spend, this curve just breaks even. Around there, rounding errors decide.
test "an outline covers the rounding errors in a large return that breaks even" {
  half_spend = each(2_000_000_000, 200_000_000_000, 20_000_000_000_000)
  curve = hill(50_000 * half_spend, half_spend, 2.0)
  campaign = Campaign { budget: max_cents, channels: [channel(curve)], groups: [], hurdle: 2.5 }
  line = of_channels(campaign, 5e-7)[0]
  expect line.points.size < 100_000
  expect every spend in half_spend - 5_000..half_spend + 5_000 {
    line.at(spend) >= curve.response(spend)
  }
}

test "with a step, an outline covers every multiple that its channel can get" (seed: u64) {
  var rng = random.new(seed)
  drawn = any_campaign(edit rng, seed)
  step = 1 + drawn.budget / of_any_size(edit rng, 3_000)
  outlines = of_channels(drawn.rounded_to(step), any_error(edit rng))
  for i, highest in highest_spends(drawn) {
    for count in drawn.channels[i].min_buy.ceil_div(step)..=highest / step {
      expect outlines[i].at(count * step) >= drawn.channels[i].curve.response(count * step)
    }
  }
}
