import random
import ./amounts { max_cents, max_micros }
import ./campaign { Channel }
import ./samples { channel, of_any_size }

fn one_channel(edit rng: random.Rng, scale: Int) -> Campaign {
  steepness = if rng.below(4) == 0 {
    0.001 * F64(1e6).pow(rng.float())
  } else {
    0.5 + 5.0 * rng.float()
  }

  formula = Formula {
    saturation: of_any_size(edit rng, max_micros),
    shape: if rng.below(2) == 0 {
      :hill(1 + rng.below(scale), steepness)
    } else {
      :logistic(rng.below(scale), of_any_size(edit rng, scale))
    },
  }

  channels: List<Channel> = [channel(:smooth(formula), of_any_size(edit rng, scale))]
  Campaign { budget: scale, channels, groups: [] }
}

fn expect_close_above(campaign: Campaign, line: Polyline, error: F64, spend: Int) {
  curve = campaign.channels[0].curve
  excess = line.at(spend) - curve.response(spend)
  expect excess >= 0
  expect F64(excess) <= error * F64(curve.response(campaign.budget)) + 4.0
}

test "an outline is just above its curve at every cent" (seed: u64) {
  var rng = random.new(seed)
  campaign = one_channel(edit rng, 2_000)
  line = of_channels(campaign, 1e-3)[0]
  expect line.at(0) == 0
  for spend in campaign.channels[0].min_buy..=2_000 {
    expect_close_above(campaign, line, 1e-3, spend)
  }
}

test "an outline is just above its curve on every segment, at any scale" (seed: u64) {
  var rng = random.new(seed)
  scale = of_any_size(edit rng, max_cents)
  campaign = one_channel(edit rng, scale)
  error = F64(0.1).powi(3 + rng.below(4))
  line = of_channels(campaign, error)[0]
  for k in 2..line.points.size {
    (start, end) = (line.points[k - 1].spend, min(line.points[k].spend, scale))
    for spend in [start, (start + end) / 2, start + rng.below(end - start + 1), end] {
      expect_close_above(campaign, line, error, spend)
    }
  }
}
