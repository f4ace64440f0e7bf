import random
import ./samples { channel, hill, of_any_size, points, rate_near, varied_campaign }

fn best_spend_on_two_humps(min_buy: Int, most: Int, rate: Int) -> Int {
  channel(points([(10, 40), (20, 40), (30, 80), (40, 90)]), min_buy).best_spend(most, rate, step: 1)
}

test best_spend_on_two_humps {
  1, 100, 0  => 40
  1, 100, 1  => 30
  1, 100, 2  => 10
  1, 100, 4  => 0
  1, 25, 1   => 25
  1, 23, 1   => 10
  15, 100, 2 => 30
  15, 24, 2  => 15
  35, 100, 2 => 35
  40, 100, 3 => 0
  40, 39, 0  => 0
}

test "a Hill curve's best spend is where its slope meets the hurdle" {
  // The slope is 4 / (1 + x / 10,000.00)², which is 1 at 10,000.00. The last cents before that add
  // less than a millionth.
  concave = channel(hill(40_000_000_000, 1_000_000, 1.0))
  expect concave.best_spend(max_cents, 10_000, step: 1) == 999_991
  expect concave.best_spend(500_000, 10_000, step: 1) == 500_000
}

test "the best spend is the cheapest with the greatest surplus, of every cent or every multiple" (
  seed: u64,
) {
  var rng = random.new(seed)
  is_in_cents = each(true, false)
  scale = of_any_size(edit rng, if is_in_cents { 1_000 } else { 100_000 })
  step = if is_in_cents { 1 } else { 1 + scale / of_any_size(edit rng, 200) }
  for each_channel in varied_campaign(seed, scale).channels {
    (curve, most) = (each_channel.curve, rng.below(scale + 1))
    rate = rate_near(edit rng, curve, scale)
    var cheapest = 0, greatest = 0
    for count in 1..=most / step {
      spend = count * step
      surplus = curve.response(spend) - rate * spend
      if spend >= each_channel.min_buy and surplus > greatest {
        cheapest = spend
        greatest = surplus
      }
    }

    expect each_channel.best_spend(most, rate, step) == cheapest
    if is_in_cents {
      expect each_channel.falls_short(most, rate)
        == (rate > 0 and most >= each_channel.min_buy and greatest == 0)
    }
  }
}
