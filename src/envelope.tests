import ./outline
import ./samples { points, small_campaign }

fn corners_of(min_buy: Int, low: Int, high: Int, rate: Int) -> Text {
  :points(s_curve) = points([(10, 5), (20, 60), (40, 80)]) else panic("it's made of points")
  envelope = Envelope.of_outline(s_curve, min_buy, Range { low, high }, rate, step: 1)
  envelope.corners.map(corner => "{corner.spend}:{corner.height}").join(" ")
}

test corners_of {
  1, 0, 100, 0  => "0:0 20:60 40:80"
  30, 0, 100, 0 => "0:0 30:70 40:80"
  50, 0, 100, 0 => "0:0 50:80"
  1, 0, 15, 0   => "0:0 15:33"
  1, 15, 30, 0  => "15:33 20:60 30:70"
  1, 15, 15, 0  => "15:32"
  1, 0, 0, 0    => "0:0"
  1, 0, 100, 1  => "0:0 20:60"
  1, 0, 100, 3  => "0:0"
  1, 10, 100, 3 => "10:5 20:60"
}

test "an envelope's best corner pays at least as well as any spend" (seed: u64, price: u32) {
  campaign = small_campaign(seed, has_formulas: true)
  for i, line in outline.of_channels(campaign, 0.001) {
    channel = campaign.channels[i]
    high = campaign.reach(channel)
    envelope = Envelope.of_outline(line, channel.min_buy, Range { low: 0, high }, 0, step: 1)
    best = envelope.corners[envelope.best_corner(F64(price))]
    for spend in channel.min_buy..=high {
      expect best.height - price * best.spend >= channel.curve.response(spend) - price * spend
    }
  }
}

test "with a step, the corners are at multiples of it" {
  :points(s_curve) = points([(10, 5), (20, 60), (40, 80)]) else panic("it's made of points")
  envelope = Envelope.of_outline(s_curve, 7, Range { low: 0, high: 60 }, 0, step: 6)
  expect envelope.corners.map(corner => (corner.spend, corner.height))
    == [(0, 0), (18, 49), (24, 64), (36, 76), (42, 80)]
}
