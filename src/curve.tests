import random
import ./amounts { max_cents }
import ./samples { of_any_size, points, rate_near, varied_campaign }

fn curve_of(shape: Shape) -> Curve { :smooth(Formula { saturation: 1_000_000, shape }) }

test "a Hill curve reaches half of its saturation at its half spend" {
  curve = curve_of(:hill(100, 2.0))
  expect [0, 50, 100, 300].map(spend => curve.response(spend)) == [0, 200_000, 500_000, 900_000]
}

test "a logistic curve is the textbook one, rescaled to start at 0" (spend: u8) {
  at_zero = 1.0 / (1.0 + F64(100.0 / 30.0).exp())
  textbook = 1.0 / (1.0 + ((100.0 - F64(spend)) / 30.0).exp())
  expected = 1_000_000.0 * (textbook - at_zero) / (1.0 - at_zero)
  expect (F64(curve_of(:logistic(100, 30)).response(spend)) - expected).abs() < 1.001
}

test "a formula rises from nothing to at most its saturation" (shape: Shape, a: Cents, b: Cents) {
  curve = curve_of(shape)
  expect curve.response(0) == 0
  expect curve.response(min(a, b)) <= curve.response(max(a, b)) <= 1_000_000
}

test "no kind of curve ever falls" (seed: u64) {
  for each_channel in varied_campaign(seed, 200).channels {
    curve = each_channel.curve
    for spend in 0..250 { expect curve.response(spend) <= curve.response(spend + 1) }
  }
}

// Rounding errors are largest here, and might have made a curve dip from one cent to the next.
test "a formula never falls by the cent, however large its returns" (shape: Shape, from: Cents) {
  curve: Curve = :smooth(Formula { saturation: max_micros, shape })
  for spend in from..min(from + 100, max_cents) {
    expect curve.response(spend) <= curve.response(spend + 1)
  }
}

test "the steepest curves don't overflow" {
  expect curve_of(:hill(max_cents, 1000.0)).response(1) == 0
  expect curve_of(:hill(1, 1000.0)).response(max_cents) == 1_000_000
  expect curve_of(:logistic(max_cents, 1)).response(1) == 0
  expect curve_of(:logistic(0, 1)).response(max_cents) == 1_000_000
}

test "a formula's slope is its rise over a short run" (seed: u64) {
  var rng = random.new(seed)
  typical = 10_000_000 + rng.below(10_000_000)
  hill = Shape.hill(typical, 0.1 + 8.0 * rng.float())
  formula = Formula {
    saturation: 1_000_000_000_000,
    shape: each(hill, :logistic(rng.below(typical), typical / 4)),
  }

  spend = typical / 10 + rng.below(3 * typical)
  rise = formula.height(spend + 100) - formula.height(spend - 100)
  expect (formula.slope(spend) - rise / 200.0).abs() < 0.001
}

test "the steepest curves have a slope everywhere" {
  shape = each(Shape.hill(max_cents / 2, 1000.0), :logistic(max_cents / 2, 1))
  expect Formula { saturation: max_micros, shape }.slope(each(1, max_cents)) < 1e-200
}

// With small returns, it's rounding to millionths that decides which step first falls short.
test "stepping up stops where single steps would" (seed: u64) {
  var rng = random.new(seed)
  for each_channel in varied_campaign(seed, 3_000).channels {
    curve = each_channel.curve
    (start, step) = (rng.below(2) * rng.below(1_500), of_any_size(edit rng, 100))
    most = start + rng.below(3_000)
    rate = rng.below(2) * rate_near(edit rng, curve, most)
    first_gain = Int(curve.surplus(start + step, rate) - curve.surplus(start, rate))
    for gain in [1, first_gain / 2, first_gain - 1, first_gain, first_gain + 1] {
      var spend = start
      while spend + step <= most
          and curve.surplus(spend + step, rate) - curve.surplus(spend, rate) >= gain {
        spend += step
      }

      expect curve.step_up(start, most, step, gain, rate) == spend
    }
  }
}

test "trillions of steps don't stride over one that gains nothing" {
  corner = max_cents / 4
  curve = points([(corner, corner), (corner + 1, corner), (max_cents, 9 * max_cents)])
  expect curve.step_up(0, max_cents, step: 1, gain: 1, rate: 0) == corner
}

test "a step that floating-point error leaves with no gain ends the climb" {
  curve: Curve = :smooth(Formula { saturation: 14_440_070_418_332_204, shape: :logistic(366, 18) })
  expect curve.response(996) == curve.response(993)
  expect curve.step_up(0, 2_692, step: 3, gain: 1, rate: 0) == 993
}
