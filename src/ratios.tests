import ./amounts { max_micros }
import ./samples { hill, points }

fn on_points(spend: Int) -> Text {
  curve = points([(1, 40_000), (3, 40_001), (6, 120_001)])
  "{average(curve, spend)} {marginal(curve, spend)}"
}

test on_points {
  1       => "4.0000 4.0000"
  2       => "2.0000 0.0001"
  3       => "1.3334 0.0001"
  4       => "1.6667 2.6667"
  6       => "2.0000 2.6667"
  7       => "1.7143 0.0000"
  240_002 => "0.0001 0.0000"
  240_003 => "0.0000 0.0000"
}

test "a formula's slope is rounded half up too" {
  // At k - 1 half spends, this slope is the saturation over k² half spends: here 0.03125.
  k = each(2..40)
  expect marginal(hill(31_250_000 * k * k, 100_000, 1.0), (k - 1) * 100_000) == "0.0313"
}

test "the steepest curve's ratios are printed in full" {
  curve = hill(max_micros, 1, 1000.0)
  expect average(curve, 1) == "50000000000000.0000"
  expect marginal(curve, 1) == "25000000000000000.0000"
}
