// What a funded channel returns for each 1.00, to four places and rounded half up. These are text,
// since the steepest curves' slopes don't fit in a Decimal.
import ./amounts { PositiveCents }
import ./curve { Curve }

// A slope that's a rounding error short of a half counts as that half.
const nudge = 1e-8

pub fn average(curve: Curve, spend: PositiveCents) -> Text {
  quotient(curve.response(spend), spend)
}

// Where two straight lines meet, this is the slope of the one on the left.
pub fn marginal(curve: Curve, spend: PositiveCents) -> Text {
  match curve {
    :points(line) => {
      k = line.segment_of(spend - 1)
      (left, right) = (line.points[k], line.points[k + 1])
      quotient(right.height - left.height, right.spend - left.spend)
    }
    :smooth(formula) => with_point((formula.slope(spend) + nudge).round().to_fixed(0))
  }
}

fn quotient(micros: Int, cents: PositiveCents) -> Text {
  with_point("{micros.mul_div(1, cents, :half_up) else panic("a quotient is smaller")}")
}

// A millionth for each cent is 0.0001 for each 1.00.
fn with_point(micros_per_cent: Str) -> Text {
  var digits = micros_per_cent.pad_start(5, '0')
  digits.insert(digits.size - 4, ".")
  digits
}
