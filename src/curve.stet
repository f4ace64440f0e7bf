// Response curves: what a channel returns for each spend.
import ./amounts { Cents, Micros, max_micros }
import ./polyline { Polyline }

pub type Saturation = Int where 0 <= it <= max_micros
pub type PositiveCents = Cents where it > 0
pub type Steepness = F64 where 0.001 <= it <= 1000.0

// Every curve returns nothing for no spend, and never falls as the spend rises.
pub type Curve = points(Polyline) | smooth(Formula)

// A formula is convex up to its inflection, and concave from there on.
pub data Formula { saturation: Saturation, shape: Shape }

pub type Shape =
  | hill(half_spend: PositiveCents, steepness: Steepness)
  | logistic(midpoint: Cents, width: PositiveCents)

// Returns what `spend` earns, to a millionth.
pub fn Curve.response(self, spend: Cents) -> Micros {
  claim if self is :points(line) {
    line.covers(spend, result) and not line.covers(spend, result + 1)
  }

  match self {
    :points(line) => line.at(spend)
    :smooth(formula) =>
      formula.height(spend).round().to_int() else panic("a formula's height is finite")
  }
}

// Claims that rely on this say so, since it's only tested.
pub spec fn Curve.never_falls(self) -> Bool {
  every low: Cents {
    every high: Cents {
      if low <= high { @response(low) <= @response(high) }
    }
  }
}

// Returns what `spend` earns, in millionths and before rounding.
pub fn Formula.height(self, spend: Cents) -> F64 {
  if spend == 0 { return 0.0 }

  x = F64(spend)
  share = match @shape {
    :hill(half_spend, steepness) => 1.0 / (1.0 + (F64(half_spend) / x).pow(steepness))

    // This is the logistic function, lowered to start at 0 and stretched to end at 1. Written as a
    // product, it loses no digits to cancellation.
    :logistic(midpoint, width) =>
      -(-x / F64(width)).expm1() / (1.0 + ((F64(midpoint) - x) / F64(width)).exp())
  }

  F64(@saturation) * share
}

// Returns the spend, in cents, at which the curve is steepest.
pub fn Formula.inflection(self) -> F64 {
  match @shape {
    :hill(_, steepness) if steepness <= 1.0 => 0.0
    :hill(half_spend, steepness) =>
      F64(half_spend) * ((steepness - 1.0) / (steepness + 1.0)).pow(1.0 / steepness)
    :logistic(midpoint, _) => F64(midpoint)
  }
}
