// Response curves: what a channel returns for each spend.
import ./amounts { Cents, Micros, PositiveCents, Rate, max_micros }
import ./polyline { Polyline }

pub type Saturation = Int where 0 <= it <= max_micros
pub type Steepness = F64 where 0.001 <= it <= 1000.0

// Relative to a formula's height, this is well above the rounding error in working it out.
pub const float_margin = 1e-12

// Up to this many steps, it's quick enough to take singly any that floating-point error could
// decide.
const careful_steps = 10_000

// Every curve returns nothing for no spend, and never falls as the spend rises.
pub type Curve = points(Polyline) | smooth(Formula)

// A formula is convex up to its inflection, and concave from there on.
pub data Formula { saturation: Saturation, shape: Shape }

pub type Shape =
  | hill(half_spend: PositiveCents, steepness: Steepness)
  | logistic(midpoint: Cents, width: PositiveCents)

// Returns what `spend` earns, to a millionth.
pub fn Curve.response(self, spend: Cents) -> Micros {
  claim if self is :points(line) {
    line.covers(spend, result) and not line.covers(spend, result + 1)
  }

  match self {
    :points(line) => line.at(spend)
    :smooth(formula) =>
      formula.height(spend).round().to_int() else panic("a formula's height is finite")
  }
}

// Returns what `spend` earns, less `rate` for each cent of it.
pub fn Curve.surplus(self, spend: Cents, rate: Rate) -> i128 {
  claim result == @response(spend) - rate * spend

  @response(spend) - i128(rate) * spend
}

// Returns a multiple of `step` from `low` to `high` with the greatest surplus, if any there has a
// positive one.
pub fn Curve.peak(self, low: PositiveCents, high: Cents, rate: Rate, step: PositiveCents) -> Cents {
  require low <= high and low % step == 0 and high % step == 0
  claim low <= result <= high and result % step == 0
  claim every spend: Cents {
    if @has_exact_peak(rate) and low <= spend <= high and spend % step == 0 {
      @surplus(spend, rate) <= @surplus(result, rate)
    }
  }

  if rate == 0 { return high }
  match self {
    :points(line) => line.peak(low, high, rate, step).spend
    :smooth(formula) => {
      before = formula.last_steeper_than(rate, low, high) / step * step
      after = min(before + step, high)
      if @surplus(after, rate) > @surplus(before, rate) { after } else { before }
    }
  }
}

// Says that there's a hurdle, and that no spend from `low` to `high` beats it, down to the cent.
pub fn Curve.falls_short(self, low: PositiveCents, high: Cents, rate: Rate) -> Bool {
  require low <= high
  claim if self is :points(_) and rate > 0 {
    result == every spend in low..=high { @surplus(spend, rate) <= 0 }
  }

  if rate == 0 { return false }
  peak = @peak(low, high, rate, step: 1)
  :smooth(formula) = self else return @surplus(peak, rate) <= 0

  // If the peak all but breaks even, a rounding error could lift a spend near it over the hurdle.
  for direction in [-1, 1] {
    var spend = Int(peak)
    while low <= spend <= high
        and formula.height(spend) * (1.0 + float_margin) >= F64(rate) * F64(spend) + 0.5 {
      if @surplus(spend, rate) > 0 { return false }
      spend += direction
    }
  }

  true
}

// Adds `step` to `start` for as long as each one raises the surplus by at least `gain`, and returns
// the spend that it stops at. There can be trillions of steps, so it takes many at a stride.
pub fn Curve.step_up(
  self,
  start: Cents,
  most: Cents,
  step: PositiveCents,
  gain: Int,
  rate: Rate,
) -> Cents {
  slope = F64(rate) + F64(gain) / F64(step)
  var spend = start, stride = 1
  while stride > 0 {
    next = spend + stride * step
    margin = if spend - start < careful_steps * step { float_margin / F64(step) } else { 0.0 }

    // If no step gains less than `gain`, or none gains more, their total speaks for each of them.
    if next <= most
        and (stride == 1 or @stays_on_one_side(slope, spend, next, margin))
        and @surplus(next, rate) - @surplus(spend, rate) >= i128(gain) * stride {
      spend = next
      stride *= 2
    } else {
      stride /= 2
    }
  }

  spend
}

// Returns true only if the curve's own slope doesn't cross `slope` between `low` and `high`. A
// formula's has to keep clear of it, by `margin` times the saturation.
fn Curve.stays_on_one_side(
  self,
  slope: F64,
  low: PositiveCents,
  high: PositiveCents,
  margin: F64,
) -> Bool {
  match self {
    :points(line) => line.segment_of(low) == line.segment_of(high - 1)
    :smooth(formula) => {
      if F64(low) < formula.inflection() < F64(high) { return false }
      (first, last) = (formula.slope(low), formula.slope(high))
      clearance = margin * F64(formula.saturation)
      min(first, last) >= slope + clearance or max(first, last) <= slope - clearance
    }
  }
}

// Under a hurdle, a formula's peak is found in floating point, and is only tested.
pub spec fn Curve.has_exact_peak(self, rate: Rate) -> Bool {
  if rate == 0 { @never_falls() } else { self is :points(_) }
}

// Claims that rely on this say so, since it's only tested.
pub spec fn Curve.never_falls(self) -> Bool {
  every low: Cents {
    every high: Cents {
      if low <= high { @response(low) <= @response(high) }
    }
  }
}

// Returns what `spend` earns, in millionths and before rounding.
pub fn Formula.height(self, spend: Cents) -> F64 {
  if spend == 0 { return 0.0 }

  x = F64(spend)
  share = match @shape {
    :hill(half_spend, steepness) => 1.0 / (1.0 + (F64(half_spend) / x).pow(steepness))

    // This is the logistic function, lowered to start at 0 and stretched to end at 1. Written as a
    // product, it loses no digits to cancellation.
    :logistic(midpoint, width) =>
      -(-x / F64(width)).expm1() / (1.0 + ((F64(midpoint) - x) / F64(width)).exp())
  }

  F64(@saturation) * share
}

// Returns the slope at `spend`, in millionths for each cent.
pub fn Formula.slope(self, spend: PositiveCents) -> F64 {
  x = F64(spend)
  match @shape {
    :hill(half_spend, steepness) =>
      F64(@saturation) * steepness * bell((F64(half_spend) / x).pow(steepness)) / x
    :logistic(midpoint, width) => {
      stretch = 1.0 + (-F64(midpoint) / F64(width)).exp()
      F64(@saturation) * stretch * bell(((F64(midpoint) - x) / F64(width)).exp()) / F64(width)
    }
  }
}

// This is odds / (1 + odds)², in a form that's also right for odds of 0 and infinity.
fn bell(odds: F64) -> F64 { 1.0 / (odds + 2.0 + 1.0 / odds) }

// Returns the last spend from `low` to `high` at which the concave part is steeper than `rate`, or
// else the nearest to the inflection. The convex part needs no search: it starts with no surplus,
// so wherever it has one, that's still rising.
fn Formula.last_steeper_than(self, rate: Rate, low: PositiveCents, high: Cents) -> Cents {
  require low <= high
  claim low <= result <= high

  var steep = @inflection().to_int_clamped(low, high), shallow = high + 1
  while shallow - steep > 1 {
    middle = (steep + shallow) / 2
    if @slope(middle) > F64(rate) { steep = middle } else { shallow = middle }
  }

  steep
}

// Returns the spend, in cents, at which the curve is steepest.
pub fn Formula.inflection(self) -> F64 {
  match @shape {
    :hill(_, steepness) if steepness <= 1.0 => 0.0
    :hill(half_spend, steepness) =>
      F64(half_spend) * ((steepness - 1.0) / (steepness + 1.0)).pow(1.0 / steepness)
    :logistic(midpoint, _) => F64(midpoint)
  }
}
