// An outline is a polyline that's never below a channel's curve at any spend that the channel can
// get. Bounds are worked out on outlines, so that they need no floating point.
import ./amounts { Cents, Micros }
import ./campaign { Campaign }
import ./curve { Curve, Formula }
import ./polyline { Point, Polyline }

// Relative to a formula's height, this is well above the rounding error in working it out.
const float_margin = 1e-12

// An outline may be this far above its curve: a share of the height, plus some millionths.
data Allowance { share: F64, micros: F64 }

// Returns an outline for each channel. On any split, together they overstate the return by about
// `error` times the best possible return, at most.
pub fn of_channels(campaign: Campaign, error: F64) -> List<Polyline> {
  claim result.size == campaign.channels.size
  claim every i in 0..result.size {
    if campaign.channels[i].curve is :points(line) { result[i] == line }
  }

  // The best split returns at least as much as any one channel can by itself.
  alone = campaign.channels.map(channel => channel.curve.response(campaign.reach(channel)))
  allowance = Allowance {
    share: error / 2.0,
    micros: error / 2.0 * F64(alone.max() else 0) / F64(max(alone.size, 1)),
  }

  campaign.channels.map(channel => match channel.curve {
    :points(line) => line
    :smooth(formula) => of_formula(formula, channel.min_buy, campaign.reach(channel), allowance)
  })
}

fn of_formula(formula: Formula, first: Cents, last: Cents, allowance: Allowance) -> Polyline {
  var points: List<Point> = [Point { spend: 0, height: 0 }]
  if first <= last {
    points.push(Point { spend: first, height: Curve.smooth(formula).response(first) })

    // No segment that's wider than a cent may straddle the inflection.
    bend = formula.inflection().to_int() else panic("an inflection is below a half spend")
    for end in [bend, bend + 1] {
      if first < end < last { extend_to(edit points, end, formula, allowance) }
    }

    if first < last { extend_to(edit points, last, formula, allowance) }
  }

  Polyline.through(points)
}

// Adds segments as far as `end`, over a stretch where the formula is all convex or all concave.
fn extend_to(edit points: List<Point>, end: Cents, formula: Formula, allowance: Allowance) {
  start = points[points.size - 1].spend
  left = formula.height(start)
  right = formula.height(end)
  if end - start == 1 or right < 0.25 {  // No spend lies between them, or none earns anything.
    points.push(Point { spend: end, height: Curve.smooth(formula).response(end) })
    return
  }

  // Since the curve bends one way, its distance from the chord at one spend limits the rest.
  middle = (start + end) / 2
  position = F64(middle - start) / F64(end - start)
  bulge = (formula.height(middle) - (left + (right - left) * position)) / position
  if bulge.abs() > allowance.share * left + allowance.micros + 1.0 {
    extend_to(edit points, middle, formula, allowance)
    extend_to(edit points, end, formula, allowance)
    return
  }

  // The half is for a response that's rounded up.
  lift = max(bulge, 0.0) + float_margin * right + 0.5
  edit previous = points[points.size - 1]
  previous.height = max(previous.height, rounded_up(left + lift))
  points.push(Point { spend: end, height: rounded_up(right + lift) })
}

fn rounded_up(height: F64) -> Micros {
  height.ceil().to_int() else panic("an outline stays near its curve")
}
