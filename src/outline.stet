// An outline is a polyline that's never below a channel's curve at any spend that the channel can
// get. Bounds are worked out on outlines, so that they need no floating point.
import ./amounts { Cents, Micros, PositiveCents, Rate, max_cents, max_micros, multiples_within }
import ./campaign { Campaign, Channel }
import ./curve { Curve, Formula, float_margin }
import ./polyline { Point, Polyline }

// An outline may be this far above its curve: a share of the surplus at `rate`, plus some
// millionths. A share of the return could be too much, since the best split may return far less.
data Allowance { share: F64, micros: F64, rate: Rate }

// Returns an outline for each channel. On any split whose channels beat the hurdle, together they
// overstate the return by about `error` times the best possible surplus, at most.
pub fn of_channels(campaign: Campaign, error: F64) -> List<Polyline> {
  claim result.size == campaign.channels.size
  claim every i in 0..result.size { covers_points(result[i], campaign, campaign.channels[i]) }

  // The best split has at least the surplus that any one channel can have by itself.
  rate = campaign.rate()
  alone = campaign.channels.map(
    channel => channel.curve.surplus(
      channel.peak(campaign.reach(channel), rate, campaign.step),
      rate,
    )
  )
  allowance = Allowance {
    share: error / 2.0,
    micros: error / 2.0 * F64(alone.max() else 0) / F64(max(alone.size, 1)),
    rate,
  }

  // Outlining a formula can take most of a split's time, so identical ones in a row share the work.
  var outlines = List<Polyline>()
  for i, channel in campaign.channels {
    invariant outlines.size == i

    is_repeat =
      i > 0 and channel.curve is :smooth(_) and channel.is_identical_to(campaign.channels[i - 1])
    outlines.push(
      if is_repeat { copy outlines[i - 1] } else { of_channel(campaign, channel, allowance) }
    )
  }

  outlines
}

// That a formula's outline covers it is only tested.
pub spec fn covers_points(outline: Polyline, campaign: Campaign, channel: Channel) -> Bool {
  every spend: Cents {
    if channel.curve is :points(_) and campaign.could_afford(channel, spend) {
      outline.covers(spend, channel.curve.response(spend))
    }
  }
}

fn of_channel(campaign: Campaign, channel: Channel, allowance: Allowance) -> Polyline {
  claim covers_points(result, campaign, channel)

  reach = campaign.reach(channel)
  if channel.falls_short(reach, allowance.rate) { return breaking_even(allowance.rate) }
  match channel.curve {
    :points(line) => line
    :smooth(formula) => if campaign.is_rounded and allowance.would_list(reach / campaign.step) {
      through_multiples(channel, reach, campaign.step)
    } else {
      of_formula(formula, channel.min_buy, reach, allowance)
    }
  }
}

// Says that so many points aren't far more than an outline would need anyway. A chord's error falls
// with the square of its width, so that's about 1 / √share points. Being exact is worth up to four
// times as many, which is 800 at the default tolerance.
fn Allowance.would_list(self, count: Int) -> Bool { F64(count) <= 4.0 / @share.sqrt() }

// This is exact at every spend that the channel can get, so the search can close the whole gap.
fn through_multiples(channel: Channel, reach: Cents, step: PositiveCents) -> Polyline {
  var points: List<Point> = [Point { spend: 0, height: 0 }]
  if multiples_within(channel.min_buy, reach, step) is some((first, last)) {
    for count in first / step..=last / step {
      points.push(Point { spend: count * step, height: channel.curve.response(count * step) })
    }
  }

  Polyline.through(points)
}

// Says that an outline overstates none of the spends that its channel might want.
pub fn is_exact(outline: Polyline, campaign: Campaign, channel: Channel) -> Bool {
  if channel.curve is :points(_) { return true }
  if not campaign.is_rounded { return false }
  points = outline.points
  channel.falls_short(campaign.reach(channel), campaign.rate())
    or every k in 2..points.size - 1 { points[k].spend - points[k - 1].spend == campaign.step }
}

// Covers any curve that never beats the hurdle, and adds nothing to the bound. Even a millionth
// would be too much when nothing is funded, as the tolerance is then a share of nothing.
fn breaking_even(rate: Rate) -> Polyline {
  require rate > 0
  claim every spend: Cents {
    every height: Micros {
      if height <= rate * spend { result.covers(spend, height) }
    }
  }

  highest = 2 * max_micros
  end = min(highest / rate, max_cents)
  var points: List<Point> = [
    Point { spend: 0, height: 0 },
    Point { spend: end, height: rate * end },
  ]
  if end < max_cents { points.push(Point { spend: end + 1, height: highest }) }
  Polyline.through(points)
}

fn of_formula(formula: Formula, first: Cents, last: Cents, allowance: Allowance) -> Polyline {
  var points: List<Point> = [Point { spend: 0, height: 0 }]
  if first <= last {
    points.push(Point { spend: first, height: Curve.smooth(formula).response(first) })

    // No segment that's wider than a cent may straddle the inflection.
    bend = formula.inflection().to_int() else panic("an inflection is below a half spend")
    for end in [bend, bend + 1] {
      if first < end < last { extend_to(edit points, end, formula, allowance) }
    }

    if first < last { extend_to(edit points, last, formula, allowance) }
  }

  Polyline.through(points)
}

// Adds segments as far as `end`, over a stretch where the formula is all convex or all concave.
fn extend_to(edit points: List<Point>, end: Cents, formula: Formula, allowance: Allowance) {
  start = points[points.size - 1].spend
  left = formula.height(start)
  right = formula.height(end)
  if end - start == 1 or right < 0.25 {  // No spend lies between them, or none earns anything.
    points.push(Point { spend: end, height: Curve.smooth(formula).response(end) })
    return
  }

  // Since the curve bends one way, its distance from the chord at one spend limits the rest.
  middle = (start + end) / 2
  position = F64(middle - start) / F64(end - start)
  bulge = (formula.height(middle) - (left + (right - left) * position)) / position
  if not allowance.permits(bulge, start, left, end, right) {
    extend_to(edit points, middle, formula, allowance)
    extend_to(edit points, end, formula, allowance)
    return
  }

  // The half is for a response that's rounded up.
  lift = max(bulge, 0.0) + float_margin * right + 0.5
  edit previous = points[points.size - 1]
  previous.height = max(previous.height, rounded_up(left + lift))
  points.push(Point { spend: end, height: rounded_up(right + lift) })
}

// Says whether a chord will do, where the curve runs from `left` to `right` and bulges above it.
fn Allowance.permits(self, bulge: F64, start: Cents, left: F64, end: Cents, right: F64) -> Bool {
  if @rate == 0 { return bulge.abs() <= @share * left + @micros + 1.0 }

  cost = F64(@rate) * F64(start)
  (first, last) = (left - cost, right - F64(@rate) * F64(end))

  // No split wants these spends, so it's enough that the outline stays below the hurdle too. But a
  // lift on the way up to the hurdle would tilt the segment that crosses it.
  if max(first, last) < 0.0 and bulge <= if last < first { -first / 2.0 } else { 0.0 } {
    return true
  }

  // Where a large return only breaks even, a finer outline would just trace its rounding errors.
  bulge.abs() <= @share * min(first.abs(), last.abs()) + @micros + 1.0 + float_margin * cost
}

fn rounded_up(height: F64) -> Micros {
  height.ceil().to_int() else panic("an outline stays near its curve")
}
