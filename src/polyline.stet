// A piecewise linear function of spend, in exact arithmetic.
import ./amounts { Cents, Micros, PositiveCents, Rate, max_cents, multiples_within }

pub data Point { spend: Cents, height: Micros }

// Returns what's left of the height once each cent has paid `rate`.
pub fn Point.surplus(self, rate: Rate) -> i128 { @height - i128(rate) * @spend }

// This is for the search's estimates, since an i128 is slow to convert.
pub fn Point.rough_surplus(self, rate: Rate) -> F64 { F64(@height) - F64(rate) * F64(@spend) }

// The points begin at the origin, and cover every possible spend from left to right.
pub data Polyline { points: List<Point> }
  where points.size >= 2 and points[0].spend == 0 and points[0].height == 0,
    points[points.size - 1].spend == max_cents,
    every k in 1..points.size { points[k - 1].spend < points[k].spend }

// Joins points whose spends rise from 0. The line stays level after the last one.
pub fn Polyline.through(take points: List<Point>) -> Polyline {
  require points.size > 0

  last = points[points.size - 1]
  if last.spend < max_cents { points.push(Point { spend: max_cents, height: last.height }) }
  Polyline { points }
}

// Says that the straight line from `left` to `right` passes through or above (spend, height).
spec fn segment_covers(left: Point, right: Point, spend: Int, height: Int) -> Bool {
  left.spend <= spend <= right.spend
    and height * (right.spend - left.spend)
      <= left.height * (right.spend - spend) + right.height * (spend - left.spend)
}

pub spec fn Polyline.covers(self, spend: Int, height: Int) -> Bool {
  any k in 0..@points.size - 1 { segment_covers(@points[k], @points[k + 1], spend, height) }
}

// Returns the height at `spend`, rounded down.
pub fn Polyline.at(self, spend: Cents) -> Micros {
  claim @covers(spend, result) and not @covers(spend, result + 1)

  k = @segment_of(spend)
  height_between(@points[k], @points[k + 1], spend)
}

// Returns the index of the point that begins a segment with `spend` on it.
pub fn Polyline.segment_of(self, spend: Cents) -> Size {
  claim result < @points.size - 1
  claim @points[result].spend <= spend <= @points[result + 1].spend

  var low = 0, high = @points.size - 1
  while high - low > 1 {
    middle = (low + high) / 2
    if @points[middle].spend <= spend { low = middle } else { high = middle }
  }

  low
}

// The exact height at `spend`, times the width of the segment.
fn scaled_height(left: Point, right: Point, spend: Cents) -> i128 {
  i128(left.height) * (right.spend - spend) + i128(right.height) * (spend - left.spend)
}

fn height_between(left: Point, right: Point, spend: Cents) -> Micros {
  Int(scaled_height(left, right, spend) / (right.spend - left.spend))
}

// Returns the height at `spend`, rounded up.
pub fn ceiling_between(left: Point, right: Point, spend: Cents) -> Int {
  require left.spend <= spend <= right.spend and left.spend < right.spend
  claim result * (right.spend - left.spend)
    >= left.height * (right.spend - spend) + right.height * (spend - left.spend)

  if spend == left.spend { return left.height }
  if spend == right.spend { return right.height }
  width = right.spend - left.spend
  Int((scaled_height(left, right, spend) + (width - 1)) / width)
}

// Of the points at multiples of `step` from `low` to `high`, returns one with the greatest surplus.
// No earlier segment has as much.
pub fn Polyline.peak(self, low: Cents, high: Cents, rate: Rate, step: PositiveCents) -> Point {
  require low <= high and low % step == 0
  claim low <= result.spend <= high and result.spend % step == 0
  claim @covers(result.spend, result.height)
  claim every spend: Int {
    every height: Int {
      if low <= spend <= high and spend % step == 0 and @covers(spend, height) {
        height - rate * spend <= result.surplus(rate)
      }
    }
  }

  var best = Point { spend: low, height: @at(low) }
  for k in 0..@points.size - 1 {
    invariant every j in 0..k {
      every spend: Int {
        every height: Int {
          if low <= spend <= high
              and spend % step == 0
              and segment_covers(@points[j], @points[j + 1], spend, height) {
            height - rate * spend <= best.surplus(rate)
          }
        }
      }
    }

    (left, right) = (@points[k], @points[k + 1])
    if multiples_within(max(left.spend, low), min(right.spend, high), step) is some((first, last)) {
      end = better_end(left, right, first, last, rate)
      if end.surplus(rate) > best.surplus(rate) { best = end }
    }
  }

  best
}

fn better_end(left: Point, right: Point, first: Cents, last: Cents, rate: Rate) -> Point {
  require left.spend <= first <= last <= right.spend and left.spend < right.spend
  claim first <= result.spend <= last and segment_covers(left, right, result.spend, result.height)
  claim every spend: Int {
    every height: Int {
      if first <= spend <= last and segment_covers(left, right, spend, height) {
        height - rate * spend <= result.surplus(rate)
      }
    }
  }

  end = if right.surplus(rate) > left.surplus(rate) { last } else { first }
  Point { spend: end, height: height_between(left, right, end) }
}

// A charge for spending. Each cent costs `price / scale` millionths of return.
pub data Charge { price: i128, scale: Int } where price >= 0 and scale > 0

// What's left of a return after the charge, times the scale.
pub spec fn Charge.surplus(self, spend: Int, height: Int) -> Int {
  @scale * height - @price * spend
}

// Returns a limit on the surplus of any multiple of `step` from `low` to `high`, or none if low is
// above high.
pub fn Polyline.peak_surplus(
  self,
  low: Cents,
  high: Cents,
  charge: Charge,
  step: PositiveCents,
) -> i128? {
  claim every spend: Int {
    every height: Int {
      if low <= spend <= high and spend % step == 0 and @covers(spend, height) {
        result is some(peak) and charge.surplus(spend, height) <= peak
      }
    }
  }

  if low > high { return none }

  var peak = -charge.price * high
  for k in 0..@points.size - 1 {
    invariant every j in 0..k {
      every spend: Int {
        every height: Int {
          if low <= spend <= high
              and spend % step == 0
              and segment_covers(@points[j], @points[j + 1], spend, height) {
            charge.surplus(spend, height) <= peak
          }
        }
      }
    }

    (left, right) = (@points[k], @points[k + 1])
    if multiples_within(max(left.spend, low), min(right.spend, high), step) is some((first, last)) {
      peak = max(peak, segment_peak(left, right, first, last, charge))
    }
  }

  peak
}

fn segment_peak(left: Point, right: Point, first: Cents, last: Cents, charge: Charge) -> i128 {
  require left.spend <= first <= last <= right.spend and left.spend < right.spend
  claim every spend: Int {
    every height: Int {
      if first <= spend <= last and segment_covers(left, right, spend, height) {
        charge.surplus(spend, height) <= result
      }
    }
  }

  if first == last {
    return i128(charge.scale) * height_between(left, right, first) - charge.price * first
  }

  start = ceiling_between(left, right, first)
  end = ceiling_between(left, right, last)
  peak = max(
    i128(charge.scale) * start - charge.price * first,
    i128(charge.scale) * end - charge.price * last,
  )

  prove every spend: Int {
    every height: Int {
      if first <= spend <= last and segment_covers(left, right, spend, height) {
        charge.surplus(spend, height) <= peak
      }
    }
  } by {
    under_inner_chord(left, right, first, start, last, end, spend, height)
    peak_is_at_an_end(charge, first, start, last, end, spend, height, peak)
  }

  peak
}

// What's under a segment is under a chord whose ends are on or above that segment.
proof fn under_inner_chord(
  left: Point,
  right: Point,
  first: Int,
  start: Int,
  last: Int,
  end: Int,
  spend: Int,
  height: Int,
) {
  require left.spend < right.spend and first <= spend <= last
  require segment_covers(left, right, spend, height)
  require start * (right.spend - left.spend)
    >= left.height * (right.spend - first) + right.height * (first - left.spend)
  require end * (right.spend - left.spend)
    >= left.height * (right.spend - last) + right.height * (last - left.spend)
  claim height * (last - first) <= start * (last - spend) + end * (spend - first)
}

proof fn peak_is_at_an_end(
  charge: Charge,
  first: Int,
  start: Int,
  last: Int,
  end: Int,
  spend: Int,
  height: Int,
  peak: Int,
) {
  require first < last and first <= spend <= last
  require height * (last - first) <= start * (last - spend) + end * (spend - first)
  require charge.surplus(first, start) <= peak and charge.surplus(last, end) <= peak
  claim charge.surplus(spend, height) <= peak

  spec mix =
    charge.surplus(first, start) * (last - spend) + charge.surplus(last, end) * (spend - first)
  prove charge.surplus(spend, height) * (last - first) <= mix
}
