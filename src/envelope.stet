// The concave envelope of a channel's outline, over the spends that it may have in a range.
import ./amounts { Cents, PositiveCents, Rate, multiples_within }
import ./polyline { Point, Polyline, ceiling_between }
import ./pricing { Range }

// Segment k runs from corner k to corner k + 1, and is steeper than those after it. The
// corners have the outline's own heights, and the slopes are those of the surplus.
pub data Envelope { corners: List<Point>, slopes: List<F64> } where corners.size == slopes.size + 1

// The corners are at multiples of `step`. The range has to end at one that the channel allows.
pub fn Envelope.of_outline(
  outline: Polyline,
  min_buy: Cents,
  range: Range,
  rate: Rate,
  step: PositiveCents,
) -> Envelope {
  var points = List<Point>()
  if range.low == 0 { points.push(Point { spend: 0, height: 0 }) }

  first = max(range.low, min_buy).round_up(step)
  if first == range.high {
    points.push(Point { spend: first, height: outline.at(first) })
  } else if first < range.high {
    (from, to) = (outline.segment_of(first), outline.segment_of(range.high))
    points.push(point_above(outline, from, first))
    if step == 1 {
      points.extend(outline.points[from + 1..to + 1])
    } else {
      for k in from..=to {
        (left, right) = (outline.points[k].spend, outline.points[k + 1].spend)
        (start, end) =
          multiples_within(max(left, first), min(right, range.high), step) else continue
        points.extend([point_above(outline, k, start), point_above(outline, k, end)])
      }
    }

    points.push(point_above(outline, to, range.high))
  }

  Envelope.over(points, rate)
}

fn point_above(outline: Polyline, segment: Size, spend: Cents) -> Point {
  height = ceiling_between(outline.points[segment], outline.points[segment + 1], spend)
  Point { spend, height }
}

// Returns the upper hull of points that are in order of spend. It ends at the first one with the
// greatest surplus, because spending more than that never helps.
pub fn Envelope.over(points: [Point], rate: Rate) -> Envelope {
  // This is the search's hot loop, so it's compiled twice, and costs no more without a hurdle.
  if rate == 0 { hull(points, 0) } else { hull(points, rate) }
}

inline fn hull(points: [Point], rate: Rate) -> Envelope {
  require points.size > 0

  var corners: List<Point> = [points[0]], slopes = List<F64>()
  var greatest = points[0].surplus(rate)
  for point in points[1..] {
    if point.surplus(rate) <= greatest { continue }
    greatest = point.surplus(rate)

    var slope = slope_between(corners[slopes.size], point, rate)
    while slopes.last() is some(previous) and previous <= slope {
      corners.truncate(slopes.size)
      slopes.truncate(slopes.size - 1)
      slope = slope_between(corners[slopes.size], point, rate)
    }

    corners.push(point)
    slopes.push(slope)
  }

  Envelope { corners, slopes }
}

fn slope_between(left: Point, right: Point, rate: Rate) -> F64 {
  width = right.spend - left.spend
  F64(right.height - left.height - rate * width) / F64(width)
}

// Returns the corner that pays best when each cent costs `price`.
pub fn Envelope.best_corner(self, price: F64) -> Size {
  @slopes.partition_point(slope => slope > price)
}
