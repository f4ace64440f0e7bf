// A piecewise linear function of spend, in exact arithmetic.
import ./amounts { Cents, Micros, max_cents }

pub data Point { spend: Cents, height: Micros }

// The points cover every possible spend, from left to right.
pub data Polyline { points: List<Point> }
  where points.size >= 2 and points[0].spend == 0 and points[points.size - 1].spend == max_cents,
    every k in 1..points.size { points[k - 1].spend < points[k].spend }

// Joins points whose spends rise from 0. The line stays level after the last one.
pub fn Polyline.through(take points: List<Point>) -> Polyline {
  require points.size > 0

  last = points[points.size - 1]
  if last.spend < max_cents { points.push(Point { spend: max_cents, height: last.height }) }
  Polyline { points }
}

// Returns the height at `spend`, rounded down.
pub fn Polyline.at(self, spend: Cents) -> Micros {
  k = @segment_of(spend)
  height_between(@points[k], @points[k + 1], spend)
}

// Returns the index of the point that begins a segment with `spend` on it.
pub fn Polyline.segment_of(self, spend: Cents) -> Size {
  claim result < @points.size - 1
  claim @points[result].spend <= spend <= @points[result + 1].spend

  var low = 0, high = @points.size - 1
  while high - low > 1 {
    invariant 0 <= low < high < @points.size
    invariant @points[low].spend <= spend <= @points[high].spend

    middle = (low + high) / 2
    if @points[middle].spend <= spend { low = middle } else { high = middle }
  }

  low
}

// The exact height at `spend`, times the width of the segment.
fn scaled_height(left: Point, right: Point, spend: Cents) -> i128 {
  i128(left.height) * (right.spend - spend) + i128(right.height) * (spend - left.spend)
}

fn height_between(left: Point, right: Point, spend: Cents) -> Micros {
  Int(scaled_height(left, right, spend) / (right.spend - left.spend))
}

test "heights are interpolated, rounded down, and level after the last point" {
  line = Polyline.through([
    Point { spend: 0, height: 0 },
    Point { spend: 3, height: 10 },
    Point { spend: 5, height: 20 },
  ])

  expect [0, 1, 2, 3, 4, 5, 6, max_cents].map(spend => line.at(spend))
    == [0, 3, 6, 10, 15, 20, 20, 20]
}
