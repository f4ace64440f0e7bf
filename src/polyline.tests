test "heights are interpolated, rounded down, and level after the last point" {
  line = Polyline.through([
    Point { spend: 0, height: 0 },
    Point { spend: 3, height: 10 },
    Point { spend: 5, height: 20 },
  ])

  expect [0, 1, 2, 3, 4, 5, 6, max_cents].map(spend => line.at(spend))
    == [0, 3, 6, 10, 15, 20, 20, 20]
}

test "the peak surplus is at a corner or at an end of the range" {
  line = Polyline.through([
    Point { spend: 0, height: 0 },
    Point { spend: 3, height: 1 },
    Point { spend: 5, height: 20 },
  ])

  charge = Charge { price: 3, scale: 2 }
  expect line.peak_surplus(0, 100, charge, step: 1) == 2 * 20 - 3 * 5
  expect line.peak_surplus(0, 3, charge, step: 1) == 0
  expect line.peak_surplus(8, 100, charge, step: 1) == 2 * 20 - 3 * 8
  expect line.peak_surplus(4, 4, charge, step: 1) == 2 * 10 - 3 * 4
  expect line.peak_surplus(5, 4, charge, step: 1) is none
}
