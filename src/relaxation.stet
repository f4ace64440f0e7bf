// Finds the best split when each channel's curve is replaced by a concave envelope.
//
// That's a linear program, with a row for the budget and one for each group, which may overlap in
// any way. It's solved by the dual simplex method, stepping over many corners at a time. Every
// variable is bounded, so any basis is a valid start, and each solve begins where the last ended.
//
// This is floating point, and nothing trusts it: its spends go through `Split.fit`, and its prices
// through `Prices.bound`.
import random
import ./amounts { Cents, Rate }
import ./campaign { Campaign }
import ./envelope { Envelope }
import ./polyline { Point }
import ./pricing { Price, Prices, max_price, max_scale }

// A channel's spend, or what's left unused of one row's limit. A basic variable lies on the segment
// that begins at `corner`, and any other is at that corner. While a basis is sought, the variable's
// slopes count as `tilt` times what they are.
data Variable {
  rows: List<Size>,
  envelope: Envelope,
  corner: Size = 0,
  is_basic: Bool = false,
  tilt: F64 = 1.0,
}

// A basic variable, the slope that it lies on, and its row of the inverse of the basis.
data Basic { variable: Size, slope: F64, inverse: List<F64> }

// Row 0 is the budget, and the groups follow. The channels' variables come before the rows'.
pub type Relaxation {
  rate: Rate,
  limits: List<F64>,
  variables: List<Variable>,
  basis: List<Basic>,
  pivots_since_inversion: Size = 0,
}

pub data Position { spend: F64, surplus: F64 }
pub data Solution { positions: List<Position>, prices: Prices }

// A basic variable that's off its segment, by `excess` cents. That's negative if it's too low.
data Violation { row: Size, excess: F64 }

// After the prices have moved by `distance`, a variable crosses its next segment. Its own price
// falls by `rate` for each unit of distance.
data Crossing { distance: F64, variable: Size, price: F64, rate: F64 }

// Anything smaller in the inverse of a matrix of zeros and ones is rounding error.
const negligible = 1e-9

// Every pivot magnifies the error in the inverse, which has to stay well below `negligible`.
const pivots_per_inversion = 16

// This is far above the rounding error in a price, and far below the finest tolerance other than 0.
const largest_tilt = 1e-8

// Each channel is held at 0 until it's given an envelope.
pub fn Relaxation.new(campaign: Campaign) -> Relaxation {
  limits =
    [campaign.usable(campaign.budget)] + campaign.groups.map(group => campaign.usable(group.limit))
  var variables = campaign.channels.map(channel => Variable {
    rows: [Size(0)] + channel.groups.map(g => Size(g + 1)),
    envelope: level_envelope(0),
  })

  for row, limit in limits {
    variables.push(Variable { rows: [row], envelope: level_envelope(limit) })
  }

  var relaxation = Relaxation {
    rate: campaign.rate(),
    limits: limits.map(limit => F64(limit)),
    variables,
    basis: [],
  }

  relaxation.reset_basis()
  relaxation
}

fn level_envelope(width: Cents) -> Envelope {
  Envelope {
    corners: [Point { spend: 0, height: 0 }, Point { spend: width, height: 0 }],
    slopes: [0.0],
  }
}

pub fn Relaxation.set_envelope(edit self, channel: Size, take envelope: Envelope) {
  @variables[channel].envelope = envelope
}

fn Relaxation.channel_count(self) -> Size { @variables.size - @limits.size }

fn Relaxation.reset_basis(edit self) {
  channel_count = @channel_count()
  @pivots_since_inversion = 0
  for j, edit variable in @variables { variable.is_basic = j >= channel_count }
  @basis = List.filled_by(@limits.size, row => Basic {
    variable: channel_count + row,
    slope: 0.0,
    inverse: List.filled_by(@limits.size, column => if column == row { 1.0 } else { 0.0 }),
  })
}

// Works the inverse out from scratch, by bringing the same channels into a basis that's been reset.
fn Relaxation.invert_afresh(edit self) {
  was_basic = @variables.map(variable => variable.is_basic)
  channels = @basis.filter(basic => basic.variable < @channel_count())
  @reset_basis()
  for channel in channels {
    // Of the rows' variables that have to leave, the one with the largest weight divides best.
    row = List
        .filled_by(@basis.size, row => row)
        .filter(row => not was_basic[@basis[row].variable])
        .max_by(row => @variables[channel.variable].total_of(@basis[row].inverse).abs())
      else panic("each basic channel has displaced a row's variable")
    @variables[@basis[row].variable].is_basic = false
    @pivot(row, channel.variable, channel.slope)
  }
}

// The envelopes' first corners have to fit within the limits.
pub fn Relaxation.solve(edit self) -> Solution {
  rows = @limits.size
  if not @optimize(20 + 5 * rows) {
    @break_ties()
    @reset_basis()

    // If even this stalls, its prices still give a true bound, only a looser one.
    _ = @optimize(100 + 50 * rows)
  }

  var positions = @variables.map(variable => variable.position_at(0.0, 0.0, @rate))
  for row, offset in @basic_offsets() {
    basic = @basis[row]
    positions[basic.variable] = @variables[basic.variable].position_at(offset, basic.slope, @rate)
  }

  positions.truncate(@channel_count())

  // The prices leave out the tilts, which would loosen the bound.
  Solution { positions, prices: exact_prices(@prices_at(basic => basic.slope), @rate) }
}

// Among channels with equal slopes, pivots can go on forever without moving the prices. Tilting
// each by a different amount makes every pivot count, in this solve and the later ones.
fn Relaxation.break_ties(edit self) {
  var rng = random.new(0)
  for edit variable in @variables { variable.tilt = 1.0 + largest_tilt * rng.float() }
}

fn Variable.position_at(self, offset: F64, slope: F64, rate: Rate) -> Position {
  corner = @envelope.corners[@corner]
  Position {
    spend: F64(corner.spend) + offset,
    surplus: corner.rough_surplus(rate) + slope * offset,
  }
}

// Returns false if ties or rounding errors kept it from finishing.
fn Relaxation.optimize(edit self, max_pivots: Int) -> Bool {
  @settle_on_envelopes()
  for _ in 0..max_pivots {
    violation = @worst_violation() else return true
    entering = @move_prices(violation) else return false
    @pivot(violation.row, entering, @variables[entering].slope())
    @pivots_since_inversion += 1
    if @pivots_since_inversion == pivots_per_inversion { @invert_afresh() }
  }

  false
}

// Puts each basic variable on a segment near its old slope, and each other where it pays best.
fn Relaxation.settle_on_envelopes(edit self) {
  for edit basic in @basis {
    edit variable = @variables[basic.variable]
    slopes = variable.envelope.slopes
    variable.corner = min(variable.envelope.best_corner(basic.slope), max(slopes.size - 1, 0))

    // A variable that's fixed has no segment, and suits any slope.
    if slopes.size > 0 { basic.slope = slopes[variable.corner] }
  }

  prices = @row_prices()
  for edit variable in @variables {
    if not variable.is_basic {
      variable.corner = variable.envelope.best_corner(variable.total_of(prices) / variable.tilt)
    }
  }
}

fn Variable.total_of(self, by_row: [F64]) -> F64 {
  var total = 0.0
  for row in @rows { total += by_row[row] }
  total
}

// Returns the prices at which every basic variable just pays its way.
fn Relaxation.row_prices(self) -> List<F64> {
  @prices_at(basic => basic.slope * @variables[basic.variable].tilt)
}

fn Relaxation.prices_at(self, slope_of: fn(Basic) -> F64) -> List<F64> {
  var prices = List.filled(@limits.size, 0.0)
  for basic in @basis {
    slope = slope_of(basic)
    for row, weight in basic.inverse { prices[row] += slope * weight }
  }

  prices
}

// Returns how far past its corner each basic variable has to be, for every row to add up.
fn Relaxation.basic_offsets(self) -> List<F64> {
  var left = copy @limits
  for variable in @variables {
    spend = F64(variable.envelope.corners[variable.corner].spend)
    for row in variable.rows { left[row] -= spend }
  }

  @basis.map(basic => {
    var offset = 0.0
    for row, weight in basic.inverse { offset += weight * left[row] }
    offset
  })
}

// The error in a spend, in cents, that's put down to rounding.
fn Relaxation.slack(self) -> F64 { 1e-6 + 1e-15 * @limits[0] }

fn Relaxation.worst_violation(self) -> Violation? {
  var worst = Violation { row: 0, excess: 0.0 }
  for row, offset in @basic_offsets() {
    variable = @variables[@basis[row].variable]
    width = if variable.envelope.slopes.is_empty() { 0.0 } else { variable.width(variable.corner) }
    excess = offset - offset.clamp(0.0, width)
    if excess.abs() > worst.excess.abs() { worst = Violation { row, excess } }
  }

  if worst.excess.abs() > @slack() { worst } else { none }
}

fn Variable.slope(self) -> F64 { @envelope.slopes[@corner] }

fn Variable.width(self, segment: Size) -> F64 {
  F64(@envelope.corners[segment + 1].spend - @envelope.corners[segment].spend)
}

// Takes the violating variable out of the basis, and moves the prices until others have taken up
// its excess. Returns the variable that takes up the last of it, left on the segment where it does.
fn Relaxation.move_prices(edit self, violation: Violation) -> Size? {
  prices = @row_prices()
  leaving = @basis[violation.row]
  edit left_basis = @variables[leaving.variable]
  left_basis.is_basic = false
  if violation.excess > 0.0 and left_basis.envelope.slopes.size > 0 { left_basis.corner += 1 }

  var first_crossings = List<Crossing>()
  for j, variable in @variables {
    rate = violation.excess.sign() * variable.total_of(leaving.inverse)
    if variable.is_basic or rate.abs() < negligible { continue }
    if variable.next_crossing(j, variable.total_of(prices), rate) is some(crossing) {
      first_crossings.push(crossing)
    }
  }

  var crossings = Heap.of(first_crossings, is_sooner)
  var excess = violation.excess.abs() - @slack()
  loop {
    crossing = try crossings.pop(is_sooner)
    edit variable = @variables[crossing.variable]
    if crossing.rate < 0.0 { variable.corner -= 1 }
    excess -= crossing.rate.abs() * variable.width(variable.corner)
    if excess <= 0.0 { return crossing.variable }

    if crossing.rate > 0.0 { variable.corner += 1 }
    if variable.next_crossing(crossing.variable, crossing.price, crossing.rate) is some(next) {
      crossings.push(next, is_sooner)
    }
  }
}

fn Variable.next_crossing(self, index: Size, price: F64, rate: F64) -> Crossing? {
  slope = try @envelope.slopes.get(if rate > 0.0 { @corner } else { @corner - 1 })
  Crossing { distance: (price - slope * @tilt) / rate, variable: index, price, rate }
}

// In a tie, the channel that's listed first gains money first and loses it last.
fn is_sooner(a: Crossing, b: Crossing) -> Bool {
  if a.distance != b.distance { return a.distance < b.distance }
  a.rate.sign() * F64(a.variable) < b.rate.sign() * F64(b.variable)
}

fn Relaxation.pivot(edit self, row: Size, entering: Size, slope: F64) {
  edit variable = @variables[entering]
  variable.is_basic = true
  divisor = variable.total_of(@basis[row].inverse)
  inverse = @basis[row].inverse.map(weight => weight / divisor)
  for edit basic in @basis {
    factor = variable.total_of(basic.inverse)
    if factor == 0.0 { continue }
    for column, edit weight in basic.inverse {
      weight -= factor * inverse[column]
      if weight.abs() < negligible { weight = 0.0 }
    }
  }

  @basis[row] = Basic { variable: entering, slope, inverse }
}

// Converts prices to fixed point, as finely as the highest of them and the hurdle allow. Any prices
// give a true bound, so it's safe to clamp them. Raising a negative one to 0 never loosens it.
fn exact_prices(row_prices: [F64], rate: Rate) -> Prices {
  var scale = max_scale
  while rate > max_price / scale { scale /= 2 }
  for price in row_prices {
    while scale > 1 and price * F64(scale) > F64(max_price) { scale /= 2 }
  }

  fixed = row_prices.map(price => Price((price * F64(scale)).round().to_int_clamped(0, max_price)))
  Prices { scale, budget: fixed[0], groups: copy fixed[1..] }
}

pub fn Position.whole_spend(self) -> Int { rounded_down(@spend) }

pub fn Solution.whole_spends(self) -> List<Int> {
  @positions.map(position => position.whole_spend())
}

// Returns none if it's negative, which can be by more than an Int holds.
pub fn Solution.total_surplus(self) -> Int? {
  var total = 0.0
  for position in @positions { total += position.surplus }
  if total < 0.0 { none } else { rounded_down(total) }
}

// A number that's a rounding error short of a whole one counts as that one.
fn rounded_down(x: F64) -> Int {
  (x + 0.001).floor().to_int() else panic("amounts are in range")
}
