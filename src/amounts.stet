// Spends and returns are whole numbers inside the program, so that sums and bounds are exact.

pub const max_cents = 100_000_000_000_000         // a trillion
pub const max_micros = 1_000_000_000_000_000_000  // a trillion

// A spend, in hundredths of the currency.
pub type Cents = Int where 0 <= it <= max_cents
pub type PositiveCents = Cents where it > 0

// A return, in millionths of whatever the curves measure. The range leaves room above
// `max_micros`, since an upper estimate of a return is a little larger than the return.
pub type Micros = Int where 0 <= it <= 2 * max_micros

// The same two amounts, as users write and read them.
pub type Money = Decimal(2) where 0 <= it <= 1_000_000_000_000
pub type Return = Decimal(6) where 0 <= it <= 1_000_000_000_000

// What spends are rounded to multiples of, as users write it.
pub type Step = Decimal(2) where 0.01 <= it <= 1_000_000_000_000

// The least that each 1.00 has to return, as users write it.
pub type Hurdle = Decimal(4) where 0 <= it <= 1_000_000

// A hurdle in millionths of return for each cent, which are also a Hurdle's own units.
pub type Rate = Int where 0 <= it <= 10_000_000_000

// Returns the first and the last multiple of `step` from `low` to `high`, if there are any.
pub fn multiples_within(low: Cents, high: Cents, step: PositiveCents) -> (Cents, Cents)? {
  claim if result is some((first, last)) {
    low <= first <= last <= high and first % step == 0 and last % step == 0
  }

  claim every spend: Int {
    if low <= spend <= high and spend % step == 0 {
      result is some((first, last)) and first <= spend <= last
    }
  }

  // Spends are seldom rounded, and the search calls this too often to divide for nothing.
  (first, last) = if step == 1 {
    (Int(low), Int(high))
  } else {
    (low.round_up(step), high / step * step)
  }

  if first <= last { (first, last) } else { none }
}
