// Judges whether a split is optimal, and if it isn't, what its gap is put down to.
import ./campaign { Campaign }
import ./search { Tolerance, is_close_enough }
import ./split { Split }

// What a split earns, beside a bound on the surplus of the splits that it's compared with. The
// surplus is the return less the hurdle times all that's spent.
pub data Score { total_return: Int, surplus: Int, bound: Int }

// How far a search closed its own gap. It's `nearly` closed if only rounding errors keep it outside
// the tolerance.
pub type Progress = closed | nearly | open

pub type Verdict =
  | optimal
  | rounding             // Rounding the spends or the returns accounts for the rest of the gap.
  | gave_up_on_rounding  // The same, but those errors may hide a better split in multiples.
  | node_limit
  | stuck

// The first search is of all splits, and the second of those in multiples. Neither is blamed for
// what rounding the spends cost.
pub table cause_of_gap(first: Progress, second: Progress, hit_node_limit: Bool) -> Verdict {
  :closed            | :closed | _    => :rounding
  _                  | _       | true => :node_limit
  :nearly            | :closed | _    => :rounding
  :closed or :nearly | :nearly | _    => :gave_up_on_rounding
  _                  | _       | _    => :stuck
}

pub fn Score.of(campaign: Campaign, split: Split, bound: Int) -> Score {
  total_return = split.responses(campaign).sum()
  Score { total_return, surplus: total_return - campaign.rate() * split.spends.sum(), bound }
}

pub fn Score.gap(self) -> Int { @bound - @surplus }

pub fn Score.is_within(self, tolerance: Tolerance) -> Bool {
  is_close_enough(@gap(), @total_return, tolerance)
}

pub fn Score.progress(self, campaign: Campaign, tolerance: Tolerance) -> Progress {
  if @is_within(tolerance) { return :closed }
  unexplained = @gap() - rounding_error(campaign, @total_return)
  if is_close_enough(unexplained, @total_return, tolerance) { :nearly } else { :open }
}

// Returns the most that whole millionths, the outlines and floating point can add to a gap.
fn rounding_error(campaign: Campaign, total_return: Int) -> Int {
  // For each channel, an outline may be 4 millionths too high, the search ignores a shortfall of 2,
  // and a height is rounded up by 1 in the bound and down by 1 in the split.
  from_millionths = (4 + 2 + 1 + 1) * campaign.channels.size

  // The finest outlines overstate by about half a millionth of the return. This allows twice that.
  from_outlines = total_return / 1_000_000

  // A return that breaks even has its floating-point error, though it's no part of the total. An
  // outline adds `float_margin` for that twice, and this allows ten times the margin.
  at_stake = campaign.channels.sum(channel => {
    reach = campaign.reach(channel)
    min(i128(campaign.rate()) * reach, channel.curve.response(reach))
  })

  from_floats = Int(at_stake / 100_000_000_000)

  from_millionths + from_outlines + from_floats
}
