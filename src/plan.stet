// The program's answer: a split, a bound on every other, and whether the two are close.
import ./campaign { Campaign }
import ./leftover { is_well_spent }
import ./outline
import ./polish { settled }
import ./polyline { Polyline }
import ./pricing { is_possible }
import ./rounding { rounded }
import ./search { Effort, Findings, Tolerance }
import ./split { Split }
import ./strays { has_no_strays, rehomed }
import ./verdict { Progress, Score, Verdict, cause_of_gap }

pub data Plan {
  split: Split,
  earnings: List<Int>,  // each channel's return
  score: Score,         // against the bound on all splits, rounded or not
  verdict: Verdict,
  node_count: Size,      // of the first search
  hit_node_limit: Bool,  // in either search
  // It isn't ruled out that a split in the same multiples is better by more than the tolerance.
  may_miss_better_multiples: Bool,
}

pub fn Plan.is_optimal(self) -> Bool { @verdict == :optimal }

// The split to show, and the searches behind it. The first is of all splits. The second is of those
// in multiples, and is only made if simple rounding isn't optimal.
data Searches {
  split: Split,
  first: Findings,
  first_bound: Int? = none,  // if it's been worked out already, to judge the rounding
  second: Findings? = none,
}

// The rules that its claims name are those of NOTES.md.
pub fn best(campaign: Campaign, effort: Effort) -> Plan {
  // Rules 1 to 3 and 8.
  claim result.split.is_valid_for(campaign)

  // Rule 4. The bound is that of all splits, rounded or not.
  spec unrounded = campaign.unrounded()
  claim bounds_outlines(result.score.bound, unrounded, outlines_for(unrounded, effort.tolerance))
  claim bounds_curves_of_points(result.score.bound, unrounded)

  // Rule 5.
  claim result.is_optimal()
    == (result.score.bound <= most_tolerated(result.score, effort.tolerance))

  // Rule 6. The look for worthwhile budgets calls `best_split`, and has to get what a run would.
  claim best_split(campaign, effort) == (result.split, result.hit_node_limit)

  // Rule 7. A hurdle's units are ten-thousandths, and a spend's are hundredths.
  claim every i in 0..campaign.channels.size {
    if result.split.spends[i] > 0 and campaign.hurdle is some(hurdle) {
      result.earnings[i] * 10_000 * 100 > hurdle.units * result.split.spends[i] * 1_000_000
    }
  }

  // Rule 9.
  claim campaign.earns(result.split.spends, result.earnings)
  claim result.score.total_return == result.earnings.sum()
  claim result.score.surplus == campaign.surplus(result.split.spends, result.earnings)

  // Rule 10. For an optimal split, it follows from rules 4 and 5, whatever the curves.
  claim if campaign.is_rounded and not result.may_miss_better_multiples {
    limit = most_tolerated(result.score, effort.tolerance)
    outlines = outlines_for(campaign, effort.tolerance)
    (result.is_optimal() or bounds_outlines(limit, campaign, outlines))
      and bounds_curves_of_points(limit, campaign)
  }

  // Rule 11.
  claim has_no_strays(campaign, result.split.spends)

  // Only rounding can leave a channel that would do better with more of the budget, or with less.
  claim if not campaign.is_rounded { is_well_spent(campaign, result.split.spends) }

  searches = solve(campaign, effort)
  bound = searches.first_bound else searches.first.bound(campaign.unrounded())
  bound_on_multiples = searches.second.map(second => second.bound(campaign)) else bound
  score = Score.of(campaign, searches.split, bound)
  if min(bound, bound_on_multiples) < score.surplus { panic("an outline is below its curve") }

  // A split in multiples is one of all splits, so both bounds hold for it.
  prove bounds_curves_of_points(bound, unrounded)
  prove bounds_curves_of_points(bound, campaign)
  prove bounds_curves_of_points(bound_on_multiples, campaign)

  // Each search is judged by its own split and its own bound.
  first = Score.of(campaign, searches.first.split, bound).progress(campaign, effort.tolerance)
  second: Progress = if campaign.is_rounded {
    Score { ..score, bound: bound_on_multiples }.progress(campaign, effort.tolerance)
  } else {
    :closed
  }

  (is_optimal, hit_node_limit) = (score.is_within(effort.tolerance), searches.hit_node_limit())
  Plan {
    split: searches.split,
    earnings: searches.split.responses(campaign),
    score,
    verdict: if is_optimal { :optimal } else { cause_of_gap(first, second, hit_node_limit) },
    node_count: searches.first.certificate.nodes.size,
    hit_node_limit,
    may_miss_better_multiples: not is_optimal and second != :closed,
  }
}

// Returns the split that `best` would, without the cost of a bound that it doesn't depend on, and
// whether a search hit its node limit.
pub fn best_split(campaign: Campaign, effort: Effort) -> (Split, Bool) {
  claim every spend in result.0.spends { campaign.is_on_step(spend) }

  searches = solve(campaign, effort)
  (searches.split, searches.hit_node_limit())
}

// Finds the best split and rounds it, if that's asked for. It works out a bound only if it has to.
fn solve(campaign: Campaign, effort: Effort) -> Searches {
  claim result.split.is_valid_for(campaign) and has_no_strays(campaign, result.split.spends)
  claim if not campaign.is_rounded { is_well_spent(campaign, result.split.spends) }
  claim identical(result.first.outlines, outlines_for(campaign.unrounded(), effort.tolerance))
  claim if result.first_bound is some(bound) {
    bounds_outlines(bound, campaign.unrounded(), result.first.outlines)
  }

  claim if result.second is some(second) {
    identical(second.outlines, outlines_for(campaign, effort.tolerance))
  }

  unrounded = campaign.unrounded()
  first = search.run(unrounded, outlines_for(unrounded, effort.tolerance), effort)
  if not campaign.is_rounded { return Searches { split: first.split, first } }

  first_bound = first.bound(unrounded)
  simple = rounded(campaign, first.split)
  if kept_if_optimal(campaign, simple, first_bound, effort.tolerance) is some(split) {
    return Searches { split, first, first_bound }
  }

  second = search.run(campaign, outlines_for(campaign, effort.tolerance), effort, start: simple)
  Searches { split: second.split, first, first_bound, second }
}

fn Searches.hit_node_limit(self) -> Bool {
  @first.hit_node_limit or (@second is some(second) and second.hit_node_limit)
}

// Returns a simple rounding with its strays moved, if it's optimal both before and after that.
fn kept_if_optimal(campaign: Campaign, simple: Split, bound: Int, tolerance: Tolerance) -> Split? {
  proved require simple.is_valid_for(campaign)
  claim if result is some(split) { has_no_strays(campaign, split.spends) }

  if not Score.of(campaign, simple, bound).is_within(tolerance) { return none }
  spends = rehomed(campaign, simple) else return simple

  // Settling can give back some of the return that the tolerance is a share of.
  split = settled(campaign, spends)
  if Score.of(campaign, split, bound).is_within(tolerance) { split } else { none }
}

// The highest surplus that's within the tolerance of a score's. The tolerance is a share of the
// return, and its units are ten-thousandths of a percent.
spec fn most_tolerated(score: Score, tolerance: Tolerance) -> Int {
  score.surplus + (tolerance.units * score.total_return).floor_div(100 * 10_000)
}

// Says that no split has a surplus above `limit`, if its returns are under the outlines. That a
// formula's always are is only tested.
spec fn bounds_outlines(limit: Int, campaign: Campaign, outlines: [Polyline]) -> Bool {
  every spends: List<Int> {
    every earnings: List<Int> {
      if is_possible(campaign, outlines, spends, earnings) {
        campaign.surplus(spends, earnings) <= limit
      }
    }
  }
}

// Says the same of the real returns, if all the curves are of points. That rests on nothing that's
// only tested.
spec fn bounds_curves_of_points(limit: Int, campaign: Campaign) -> Bool {
  every spends: List<Int> {
    every earnings: List<Int> {
      if campaign.channels.all(channel => channel.curve is :points(_))
          and campaign.allows(spends)
          and campaign.earns(spends, earnings) {
        campaign.surplus(spends, earnings) <= limit
      }
    }
  }
}

// The outlines' error takes up at most half of the tolerance, so the search can close the rest.
// Finer ones than the lower limit would be too long, and coarser ones than the upper save no time.
fn outlines_for(campaign: Campaign, tolerance: Tolerance) -> List<Polyline> {
  claim result.size == campaign.channels.size
  claim every i in 0..result.size {
    outline.covers_points(result[i], campaign, campaign.channels[i])
  }

  // A split's spends are all within reach, which is where the outlines cover the curves.
  claim every spends: List<Int> {
    every earnings: List<Int> {
      if campaign.channels.all(channel => channel.curve is :points(_))
          and campaign.allows(spends)
          and campaign.earns(spends, earnings) {
        is_possible(campaign, result, spends, earnings)
      }
    }
  } by {
    prove every i in 0..spends.size { result[i].covers(spends[i], earnings[i]) } by {
      campaign.is_within_reach(spends, i)
    }
  }

  outline.of_channels(campaign, (F64(tolerance) / 100.0 / 2.0).clamp(5e-7, 1e-3))
}
