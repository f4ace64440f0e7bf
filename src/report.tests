import ./amounts { Micros }
import ./plan { best }
import ./samples { channel, hill, points }
import ./split { Split }
import ./verdict { Score, cause_of_gap }

// Returns the plan of a search that spent 1.00 on the only channel, and didn't close its gap.
fn unfinished_plan(campaign: Campaign, score: Score, hit_node_limit: Bool) -> Plan {
  Plan {
    split: Split { spends: [100], unspent: 0 },
    earnings: [score.total_return],
    score,
    verdict: cause_of_gap(score.progress(campaign, 0), :closed, hit_node_limit),
    node_count: 1,
    hit_node_limit,
    may_miss_better_multiples: false,
  }
}

// Returns the report on one channel that earns `total`. Both amounts are in millionths.
fn report_on(total: Int, bound: Int, hit_node_limit: Bool = true) -> Text {
  campaign = Campaign { budget: 100, channels: [channel(points([(100, total)]))], groups: [] }
  score = Score { total_return: total, surplus: total, bound }
  plan = unfinished_plan(campaign, score, hit_node_limit)
  of_plan(campaign, plan, Effort { tolerance: 0, max_nodes: 1 })
}

fn between(text: Str, start: Str, end: Str) -> Str {
  (_, some(rest)) = text.cut_text(start) else panic("the report lacks {start}")
  rest.cut_text(end).0
}

fn shown_limits(total: Int, bound: Int) -> Text {
  between(report_on(total, bound), "No split returns more than ", " is left to gain.\n")
}

test shown_limits {
  2_000_000_000, 2_000_000_000 => "2,000.00, so at most 0.00 (0%)"
  2_000_000_000, 2_000_000_001 => "2,000.01, so at most 0.01 (0.0001%)"
  2_000_000_000, 2_000_010_000 => "2,000.01, so at most 0.01 (0.0005%)"
  2_000_000_000, 2_000_010_001 => "2,000.02, so at most 0.02 (0.0006%)"
  2_000_005_000, 2_000_015_000 => "2,000.02, so at most 0.01 (0.0005%)"
  2_000_009_999, 2_000_010_001 => "2,000.02, so at most 0.01 (0.0001%)"
  1_000_000_000, 1_000_000_001 => "1,000.01, so at most 0.01 (0.0001%)"
  999_999_999, 1_000_000_001   => "1,000.000001, so at most 0.000002 (0.0001%)"
  0, 7                         => "0.000007, so at most 0.000007"
  1, 1_000_000_000_000_000_000 => "1,000,000,000,000.000000, so at most 999,999,999,999.999999"
}

fn micros_in(text: Str) -> Int {
  (Amount.read(text.replace(",", "")) else panic("{text} isn't a number")).units
}

test "the bound and the gap read back as no less than they are" (a: Micros, b: Micros) {
  (total, bound) = (min(a, b), max(a, b))
  report = report_on(total, bound)
  expect bound <= micros_in(between(report, "more than ", ", so")) < bound + 10_000
  expect bound - total <= micros_in(between(report, "at most ", " ")) < bound - total + 10_000
}

fn shown_returns(total: Int) -> Text {
  lines = report_on(total, total).lines().map(line => line.words().last() else "")
  "{lines[1]} {lines[3]}"
}

// A channel's return and the total are rounded to the nearest.
test shown_returns {
  2_000_004_999 => "2,000.00 2,000.00"
  2_000_005_000 => "2,000.01 2,000.01"
  999_999_999   => "999.999999 999.999999"
}

fn reason_for_gap(total: Int, bound: Int) -> Text {
  between(report_on(total, bound, hit_node_limit: false), "the tolerance of 0%: ", ".\n")
}

// Rounding can leave a few millionths for each channel, and a millionth of the return.
test reason_for_gap {
  0, 8                             => "the rest of the gap is rounding"
  0, 9                             => "the search got stuck"
  2_000_000_000, 2_000_002_008     => "the rest of the gap is rounding"
  2_000_000_000, 2_000_002_009     => "the search got stuck"
  280_000_000_000, 366_866_144_592 => "the search got stuck"
}

test "under a hurdle, the bound is of the surplus, and the gap's percentage is of the return" {
  score = Score { total_return: 2_000_005_000, surplus: 5_000, bound: 20_005_001 }
  channels: List<Channel> = [channel(points([(100, score.total_return)]))]
  campaign = Campaign { budget: 100, channels, groups: [], hurdle: 2_000 }
  plan = unfinished_plan(campaign, score, hit_node_limit: true)
  expect of_plan(campaign, plan, Effort { tolerance: 0, max_nodes: 1 }) == """
    Channel  Spend    Return  Surplus     Average    Marginal
    channel   1.00  2,000.01     0.01  2,000.0050  2,000.0050
    Unspent   0.00
    Total     1.00  2,000.01     0.01

    Not shown to be within the tolerance of 0%: the search reached --max-nodes.
    At a hurdle of 2,000, no split has a surplus above 20.01, so at most 20.01 (1%) is left to gain.

    """
}

test "billions that just break even leave a gap that's put down to rounding" {
  half_spend = each(200_000_000_000, 2_000_000_000_000)
  channels: List<Channel> = [channel(hill(50_000 * half_spend, half_spend, 2.0))]
  campaign = Campaign { budget: 3 * half_spend, channels, groups: [], hurdle: 2.5 }
  effort = Effort { tolerance: 0.01, max_nodes: 1_000 }
  expect of_plan(campaign, best(campaign, effort), effort)
    .contains("the rest of the gap is rounding")
}

// Returns the reason for the gap when a spend that earned `unrounded` was rounded to nothing.
fn reason_after_rounding(unrounded: Int, hit_node_limit: Bool) -> Text {
  channels: List<Channel> = [channel(points([(100, 10_100)]))]
  campaign = Campaign { budget: 100, channels, groups: [] }.rounded_to(100_000)
  effort = Effort { tolerance: 1, max_nodes: 1 }
  plan = best(campaign, effort)
  before = Score { ..plan.score, total_return: unrounded, surplus: unrounded }
  cause = cause_of_gap(before.progress(campaign, effort.tolerance), :closed, hit_node_limit)
  report = of_plan(campaign, Plan { ..plan, verdict: cause }, effort)
  expect plan.verdict == :rounding and not plan.may_miss_better_multiples
  expect report.contains("\n\nSpends are rounded to multiples of 1,000.00.\nNot shown")
  between(report, "the tolerance of 1%: ", ".\n")
}

test reason_after_rounding {
  10_000, false => "the rest of the gap is rounding"
  10_000, true  => "the rest of the gap is rounding"
  9_999, true   => "the search reached --max-nodes"
  9_000, false  => "the search got stuck"
}

test "the outlines' error is excused even if rounding leaves no return" {
  channels = List.filled(2, channel(hill(20_000_000_000, 3_000_000, 1.0)))
  campaign = Campaign { budget: 5_000_000, channels, groups: [] }.rounded_to(9_000_000)
  effort = Effort { tolerance: 0, max_nodes: 1_000 }
  plan = best(campaign, effort)
  expect plan.score.total_return == 0
  expect plan.score.bound - best(campaign.unrounded(), effort).score.surplus > 16
  expect of_plan(campaign, plan, effort).contains("the rest of the gap is rounding")
}
