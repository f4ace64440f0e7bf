// The report for people to read.
import unicode { Align }
import ./amounts { Cents, Money }
import ./campaign { Campaign, Channel }
import ./ledger { Ledger }
import ./plan { Plan }
import ./ratios
import ./search { Effort, Tolerance }
import ./thresholds { Threshold }
import ./verdict { Score, Verdict }

type Amount = Decimal(6)
type Hundredths = Decimal(2)
type Percent = Decimal(4)

// A return as it's printed.
type Figure = exact(Amount) | rounded(Hundredths)

// The bound and the gap as they're printed. `share` is the gap as a percentage of the return.
data Ceilings { bound: Figure, gap: Figure, share: Percent? }

pub fn of_plan(campaign: Campaign, plan: Plan, effort: Effort) -> Text {
  var sections: List<Text> = [allocations(campaign, plan)]
  if campaign.groups.size > 0 { sections.push(groups(campaign, plan)) }
  sections.push(
    rounding_notice(campaign)
      + status(plan.verdict, effort.tolerance)
      + bound_and_gap(campaign, plan.score)
  )
  sections.join("\n")
}

fn allocations(campaign: Campaign, plan: Plan) -> Text {
  (score, has_hurdle) = (plan.score, campaign.hurdle is not none)
  var headings: List<Text> = ["Channel", "Spend", "Return"]
  var totals: List<Text> = ["Total", money(campaign.budget), nearest(score.total_return, score)]
  if has_hurdle {
    headings += ["Surplus", "Average", "Marginal"]
    totals.push(nearest(score.surplus, score))
  }

  var rows: List<List<Text>> = [headings]
  for i, channel in campaign.channels {
    spend = plan.split.spends[i]
    var row: List<Text> = [channel.name, money(spend), nearest(plan.earnings[i], score)]
    if has_hurdle {
      row.push(nearest(Int(channel.curve.surplus(spend, campaign.rate())), score))
      row += ratio_cells(channel, spend)
    }

    rows.push(row + note(channel, spend))
  }

  rows.push(["Unspent", money(plan.split.unspent)])
  rows.push(totals)
  unicode.format_table(rows, [Align.left] + List.filled(headings.size - 1, Align.right))
}

fn ratio_cells(channel: Channel, spend: Cents) -> List<Text> {
  if spend == 0 { return ["", ""] }
  [ratios.average(channel.curve, spend), ratios.marginal(channel.curve, spend)].map(
    ratio => ratio.with_commas()
  )
}

fn note(channel: Channel, spend: Cents) -> List<Text> {
  if spend == 0 { return ["dropped"] }
  if spend == channel.max_spend { return ["at its maximum"] }
  if spend == channel.min_buy { ["at its minimum buy"] } else { [] }
}

fn groups(campaign: Campaign, plan: Plan) -> Text {
  var rows: List<List<Text>> = [["Group", "Spend", "Limit"]]
  ledger = Ledger.of(campaign, plan.split.spends)
  for g, group in campaign.groups {
    spend = ledger.spent_in(g)
    var row: List<Text> = [group.name, money(spend), money(group.limit)]
    if spend == group.limit { row.push("at its limit") }
    rows.push(row)
  }

  unicode.format_table(rows, [:left, :right, :right])
}

fn rounding_notice(campaign: Campaign) -> Text {
  if not campaign.is_rounded { return "" }
  "Spends are rounded to multiples of {money(campaign.step)}.\n"
}

fn status(verdict: Verdict, tolerance: Tolerance) -> Text {
  limit = "the tolerance of {tolerance.text().without_trailing_zeros()}%"
  cause = match verdict {
    :optimal => return "Optimal, within {limit}.\n"
    :rounding => "the rest of the gap is rounding"
    :gave_up_on_rounding => "the search gave up, as the rest of the gap is rounding"
    :node_limit => "the search reached --max-nodes"
    :stuck => "the search got stuck"
  }

  "Not shown to be within {limit}: {cause}.\n"
}

fn bound_and_gap(campaign: Campaign, score: Score) -> Text {
  Ceilings { bound, gap, share } = ceilings(score)
  aside = share.map(percent => " ({percent.text().without_trailing_zeros()}%)") else ""
  ceiling = if campaign.hurdle is some(hurdle) {
    "At a hurdle of {hurdle.text().without_trailing_zeros().with_commas()}, no split has a surplus above"
  } else {
    "No split returns more than"
  }

  "{ceiling} {bound.text()}, so at most {gap.text()}{aside} is left to gain.\n"
}

// These are rounded up, so that they're still true as printed.
fn ceilings(score: Score) -> Ceilings {
  require 0 <= score.surplus <= min(score.total_return, score.bound)
  spec gap = score.bound - score.surplus
  claim score.bound <= result.bound.micros() < score.bound + 10_000
  claim gap <= result.gap.micros() < gap + 10_000

  // A percentage's units are ten-thousandths.
  claim if result.share is some(share) {
    (share.units - 1) * score.total_return < gap * 100 * 10_000 <= share.units * score.total_return
  }

  // A gap too large to state as a percentage is clear enough without one.
  share_units = score.gap().mul_div(1_000_000, score.total_return, :up)
  Ceilings {
    bound: figure(score.bound, score, :up),
    gap: figure(score.gap(), score, :up),
    share: share_units.map(units => Percent.units(units)),
  }
}

pub fn of_thresholds(campaign: Campaign, thresholds: [Threshold]) -> Text {
  if thresholds.is_empty() { return "" }

  var rows: List<List<Text>> = [["Dropped channel", "Worthwhile at", "Would get"]]
  for threshold in thresholds { rows.push(threshold_row(campaign, threshold)) }

  var section = "\n" + unicode.format_table(rows, [:left, :right, :right])
  if thresholds.any(threshold => threshold.is_rough) {
    section.add(
      "~ is rough, as a search gave up. Raise --scan-nodes and --max-nodes to firm it up.\n"
    )
  }

  section
}

fn threshold_row(campaign: Campaign, threshold: Threshold) -> List<Text> {
  name = campaign.channels[threshold.channel].name
  mark = if threshold.is_rough { "~" } else { "" }
  match threshold.outlook {
    :enters(entry) => {
      var row: List<Text> = [name, "{mark}{money(entry.budget)}", money(entry.spend)]
      replaced = entry.replaces.map(i => campaign.channels[i].name)
      if replaced.size > 0 { row.push("in place of {replaced.join(", ")}") }
      row
    }
    :not_up_to(horizon) => [name, "{mark}none found", "", "at budgets up to {money(horizon)}"]
    :unaffordable => [name, "never", "", "its limits don't allow a minimum buy"]
    :worthless => [name, "never", "", "it earns nothing within its limits"]
    :below_hurdle => [name, "never", "", "it doesn't beat the hurdle"]
  }
}

fn money(cents: Cents) -> Text { Money.units(cents).text().with_commas() }

fn nearest(micros: Int, score: Score) -> Text { figure(micros, score, :half_up).text() }

// Small returns, such as shares of an audience, keep all six places.
fn figure(micros: Int, score: Score, rounding: Round) -> Figure {
  if score.total_return < 1_000_000_000 { return :exact(Amount.units(micros)) }
  hundredths = micros.mul_div(1, 10_000, rounding) else panic("a quotient is smaller")
  :rounded(Hundredths.units(hundredths))
}

spec fn Figure.micros(self) -> Int {
  match self {
    :exact(amount) => amount.units
    :rounded(amount) => amount.units * 10_000
  }
}

fn Figure.text(self) -> Text {
  match self {
    :exact(amount) => amount.text().with_commas()
    :rounded(amount) => amount.text().with_commas()
  }
}
