// The report for people to read.
import unicode
import ./amounts { Cents, Money }
import ./campaign { Campaign, Channel }
import ./plan { Plan }
import ./search { Effort }
import ./thresholds { Threshold }

type Amount = Decimal(6)
type Hundredths = Decimal(2)
type Percent = Decimal(4)

pub fn of_plan(campaign: Campaign, plan: Plan, effort: Effort) -> Text {
  var sections: List<Text> = [allocations(campaign, plan)]
  if campaign.groups.size > 0 { sections.push(groups(campaign, plan)) }
  sections.push(verdict(plan, effort))
  sections.join("\n")
}

fn allocations(campaign: Campaign, plan: Plan) -> Text {
  var rows: List<List<Text>> = [["Channel", "Spend", "Return"]]
  for i, channel in campaign.channels {
    spend = plan.split.spends[i]
    earned = return_text(plan.earnings[i], plan, :half_up)
    rows.push([channel.name, money(spend), earned] + note(channel, spend))
  }

  rows.push(["Unspent", money(plan.split.unspent)])
  rows.push(["Total", money(campaign.budget), return_text(plan.total, plan, :half_up)])
  unicode.format_table(rows, [:left, :right, :right])
}

fn note(channel: Channel, spend: Cents) -> List<Text> {
  if spend == 0 { return ["dropped"] }
  if spend == channel.max_spend { return ["at its maximum"] }
  if spend == channel.min_buy { ["at its minimum buy"] } else { [] }
}

fn groups(campaign: Campaign, plan: Plan) -> Text {
  var rows: List<List<Text>> = [["Group", "Spend", "Limit"]]
  for g, spend in plan.split.group_spends(campaign) {
    group = campaign.groups[g]
    var row: List<Text> = [group.name, money(spend), money(group.limit)]
    if spend == group.limit { row.push("at its limit") }
    rows.push(row)
  }

  unicode.format_table(rows, [:left, :right, :right])
}

// Bounds are rounded up, so that they're still true as printed.
fn verdict(plan: Plan, effort: Effort) -> Text {
  tolerance = "the tolerance of {effort.tolerance.text().without_trailing_zeros()}%"
  status = if plan.is_optimal {
    "Optimal, within {tolerance}."
  } else if plan.ran_out {
    "Not shown to be within {tolerance}: the search reached --max-nodes."
  } else {
    "Not shown to be within {tolerance}: the rest of the gap is rounding."
  }

  bound = return_text(plan.bound, plan, :up)
  gain = return_text(plan.bound - plan.total, plan, :up)
  "{status}\nNo split returns more than {bound}, so at most {gain}{gap_share(plan)} is left to gain.\n"
}

fn gap_share(plan: Plan) -> Text {
  if plan.total == 0 { return "" }

  // A gap too large to state as a percentage is clear enough without one.
  units = (plan.bound - plan.total).mul_div(1_000_000, plan.total, :up) else return ""
  " ({Percent.units(units).text().without_trailing_zeros()}%)"
}

pub fn of_thresholds(campaign: Campaign, thresholds: [Threshold]) -> Text {
  if thresholds.is_empty() { return "" }

  var rows: List<List<Text>> = [["Dropped channel", "Worthwhile at", "Would get"]]
  for threshold in thresholds { rows.push(threshold_row(campaign, threshold)) }

  var section = "\n" + unicode.format_table(rows, [:left, :right, :right])
  if thresholds.any(threshold => threshold.is_rough) {
    section.add(
      "~ is rough, as a search gave up. Raise --scan-nodes and --max-nodes to firm it up.\n"
    )
  }

  section
}

fn threshold_row(campaign: Campaign, threshold: Threshold) -> List<Text> {
  name = campaign.channels[threshold.channel].name
  mark = if threshold.is_rough { "~" } else { "" }
  match threshold.outlook {
    :enters(entry) => {
      var row: List<Text> = [name, "{mark}{money(entry.budget)}", money(entry.spend)]
      replaced = entry.replaces.map(i => campaign.channels[i].name)
      if replaced.size > 0 { row.push("in place of {replaced.join(", ")}") }
      row
    }
    :not_up_to(horizon) => [name, "{mark}none found", "", "at budgets up to {money(horizon)}"]
    :unaffordable => [name, "never", "", "its limits don't allow a minimum buy"]
    :worthless => [name, "never", "", "it earns nothing within its limits"]
  }
}

fn money(cents: Cents) -> Text { Money.units(cents).text().with_commas() }

// Small returns, such as shares of an audience, keep all six places.
fn return_text(micros: Int, plan: Plan, rounding: Round) -> Text {
  if plan.total < 1_000_000_000 { return Amount.units(micros).text().with_commas() }
  hundredths = micros.mul_div(1, 10_000, rounding) else panic("a quotient is smaller")
  Hundredths.units(hundredths).text().with_commas()
}
