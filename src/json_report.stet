// The report for other programs to read. Only its averages and marginals are rounded.
import json { Json, RawJson }
import ./amounts { Hurdle, Money }
import ./campaign { Campaign }
import ./ledger { Ledger }
import ./plan { Plan }
import ./ratios
import ./search { Effort, Tolerance }
import ./thresholds { Threshold }

type Amount = Decimal(6)

// `round` is left out unless the spends are rounded, and `gave_up` unless it's true. Without a
// hurdle, so are the other optional fields here and in a ChannelRow.
data Report {
  budget: Money,
  hurdle: Hurdle?,
  round: Money?,
  unspent: Money,
  total_return: Amount,
  surplus: Amount?,
  bound: Amount,
  gap: Amount,
  tolerance_percent: Tolerance,
  optimal: Bool,
  gave_up: Bool?,
  nodes: Int,
  channels: List<ChannelRow>,
  groups: List<GroupRow>,
  thresholds: List<ThresholdRow>,
}

data ChannelRow {
  name: Text,
  spend: Money,
  earned: Amount,
  surplus: Amount? = none,
  average: RawJson? = none,
  marginal: RawJson? = none,
}

data GroupRow { name: Text, spend: Money, limit: Money }

type ThresholdRow =
  | enters(EntersRow)
  | none_found(NoneFoundRow)
  | unaffordable(NeverRow)
  | worthless(NeverRow)
  | below_hurdle(NeverRow)

data EntersRow { channel: Text, budget: Money, spend: Money, replaces: List<Text>, rough: Bool }
data NoneFoundRow { channel: Text, up_to: Money, rough: Bool }
data NeverRow { channel: Text }

Report is Json { total_return as "return" }
ChannelRow is Json { earned as "return" }
ThresholdRow is Json { tag = :member("outlook") }

pub fn text(campaign: Campaign, plan: Plan, effort: Effort, thresholds: [Threshold]) -> Text {
  ledger = Ledger.of(campaign, plan.split.spends)
  report = Report {
    budget: Money.units(campaign.budget),
    hurdle: campaign.hurdle,
    round: if campaign.is_rounded { Money.units(campaign.step) } else { none },
    unspent: Money.units(plan.split.unspent),
    total_return: Amount.units(plan.score.total_return),
    surplus: campaign.hurdle.map(_ => Amount.units(plan.score.surplus)),
    bound: Amount.units(plan.score.bound),
    gap: Amount.units(plan.score.gap()),
    tolerance_percent: effort.tolerance,
    optimal: plan.is_optimal(),
    gave_up: if plan.may_miss_better_multiples { true } else { none },
    nodes: plan.node_count,
    channels: List.filled_by(campaign.channels.size, i => channel_row(campaign, plan, i)),
    groups: List.filled_by(campaign.groups.size, g => GroupRow {
      name: campaign.groups[g].name,
      spend: Money.units(ledger.spent_in(g)),
      limit: Money.units(campaign.groups[g].limit),
    }),
    thresholds: thresholds.map(threshold => threshold_row(campaign, threshold)),
  }

  json.pretty(json.encode(report)) + "\n"
}

fn channel_row(campaign: Campaign, plan: Plan, i: Size) -> ChannelRow {
  (channel, spend) = (campaign.channels[i], plan.split.spends[i])
  var row = ChannelRow {
    name: channel.name,
    spend: Money.units(spend),
    earned: Amount.units(plan.earnings[i]),
  }

  if campaign.hurdle is not none {
    row.surplus = Amount.units(Int(channel.curve.surplus(spend, campaign.rate())))
    row.average = raw(if spend > 0 { ratios.average(channel.curve, spend) } else { "null" })
    row.marginal = raw(if spend > 0 { ratios.marginal(channel.curve, spend) } else { "null" })
  }

  row
}

fn raw(value: Str) -> RawJson {
  RawJson.read_json(value) else panic("a ratio is a JSON number")
}

fn threshold_row(campaign: Campaign, threshold: Threshold) -> ThresholdRow {
  (channel, rough) = (campaign.channels[threshold.channel].name, threshold.is_rough)
  match threshold.outlook {
    :enters(entry) => :enters(EntersRow {
      channel,
      budget: Money.units(entry.budget),
      spend: Money.units(entry.spend),
      replaces: entry.replaces.map(i => campaign.channels[i].name),
      rough,
    })
    :not_up_to(horizon) => :none_found(NoneFoundRow { channel, up_to: Money.units(horizon), rough })
    :unaffordable => :unaffordable(NeverRow { channel })
    :worthless => :worthless(NeverRow { channel })
    :below_hurdle => :below_hurdle(NeverRow { channel })
  }
}
