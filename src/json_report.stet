// The report for other programs to read. Nothing in it is rounded.
import json { Json }
import ./amounts { Money }
import ./campaign { Campaign }
import ./plan { Plan }
import ./search { Effort, Tolerance }
import ./thresholds { Threshold }

type Amount = Decimal(6)

data Report {
  budget: Money,
  unspent: Money,
  total: Amount,
  bound: Amount,
  gap: Amount,
  tolerance_percent: Tolerance,
  optimal: Bool,
  nodes: Int,
  channels: List<ChannelRow>,
  groups: List<GroupRow>,
  thresholds: List<ThresholdRow>,
}

data ChannelRow { name: Text, spend: Money, earned: Amount }
data GroupRow { name: Text, spend: Money, limit: Money }

type ThresholdRow =
  | enters(EntersRow)
  | none_found(NoneFoundRow)
  | unaffordable(NeverRow)
  | worthless(NeverRow)
  | below_hurdle(NeverRow)

data EntersRow { channel: Text, budget: Money, spend: Money, replaces: List<Text>, rough: Bool }
data NoneFoundRow { channel: Text, up_to: Money, rough: Bool }
data NeverRow { channel: Text }

Report is Json { total as "return" }
ChannelRow is Json { earned as "return" }
ThresholdRow is Json { tag = :member("outlook") }

pub fn text(campaign: Campaign, plan: Plan, effort: Effort, thresholds: [Threshold]) -> Text {
  group_spends = plan.split.group_spends(campaign)
  report = Report {
    budget: Money.units(campaign.budget),
    unspent: Money.units(plan.split.unspent),
    total: Amount.units(plan.total),
    bound: Amount.units(plan.bound),
    gap: Amount.units(plan.gap()),
    tolerance_percent: effort.tolerance,
    optimal: plan.is_optimal,
    nodes: plan.node_count,
    channels: List.filled_by(campaign.channels.size, i => ChannelRow {
      name: campaign.channels[i].name,
      spend: Money.units(plan.split.spends[i]),
      earned: Amount.units(plan.earnings[i]),
    }),
    groups: List.filled_by(campaign.groups.size, g => GroupRow {
      name: campaign.groups[g].name,
      spend: Money.units(group_spends[g]),
      limit: Money.units(campaign.groups[g].limit),
    }),
    thresholds: thresholds.map(threshold => threshold_row(campaign, threshold)),
  }

  json.pretty(json.encode(report)) + "\n"
}

fn threshold_row(campaign: Campaign, threshold: Threshold) -> ThresholdRow {
  (channel, rough) = (campaign.channels[threshold.channel].name, threshold.is_rough)
  match threshold.outlook {
    :enters(entry) => :enters(EntersRow {
      channel,
      budget: Money.units(entry.budget),
      spend: Money.units(entry.spend),
      replaces: entry.replaces.map(i => campaign.channels[i].name),
      rough,
    })
    :not_up_to(horizon) => :none_found(NoneFoundRow { channel, up_to: Money.units(horizon), rough })
    :unaffordable => :unaffordable(NeverRow { channel })
    :worthless => :worthless(NeverRow { channel })
    :below_hurdle => :below_hurdle(NeverRow { channel })
  }
}
