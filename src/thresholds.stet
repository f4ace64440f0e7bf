// Finds the budget at which each dropped channel would first be funded.
//
// A channel can come and go as the budget grows, so plain bisection could miss its first entry. The
// scan climbs about 2% at a time, and looks closer wherever the set of funded channels changes.
import parallel
import ./amounts { Cents, max_cents }
import ./campaign { Campaign, Channel }
import ./plan
import ./search { Effort }

// `replaces` lists the channels that are dropped as this one is funded.
pub data Entry { budget: Cents, spend: Cents, replaces: List<Size> }

pub type Outlook =
  | enters(Entry)
  | not_up_to(Cents)
  | unaffordable  // Its limits are below its minimum buy, whatever the budget.
  | worthless     // It earns nothing within its limits.
  | below_hurdle  // It has no positive surplus within its limits.

// It's rough if a search that it rests on ran out of nodes.
pub data Threshold { channel: Size, outlook: Outlook, is_rough: Bool = false }

// Rule 6 of NOTES.md, for a run with the same effort, and what's meant by "never".
pub spec fn Threshold.is_true_of(self, campaign: Campaign, effort: Effort) -> Bool {
  channel = campaign.channels.get(@channel) else return false
  unlimited = Campaign { ..campaign, budget: max_cents }
  match @outlook {
    :enters(entry) => {
      (split, hit_node_limit) =
        plan.best_split(Campaign { ..campaign, budget: entry.budget }, effort)
      entry.spend > 0
        and split.spends.get(@channel) == entry.spend
        and (@is_rough or not hit_node_limit)
    }
    :not_up_to(_) => true  // The scan may have stepped over a budget that funds it.
    :unaffordable => every spend in 1..=max_cents { not unlimited.could_afford(channel, spend) }
    :worthless => every spend: Cents {
      if channel.curve.never_falls() and unlimited.could_afford(channel, spend) {
        channel.curve.response(spend) == 0
      }
    }
    :below_hurdle => every spend: Cents {
      if channel.curve is :points(_) and unlimited.could_afford(channel, spend) {
        channel.curve.response(spend) <= campaign.rate() * spend
      }
    }
  }
}

// The best split that was found at one budget.
data Look { budget: Cents, spends: List<Int>, hit_node_limit: Bool }

// Significant digits of the budgets that are tried: anywhere, and where a channel first enters.
const scan_digits = 3
const entry_digits = 4

// How many higher budgets are tried at once, to share them among the cores.
const budgets_per_round = 16

// Returns a budget with enough more in it to buy all that every channel could earn, or 99% for a
// formula, which never stops rising. A channel that only beats the hurdle beyond that counts as far
// as its peak.
pub fn default_horizon(campaign: Campaign) -> Cents {
  unlimited = Campaign { ..campaign, budget: max_cents }
  extra = campaign.channels.sum(channel => {
    reach = unlimited.reach(channel)
    most = channel.curve.response(reach)
    target = if channel.curve is :points(_) { Int(most) } else { most - most / 100 }

    // Each part is found to the cent, and only then goes up to a multiple of the campaign's step.
    enough = channel.least_spend_for(target, reach, rate: 0, step: 1)
    pays = channel.curve.surplus(enough, campaign.rate()) > 0
    part = if pays { enough } else { max(enough, channel.peak(reach, campaign.rate(), step: 1)) }
    i128(part.round_up(campaign.step))
  })

  rounded_up(Int(min(campaign.budget + extra, max_cents)))
}

// Returns a threshold for each channel that `current` drops, with those that enter soonest first.
pub fn find(
  campaign: Campaign,
  current: plan.Plan,
  horizon: Cents,
  effort: Effort,
) -> List<Threshold> {
  claim every threshold in result { threshold.is_true_of(campaign, effort) }

  // Rule 8 of NOTES.md, for what a dropped channel would get.
  claim every threshold in result {
    if threshold.outlook is :enters(entry) { campaign.is_on_step(entry.spend) }
  }

  unlimited = Campaign { ..campaign, budget: max_cents }
  var sought = List<Size>(), hopeless = List<Threshold>()
  for i, channel in campaign.channels {
    // Each "never" is justified as it's found.
    invariant every threshold in hopeless { threshold.is_true_of(campaign, effort) }
    invariant every j in sought {
      j < i and j < current.split.spends.size and current.split.spends[j] <= 0
    }

    if current.split.spends[i] > 0 { continue }
    if obstacle(unlimited, channel) is some(outlook) {
      hopeless.push(Threshold { channel: i, outlook })
    } else {
      sought.push(i)
    }
  }

  var looks: List<Look> = [
    Look {
      budget: campaign.budget,
      spends: current.split.spends,
      hit_node_limit: current.hit_node_limit,
    },
  ]
  loop {
    invariant every look in looks {
      look.spends == current.split.spends or look.is_from(campaign, effort)
    }

    budgets = budgets_to_try(looks, sought, horizon)
    if budgets.is_empty() { break }
    looks.append(parallel.map(budgets, budget => look_at(campaign, budget, effort)))
    looks.sort_by(look => look.budget)
  }

  found = sought.map(channel => threshold_of(channel, looks))
  found.sorted_by(each => if each.outlook is :enters(entry) {
    Int(entry.budget)
  } else {
    Int.max_value()
  }) + hopeless
}

fn obstacle(unlimited: Campaign, channel: Channel) -> Outlook? {
  reach = unlimited.reach(channel)
  if reach == 0 { return :unaffordable }
  if channel.curve.response(reach) == 0 { return :worthless }
  if channel.falls_short(reach, unlimited.rate()) { :below_hurdle } else { none }
}

fn look_at(campaign: Campaign, budget: Cents, effort: Effort) -> Look {
  (split, hit_node_limit) = plan.best_split(Campaign { ..campaign, budget }, effort)
  Look { budget, spends: split.spends, hit_node_limit }
}

// `looks` is in order of budget.
fn budgets_to_try(looks: [Look], sought: [Size], horizon: Cents) -> List<Cents> {
  var budgets = List<Cents>(), missing = copy sought
  for k in 1..looks.size {
    if missing.is_empty() { break }
    (before, after) = (looks[k - 1], looks[k])
    if before.line_up() == after.line_up() { continue }

    digits = if missing.any(i => after.spends[i] > 0) { entry_digits } else { scan_digits }
    if round_budget_between(before.budget, after.budget, digits) is some(budget) {
      budgets.push(budget)
    }

    missing.retain(i => after.spends[i] == 0)
  }

  var top = looks[looks.size - 1].budget
  for _ in 0..budgets_per_round {
    if missing.is_empty() or top >= horizon { break }
    top = rounded_up(min(top + top / 64 + 1, max_cents))
    budgets.push(min(top, horizon))
  }

  budgets
}

spec fn Look.is_from(self, campaign: Campaign, effort: Effort) -> Bool {
  (split, hit_node_limit) = plan.best_split(Campaign { ..campaign, budget: @budget }, effort)
  @spends == split.spends
    and @hit_node_limit == hit_node_limit
    and every spend in @spends { campaign.is_on_step(spend) }
}

fn Look.line_up(self) -> List<Bool> { @spends.map(spend => spend > 0) }

fn threshold_of(channel: Size, looks: [Look]) -> Threshold {
  k = looks.find_where(look => look.spends[channel] > 0) else return Threshold {
    channel,
    outlook: :not_up_to(looks[looks.size - 1].budget),
    is_rough: looks.any(look => look.hit_node_limit),
  }

  (before, after) = (looks[k - 1], looks[k])
  var replaces = List<Size>()
  for i, spend in before.spends {
    if spend > 0 and after.spends[i] == 0 { replaces.push(i) }
  }

  Threshold {
    channel,
    outlook: :enters(Entry { budget: after.budget, spend: after.spends[channel], replaces }),
    is_rough: looks[..k + 1].any(look => look.hit_node_limit),
  }
}

// Returns the value of the last of an amount's first few digits.
fn unit_of(amount: Cents, digits: Int) -> Int {
  var unit = 1
  while amount / unit >= Int(10).pow(digits) { unit *= 10 }
  unit
}

fn rounded_up(budget: Cents) -> Cents { budget.round_up(unit_of(budget, scan_digits)) }

fn round_budget_between(low: Cents, high: Cents, digits: Int) -> Cents? {
  // Each round of the scan tries only new budgets.
  claim if result is some(budget) { low < budget < high }

  // Past the next power of ten, this unit would give a budget one digit too many.
  unit = unit_of(low, digits)
  next_power = unit * Int(10).pow(digits)
  if low < next_power < high { return next_power }

  (first, last) = (low / unit + 1, (high - 1) / unit)
  if first <= last { (first + last) / 2 * unit } else { none }
}
