// Drawn campaigns are run through the command, and what it prints is checked against NOTES.md.
import json { Json }
import random
import server/scenarios { run_command }
import ../amounts { Money, max_cents }
import ../campaign { Campaign }
import ../main { rows_under, with_tool }
import ../plan
import ../samples {
  any_campaign, best_by_brute_force, file_for, keeps_the_rules, named, of_any_size, surplus_of,
  varied_campaign, varied_effort, with_and_without_hurdle, with_step,
}
import ../search { Effort }

type Amount = Decimal(6)

// The parts of the JSON report that rules 1 to 5 and 7 to 9 are about.
data Printed {
  budget: Money,
  unspent: Money,
  total: Amount,
  surplus: Amount?,
  bound: Amount,
  gap: Amount,
  optimal: Bool,
  channels: List<PrintedSpend>,
  groups: List<PrintedSpend>,
}

data PrintedSpend { name: Text, spend: Money, earned: Amount?, surplus: Amount? }

Printed is Json { total as "return" }
PrintedSpend is Json { earned as "return" }

// Expects both reports to keep rules 1 to 5 and 7 to 9 of NOTES.md. Some split is known to have a
// surplus of `reachable`.
fn expect_true_reports(campaign: Campaign, effort: Effort, reachable: Int) {
  input = file_for(named(campaign))
  command = "- --tolerance {effort.tolerance} --max-nodes {effort.max_nodes} --up-to 0"
    + if campaign.is_rounded { " --round {Money.units(campaign.step)}" } else { "" }
  as_json = run_command("{command} --json", input: input)
  printed = json.decode<Printed>(as_json.stdout) catch e { panic("{e}") }
  spends = printed.channels.map(row => Int(row.spend.units))
  expect spends.sum() + printed.unspent.units == printed.budget.units
  expect printed.budget.units == campaign.budget and keeps_the_rules(campaign, spends)

  has_hurdle = campaign.hurdle is not none
  var total = 0, surplus = 0, by_group = campaign.groups.map(_ => 0)
  for i, each_channel in campaign.channels {
    expect spends[i] % campaign.step == 0
    expect printed.channels[i].earned == Amount.units(each_channel.curve.response(spends[i]))
    total += each_channel.curve.response(spends[i])
    kept = Int(surplus_of(campaign, i, spends[i]))
    expect kept > 0 or spends[i] == 0
    expect printed.channels[i].surplus == if has_hurdle { Amount.units(kept) } else { none }
    surplus += kept
    for g in each_channel.groups { by_group[g] += spends[i] }
  }

  expect printed.groups.map(row => Int(row.spend.units)) == by_group
  expect printed.total.units == total and printed.gap.units == printed.bound.units - surplus
  expect printed.surplus == if has_hurdle { Amount.units(surplus) } else { none }
  expect printed.bound.units >= reachable
  expect printed.optimal
    == (i128(printed.gap.units) * 1_000_000 <= i128(total) * effort.tolerance.units)

  as_text = run_command(command, input: input)
  expect as_text.stdout.contains("Optimal") == printed.optimal
  expect not as_text.stdout.contains("got stuck")
  expect as_text.exit_code == as_json.exit_code and as_json.exit_code == u8(not printed.optimal)
  expect rows_under(as_text.stdout, "Channel").map(row => "{row[0]} {row[1]}")
    == printed.channels.map(row => "{row.name} {row.spend}")
      + ["Unspent {printed.unspent}", "Total {printed.budget}"]
  expect rows_under(as_text.stdout, "Group").map(row => "{row[0]} {row[1]}")
    == printed.groups.map(row => "{row.name} {row.spend}")

  lead_in = if has_hurdle { "has a surplus above " } else { "returns more than " }
  (_, some(rest)) = as_text.stdout.cut_text(lead_in) else panic("a bound is shown")
  expect Amount.read(rest.cut_text(", so").0.replace(",", "")) is some(shown)
    and shown >= printed.bound
}

test "what's printed of a small campaign keeps the rules, and no split beats its bound" (seed: u64)
    with scenarios {
  var rng = random.new(seed)
  campaign = with_and_without_hurdle(varied_campaign(seed, 16), seed)
  effort = varied_effort(edit rng)
  with_tool(() => expect_true_reports(campaign, effort, best_by_brute_force(campaign)))
}

test "what's printed at any scale keeps the rules, and a finer search doesn't beat its bound" (
  seed: u64,
) with scenarios {
  var rng = random.new(seed)
  campaign = any_campaign(edit rng, seed)
  effort = varied_effort(edit rng)
  (finer, _) = plan.best_split(campaign, Effort { tolerance: 0.0001, max_nodes: 1_000 })
  with_tool(() => expect_true_reports(campaign, effort, Int(finer.surpluses(campaign).sum())))
}

test "what's printed of a rounded split keeps the rules, and is true of its spends" (seed: u64)
    with scenarios {
  var rng = random.new(seed)
  campaign = any_campaign(edit rng, seed)
  effort = varied_effort(edit rng)
  unrounded = plan.best(campaign, effort)
  with_tool(() => expect_true_reports(with_step(campaign, seed), effort, unrounded.score.surplus))
}

// Rule 6 of NOTES.md, as a user would try it.
test "a run with the same options funds a channel at the budget that it's worthwhile at" (seed: u64)
    with scenarios {
  var rng = random.new(seed)
  scale = 100 + of_any_size(edit rng, max_cents - 100)
  input = file_for(named(with_and_without_hurdle(varied_campaign(seed, scale), seed)))
  effort = varied_effort(edit rng)
  var options = "--tolerance {effort.tolerance} --max-nodes {effort.max_nodes}"
  budget = Money.units(scale / 8 + rng.below(scale / 4))
  look = "--scan-nodes {[3, 25, 2_000][rng.below(3)]}"
    + if rng.below(2) == 0 { " --up-to {Money.units(scale)}" } else { "" }
  step = each(1, of_any_size(edit rng, scale / 4))
  if step > 1 { options += " --round {Money.units(step)}" }

  with_tool(() => {
    first = run_command("- {options} --budget {budget} {look}", input: input)
    expect first.exit_code <= 1
    for row in rows_under(first.stdout, "Dropped channel") {
      if row[1] is "never" | "none" or row[1].starts_with("~") { continue }

      again = run_command("- {options} --budget {row[1]} --up-to 0", input: input)
      expect row[2].replace(".", "").to_int() is some(cents) and cents > 0 and cents % step == 0
      expect rows_under(again.stdout, "Channel")
        .any(funded => funded[0] == row[0] and funded[1] == row[2])
    }
  })
}
