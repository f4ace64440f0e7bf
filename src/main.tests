// These tests run the real main on a simulated machine.
import json { Json }
import random
import server/scenarios { CommandResult, run_command, start_command }
import ./amounts { max_cents }
import ./samples {
  best_by_brute_force, file_for, keeps_the_rules, named, of_any_size, varied_campaign,
  varied_effort, surplus_of, with_and_without_hurdle, with_step,
}

const lumps: Str = embed "../test/data/two_lumps.json"
const lumps_json: Str = embed "../test/data/two_lumps.report.json"
const every_field: Str = embed "../test/data/every_field.json"
const spring: Str = embed "../examples/spring.json"

fn with_tool(scene: fn()) {
  scenarios.run(main, autostart: false, files: [("lumps", lumps), ("every", every_field)], scene)
}

const lumps_report = """
  Channel     Spend    Return
  Cinema   1,000.00  3,000.00  at its minimum buy
  Posters      0.00      0.00  dropped
  Flyers     300.00    150.00  at its maximum
  Unspent    200.00
  Total    1,500.00  3,150.00

  Group    Spend     Limit
  Street  300.00  1,200.00

  Optimal, within the tolerance of 0.01%.
  No split returns more than 3,150.00, so at most 0.00 (0%) is left to gain.

  Dropped channel  Worthwhile at  Would get
  Posters               2,000.00   1,000.00  in place of Flyers

  """

test "a campaign is read from a file or from standard input" with scenarios {
  with_tool(() => {
    expect run_command("lumps") == CommandResult { stdout: lumps_report }
    expect run_command("-", input: lumps) == CommandResult { stdout: lumps_report }
  })
}

test "the JSON report has the same facts" with scenarios {
  with_tool(() => {
    expect run_command("lumps --json") == CommandResult { stdout: lumps_json }
    expect run_command("lumps --json --up-to 1600").stdout.contains(`"outlook": "none_found"`)
    expect run_command("- --json", input: lumps.replace("1200", "999")).stdout
      .contains("unaffordable")
    expect run_command("- --json", input: lumps.replace("2000", "0")).stdout.contains("worthless")
  })
}

test "another budget can be tried" with scenarios {
  with_tool(() => {
    expect run_command("lumps --budget 2500").stdout
      .contains("Street  1,200.00  1,200.00  at its limit")
    expect run_command("lumps --budget 0").stdout.contains("so at most 0.000000 is left to gain")
  })
}

test "the look for thresholds can be limited or skipped" with scenarios {
  with_tool(() => {
    expect run_command("lumps --up-to 1999.99").stdout
      .ends_with("Posters             none found             at budgets up to 1,999.99\n")
    expect run_command("lumps --up-to 0").stdout.ends_with("is left to gain.\n")
    expect run_command("lumps --up-to 1500").stdout.ends_with("is left to gain.\n")

    rough = run_command("lumps --scan-nodes 1")
    expect rough.exit_code == 0
    expect rough.stdout.contains(" ~2,000.00 ") and rough.stdout.contains("~ is rough")
  })
}

test "a channel that can never be funded is explained" with scenarios {
  with_tool(() => {
    expect run_command("-", input: lumps.replace("1200", "999")).stdout
      .ends_with("never             its limits don't allow a minimum buy\n")
    expect run_command("-", input: lumps.replace("2000", "0")).stdout
      .ends_with("never             it earns nothing within its limits\n")
  })
}

test "small returns keep six places" with scenarios {
  with_tool(() => {
    // It all goes to Radio, which returns 9 tanh(1).
    expect run_command("every --budget 10").stdout.contains("Total    10.00  6.854347\n")
  })
}

test "a gap is optimal only within the tolerance" with scenarios {
  with_tool(() => {
    // Before any cut, the envelopes promise half of the posters' return for 500: 4,000 in all.
    // The split returns 3,150.
    cut_short = run_command("lumps --max-nodes 1")
    expect cut_short.exit_code == 1
    expect cut_short.stdout.contains("the tolerance of 0.01%: the search reached --max-nodes.")
    expect cut_short.stdout.contains("more than 4,000.00, so at most 850.00 (26.9842%) is left")
    expect run_command("lumps --max-nodes 1 --tolerance 26.9841").exit_code == 1
    expect run_command("lumps --max-nodes 1 --tolerance 26.9842").exit_code == 0
  })
}

test "a split that's within the tolerance is optimal, even if the search gave up" with scenarios {
  // The search gives up with Radio's 600, far below the bound. Print is funded from what's left.
  input = """
    \{"budget": 1000, "channels": [
      \{"name": "Radio", "min_buy": 600, "curve": \{"type": "points", "points": [[600, 600]]}},
      \{"name": "TV", "min_buy": 500, "curve": \{"type": "points", "points": [[500, 450]]}},
      \{"name": "Print", "min_buy": 400, "curve": \{"type": "points", "points": [[400, 300]]}}]}
    """
  with_tool(() => {
    cut_short = run_command("- --max-nodes 1 --tolerance 10", input: input)
    expect cut_short.exit_code == 0 and cut_short.stdout.contains("Optimal, within")
    expect cut_short.stdout.contains("than 960.000000, so at most 60.000000 (6.6667%) is left")
  })
}

test "a smooth curve can't be bracketed exactly" with scenarios {
  with_tool(() => {
    exact = run_command("every --tolerance 0")
    expect exact.exit_code == 1
    expect exact.stdout.contains("the tolerance of 0%: the rest of the gap is rounding.")
  })
}

test "bad input is refused" with scenarios {
  with_tool(() => {
    expect run_command("x")
      == CommandResult { exit_code: 2, stderr: "splitter: \"x\": no such file or folder\n" }
    expect run_command("-", input: lumps.replace("Flyers\"]", "TV\"]")) == CommandResult {
      exit_code: 2,
      stderr: "splitter: group \"Street\": there's no channel named \"TV\"\n",
    }

    for options in ["--budget -1", "--budget 0.001", "--tolerance 101", "--max-nodes 0"] {
      refused = run_command("lumps {options}")
      expect refused.exit_code == 2 and refused.stdout.is_empty()
    }
  })
}

test "with no channels, nothing is spent" with scenarios {
  with_tool(() => {
    empty = run_command("-", input: `{"budget": 5, "channels": []}`)
    expect empty.exit_code == 0 and empty.stdout.contains("Unspent   5.00\n")
  })
}

test "a reader that goes away ends the tool with 141" with scenarios {
  with_tool(() => {
    process = start_command("lumps")
    process.close_output()
    expect process.wait_for_exit(1m) == 141
  })
}

const rivals = """
  \{"budget": 700, "channels": [
    \{"name": "Radio", "min_buy": 600, "curve": \{"type": "points", "points": [[600, 660]]}},
    \{"name": "Print", "min_buy": 1000, "curve": \{"type": "points", "points": [[1000, 1000]]}}]}
  """

test "the look for thresholds uses the tolerance that was asked for" with scenarios {
  with_tool(() => {
    expect run_command("-", input: rivals).stdout
      .ends_with("Print                 1,000.00   1,000.00  in place of Radio\n")

    // A loose search settles for Radio's 660, until the envelopes promise more than twice that.
    expect run_command("- --tolerance 100 --budget 1000", input: rivals).stdout
      .contains("Print        0.00    0.000000  dropped\n")
    expect run_command("- --tolerance 100", input: rivals).stdout
      .ends_with("Print                 1,261.00   1,000.00  in place of Radio\n")
  })
}

test "the look for thresholds uses a tolerance that's finer than the default" with scenarios {
  // Beside this channel's return, the choice between the other two is within 0.01%.
  giant = `{"name": "TV", "min_buy": 1, "curve": {"type": "points", "points": [[1, 1e8]]}}`
  input = rivals.replace(`"channels": [`, `"channels": [` + giant + ",")
  with_tool(() => {
    expect run_command("-", input: input).stdout.ends_with(" 1,601.00   1,000.00\n")
    expect run_command("- --tolerance 0", input: input).stdout
      .ends_with(" 1,001.00   1,000.00  in place of Radio\n")
  })
}

test "the look for thresholds gives up as soon as a run would" with scenarios {
  with_tool(() => {
    for options in ["--max-nodes 1", "--scan-nodes 1"] {
      expect run_command("- {options}", input: rivals).stdout.contains(" ~1,600.00 ")
      expect run_command("- {options} --json", input: rivals).stdout.contains(`"rough": true`)
    }
  })
}

// Returns the rows of one of a text report's tables, as words and with no commas.
fn rows_under(report: Str, heading: Str) -> List<List<Text>> {
  section = report.split_text("\n\n").first_where(part => part.starts_with(heading)) else return []
  lines = section.replace(",", "").lines()
  lines[1..]
    .filter(line => not line.starts_with("~ is rough"))
    .map(line => line.words().map(word => Text(word)))
}

// Rule 6 of NOTES.md, as a user would try it.
test "a run with the same options funds a channel at the budget that it's worthwhile at" (seed: u64)
    with scenarios {
  var rng = random.new(seed)
  scale = 100 + of_any_size(edit rng, max_cents - 100)
  input = file_for(named(with_and_without_hurdle(varied_campaign(seed, scale), seed)))
  effort = varied_effort(edit rng)
  var options = "--tolerance {effort.tolerance} --max-nodes {effort.max_nodes}"
  budget = Money.units(scale / 8 + rng.below(scale / 4))
  look = "--scan-nodes {[3, 25, 2_000][rng.below(3)]}"
    + if rng.below(2) == 0 { " --up-to {Money.units(scale)}" } else { "" }
  step = each(1, of_any_size(edit rng, scale / 4))
  if step > 1 { options += " --round {Money.units(step)}" }

  with_tool(() => {
    first = run_command("- {options} --budget {budget} {look}", input: input)
    expect first.exit_code <= 1
    for row in rows_under(first.stdout, "Dropped channel") {
      if row[1] is "never" | "none" or row[1].starts_with("~") { continue }

      again = run_command("- {options} --budget {row[1]} --up-to 0", input: input)
      expect row[2].replace(".", "").to_int() is some(cents) and cents > 0 and cents % step == 0
      expect rows_under(again.stdout, "Channel")
        .any(funded => funded[0] == row[0] and funded[1] == row[2])
    }
  })
}

type Amount = Decimal(6)

// The parts of the JSON report that rules 1 to 5 and 7 to 9 are about.
data Printed {
  budget: Money,
  unspent: Money,
  total: Amount,
  surplus: Amount?,
  bound: Amount,
  gap: Amount,
  optimal: Bool,
  channels: List<PrintedSpend>,
  groups: List<PrintedSpend>,
}

data PrintedSpend { name: Text, spend: Money, earned: Amount?, surplus: Amount? }

Printed is Json { total as "return" }
PrintedSpend is Json { earned as "return" }

// Expects both reports to keep rules 1 to 5 and 7 to 9 of NOTES.md. Some split is known to have a
// surplus of `reachable`.
fn expect_true_reports(campaign: Campaign, effort: Effort, reachable: Int) {
  input = file_for(named(campaign))
  command = "- --tolerance {effort.tolerance} --max-nodes {effort.max_nodes} --up-to 0"
    + (campaign.step.map(step => " --round {Money.units(step)}") else "")
  as_json = run_command("{command} --json", input: input)
  printed = json.decode<Printed>(as_json.stdout) catch e { panic("{e}") }
  spends = printed.channels.map(row => Int(row.spend.units))
  expect spends.sum() + printed.unspent.units == printed.budget.units
  expect printed.budget.units == campaign.budget and keeps_the_rules(campaign, spends)

  has_hurdle = campaign.hurdle is not none
  var total = 0, surplus = 0, by_group = campaign.groups.map(_ => 0)
  for i, each_channel in campaign.channels {
    expect spends[i] % (campaign.step else 1) == 0
    expect printed.channels[i].earned == Amount.units(each_channel.curve.response(spends[i]))
    total += each_channel.curve.response(spends[i])
    kept = Int(surplus_of(campaign, i, spends[i]))
    expect kept > 0 or spends[i] == 0
    expect printed.channels[i].surplus == if has_hurdle { Amount.units(kept) } else { none }
    surplus += kept
    for g in each_channel.groups { by_group[g] += spends[i] }
  }

  expect printed.groups.map(row => Int(row.spend.units)) == by_group
  expect printed.total.units == total and printed.gap.units == printed.bound.units - surplus
  expect printed.surplus == if has_hurdle { Amount.units(surplus) } else { none }
  expect printed.bound.units >= reachable
  expect printed.optimal
    == (i128(printed.gap.units) * 1_000_000 <= i128(total) * effort.tolerance.units)

  as_text = run_command(command, input: input)
  expect as_text.stdout.contains("Optimal") == printed.optimal
  expect not as_text.stdout.contains("got stuck")
  expect as_text.exit_code == as_json.exit_code and as_json.exit_code == u8(not printed.optimal)
  expect rows_under(as_text.stdout, "Channel").map(row => "{row[0]} {row[1]}")
    == printed.channels.map(row => "{row.name} {row.spend}")
      + ["Unspent {printed.unspent}", "Total {printed.budget}"]
  expect rows_under(as_text.stdout, "Group").map(row => "{row[0]} {row[1]}")
    == printed.groups.map(row => "{row.name} {row.spend}")

  lead_in = if has_hurdle { "has a surplus above " } else { "returns more than " }
  (_, some(rest)) = as_text.stdout.cut_text(lead_in) else panic("a bound is shown")
  expect Amount.read(rest.cut_text(", so").0.replace(",", "")) is some(shown)
    and shown >= printed.bound
}

test "what's printed of a small campaign keeps the rules, and no split beats its bound" (seed: u64)
    with scenarios {
  var rng = random.new(seed)
  campaign = with_and_without_hurdle(varied_campaign(seed, 16), seed)
  effort = varied_effort(edit rng)
  with_tool(() => expect_true_reports(campaign, effort, best_by_brute_force(campaign)))
}

test "what's printed at any scale keeps the rules, and a finer search doesn't beat its bound" (
  seed: u64,
) with scenarios {
  var rng = random.new(seed)
  campaign = with_and_without_hurdle(varied_campaign(seed, of_any_size(edit rng, max_cents)), seed)
  effort = varied_effort(edit rng)
  (finer, _) = plan.best_split(campaign, Effort { tolerance: 0.0001, max_nodes: 1_000 })
  with_tool(() => expect_true_reports(campaign, effort, Int(finer.surpluses(campaign).sum())))
}

test "what's printed of a rounded split keeps the rules, and is true of its spends" (seed: u64)
    with scenarios {
  var rng = random.new(seed)
  campaign = with_and_without_hurdle(varied_campaign(seed, of_any_size(edit rng, max_cents)), seed)
  effort = varied_effort(edit rng)
  unrounded = plan.best(campaign, effort)
  with_tool(() => expect_true_reports(with_step(campaign, seed), effort, unrounded.surplus))
}

const three_channels = """
  \{"budget": 100000, "hurdle": 1.5, "channels": [
    \{"name": "Search",
     "curve": \{"type": "points", "points": [[10000, 40000], [30000, 80000], [60000, 110000]]}},
    \{"name": "Social",
     "curve": \{"type": "points", "points": [[10000, 5000], [20000, 50000], [40000, 60000]]}},
    \{"name": "Print", "min_buy": 5000,
     "curve": \{"type": "points", "points": [[20000, 24000]]}}]}
  """

test "a hurdle keeps the money that doesn't beat it" with scenarios {
  stdout = """
    Channel       Spend      Return    Surplus  Average  Marginal
    Search    30,000.00   80,000.00  35,000.00   2.6667    2.0000
    Social    20,000.00   50,000.00  20,000.00   2.5000    4.5000
    Print          0.00        0.00       0.00                     dropped
    Unspent   50,000.00
    Total    100,000.00  130,000.00  55,000.00

    Optimal, within the tolerance of 0%.
    At a hurdle of 1.5, no split has a surplus above 55,000.00, so at most 0.00 (0%) is left to gain.

    Dropped channel  Worthwhile at  Would get
    Print                    never             it doesn't beat the hurdle

    """
  with_tool(() => {
    expect run_command("--tolerance 0 -", input: three_channels) == CommandResult { stdout }
  })
}

test "--hurdle overrides the file's, even with 0" with scenarios {
  stdout = """
    Channel       Spend      Return     Surplus  Average  Marginal
    Search    60,000.00  110,000.00  110,000.00   1.8333    1.0000
    Social    20,000.00   50,000.00   50,000.00   2.5000    4.5000
    Print     20,000.00   24,000.00   24,000.00   1.2000    1.2000
    Unspent        0.00
    Total    100,000.00  184,000.00  184,000.00

    Optimal, within the tolerance of 0%.
    At a hurdle of 0, no split has a surplus above 184,000.00, so at most 0.00 (0%) is left to gain.

    """
  with_tool(() => {
    expect run_command("--tolerance 0 --hurdle 0 -", input: three_channels)
      == CommandResult { stdout }
  })
}

test "money that only breaks even stays unspent" with scenarios {
  input = """
    \{"budget": 100000, "channels": [
      \{"name": "Search",
       "curve": \{"type": "points", "points": [[10000, 40000], [30000, 80000], [60000, 110000]]}},
      \{"name": "Radio", "min_buy": 10000,
       "curve": \{"type": "points", "points": [[10000, 20000]]}},
      \{"name": "TV", "min_buy": 30000,
       "curve": \{"type": "points", "points": [[20000, 70000], [50000, 85000]]}},
      \{"name": "Flyers", "curve": \{"type": "points", "points": [[5000, 0]]}}]}
    """
  stdout = """
    Channel       Spend      Return    Surplus  Average  Marginal
    Search    10,000.00   40,000.00  20,000.00   4.0000    4.0000
    Radio          0.00        0.00       0.00                     dropped
    TV        30,000.00   75,000.00  15,000.00   2.5000    0.5000  at its minimum buy
    Flyers         0.00        0.00       0.00                     dropped
    Unspent   60,000.00
    Total    100,000.00  115,000.00  35,000.00

    Optimal, within the tolerance of 0%.
    At a hurdle of 2, no split has a surplus above 35,000.00, so at most 0.00 (0%) is left to gain.

    Dropped channel  Worthwhile at  Would get
    Radio                    never             it doesn't beat the hurdle
    Flyers                   never             it earns nothing within its limits

    """
  with_tool(() => {
    expect run_command("--tolerance 0 --hurdle 2 -", input: input) == CommandResult { stdout }
  })
}

test "worthwhile budgets are found under the same hurdle" with scenarios {
  input = """
    \{"budget": 50000, "hurdle": 1.5, "channels": [
      \{"name": "TV", "min_buy": 50000,
       "curve": \{"type": "points", "points": [[50000, 100000]]}},
      \{"name": "Search", "min_buy": 20000,
       "curve": \{"type": "points", "points": [[20000, 70000]]}}]}
    """
  stdout = """
    Channel      Spend     Return    Surplus  Average  Marginal
    TV            0.00       0.00       0.00                     dropped
    Search   20,000.00  70,000.00  40,000.00   3.5000    3.5000  at its minimum buy
    Unspent  30,000.00
    Total    50,000.00  70,000.00  40,000.00

    Optimal, within the tolerance of 0%.
    At a hurdle of 1.5, no split has a surplus above 40,000.00, so at most 0.00 (0%) is left to gain.

    Dropped channel  Worthwhile at  Would get
    TV                   70,000.00  50,000.00

    """
  with_tool(() => {
    expect run_command("--tolerance 0 -", input: input) == CommandResult { stdout }
  })
}

test "every kind of curve has an average and a marginal return" with scenarios {
  input = """
    \{"budget": 80000, "hurdle": 1.25, "channels": [
      \{"name": "Social", "min_buy": 20000, "max_spend": 20000,
       "curve": \{"type": "hill", "saturation": 100000, "half_spend": 20000, "steepness": 2}},
      \{"name": "Video", "min_buy": 30000, "max_spend": 30000,
       "curve": \{"type": "logistic", "saturation": 90000, "midpoint": 20000, "width": 10000}},
      \{"name": "Search",
       "curve": \{"type": "points", "points": [[10000, 40000], [30000, 80000], [60000, 110000]]}}],
     "groups": [\{"name": "Digital", "limit": 45000, "channels": ["Search", "Social"]}]}
    """
  stdout = """
    Channel      Spend      Return    Surplus  Average  Marginal
    Social   20,000.00   50,000.00  25,000.00   2.5000    2.5000  at its maximum
    Video    30,000.00   62,519.52  25,019.52   2.0840    2.0090  at its maximum
    Search   25,000.00   70,000.00  38,750.00   2.8000    2.0000
    Unspent   5,000.00
    Total    80,000.00  182,519.52  88,769.52

    Group        Spend      Limit
    Digital  45,000.00  45,000.00  at its limit

    Optimal, within the tolerance of 0%.
    At a hurdle of 1.25, no split has a surplus above 88,769.52, so at most 0.00 (0%) is left to gain.

    """
  with_tool(() => {
    expect run_command("--tolerance 0 -", input: input) == CommandResult { stdout }
  })
}

test "if every channel falls short, nothing is spent of any budget" with scenarios {
  input = """
    \{"budget": 150000, "channels": [
      \{"name": "Search", "min_buy": 1000,
       "curve": \{"type": "hill", "saturation": 160000, "half_spend": 25000, "steepness": 1.4}},
      \{"name": "Email",
       "curve": \{"type": "logistic", "saturation": 40000, "midpoint": 0, "width": 8000}}]}
    """
  stdout = """
    Channel                 Spend    Return   Surplus  Average  Marginal
    Search                   0.00  0.000000  0.000000                     dropped
    Email                    0.00  0.000000  0.000000                     dropped
    Unspent  1,000,000,000,000.00
    Total    1,000,000,000,000.00  0.000000  0.000000

    Optimal, within the tolerance of 0.01%.
    At a hurdle of 4, no split has a surplus above 0.000000, so at most 0.000000 is left to gain.

    Dropped channel  Worthwhile at  Would get
    Search                   never             it doesn't beat the hurdle
    Email                    never             it doesn't beat the hurdle

    """
  with_tool(() => {
    expect run_command("--hurdle 4 --budget 1000000000000 -", input: input)
      == CommandResult { stdout }
  })
}

test "the JSON report has the hurdle and the surpluses" with scenarios {
  input = """
    \{"budget": 50000, "hurdle": 1.5, "channels": [
      \{"name": "Search",
       "curve": \{"type": "points", "points": [[10000, 40000], [30000, 80000], [60000, 110000]]}},
      \{"name": "Print", "curve": \{"type": "points", "points": [[20000, 24000]]}}]}
    """
  stdout = """
    \{
      "budget": 50000.00,
      "hurdle": 1.5000,
      "unspent": 20000.00,
      "return": 80000.000000,
      "surplus": 35000.000000,
      "bound": 35000.000000,
      "gap": 0.000000,
      "tolerance_percent": 0.0000,
      "optimal": true,
      "nodes": 1,
      "channels": [
        \{
          "name": "Search",
          "spend": 30000.00,
          "return": 80000.000000,
          "surplus": 35000.000000,
          "average": 2.6667,
          "marginal": 2.0000
        },
        \{
          "name": "Print",
          "spend": 0.00,
          "return": 0.000000,
          "surplus": 0.000000,
          "average": null,
          "marginal": null
        }
      ],
      "groups": [],
      "thresholds": [
        \{
          "outlook": "below_hurdle",
          "channel": "Print"
        }
      ]
    }

    """
  with_tool(() => {
    expect run_command("--tolerance 0 --json -", input: input) == CommandResult { stdout }
  })
}

test "a bad hurdle is refused, even in a file whose hurdle is overridden" with scenarios {
  too_fine = three_channels.replace("1.5", "1.23456")
  with_tool(() => {
    for command in [
      "-",
      "- --hurdle 1",
      "lumps --hurdle -1",
      "lumps --hurdle 1.23456",
      "lumps --hurdle 1000000.0001",
      "lumps --hurdle high",
    ] {
      refused = run_command(command, input: too_fine)
      expect refused.exit_code == 2
        and refused.stdout.is_empty()
        and refused.stderr.contains("hurdle")
    }
  })
}

test "the spring campaign is rounded to thousands" with scenarios {
  stdout = """
    Channel            Spend      Return
    Search         29,000.00   88,281.74
    Social         37,000.00   75,378.36
    Online video   57,000.00  130,062.90
    TV                  0.00        0.00  dropped
    Radio          27,000.00   36,300.00
    Print               0.00        0.00  dropped
    Unspent             0.00
    Total         150,000.00  330,023.01

    Group         Spend       Limit
    Digital  123,000.00  140,000.00
    Video     57,000.00  260,000.00

    Spends are rounded to multiples of 1,000.00.
    Optimal, within the tolerance of 0.01%.
    No split returns more than 330,029.24, so at most 6.24 (0.0019%) is left to gain.

    """
  with_tool(() => {
    expect run_command("--round 1000 --tolerance 0.01 --up-to 0 -", input: spring)
      == CommandResult { stdout }
  })
}

test "money that rounding frees goes where it earns the most" with scenarios {
  input = """
    \{"budget": 60300, "channels": [
      \{"name": "Search",
       "curve": \{"type": "points", "points": [[20400, 102000], [50400, 132000]]}},
      \{"name": "Social",
       "curve": \{"type": "points", "points": [[15700, 31400], [35700, 41400]]}},
      \{"name": "Radio", "curve": \{"type": "points", "points": [[40000, 60000]]}}]}
    """
  stdout = """
    Channel      Spend      Return
    Search   21,000.00  102,600.00
    Social   15,000.00   30,000.00
    Radio    24,000.00   36,000.00
    Unspent     300.00
    Total    60,300.00  168,600.00

    Spends are rounded to multiples of 1,000.00.
    Optimal, within the tolerance of 1%.
    No split returns more than 169,700.00, so at most 1,100.00 (0.6525%) is left to gain.

    """
  with_tool(() => {
    expect run_command("--round 1000 --tolerance 1 -", input: input) == CommandResult { stdout }
  })
}

test "on a tie, freed money goes to the channel that's listed first" with scenarios {
  input = """
    \{"budget": 21000, "channels": [
      \{"name": "North",
       "curve": \{"type": "points", "points": [[10500, 21000], [20500, 31000]]}},
      \{"name": "South",
       "curve": \{"type": "points", "points": [[10500, 21000], [20500, 31000]]}}]}
    """
  stdout = """
    Channel      Spend     Return
    North    11,000.00  21,500.00
    South    10,000.00  20,000.00
    Unspent       0.00
    Total    21,000.00  41,500.00

    Spends are rounded to multiples of 1,000.00.
    Optimal, within the tolerance of 2%.
    No split returns more than 42,000.00, so at most 500.00 (1.2049%) is left to gain.

    """
  with_tool(() => {
    expect run_command("--round 1000 --tolerance 2 -", input: input) == CommandResult { stdout }
  })
}

test "under a hurdle, freed money is spent only if it raises a surplus" with scenarios {
  input = """
    \{"budget": 50000, "hurdle": 1.5, "channels": [
      \{"name": "Search",
       "curve": \{"type": "points", "points": [[20200, 80800], [30200, 90800]]}},
      \{"name": "Social", "curve": \{"type": "points", "points": [[10700, 21400]]}}]}
    """
  stdout = """
    Channel      Spend      Return    Surplus  Average  Marginal
    Search   21,000.00   81,600.00  50,100.00   3.8857    1.0000
    Social   10,000.00   20,000.00   5,000.00   2.0000    2.0000
    Unspent  19,000.00
    Total    50,000.00  101,600.00  55,100.00

    Spends are rounded to multiples of 1,000.00.
    Optimal, within the tolerance of 1%.
    At a hurdle of 1.5, no split has a surplus above 55,850.00, so at most 750.00 (0.7382%) is left to gain.

    """
  with_tool(() => {
    expect run_command("--round 1000 --tolerance 1 -", input: input) == CommandResult { stdout }
  })
}

test "a channel that's rounded to nothing is dropped" with scenarios {
  input = """
    \{"budget": 30000, "channels": [
      \{"name": "Search",
       "curve": \{"type": "points", "points": [[29800, 89400], [39800, 99400]]}},
      \{"name": "Flyers", "curve": \{"type": "points", "points": [[200, 400]]}}]}
    """
  stdout = """
    Channel      Spend     Return
    Search   30,000.00  89,600.00
    Flyers        0.00       0.00  dropped
    Unspent       0.00
    Total    30,000.00  89,600.00

    Spends are rounded to multiples of 1,000.00.
    Optimal, within the tolerance of 1%.
    No split returns more than 89,800.00, so at most 200.00 (0.2233%) is left to gain.

    """
  with_tool(() => {
    expect run_command("--round 1000 --tolerance 1 --up-to 0 -", input: input)
      == CommandResult { stdout }
  })
}

test "rounding leaves spends that are multiples already" with scenarios {
  input = """
    \{"budget": 50000, "hurdle": 1.5, "channels": [
      \{"name": "TV", "min_buy": 50000,
       "curve": \{"type": "points", "points": [[50000, 100000]]}},
      \{"name": "Search", "min_buy": 20000,
       "curve": \{"type": "points", "points": [[20000, 70000]]}}]}
    """
  stdout = """
    Channel      Spend     Return    Surplus  Average  Marginal
    TV            0.00       0.00       0.00                     dropped
    Search   20,000.00  70,000.00  40,000.00   3.5000    3.5000  at its minimum buy
    Unspent  30,000.00
    Total    50,000.00  70,000.00  40,000.00

    Spends are rounded to multiples of 5,000.00.
    Optimal, within the tolerance of 0%.
    At a hurdle of 1.5, no split has a surplus above 40,000.00, so at most 0.00 (0%) is left to gain.

    Dropped channel  Worthwhile at  Would get
    TV                   70,000.00  50,000.00

    """
  with_tool(() => {
    expect run_command("--round 5000 --tolerance 0 -", input: input) == CommandResult { stdout }
  })
}

test "the JSON report has the amount that spends are rounded to" with scenarios {
  input = """
    \{"budget": 10250.75, "channels": [
      \{"name": "Search", "curve": \{"type": "points", "points": [[20000, 40000]]}}]}
    """
  stdout = """
    \{
      "budget": 10250.75,
      "round": 2.50,
      "unspent": 0.75,
      "return": 20500.000000,
      "bound": 20501.500000,
      "gap": 1.500000,
      "tolerance_percent": 0.0100,
      "optimal": true,
      "nodes": 1,
      "channels": [
        \{
          "name": "Search",
          "spend": 10250.00,
          "return": 20500.000000
        }
      ],
      "groups": [],
      "thresholds": []
    }

    """
  with_tool(() => {
    expect run_command("--round 2.5 --json -", input: input) == CommandResult { stdout }
  })
}

test "--round takes only amounts from a cent to a trillion" with scenarios {
  with_tool(() => {
    for amount in ["0", "-1", "0.001", "2.505", "1000000000000.01", "some"] {
      refused = run_command("lumps --round {amount}")
      expect refused.exit_code == 2
        and refused.stdout.is_empty()
        and refused.stderr.contains("round")
    }

    expect run_command("lumps --round 0.01").stdout
      == lumps_report.replace("Optimal", "Spends are rounded to multiples of 0.01.\nOptimal")

    nothing_spent = run_command("lumps --round 1000000000000")
    expect nothing_spent.exit_code == 1 and nothing_spent.stdout.contains("Unspent  1,500.00\n")
    expect nothing_spent.stdout.contains("0.01%: the rest of the gap is rounding.")
  })
}

test "a spend goes up to a multiple at another channel's expense, if that pays" with scenarios {
  input = """
    \{"budget": 50000, "channels": [
      \{"name": "TV", "min_buy": 15500, "curve": \{"type": "points", "points": [[15500, 62000]]}},
      \{"name": "Radio", "min_buy": 10500,
       "curve": \{"type": "points", "points": [[10500, 40000]]}},
      \{"name": "Search", "curve": \{"type": "points", "points": [[100000, 150000]]}}]}
    """
  stdout = """
    Channel      Spend      Return
    TV       16,000.00   62,000.00
    Radio    11,000.00   40,000.00
    Search   23,000.00   34,500.00
    Unspent       0.00
    Total    50,000.00  136,500.00

    Spends are rounded to multiples of 1,000.00.
    Not shown to be within the tolerance of 0.01%: the rest of the gap is rounding.
    No split returns more than 138,000.00, so at most 1,500.00 (1.099%) is left to gain.

    """
  with_tool(() => {
    expect run_command("--round 1000 -", input: input) == CommandResult { exit_code: 1, stdout }
  })
}

test "a spend doesn't go up to a multiple if the money earns more elsewhere" with scenarios {
  input = """
    \{"budget": 20000, "channels": [
      \{"name": "Search", "curve": \{"type": "points", "points": [[9000, 90000]]}},
      \{"name": "Print", "min_buy": 11000,
       "curve": \{"type": "points", "points": [[11000, 12000]]}}]}
    """
  stdout = """
    Channel      Spend     Return
    Search   10,000.00  90,000.00
    Print         0.00       0.00  dropped
    Unspent  10,000.00
    Total    20,000.00  90,000.00

    Spends are rounded to multiples of 10,000.00.
    Not shown to be within the tolerance of 0.01%: the rest of the gap is rounding.
    No split returns more than 102,000.00, so at most 12,000.00 (13.3334%) is left to gain.

    Dropped channel  Worthwhile at  Would get
    Print                30,000.00  20,000.00

    """
  with_tool(() => {
    expect run_command("--round 10000 -", input: input) == CommandResult { exit_code: 1, stdout }
  })
}

test "the money for a minimum buy that can't go up goes to another channel" with scenarios {
  input = """
    \{"budget": 50500, "channels": [
      \{"name": "TV", "min_buy": 50500,
       "curve": \{"type": "points", "points": [[50500, 200000]]}},
      \{"name": "Search", "min_buy": 5000,
       "curve": \{"type": "points", "points": [[100000, 300000]]}}]}
    """
  stdout = """
    Channel      Spend      Return
    TV            0.00        0.00  dropped
    Search   50,000.00  150,000.00
    Unspent     500.00
    Total    50,500.00  150,000.00

    Spends are rounded to multiples of 1,000.00.
    Not shown to be within the tolerance of 0.01%: the rest of the gap is rounding.
    No split returns more than 200,000.00, so at most 50,000.00 (33.3334%) is left to gain.

    Dropped channel  Worthwhile at  Would get
    TV                   51,000.00  51,000.00  in place of Search

    """
  with_tool(() => {
    expect run_command("--round 1000 -", input: input) == CommandResult { exit_code: 1, stdout }
  })
}

test "the money for a fixed price that isn't a multiple goes to another channel" with scenarios {
  input = """
    \{"budget": 100000, "channels": [
      \{"name": "TV", "min_buy": 80500, "max_spend": 80500,
       "curve": \{"type": "points", "points": [[80500, 240000]]}},
      \{"name": "Radio", "min_buy": 30000,
       "curve": \{"type": "points", "points": [[100000, 200000]]}}]}
    """
  stdout = """
    Channel       Spend      Return
    TV             0.00        0.00  dropped
    Radio    100,000.00  200,000.00
    Unspent        0.00
    Total    100,000.00  200,000.00

    Spends are rounded to multiples of 1,000.00.
    Not shown to be within the tolerance of 0.01%: the rest of the gap is rounding.
    No split returns more than 240,000.00, so at most 40,000.00 (20%) is left to gain.

    Dropped channel  Worthwhile at  Would get
    TV                  none found             at budgets up to 200,000.00

    """
  with_tool(() => {
    expect run_command("--round 1000 --up-to 200000 -", input: input)
      == CommandResult { exit_code: 1, stdout }
  })
}

test "rounding doesn't leave a spend on money that earns nothing" with scenarios {
  input = """
    \{"budget": 20500, "hurdle": 1, "channels": [
      \{"name": "Print",
       "curve": \{"type": "points", "points": [[10000, 30000], [20499.99, 30000], [20500, 60000]]}}]}
    """
  stdout = """
    Channel      Spend     Return    Surplus  Average  Marginal
    Print    10,000.00  30,000.00  20,000.00   3.0000    3.0000
    Unspent  10,500.00
    Total    20,500.00  30,000.00  20,000.00

    Spends are rounded to multiples of 1,000.00.
    Not shown to be within the tolerance of 0.01%: the rest of the gap is rounding.
    At a hurdle of 1, no split has a surplus above 39,500.00, so at most 19,500.00 (65%) is left to gain.

    """
  with_tool(() => {
    expect run_command("--round 1000 -", input: input) == CommandResult { exit_code: 1, stdout }
  })
}

test "both reports say if the search in multiples gave up" with scenarios {
  // Unrounded, the budget buys both. In thousands it buys either, which takes a cut to settle.
  input = """
    \{"budget": 5000, "channels": [
      \{"name": "TV", "min_buy": 2500, "curve": \{"type": "points", "points": [[2500, 9000]]}},
      \{"name": "Radio", "min_buy": 2500, "curve": \{"type": "points", "points": [[2500, 8000]]}}]}
    """
  with_tool(() => {
    command = "- --round 1000 --up-to 0"
    expect run_command(command, input: input).stdout.contains("%: the rest of the gap is rounding.")
    expect not run_command("{command} --json", input: input).stdout.contains("gave_up")

    cut_short = run_command("{command} --max-nodes 1", input: input)
    expect cut_short.exit_code == 1
      and cut_short.stdout.contains("%: the search reached --max-nodes.")
    expect run_command("{command} --max-nodes 1 --json", input: input).stdout
      .contains(`"gave_up": true`)
  })
}

test "a smooth curve is searched exactly in large multiples, but not in cents" with scenarios {
  with_tool(() => {
    expect run_command("- --round 100 --tolerance 0 --up-to 0", input: spring).stdout
      .contains("0%: the rest of the gap is rounding.")
    expect run_command("- --round 0.01 --tolerance 0 --up-to 0", input: spring).stdout
      .contains("0%: the search gave up, as the rest of the gap is rounding.")
  })
}

test "a stray cent doesn't make a channel worthwhile" with scenarios {
  input = """
    \{"budget": 40000, "channels": [
      \{"name": "Radio",
       "curve": \{"type": "points", "points": [[10000, 9000], [20000, 63000], [40000, 90000]]}},
      \{"name": "Print",
       "curve": \{"type": "points", "points": [[30000, 12000], [60000, 84000], [120000, 120000]]}},
      \{"name": "TV",
       "curve": \{"type": "points", "points": [[25000, 19000], [50000, 133000], [100000, 190000]]}}]}
    """
  stdout = """
    Channel      Spend     Return
    Radio    40,000.00  90,000.00
    Print         0.00       0.00  dropped
    TV            0.00       0.00  dropped
    Unspent       0.00
    Total    40,000.00  90,000.00

    Optimal, within the tolerance of 0.01%.
    No split returns more than 90,000.00, so at most 0.00 (0%) is left to gain.

    Dropped channel  Worthwhile at  Would get
    TV                   40,010.00      10.00
    Print               121,000.00  51,000.00

    """
  with_tool(() => {
    expect run_command("-", input: input) == CommandResult { stdout }
  })
}

test "a small channel isn't funded with money that a large one would earn more on" with scenarios {
  input = """
    \{"budget": 20000000, "channels": [
      \{"name": "TV",
       "curve": \{"type": "hill", "saturation": 1e8, "half_spend": 20000000, "steepness": 3}},
      \{"name": "Flyers", "min_buy": 500,
       "curve": \{"type": "logistic", "saturation": 3000, "midpoint": 1000, "width": 100}}]}
    """
  with_tool(() => {
    for options in ["", " --round 100"] {
      rows = rows_under(run_command("- --up-to 0{options}", input: input).stdout, "Channel")
      expect rows[0][1] == "20000000.00" and rows[1][1] == "0.00"
    }
  })
}

test "the look goes on until a curve of points has earned all that it can" with scenarios {
  input = """
    \{"budget": 5000, "channels": [
      \{"name": "TV", "curve": \{"type": "points", "points": [[1000000, 5000000]]}},
      \{"name": "Radio", "curve": \{"type": "points", "points": [[5000, 20000]]}}]}
    """
  stdout = """
    Channel     Spend     Return
    TV       5,000.00  25,000.00
    Radio        0.00       0.00  dropped
    Unspent      0.00
    Total    5,000.00  25,000.00

    Optimal, within the tolerance of 0.01%.
    No split returns more than 25,000.00, so at most 0.00 (0%) is left to gain.

    Dropped channel  Worthwhile at  Would get
    Radio             1,001,000.00   1,000.00

    """
  with_tool(() => {
    expect run_command("-", input: input) == CommandResult { stdout }
  })
}

test "the look goes on until each channel can have a multiple" with scenarios {
  input = """
    \{"budget": 1000, "channels": [
      \{"name": "Flyers", "curve": \{"type": "points", "points": [[1000, 5000]]}}]}
    """
  stdout = """
    Channel     Spend    Return
    Flyers       0.00  0.000000  dropped
    Unspent  1,000.00
    Total    1,000.00  0.000000

    Spends are rounded to multiples of 5,000.00.
    Not shown to be within the tolerance of 0.01%: the rest of the gap is rounding.
    No split returns more than 5,000.000000, so at most 5,000.000000 is left to gain.

    Dropped channel  Worthwhile at  Would get
    Flyers                5,000.00   5,000.00

    """
  with_tool(() => {
    expect run_command("--round 5000 -", input: input) == CommandResult { exit_code: 1, stdout }
  })
}
