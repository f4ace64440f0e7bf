import cli
import io
import system
import ./amounts { Hurdle, Money, Step }
import ./campaign { Campaign }
import ./campaign_file
import ./json_report
import ./plan { Plan }
import ./report
import ./search { Effort, NodeCount, Tolerance }
import ./thresholds { Threshold }

// Divides an advertising budget among channels with S-shaped returns.
data Options {
  file: cli.FileOrDash,  // the campaign, in JSON
  budget: Money?,  // split this much, and not the file's budget
  hurdle: Hurdle?,  // spend only where each 1.00 returns more than this
  round: Step?,  // make every spend a whole multiple of this
  tolerance: Tolerance = 0.01,  // the gap from the bound that counts as optimal
  max_nodes: NodeCount = 200_000,  // give up a search after this many ranges
  up_to: Money?,  // look this far for budgets that fund more channels, or 0 not to look
  scan_nodes: NodeCount = 2_000,  // give up each search for those after this many ranges
  json: Bool,  // print JSON instead of tables
}

Options is cli.Cli {
  file as "FILE",
  budget as "--budget AMOUNT",
  hurdle as "--hurdle RATE",
  round as "--round AMOUNT",
  tolerance as "--tolerance PERCENT",
  up_to as "--up-to AMOUNT"
}

table Outcome | exit_code: u8 {
  optimal     | 0
  not_optimal | 1
  bad_input   | 2
  lost_output | 3
}

fn complain(outcome: Outcome, message: Str) -> u8 {
  io.report(outcome.exit_code, "splitter: {system.unquoted_line(message)}")
}

fn read_input(file: cli.FileOrDash) -> List<u8> {
  reader = io.reader_or_stdin(file.path())
  reader.read_all()
}

fn Options.effort(self) -> Effort { Effort { tolerance: @tolerance, max_nodes: @max_nodes } }

fn find_thresholds(campaign: Campaign, best: Plan, options: Options) -> List<Threshold> {
  spec limit = min(options.scan_nodes, options.max_nodes)
  claim every threshold in result {
    threshold.is_true_of(campaign, Effort { tolerance: options.tolerance, max_nodes: limit })
  }

  horizon = options.up_to.map(money => money.units) else thresholds.default_horizon(campaign)
  if options.up_to is not none and horizon <= campaign.budget { return [] }

  effort = Effort { ..options.effort(), max_nodes: min(options.scan_nodes, options.max_nodes) }
  thresholds.find(campaign, best, horizon, effort)
}

fn print_report(campaign: Campaign, best: Plan, options: Options) {
  if options.json {
    found = find_thresholds(campaign, best, options)
    return print(json_report.text(campaign, best, options.effort(), found))
  }

  // The thresholds take far longer than the split, so the split is printed first.
  print(report.of_plan(campaign, best, options.effort()))
  print(report.of_thresholds(campaign, find_thresholds(campaign, best, options)))
}

fn print(text: Str) { io.with_stdout(add => add(text)) }

fn main() -> u8 {
  options = cli.read<Options>("splitter") catch e { return cli.report(e) }
  source = read_input(options.file) catch e { return complain(:bad_input, "{e}") }
  var campaign = campaign_file.parse(source) catch e { return complain(:bad_input, e.message) }
  if options.budget is some(budget) { campaign.budget = budget.units }
  campaign.hurdle = options.hurdle else campaign.hurdle
  if options.round is some(amount) { campaign = campaign.rounded_to(amount.units) }

  best = plan.best(campaign, options.effort())
  print_report(campaign, best, options) catch e {
    return complain(:lost_output, "the output is incomplete: {e}")
  }

  if best.is_optimal() { Outcome.optimal.exit_code } else { Outcome.not_optimal.exit_code }
}
