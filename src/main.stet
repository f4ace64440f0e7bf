import cli
import io
import system
import ./amounts { Money }
import ./campaign_file
import ./plan
import ./report
import ./search { Effort, NodeCount, Tolerance }

// Divides an advertising budget among channels with S-shaped returns.
data Options {
  file: cli.FileOrDash,            // the campaign, in JSON
  budget: Money?,                  // split this much, and not the file's budget
  tolerance: Tolerance = 0.01,     // the gap from the bound that counts as optimal
  max_nodes: NodeCount = 200_000,  // give up a search after this many ranges
}

Options is cli.Cli {
  file as "FILE", budget as "--budget AMOUNT", tolerance as "--tolerance PERCENT"
}

table Outcome | exit_code: u8 {
  optimal     | 0
  not_optimal | 1
  bad_input   | 2
  lost_output | 3
}

fn complain(outcome: Outcome, message: Str) -> u8 {
  io.report(outcome.exit_code, "splitter: {system.unquoted_line(message)}")
}

fn read_input(file: cli.FileOrDash) -> List<u8> {
  reader = io.reader_or_stdin(file.path())
  reader.read_all()
}

fn main() -> u8 {
  options = cli.read<Options>("splitter") catch e { return cli.report(e) }
  source = read_input(options.file) catch e { return complain(:bad_input, "{e}") }
  var campaign = campaign_file.parse(source) catch e { return complain(:bad_input, e.message) }
  if options.budget is some(budget) { campaign.budget = budget.units }

  effort = Effort { tolerance: options.tolerance, max_nodes: options.max_nodes }
  best = plan.best(campaign, effort)
  output = report.text(campaign, best, effort)
  io.with_stdout(add => add(output)) catch e {
    return complain(:lost_output, "the output is incomplete: {e}")
  }

  if best.is_optimal { Outcome.optimal.exit_code } else { Outcome.not_optimal.exit_code }
}
