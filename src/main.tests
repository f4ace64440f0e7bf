// These tests run the real main on a simulated machine, to try its input and output. Those in
// end_to_end/ use the same helpers to try its answers.
import server/scenarios { CommandResult, run_command, start_command }

pub const lumps: Str = embed "../test/data/two_lumps.json"
const lumps_json: Str = embed "../test/data/two_lumps.report.json"
const every_field: Str = embed "../test/data/every_field.json"

pub const lumps_report = """
  Channel     Spend    Return
  Cinema   1,000.00  3,000.00  at its minimum buy
  Posters      0.00      0.00  dropped
  Flyers     300.00    150.00  at its maximum
  Unspent    200.00
  Total    1,500.00  3,150.00

  Group    Spend     Limit
  Street  300.00  1,200.00

  Optimal, within the tolerance of 0.01%.
  No split returns more than 3,150.00, so at most 0.00 (0%) is left to gain.

  Dropped channel  Worthwhile at  Would get
  Posters               2,000.00   1,000.00  in place of Flyers

  """

// Runs a scene on a machine that has the campaign files `lumps` and `every`.
pub fn with_tool(scene: fn()) {
  scenarios.run(main, autostart: false, files: [("lumps", lumps), ("every", every_field)], scene)
}

// Returns the rows of one of a text report's tables, as words and with no commas.
pub fn rows_under(report: Str, heading: Str) -> List<List<Text>> {
  section = report.split_text("\n\n").first_where(part => part.starts_with(heading)) else return []
  lines = section.replace(",", "").lines()
  lines[1..]
    .filter(line => not line.starts_with("~ is rough"))
    .map(line => line.words().map(word => Text(word)))
}

test "a campaign is read from a file or from standard input" with scenarios {
  with_tool(() => {
    expect run_command("lumps") == CommandResult { stdout: lumps_report }
    expect run_command("-", input: lumps) == CommandResult { stdout: lumps_report }
  })
}

test "the JSON report has the same facts" with scenarios {
  with_tool(() => {
    expect run_command("lumps --json") == CommandResult { stdout: lumps_json }
    expect run_command("lumps --json --up-to 1600").stdout.contains(`"outlook": "none_found"`)
    expect run_command("- --json", input: lumps.replace("1200", "999")).stdout
      .contains("unaffordable")
    expect run_command("- --json", input: lumps.replace("2000", "0")).stdout.contains("worthless")
  })
}

test "another budget can be tried" with scenarios {
  with_tool(() => {
    expect run_command("lumps --budget 2500").stdout
      .contains("Street  1,200.00  1,200.00  at its limit")
    expect run_command("lumps --budget 0").stdout.contains("so at most 0.000000 is left to gain")
  })
}

test "small returns keep six places" with scenarios {
  with_tool(() => {
    // It all goes to Radio, which returns 9 tanh(1).
    expect run_command("every --budget 10").stdout.contains("Total    10.00  6.854347\n")
  })
}

test "with no channels, nothing is spent" with scenarios {
  with_tool(() => {
    empty = run_command("-", input: `{"budget": 5, "channels": []}`)
    expect empty.exit_code == 0 and empty.stdout.contains("Unspent   5.00\n")
  })
}

test "bad input is refused" with scenarios {
  with_tool(() => {
    expect run_command("x")
      == CommandResult { exit_code: 2, stderr: "splitter: \"x\": no such file or folder\n" }
    expect run_command("-", input: lumps.replace("Flyers\"]", "TV\"]")) == CommandResult {
      exit_code: 2,
      stderr: "splitter: group \"Street\": there's no channel named \"TV\"\n",
    }

    for options in ["--budget -1", "--budget 0.001", "--tolerance 101", "--max-nodes 0"] {
      refused = run_command("lumps {options}")
      expect refused.exit_code == 2 and refused.stdout.is_empty()
    }
  })
}

test "a group can't list a channel that the campaign lacks" with scenarios {
  input = """
    \{"budget": 1500, "channels": [
      \{"name": "Cinema", "min_buy": 1000,
       "curve": \{"type": "points", "points": [[1000, 3000]]}},
      \{"name": "Posters", "min_buy": 1000,
       "curve": \{"type": "points", "points": [[1000, 2000]]}}],
     "groups": [
      \{"name": "Street", "limit": 1200, "channels": ["Posters", "Flyers"]}]}
    """
  stderr = "splitter: group \"Street\": there's no channel named \"Flyers\"\n"
  with_tool(() => {
    expect run_command("-", input: input) == CommandResult { exit_code: 2, stderr }
  })
}

test "a reader that goes away ends the tool with 141" with scenarios {
  with_tool(() => {
    process = start_command("lumps")
    process.close_output()
    expect process.wait_for_exit(1m) == 141
  })
}
