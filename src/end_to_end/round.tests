// Runs with --round.
import server/scenarios { CommandResult, run_command }
import ../main { lumps_report, with_tool }

const spring: Str = embed "../../examples/spring.json"

// The option and the reports

test "the spring campaign is rounded to thousands" with scenarios {
  stdout = """
    Channel            Spend      Return
    Search         29,000.00   88,281.74
    Social         37,000.00   75,378.36
    Online video   57,000.00  130,062.90
    TV                  0.00        0.00  dropped
    Radio          27,000.00   36,300.00
    Print               0.00        0.00  dropped
    Unspent             0.00
    Total         150,000.00  330,023.01

    Group         Spend       Limit
    Digital  123,000.00  140,000.00
    Video     57,000.00  260,000.00

    Spends are rounded to multiples of 1,000.00.
    Optimal, within the tolerance of 0.01%.
    No split returns more than 330,029.24, so at most 6.24 (0.0019%) is left to gain.

    """
  with_tool(() => {
    expect run_command("--round 1000 --tolerance 0.01 --up-to 0 -", input: spring)
      == CommandResult { stdout }
  })
}

test "the JSON report has the amount that spends are rounded to" with scenarios {
  input = """
    \{"budget": 10250.75, "channels": [
      \{"name": "Search", "curve": \{"type": "points", "points": [[20000, 40000]]}}]}
    """
  stdout = """
    \{
      "budget": 10250.75,
      "round": 2.50,
      "unspent": 0.75,
      "return": 20500.000000,
      "bound": 20501.500000,
      "gap": 1.500000,
      "tolerance_percent": 0.0100,
      "optimal": true,
      "nodes": 1,
      "channels": [
        \{
          "name": "Search",
          "spend": 10250.00,
          "return": 20500.000000
        }
      ],
      "groups": [],
      "thresholds": []
    }

    """
  with_tool(() => {
    expect run_command("--round 2.5 --json -", input: input) == CommandResult { stdout }
  })
}

test "--round takes only amounts from a cent to a trillion" with scenarios {
  with_tool(() => {
    for amount in ["0", "-1", "0.001", "2.505", "1000000000000.01", "some"] {
      refused = run_command("lumps --round {amount}")
      expect refused.exit_code == 2
        and refused.stdout.is_empty()
        and refused.stderr.contains("round")
    }

    expect run_command("lumps --round 0.01").stdout
      == lumps_report.replace("Optimal", "Spends are rounded to multiples of 0.01.\nOptimal")

    nothing_spent = run_command("lumps --round 1000000000000")
    expect nothing_spent.exit_code == 1 and nothing_spent.stdout.contains("Unspent  1,500.00\n")
    expect nothing_spent.stdout.contains("0.01%: the rest of the gap is rounding.")
  })
}

// Simple rounding

test "rounding leaves spends that are multiples already" with scenarios {
  input = """
    \{"budget": 50000, "hurdle": 1.5, "channels": [
      \{"name": "TV", "min_buy": 50000,
       "curve": \{"type": "points", "points": [[50000, 100000]]}},
      \{"name": "Search", "min_buy": 20000,
       "curve": \{"type": "points", "points": [[20000, 70000]]}}]}
    """
  stdout = """
    Channel      Spend     Return    Surplus  Average  Marginal
    TV            0.00       0.00       0.00                     dropped
    Search   20,000.00  70,000.00  40,000.00   3.5000    3.5000  at its minimum buy
    Unspent  30,000.00
    Total    50,000.00  70,000.00  40,000.00

    Spends are rounded to multiples of 5,000.00.
    Optimal, within the tolerance of 0%.
    At a hurdle of 1.5, no split has a surplus above 40,000.00, so at most 0.00 (0%) is left to gain.

    Dropped channel  Worthwhile at  Would get
    TV                   70,000.00  50,000.00

    """
  with_tool(() => {
    expect run_command("--round 5000 --tolerance 0 -", input: input) == CommandResult { stdout }
  })
}

test "money that rounding frees goes where it earns the most" with scenarios {
  input = """
    \{"budget": 60300, "channels": [
      \{"name": "Search",
       "curve": \{"type": "points", "points": [[20400, 102000], [50400, 132000]]}},
      \{"name": "Social",
       "curve": \{"type": "points", "points": [[15700, 31400], [35700, 41400]]}},
      \{"name": "Radio", "curve": \{"type": "points", "points": [[40000, 60000]]}}]}
    """
  stdout = """
    Channel      Spend      Return
    Search   21,000.00  102,600.00
    Social   15,000.00   30,000.00
    Radio    24,000.00   36,000.00
    Unspent     300.00
    Total    60,300.00  168,600.00

    Spends are rounded to multiples of 1,000.00.
    Optimal, within the tolerance of 1%.
    No split returns more than 169,700.00, so at most 1,100.00 (0.6525%) is left to gain.

    """
  with_tool(() => {
    expect run_command("--round 1000 --tolerance 1 -", input: input) == CommandResult { stdout }
  })
}

test "on a tie, freed money goes to the channel that's listed first" with scenarios {
  input = """
    \{"budget": 21000, "channels": [
      \{"name": "North",
       "curve": \{"type": "points", "points": [[10500, 21000], [20500, 31000]]}},
      \{"name": "South",
       "curve": \{"type": "points", "points": [[10500, 21000], [20500, 31000]]}}]}
    """
  stdout = """
    Channel      Spend     Return
    North    11,000.00  21,500.00
    South    10,000.00  20,000.00
    Unspent       0.00
    Total    21,000.00  41,500.00

    Spends are rounded to multiples of 1,000.00.
    Optimal, within the tolerance of 2%.
    No split returns more than 42,000.00, so at most 500.00 (1.2049%) is left to gain.

    """
  with_tool(() => {
    expect run_command("--round 1000 --tolerance 2 -", input: input) == CommandResult { stdout }
  })
}

test "under a hurdle, freed money is spent only if it raises a surplus" with scenarios {
  input = """
    \{"budget": 50000, "hurdle": 1.5, "channels": [
      \{"name": "Search",
       "curve": \{"type": "points", "points": [[20200, 80800], [30200, 90800]]}},
      \{"name": "Social", "curve": \{"type": "points", "points": [[10700, 21400]]}}]}
    """
  stdout = """
    Channel      Spend      Return    Surplus  Average  Marginal
    Search   21,000.00   81,600.00  50,100.00   3.8857    1.0000
    Social   10,000.00   20,000.00   5,000.00   2.0000    2.0000
    Unspent  19,000.00
    Total    50,000.00  101,600.00  55,100.00

    Spends are rounded to multiples of 1,000.00.
    Optimal, within the tolerance of 1%.
    At a hurdle of 1.5, no split has a surplus above 55,850.00, so at most 750.00 (0.7382%) is left to gain.

    """
  with_tool(() => {
    expect run_command("--round 1000 --tolerance 1 -", input: input) == CommandResult { stdout }
  })
}

test "a channel that's rounded to nothing is dropped" with scenarios {
  input = """
    \{"budget": 30000, "channels": [
      \{"name": "Search",
       "curve": \{"type": "points", "points": [[29800, 89400], [39800, 99400]]}},
      \{"name": "Flyers", "curve": \{"type": "points", "points": [[200, 400]]}}]}
    """
  stdout = """
    Channel      Spend     Return
    Search   30,000.00  89,600.00
    Flyers        0.00       0.00  dropped
    Unspent       0.00
    Total    30,000.00  89,600.00

    Spends are rounded to multiples of 1,000.00.
    Optimal, within the tolerance of 1%.
    No split returns more than 89,800.00, so at most 200.00 (0.2233%) is left to gain.

    """
  with_tool(() => {
    expect run_command("--round 1000 --tolerance 1 --up-to 0 -", input: input)
      == CommandResult { stdout }
  })
}

// Print earns nothing more from 10,000 to 20,000.
const plateau = """
  \{"budget": 20500, "channels": [
    \{"name": "Print",
     "curve": \{"type": "points", "points": [[10000, 30000], [20000, 30000], [20500, 30001]]}}]}
  """

test "an optimal simple rounding may keep money that earns nothing" with scenarios {
  stdout = """
    Channel      Spend     Return
    Print    20,000.00  30,000.00
    Unspent     500.00
    Total    20,500.00  30,000.00

    Spends are rounded to multiples of 1,000.00.
    Optimal, within the tolerance of 0.01%.
    No split returns more than 30,001.00, so at most 1.00 (0.0034%) is left to gain.

    """
  with_tool(() => {
    expect run_command("--round 1000 -", input: plateau) == CommandResult { stdout }
  })
}

test "a simple rounding that isn't optimal gives that money back" with scenarios {
  stdout = """
    Channel      Spend     Return
    Print    10,000.00  30,000.00
    Unspent  10,500.00
    Total    20,500.00  30,000.00

    Spends are rounded to multiples of 1,000.00.
    Not shown to be within the tolerance of 0%: the rest of the gap is rounding.
    No split returns more than 30,001.00, so at most 1.00 (0.0034%) is left to gain.

    """
  with_tool(() => {
    expect run_command("--round 1000 --tolerance 0 -", input: plateau)
      == CommandResult { exit_code: 1, stdout }
  })
}

// The search in multiples

test "a spend goes up to a multiple at another channel's expense, if that pays" with scenarios {
  input = """
    \{"budget": 50000, "channels": [
      \{"name": "TV", "min_buy": 15500, "curve": \{"type": "points", "points": [[15500, 62000]]}},
      \{"name": "Radio", "min_buy": 10500,
       "curve": \{"type": "points", "points": [[10500, 40000]]}},
      \{"name": "Search", "curve": \{"type": "points", "points": [[100000, 150000]]}}]}
    """
  stdout = """
    Channel      Spend      Return
    TV       16,000.00   62,000.00
    Radio    11,000.00   40,000.00
    Search   23,000.00   34,500.00
    Unspent       0.00
    Total    50,000.00  136,500.00

    Spends are rounded to multiples of 1,000.00.
    Not shown to be within the tolerance of 0.01%: the rest of the gap is rounding.
    No split returns more than 138,000.00, so at most 1,500.00 (1.099%) is left to gain.

    """
  with_tool(() => {
    expect run_command("--round 1000 -", input: input) == CommandResult { exit_code: 1, stdout }
  })
}

test "a spend doesn't go up to a multiple if the money earns more elsewhere" with scenarios {
  input = """
    \{"budget": 20000, "channels": [
      \{"name": "Search", "curve": \{"type": "points", "points": [[9000, 90000]]}},
      \{"name": "Print", "min_buy": 11000,
       "curve": \{"type": "points", "points": [[11000, 12000]]}}]}
    """
  stdout = """
    Channel      Spend     Return
    Search   10,000.00  90,000.00
    Print         0.00       0.00  dropped
    Unspent  10,000.00
    Total    20,000.00  90,000.00

    Spends are rounded to multiples of 10,000.00.
    Not shown to be within the tolerance of 0.01%: the rest of the gap is rounding.
    No split returns more than 102,000.00, so at most 12,000.00 (13.3334%) is left to gain.

    Dropped channel  Worthwhile at  Would get
    Print                30,000.00  20,000.00

    """
  with_tool(() => {
    expect run_command("--round 10000 -", input: input) == CommandResult { exit_code: 1, stdout }
  })
}

test "the money for a minimum buy that can't go up goes to another channel" with scenarios {
  input = """
    \{"budget": 50500, "channels": [
      \{"name": "TV", "min_buy": 50500,
       "curve": \{"type": "points", "points": [[50500, 200000]]}},
      \{"name": "Search", "min_buy": 5000,
       "curve": \{"type": "points", "points": [[100000, 300000]]}}]}
    """
  stdout = """
    Channel      Spend      Return
    TV            0.00        0.00  dropped
    Search   50,000.00  150,000.00
    Unspent     500.00
    Total    50,500.00  150,000.00

    Spends are rounded to multiples of 1,000.00.
    Not shown to be within the tolerance of 0.01%: the rest of the gap is rounding.
    No split returns more than 200,000.00, so at most 50,000.00 (33.3334%) is left to gain.

    Dropped channel  Worthwhile at  Would get
    TV                   51,000.00  51,000.00  in place of Search

    """
  with_tool(() => {
    expect run_command("--round 1000 -", input: input) == CommandResult { exit_code: 1, stdout }
  })
}

test "the money for a fixed price that isn't a multiple goes to another channel" with scenarios {
  input = """
    \{"budget": 100000, "channels": [
      \{"name": "TV", "min_buy": 80500, "max_spend": 80500,
       "curve": \{"type": "points", "points": [[80500, 240000]]}},
      \{"name": "Radio", "min_buy": 30000,
       "curve": \{"type": "points", "points": [[100000, 200000]]}}]}
    """
  stdout = """
    Channel       Spend      Return
    TV             0.00        0.00  dropped
    Radio    100,000.00  200,000.00
    Unspent        0.00
    Total    100,000.00  200,000.00

    Spends are rounded to multiples of 1,000.00.
    Not shown to be within the tolerance of 0.01%: the rest of the gap is rounding.
    No split returns more than 240,000.00, so at most 40,000.00 (20%) is left to gain.

    Dropped channel  Worthwhile at  Would get
    TV                  none found             at budgets up to 200,000.00

    """
  with_tool(() => {
    expect run_command("--round 1000 --up-to 200000 -", input: input)
      == CommandResult { exit_code: 1, stdout }
  })
}

test "rounding doesn't leave a spend on money that earns nothing" with scenarios {
  input = """
    \{"budget": 20500, "hurdle": 1, "channels": [
      \{"name": "Print",
       "curve": \{"type": "points", "points": [[10000, 30000], [20499.99, 30000], [20500, 60000]]}}]}
    """
  stdout = """
    Channel      Spend     Return    Surplus  Average  Marginal
    Print    10,000.00  30,000.00  20,000.00   3.0000    3.0000
    Unspent  10,500.00
    Total    20,500.00  30,000.00  20,000.00

    Spends are rounded to multiples of 1,000.00.
    Not shown to be within the tolerance of 0.01%: the rest of the gap is rounding.
    At a hurdle of 1, no split has a surplus above 39,500.00, so at most 19,500.00 (65%) is left to gain.

    """
  with_tool(() => {
    expect run_command("--round 1000 -", input: input) == CommandResult { exit_code: 1, stdout }
  })
}

test "both reports say if the search in multiples gave up" with scenarios {
  // Unrounded, the budget buys both. In thousands it buys either, which takes a cut to settle.
  input = """
    \{"budget": 5000, "channels": [
      \{"name": "TV", "min_buy": 2500, "curve": \{"type": "points", "points": [[2500, 9000]]}},
      \{"name": "Radio", "min_buy": 2500, "curve": \{"type": "points", "points": [[2500, 8000]]}}]}
    """
  with_tool(() => {
    command = "- --round 1000 --up-to 0"
    expect run_command(command, input: input).stdout.contains("%: the rest of the gap is rounding.")
    expect not run_command("{command} --json", input: input).stdout.contains("gave_up")

    cut_short = run_command("{command} --max-nodes 1", input: input)
    expect cut_short.exit_code == 1
      and cut_short.stdout.contains("%: the search reached --max-nodes.")
    expect run_command("{command} --max-nodes 1 --json", input: input).stdout
      .contains(`"gave_up": true`)
  })
}

test "the JSON of a search in multiples that gave up has the bound on all splits" with scenarios {
  input = """
    \{"budget": 5000, "channels": [
      \{"name": "TV", "min_buy": 2500, "curve": \{"type": "points", "points": [[2500, 9000]]}},
      \{"name": "Radio", "min_buy": 2500,
       "curve": \{"type": "points", "points": [[2500, 8000]]}}]}
    """
  stdout = """
    \{
      "budget": 5000.00,
      "round": 1000.00,
      "unspent": 2000.00,
      "return": 9000.000000,
      "bound": 17000.000000,
      "gap": 8000.000000,
      "tolerance_percent": 0.0100,
      "optimal": false,
      "gave_up": true,
      "nodes": 1,
      "channels": [
        \{
          "name": "TV",
          "spend": 3000.00,
          "return": 9000.000000
        },
        \{
          "name": "Radio",
          "spend": 0.00,
          "return": 0.000000
        }
      ],
      "groups": [],
      "thresholds": []
    }

    """
  with_tool(() => {
    expect run_command("--round 1000 --max-nodes 1 --up-to 0 --json -", input: input)
      == CommandResult { exit_code: 1, stdout }
  })
}

test "a smooth curve is searched exactly in large multiples, but not in cents" with scenarios {
  with_tool(() => {
    expect run_command("- --round 100 --tolerance 0 --up-to 0", input: spring).stdout
      .contains("0%: the rest of the gap is rounding.")
    expect run_command("- --round 0.01 --tolerance 0 --up-to 0", input: spring).stdout
      .contains("0%: the search gave up, as the rest of the gap is rounding.")
  })
}
