// Runs with a hurdle, from the file or from --hurdle.
import server/scenarios { CommandResult, run_command }
import ../main { with_tool }

const three_channels = """
  \{"budget": 100000, "hurdle": 1.5, "channels": [
    \{"name": "Search",
     "curve": \{"type": "points", "points": [[10000, 40000], [30000, 80000], [60000, 110000]]}},
    \{"name": "Social",
     "curve": \{"type": "points", "points": [[10000, 5000], [20000, 50000], [40000, 60000]]}},
    \{"name": "Print", "min_buy": 5000,
     "curve": \{"type": "points", "points": [[20000, 24000]]}}]}
  """

test "a hurdle keeps the money that doesn't beat it" with scenarios {
  stdout = """
    Channel       Spend      Return    Surplus  Average  Marginal
    Search    30,000.00   80,000.00  35,000.00   2.6667    2.0000
    Social    20,000.00   50,000.00  20,000.00   2.5000    4.5000
    Print          0.00        0.00       0.00                     dropped
    Unspent   50,000.00
    Total    100,000.00  130,000.00  55,000.00

    Optimal, within the tolerance of 0%.
    At a hurdle of 1.5, no split has a surplus above 55,000.00, so at most 0.00 (0%) is left to gain.

    Dropped channel  Worthwhile at  Would get
    Print                    never             it doesn't beat the hurdle

    """
  with_tool(() => {
    expect run_command("--tolerance 0 -", input: three_channels) == CommandResult { stdout }
  })
}

test "--hurdle overrides the file's, even with 0" with scenarios {
  stdout = """
    Channel       Spend      Return     Surplus  Average  Marginal
    Search    60,000.00  110,000.00  110,000.00   1.8333    1.0000
    Social    20,000.00   50,000.00   50,000.00   2.5000    4.5000
    Print     20,000.00   24,000.00   24,000.00   1.2000    1.2000
    Unspent        0.00
    Total    100,000.00  184,000.00  184,000.00

    Optimal, within the tolerance of 0%.
    At a hurdle of 0, no split has a surplus above 184,000.00, so at most 0.00 (0%) is left to gain.

    """
  with_tool(() => {
    expect run_command("--tolerance 0 --hurdle 0 -", input: three_channels)
      == CommandResult { stdout }
  })
}

test "a bad hurdle is refused, even in a file whose hurdle is overridden" with scenarios {
  too_fine = three_channels.replace("1.5", "1.23456")
  with_tool(() => {
    for command in [
      "-",
      "- --hurdle 1",
      "lumps --hurdle -1",
      "lumps --hurdle 1.23456",
      "lumps --hurdle 1000000.0001",
      "lumps --hurdle high",
    ] {
      refused = run_command(command, input: too_fine)
      expect refused.exit_code == 2
        and refused.stdout.is_empty()
        and refused.stderr.contains("hurdle")
    }
  })
}

test "money that only breaks even stays unspent" with scenarios {
  input = """
    \{"budget": 100000, "channels": [
      \{"name": "Search",
       "curve": \{"type": "points", "points": [[10000, 40000], [30000, 80000], [60000, 110000]]}},
      \{"name": "Radio", "min_buy": 10000,
       "curve": \{"type": "points", "points": [[10000, 20000]]}},
      \{"name": "TV", "min_buy": 30000,
       "curve": \{"type": "points", "points": [[20000, 70000], [50000, 85000]]}},
      \{"name": "Flyers", "curve": \{"type": "points", "points": [[5000, 0]]}}]}
    """
  stdout = """
    Channel       Spend      Return    Surplus  Average  Marginal
    Search    10,000.00   40,000.00  20,000.00   4.0000    4.0000
    Radio          0.00        0.00       0.00                     dropped
    TV        30,000.00   75,000.00  15,000.00   2.5000    0.5000  at its minimum buy
    Flyers         0.00        0.00       0.00                     dropped
    Unspent   60,000.00
    Total    100,000.00  115,000.00  35,000.00

    Optimal, within the tolerance of 0%.
    At a hurdle of 2, no split has a surplus above 35,000.00, so at most 0.00 (0%) is left to gain.

    Dropped channel  Worthwhile at  Would get
    Radio                    never             it doesn't beat the hurdle
    Flyers                   never             it earns nothing within its limits

    """
  with_tool(() => {
    expect run_command("--tolerance 0 --hurdle 2 -", input: input) == CommandResult { stdout }
  })
}

test "if every channel falls short, nothing is spent of any budget" with scenarios {
  input = """
    \{"budget": 150000, "channels": [
      \{"name": "Search", "min_buy": 1000,
       "curve": \{"type": "hill", "saturation": 160000, "half_spend": 25000, "steepness": 1.4}},
      \{"name": "Email",
       "curve": \{"type": "logistic", "saturation": 40000, "midpoint": 0, "width": 8000}}]}
    """
  stdout = """
    Channel                 Spend    Return   Surplus  Average  Marginal
    Search                   0.00  0.000000  0.000000                     dropped
    Email                    0.00  0.000000  0.000000                     dropped
    Unspent  1,000,000,000,000.00
    Total    1,000,000,000,000.00  0.000000  0.000000

    Optimal, within the tolerance of 0.01%.
    At a hurdle of 4, no split has a surplus above 0.000000, so at most 0.000000 is left to gain.

    Dropped channel  Worthwhile at  Would get
    Search                   never             it doesn't beat the hurdle
    Email                    never             it doesn't beat the hurdle

    """
  with_tool(() => {
    expect run_command("--hurdle 4 --budget 1000000000000 -", input: input)
      == CommandResult { stdout }
  })
}

test "worthwhile budgets are found under the same hurdle" with scenarios {
  input = """
    \{"budget": 50000, "hurdle": 1.5, "channels": [
      \{"name": "TV", "min_buy": 50000,
       "curve": \{"type": "points", "points": [[50000, 100000]]}},
      \{"name": "Search", "min_buy": 20000,
       "curve": \{"type": "points", "points": [[20000, 70000]]}}]}
    """
  stdout = """
    Channel      Spend     Return    Surplus  Average  Marginal
    TV            0.00       0.00       0.00                     dropped
    Search   20,000.00  70,000.00  40,000.00   3.5000    3.5000  at its minimum buy
    Unspent  30,000.00
    Total    50,000.00  70,000.00  40,000.00

    Optimal, within the tolerance of 0%.
    At a hurdle of 1.5, no split has a surplus above 40,000.00, so at most 0.00 (0%) is left to gain.

    Dropped channel  Worthwhile at  Would get
    TV                   70,000.00  50,000.00

    """
  with_tool(() => {
    expect run_command("--tolerance 0 -", input: input) == CommandResult { stdout }
  })
}

test "every kind of curve has an average and a marginal return" with scenarios {
  input = """
    \{"budget": 80000, "hurdle": 1.25, "channels": [
      \{"name": "Social", "min_buy": 20000, "max_spend": 20000,
       "curve": \{"type": "hill", "saturation": 100000, "half_spend": 20000, "steepness": 2}},
      \{"name": "Video", "min_buy": 30000, "max_spend": 30000,
       "curve": \{"type": "logistic", "saturation": 90000, "midpoint": 20000, "width": 10000}},
      \{"name": "Search",
       "curve": \{"type": "points", "points": [[10000, 40000], [30000, 80000], [60000, 110000]]}}],
     "groups": [\{"name": "Digital", "limit": 45000, "channels": ["Search", "Social"]}]}
    """
  stdout = """
    Channel      Spend      Return    Surplus  Average  Marginal
    Social   20,000.00   50,000.00  25,000.00   2.5000    2.5000  at its maximum
    Video    30,000.00   62,519.52  25,019.52   2.0840    2.0090  at its maximum
    Search   25,000.00   70,000.00  38,750.00   2.8000    2.0000
    Unspent   5,000.00
    Total    80,000.00  182,519.52  88,769.52

    Group        Spend      Limit
    Digital  45,000.00  45,000.00  at its limit

    Optimal, within the tolerance of 0%.
    At a hurdle of 1.25, no split has a surplus above 88,769.52, so at most 0.00 (0%) is left to gain.

    """
  with_tool(() => {
    expect run_command("--tolerance 0 -", input: input) == CommandResult { stdout }
  })
}

test "the JSON report has the hurdle and the surpluses" with scenarios {
  input = """
    \{"budget": 50000, "hurdle": 1.5, "channels": [
      \{"name": "Search",
       "curve": \{"type": "points", "points": [[10000, 40000], [30000, 80000], [60000, 110000]]}},
      \{"name": "Print", "curve": \{"type": "points", "points": [[20000, 24000]]}}]}
    """
  stdout = """
    \{
      "budget": 50000.00,
      "hurdle": 1.5000,
      "unspent": 20000.00,
      "return": 80000.000000,
      "surplus": 35000.000000,
      "bound": 35000.000000,
      "gap": 0.000000,
      "tolerance_percent": 0.0000,
      "optimal": true,
      "nodes": 1,
      "channels": [
        \{
          "name": "Search",
          "spend": 30000.00,
          "return": 80000.000000,
          "surplus": 35000.000000,
          "average": 2.6667,
          "marginal": 2.0000
        },
        \{
          "name": "Print",
          "spend": 0.00,
          "return": 0.000000,
          "surplus": 0.000000,
          "average": null,
          "marginal": null
        }
      ],
      "groups": [],
      "thresholds": [
        \{
          "outlook": "below_hurdle",
          "channel": "Print"
        }
      ]
    }

    """
  with_tool(() => {
    expect run_command("--tolerance 0 --json -", input: input) == CommandResult { stdout }
  })
}
