// The look for the budgets at which dropped channels become worthwhile.
import server/scenarios { CommandResult, run_command }
import ../main { lumps, with_tool }

test "a channel that can never be funded is explained" with scenarios {
  with_tool(() => {
    expect run_command("-", input: lumps.replace("1200", "999")).stdout
      .ends_with("never             its limits don't allow a minimum buy\n")
    expect run_command("-", input: lumps.replace("2000", "0")).stdout
      .ends_with("never             it earns nothing within its limits\n")
  })
}

test "with a budget of 0, the JSON lists when each channel enters" with scenarios {
  input = """
    \{"budget": 700, "channels": [
      \{"name": "Print", "min_buy": 1000, "curve": \{"type": "points", "points": [[1000, 1500]]}},
      \{"name": "Radio", "min_buy": 600, "curve": \{"type": "points", "points": [[600, 660]]}}]}
    """
  stdout = """
    \{
      "budget": 0.00,
      "unspent": 0.00,
      "return": 0.000000,
      "bound": 0.000000,
      "gap": 0.000000,
      "tolerance_percent": 0.0100,
      "optimal": true,
      "nodes": 1,
      "channels": [
        \{
          "name": "Print",
          "spend": 0.00,
          "return": 0.000000
        },
        \{
          "name": "Radio",
          "spend": 0.00,
          "return": 0.000000
        }
      ],
      "groups": [],
      "thresholds": [
        \{
          "outlook": "enters",
          "channel": "Radio",
          "budget": 600.00,
          "spend": 600.00,
          "replaces": [],
          "rough": false
        },
        \{
          "outlook": "enters",
          "channel": "Print",
          "budget": 1000.00,
          "spend": 1000.00,
          "replaces": [
            "Radio"
          ],
          "rough": false
        }
      ]
    }

    """
  with_tool(() => {
    expect run_command("--budget 0 --json -", input: input) == CommandResult { stdout }
  })
}

test "identical channels become worthwhile in the order that they are listed" with scenarios {
  input = """
    \{"budget": 25000, "channels": [
      \{"name": "North", "min_buy": 10000,
       "curve": \{"type": "points", "points": [[10000, 25000]]}},
      \{"name": "South", "min_buy": 10000,
       "curve": \{"type": "points", "points": [[10000, 25000]]}},
      \{"name": "East", "min_buy": 10000,
       "curve": \{"type": "points", "points": [[10000, 25000]]}},
      \{"name": "West", "min_buy": 10000,
       "curve": \{"type": "points", "points": [[10000, 25000]]}}]}
    """
  stdout = """
    Channel      Spend     Return
    North    10,000.00  25,000.00  at its minimum buy
    South    10,000.00  25,000.00  at its minimum buy
    East          0.00       0.00  dropped
    West          0.00       0.00  dropped
    Unspent   5,000.00
    Total    25,000.00  50,000.00

    Optimal, within the tolerance of 0.01%.
    No split returns more than 50,000.00, so at most 0.00 (0%) is left to gain.

    Dropped channel  Worthwhile at  Would get
    East                 30,000.00  10,000.00
    West                 40,000.00  10,000.00

    """
  with_tool(() => {
    expect run_command("-", input: input) == CommandResult { stdout }
  })
}

test "a stray cent doesn't make a channel worthwhile" with scenarios {
  input = """
    \{"budget": 40000, "channels": [
      \{"name": "Radio",
       "curve": \{"type": "points", "points": [[10000, 9000], [20000, 63000], [40000, 90000]]}},
      \{"name": "Print",
       "curve": \{"type": "points", "points": [[30000, 12000], [60000, 84000], [120000, 120000]]}},
      \{"name": "TV",
       "curve": \{"type": "points", "points": [[25000, 19000], [50000, 133000], [100000, 190000]]}}]}
    """
  stdout = """
    Channel      Spend     Return
    Radio    40,000.00  90,000.00
    Print         0.00       0.00  dropped
    TV            0.00       0.00  dropped
    Unspent       0.00
    Total    40,000.00  90,000.00

    Optimal, within the tolerance of 0.01%.
    No split returns more than 90,000.00, so at most 0.00 (0%) is left to gain.

    Dropped channel  Worthwhile at  Would get
    TV                   40,010.00      10.00
    Print               121,000.00  51,000.00

    """
  with_tool(() => {
    expect run_command("-", input: input) == CommandResult { stdout }
  })
}

test "the look for thresholds can be limited or skipped" with scenarios {
  with_tool(() => {
    expect run_command("lumps --up-to 1999.99").stdout
      .ends_with("Posters             none found             at budgets up to 1,999.99\n")
    expect run_command("lumps --up-to 0").stdout.ends_with("is left to gain.\n")
    expect run_command("lumps --up-to 1500").stdout.ends_with("is left to gain.\n")

    rough = run_command("lumps --scan-nodes 1")
    expect rough.exit_code == 0
    expect rough.stdout.contains(" ~2,000.00 ") and rough.stdout.contains("~ is rough")
  })
}

test "the look goes on until a curve of points has earned all that it can" with scenarios {
  input = """
    \{"budget": 5000, "channels": [
      \{"name": "TV", "curve": \{"type": "points", "points": [[1000000, 5000000]]}},
      \{"name": "Radio", "curve": \{"type": "points", "points": [[5000, 20000]]}}]}
    """
  stdout = """
    Channel     Spend     Return
    TV       5,000.00  25,000.00
    Radio        0.00       0.00  dropped
    Unspent      0.00
    Total    5,000.00  25,000.00

    Optimal, within the tolerance of 0.01%.
    No split returns more than 25,000.00, so at most 0.00 (0%) is left to gain.

    Dropped channel  Worthwhile at  Would get
    Radio             1,001,000.00   1,000.00

    """
  with_tool(() => {
    expect run_command("-", input: input) == CommandResult { stdout }
  })
}

test "the look goes on until each channel can have a multiple" with scenarios {
  input = """
    \{"budget": 1000, "channels": [
      \{"name": "Flyers", "curve": \{"type": "points", "points": [[1000, 5000]]}}]}
    """
  stdout = """
    Channel     Spend    Return
    Flyers       0.00  0.000000  dropped
    Unspent  1,000.00
    Total    1,000.00  0.000000

    Spends are rounded to multiples of 5,000.00.
    Not shown to be within the tolerance of 0.01%: the rest of the gap is rounding.
    No split returns more than 5,000.000000, so at most 5,000.000000 is left to gain.

    Dropped channel  Worthwhile at  Would get
    Flyers                5,000.00   5,000.00

    """
  with_tool(() => {
    expect run_command("--round 5000 -", input: input) == CommandResult { exit_code: 1, stdout }
  })
}

const rivals = """
  \{"budget": 700, "channels": [
    \{"name": "Radio", "min_buy": 600, "curve": \{"type": "points", "points": [[600, 660]]}},
    \{"name": "Print", "min_buy": 1000, "curve": \{"type": "points", "points": [[1000, 1000]]}}]}
  """

test "the look for thresholds uses the tolerance that was asked for" with scenarios {
  with_tool(() => {
    expect run_command("-", input: rivals).stdout
      .ends_with("Print                 1,000.00   1,000.00  in place of Radio\n")

    // A loose search settles for Radio's 660, until the envelopes promise more than twice that.
    expect run_command("- --tolerance 100 --budget 1000", input: rivals).stdout
      .contains("Print        0.00    0.000000  dropped\n")
    expect run_command("- --tolerance 100", input: rivals).stdout
      .ends_with("Print                 1,261.00   1,000.00  in place of Radio\n")
  })
}

test "the look for thresholds uses a tolerance that's finer than the default" with scenarios {
  // Beside this channel's return, the choice between the other two is within 0.01%.
  giant = `{"name": "TV", "min_buy": 1, "curve": {"type": "points", "points": [[1, 1e8]]}}`
  input = rivals.replace(`"channels": [`, `"channels": [` + giant + ",")
  with_tool(() => {
    expect run_command("-", input: input).stdout.ends_with(" 1,601.00   1,000.00\n")
    expect run_command("- --tolerance 0", input: input).stdout
      .ends_with(" 1,001.00   1,000.00  in place of Radio\n")
  })
}

test "the look for thresholds gives up as soon as a run would" with scenarios {
  with_tool(() => {
    for options in ["--max-nodes 1", "--scan-nodes 1"] {
      expect run_command("- {options}", input: rivals).stdout.contains(" ~1,600.00 ")
      expect run_command("- {options} --json", input: rivals).stdout.contains(`"rough": true`)
    }
  })
}
