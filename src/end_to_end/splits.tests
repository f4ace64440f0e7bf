// Which channels are funded, and when the split is called optimal.
import server/scenarios { CommandResult, run_command }
import ../main { rows_under, with_tool }

test "a channel in two groups is held to both limits, however its name is written" with scenarios {
  input = """
    \{"budget": 60000, "channels": [
      \{"name": "Search", "curve": \{"type": "points", "points": [[30000, 120000]]}},
      \{"name": "Video", "curve": \{"type": "points", "points": [[30000, 90000]]}},
      \{"name": "TV", "curve": \{"type": "points", "points": [[40000, 80000]]}},
      \{"name": "Cinema", "min_buy": 30000,
       "curve": \{"type": "points", "points": [[30000, 150000]]}}],
     "groups": [
      \{"name": "Digital", "limit": 40000, "channels": ["search", " Video "]},
      \{"name": "Screens", "limit": 25000, "channels": ["VIDEO", "TV", "Cinema"]}]}
    """
  stdout = """
    Channel      Spend      Return
    Search   30,000.00  120,000.00
    Video    10,000.00   30,000.00
    TV       15,000.00   30,000.00
    Cinema        0.00        0.00  dropped
    Unspent   5,000.00
    Total    60,000.00  180,000.00

    Group        Spend      Limit
    Digital  40,000.00  40,000.00  at its limit
    Screens  25,000.00  25,000.00  at its limit

    Optimal, within the tolerance of 0.01%.
    No split returns more than 180,000.00, so at most 0.00 (0%) is left to gain.

    Dropped channel  Worthwhile at  Would get
    Cinema                   never             its limits don't allow a minimum buy

    """
  with_tool(() => {
    expect run_command("-", input: input) == CommandResult { stdout }
  })
}

test "a small channel isn't funded with money that a large one would earn more on" with scenarios {
  input = """
    \{"budget": 20000000, "channels": [
      \{"name": "TV",
       "curve": \{"type": "hill", "saturation": 1e8, "half_spend": 20000000, "steepness": 3}},
      \{"name": "Flyers", "min_buy": 500,
       "curve": \{"type": "logistic", "saturation": 3000, "midpoint": 1000, "width": 100}}]}
    """
  with_tool(() => {
    for options in ["", " --round 100"] {
      rows = rows_under(run_command("- --up-to 0{options}", input: input).stdout, "Channel")
      expect rows[0][1] == "20000000.00" and rows[1][1] == "0.00"
    }
  })
}

test "a search that reaches --max-nodes still gives a split, a bound and rough budgets"
    with scenarios {
  input = """
    \{"budget": 1500, "channels": [
      \{"name": "Cinema", "min_buy": 1000,
       "curve": \{"type": "points", "points": [[1000, 3000]]}},
      \{"name": "Posters", "min_buy": 1000,
       "curve": \{"type": "points", "points": [[1000, 2000]]}}]}
    """
  stdout = """
    Channel     Spend    Return
    Cinema   1,000.00  3,000.00  at its minimum buy
    Posters      0.00      0.00  dropped
    Unspent    500.00
    Total    1,500.00  3,000.00

    Not shown to be within the tolerance of 0.01%: the search reached --max-nodes.
    No split returns more than 4,000.00, so at most 1,000.00 (33.3334%) is left to gain.

    Dropped channel  Worthwhile at  Would get
    Posters              ~2,000.00   1,000.00
    ~ is rough, as a search gave up. Raise --scan-nodes and --max-nodes to firm it up.

    """
  with_tool(() => {
    expect run_command("--max-nodes 1 -", input: input) == CommandResult { exit_code: 1, stdout }
  })
}

test "a gap is optimal only within the tolerance" with scenarios {
  with_tool(() => {
    // Before any cut, the envelopes promise half of the posters' return for 500: 4,000 in all.
    // The split returns 3,150.
    cut_short = run_command("lumps --max-nodes 1")
    expect cut_short.exit_code == 1
    expect cut_short.stdout.contains("the tolerance of 0.01%: the search reached --max-nodes.")
    expect cut_short.stdout.contains("more than 4,000.00, so at most 850.00 (26.9842%) is left")
    expect run_command("lumps --max-nodes 1 --tolerance 26.9841").exit_code == 1
    expect run_command("lumps --max-nodes 1 --tolerance 26.9842").exit_code == 0
  })
}

test "a split that's within the tolerance is optimal, even if the search gave up" with scenarios {
  // The search gives up with Radio's 600, far below the bound. Print is funded from what's left.
  input = """
    \{"budget": 1000, "channels": [
      \{"name": "Radio", "min_buy": 600, "curve": \{"type": "points", "points": [[600, 600]]}},
      \{"name": "TV", "min_buy": 500, "curve": \{"type": "points", "points": [[500, 450]]}},
      \{"name": "Print", "min_buy": 400, "curve": \{"type": "points", "points": [[400, 300]]}}]}
    """
  with_tool(() => {
    cut_short = run_command("- --max-nodes 1 --tolerance 10", input: input)
    expect cut_short.exit_code == 0 and cut_short.stdout.contains("Optimal, within")
    expect cut_short.stdout.contains("than 960.000000, so at most 60.000000 (6.6667%) is left")
  })
}

test "a smooth curve can't be bracketed exactly" with scenarios {
  with_tool(() => {
    exact = run_command("every --tolerance 0")
    expect exact.exit_code == 1
    expect exact.stdout.contains("the tolerance of 0%: the rest of the gap is rounding.")
  })
}
