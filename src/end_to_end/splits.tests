// Which channels are funded, and when the split is called optimal.
import server/scenarios { run_command }
import ../main { rows_under, with_tool }

test "a small channel isn't funded with money that a large one would earn more on" with scenarios {
  input = """
    \{"budget": 20000000, "channels": [
      \{"name": "TV",
       "curve": \{"type": "hill", "saturation": 1e8, "half_spend": 20000000, "steepness": 3}},
      \{"name": "Flyers", "min_buy": 500,
       "curve": \{"type": "logistic", "saturation": 3000, "midpoint": 1000, "width": 100}}]}
    """
  with_tool(() => {
    for options in ["", " --round 100"] {
      rows = rows_under(run_command("- --up-to 0{options}", input: input).stdout, "Channel")
      expect rows[0][1] == "20000000.00" and rows[1][1] == "0.00"
    }
  })
}

test "a gap is optimal only within the tolerance" with scenarios {
  with_tool(() => {
    // Before any cut, the envelopes promise half of the posters' return for 500: 4,000 in all.
    // The split returns 3,150.
    cut_short = run_command("lumps --max-nodes 1")
    expect cut_short.exit_code == 1
    expect cut_short.stdout.contains("the tolerance of 0.01%: the search reached --max-nodes.")
    expect cut_short.stdout.contains("more than 4,000.00, so at most 850.00 (26.9842%) is left")
    expect run_command("lumps --max-nodes 1 --tolerance 26.9841").exit_code == 1
    expect run_command("lumps --max-nodes 1 --tolerance 26.9842").exit_code == 0
  })
}

test "a split that's within the tolerance is optimal, even if the search gave up" with scenarios {
  // The search gives up with Radio's 600, far below the bound. Print is funded from what's left.
  input = """
    \{"budget": 1000, "channels": [
      \{"name": "Radio", "min_buy": 600, "curve": \{"type": "points", "points": [[600, 600]]}},
      \{"name": "TV", "min_buy": 500, "curve": \{"type": "points", "points": [[500, 450]]}},
      \{"name": "Print", "min_buy": 400, "curve": \{"type": "points", "points": [[400, 300]]}}]}
    """
  with_tool(() => {
    cut_short = run_command("- --max-nodes 1 --tolerance 10", input: input)
    expect cut_short.exit_code == 0 and cut_short.stdout.contains("Optimal, within")
    expect cut_short.stdout.contains("than 960.000000, so at most 60.000000 (6.6667%) is left")
  })
}

test "a smooth curve can't be bracketed exactly" with scenarios {
  with_tool(() => {
    exact = run_command("every --tolerance 0")
    expect exact.exit_code == 1
    expect exact.stdout.contains("the tolerance of 0%: the rest of the gap is rounding.")
  })
}
