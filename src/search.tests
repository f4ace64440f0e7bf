import ./samples { best_by_brute_force, keeps_the_rules, small_campaign, with_and_without_hurdle }

test "in multiples of a step, the search finds the very best split, and shows that it is" (
  seed: u64,
) {
  drawn = with_and_without_hurdle(small_campaign(seed, has_formulas: true), seed)
  campaign = drawn.rounded_to(each(1, 2, 3, 7))
  outlines = outline.of_channels(campaign, 5e-7)
  findings = run(campaign, outlines, Effort { tolerance: 0, max_nodes: 100_000 })
  highest = best_by_brute_force(campaign)
  expect keeps_the_rules(campaign, findings.split.spends) and not findings.hit_node_limit
  expect findings.split.surpluses(campaign).sum() == highest
  expect findings.certificate.bound(campaign, outlines) == highest
}
