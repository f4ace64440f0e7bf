import random
import ./amounts { max_cents }
import ./campaign { Channel }
import ./samples {
  channel, group, hill, keeps_the_rules, lump, of_any_size, points, surplus_of, varied_campaign,
  with_and_without_hurdle,
}

fn to_tens(campaign: Campaign, spends: [Int]) -> List<Int> {
  rounded(campaign.rounded_to(10), Split.fit(campaign, spends)).spends
}

test "a spend goes down to a multiple, which may be nothing" {
  channels = List.filled(3, channel(points([(100, 100)])))
  expect to_tens(Campaign { budget: 59, channels, groups: [] }, [30, 24, 5]) == [30, 20, 0]
}

test "a spend that would fall under its minimum buy goes up, if every limit allows it" {
  tv = Channel { ..lump(25, 100), max_spend: 30, groups: [0] }
  roomy = Campaign { budget: 30, channels: [tv], groups: [group(30)] }
  expect to_tens(roomy, [25]) == [30]
  expect to_tens(Campaign { ..roomy, budget: 29 }, [25]) == [0]
  expect to_tens(Campaign { ..roomy, groups: [group(29)] }, [25]) == [0]
  expect to_tens(Campaign { ..roomy, channels: [Channel { ..tv, max_spend: 29 }] }, [25]) == [0]
}

test "if only one can go up, it's the one with the greater surplus, or else the first" {
  for (earned, spends) in [(101, [0, 20]), (100, [20, 0])] {
    campaign = Campaign { budget: 30, channels: [lump(15, 100), lump(15, earned)], groups: [] }
    expect to_tens(campaign, [15, 15]) == spends
  }
}

test "a spend that would only break even goes up, if it beats the hurdle there" {
  for (earned, spend) in [(31, 30), (30, 0)] {
    channels: List<Channel> = [channel(points([(20, 20), (25, earned)]))]
    expect to_tens(Campaign { budget: 100, channels, groups: [], hurdle: 0.0001 }, [25]) == [spend]
  }
}

test "a step passes over a channel whose maximum, group or minimum buy rules it out" {
  steep = channel(points([(100, 900)]))
  channels: List<Channel> = [
    Channel { ..steep, max_spend: 19 },
    Channel { ..steep, groups: [0] },
    Channel { ..steep, min_buy: 11 },
    channel(points([(100, 100)])),
  ]

  campaign = Campaign { budget: 45, channels, groups: [group(19)] }
  expect to_tens(campaign, [19, 19, 0, 7]) == [10, 10, 0, 20]
}

test "the trillions of steps that a dropped channel frees are handed out" {
  fixed = Channel { ..lump(max_cents - 1, max_micros / 2), max_spend: max_cents - 1 }
  channels: List<Channel> = [
    fixed,
    channel(points([(max_cents, 100 * max_cents)])),
    Channel { ..channel(hill(1_000 * max_cents, max_cents, 1.0)), max_spend: max_cents / 4 },
  ]

  campaign = Campaign { budget: max_cents, channels, groups: [] }
  expect rounded(campaign.rounded_to(2), Split.fit(campaign, [max_cents - 1, 0, 0])).spends
    == [0, max_cents / 4 * 3, max_cents / 4]
}

// A slow model of NOTES.md's rules for rounding, which hands out one step at a time.
fn rounded_slowly(campaign: Campaign, unrounded: [Int], step: Int) -> List<Int> {
  var spends = unrounded.map(spend => spend - spend % step), aboves = unrounded.map(_ => 0)
  for i, edit spend in spends {
    if spend > 0 and (spend < campaign.channels[i].min_buy or surplus_of(campaign, i, spend) <= 0) {
      aboves[i] = spend + step
      spend = 0
    }
  }

  while best_move(campaign, spends, aboves) is some(i) { spends[i] = aboves[i] }
  while best_move(campaign, spends, spends.map(spend => spend + step)) is some(i) {
    spends[i] += step
  }

  spends
}

// Returns the first channel that gains the most by moving to its target, if any gains at all.
fn best_move(campaign: Campaign, spends: [Int], targets: [Int]) -> Size? {
  var best: Size? = none, best_gain: i128 = 0
  for i, target in targets {
    var trial = copy spends
    trial[i] = target
    if not keeps_the_rules(campaign, trial) { continue }

    gain = surplus_of(campaign, i, target) - surplus_of(campaign, i, spends[i])
    if gain > best_gain {
      best = i
      best_gain = gain
    }
  }

  best
}

// A drawn split leaves far more to hand out than a good one would.
test "any split is rounded as it would be a step at a time" (seed: u64) {
  var rng = random.new(seed)
  scale = of_any_size(edit rng, max_cents)
  campaign = with_and_without_hurdle(varied_campaign(seed, scale), seed)
  for _ in 0..8 {
    split = Split.fit(campaign, campaign.channels.map(each_channel => {
      [0, each_channel.min_buy, rng.below(scale)][rng.below(3)]
    }))

    step = max(scale / of_any_size(edit rng, 1_000), 1)
    expect rounded(campaign.rounded_to(step), split).spends
      == rounded_slowly(campaign, split.spends, step)
  }
}
