import ./campaign { Channel }
import ./samples { channel, group, points }

fn to_tens(campaign: Campaign, spends: [Int]) -> List<Int> {
  rounded(campaign, Split.fit(campaign, spends), 10).spends
}

fn lump(cost: Int, earned: Int) -> Channel { channel(points([(cost, earned)]), cost) }

test "a spend goes down to a multiple, which may be nothing" {
  channels = List.filled(3, channel(points([(100, 100)])))
  expect to_tens(Campaign { budget: 59, channels, groups: [] }, [30, 24, 5]) == [30, 20, 0]
}

test "a spend that would fall under its minimum buy goes up, if every limit allows it" {
  tv = Channel { ..lump(25, 100), max_spend: 30, groups: [0] }
  roomy = Campaign { budget: 30, channels: [tv], groups: [group(30)] }
  expect to_tens(roomy, [25]) == [30]
  expect to_tens(Campaign { ..roomy, budget: 29 }, [25]) == [0]
  expect to_tens(Campaign { ..roomy, groups: [group(29)] }, [25]) == [0]
  expect to_tens(Campaign { ..roomy, channels: [Channel { ..tv, max_spend: 29 }] }, [25]) == [0]
}

test "if only one can go up, it's the one with the greater surplus, or else the first" {
  for (earned, spends) in [(101, [0, 20]), (100, [20, 0])] {
    campaign = Campaign { budget: 30, channels: [lump(15, 100), lump(15, earned)], groups: [] }
    expect to_tens(campaign, [15, 15]) == spends
  }
}

test "a spend that would only break even goes up, if it beats the hurdle there" {
  for (earned, spend) in [(31, 30), (30, 0)] {
    channels: List<Channel> = [channel(points([(20, 20), (25, earned)]))]
    expect to_tens(Campaign { budget: 100, channels, groups: [], hurdle: 0.0001 }, [25]) == [spend]
  }
}
