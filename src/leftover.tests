import ./campaign { Channel }
import ./samples { channel, group, lump, points }

fn top_up_from_nothing(campaign: Campaign) -> List<Int>? {
  topped_up(campaign, Split.fit(campaign, List.filled(campaign.channels.size, 0)))
}

test "the channel that gains the most goes first, and takes only what it needs" {
  channels: List<Channel> = [lump(40, 1), lump(60, 9), lump(50, 5), lump(30, 3)]
  expect top_up_from_nothing(Campaign { budget: 100, channels, groups: [] }) == [0, 60, 0, 30]
}

test "what one channel takes counts against its groups" {
  channels: List<Channel> = [lump(30, 9, [0]), lump(30, 5, [0]), lump(30, 1)]
  expect top_up_from_nothing(Campaign { budget: 100, channels, groups: [group(59)] }) == [30, 0, 30]
}

test "money is kept if it's short of a minimum buy or a millionth" {
  channels: List<Channel> = [lump(100, 9), channel(points([(100, 1)]))]
  expect top_up_from_nothing(Campaign { budget: 99, channels, groups: [] }) is none
}

test "under a hurdle, a channel takes only the money that beats it, and gives back the rest" {
  channels: List<Channel> = [channel(points([(10, 40), (30, 80), (60, 110)])), lump(20, 40)]
  campaign = Campaign { budget: 100, channels, groups: [], hurdle: 0.0002 }
  expect topped_up(campaign, Split.fit(campaign, [each(0, 5, 60), each(0, 20)])) == [10, 0]
  expect topped_up(campaign, Split.fit(campaign, [10, 0])) is none
}
