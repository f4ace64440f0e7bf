import ./campaign { Channel }
import ./samples { channel, group, points }

fn earning(per_cent: Int, groups: [Size] = []) -> Channel {
  channel(points([(100, 100 * per_cent)]), groups: groups)
}

fn rehomed_from(take channels: List<Channel>, spends: [Int]) -> List<Int>? {
  campaign = Campaign { budget: 100, channels, groups: [group(30)] }
  rehomed(campaign, Split.fit(campaign, spends))
}

test "a stray goes to the channel where it earns the most, funded or dropped" {
  expect rehomed_from([earning(1), earning(2), earning(3), earning(3)], [10, 0, 0, 0])
    == [0, 0, 10, 0]
  expect rehomed_from([earning(1), earning(2), earning(3)], [10, 0, 50]) == [0, 0, 60]
}

test "money stays if the other channel can't take all of it" {
  taker = each(
    Channel { ..earning(9), max_spend: 30 },
    Channel { ..earning(9), min_buy: 32 },
    earning(9, [0]),
  )
  expect rehomed_from([earning(1), taker], [31, 0]) is none
}

test "money can move within a group that's full" {
  expect rehomed_from([earning(1, [0]), earning(9, [0])], [10, 20]) == [0, 30]
}

test "what one move takes counts against a group for the next" {
  expect rehomed_from([earning(1), earning(1), earning(9, [0])], [20, 15, 0]) == [0, 15, 20]
}

test "a gain that could be rounding moves nothing" {
  expect rehomed_from([earning(1), earning(2)], [2, 0]) is none
  expect rehomed_from([earning(1), earning(2)], [3, 0]) == [0, 3]
}
