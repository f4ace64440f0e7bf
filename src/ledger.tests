import ./campaign { Channel }
import ./samples { group, lump }

test "a spend counts against the budget and each of its groups, until it's given back" {
  channels: List<Channel> = [
    lump(1, 1, [0, 1]),
    lump(1, 1, [1]),
    lump(1, 1),
    Channel { ..lump(1, 1), max_spend: 5 },
  ]

  campaign = Campaign { budget: 100, channels, groups: [group(40), group(50)] }
  var ledger = Ledger.of(campaign, [30, 15, 0, 0])
  expect (ledger.unspent, ledger.spent_in(0), ledger.spent_in(1)) == (55, 30, 45)
  expect List.filled_by(4, i => ledger.most_for(i)) == [35, 20, 55, 5]

  ledger.set(1, 0)
  expect (ledger.unspent, ledger.room_in(0), ledger.room_in(1)) == (70, 10, 20)
  expect List.filled_by(4, i => ledger.most_for(i)) == [40, 20, 70, 5]
}
