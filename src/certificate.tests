import ./outline
import ./samples { lump }

// Either channel returns 100 for its minimum buy of 10, and the budget can't buy both.
fn two_lumps() -> Campaign {
  Campaign { budget: 15, channels: [lump(10, 100), lump(10, 90)], groups: [] }
}

fn priced_at(price: Int) -> Node { :leaf(Prices { scale: 1, budget: price, groups: [] }) }

fn bound_from(take nodes: List<Node>) -> Int {
  Certificate { nodes }.bound(two_lumps(), outline.of_channels(two_lumps(), 0.001))
}

test "cuts close a gap that no prices can" {
  expect bound_from([priced_at(9)]) == 145

  both = [Range { low: 10, high: 15 }; 2]
  impossible = Prices.ruling_out(two_lumps(), both) else panic("20 is above the budget")
  expect bound_from([
    :fork(Cut { channel: 1, threshold: 5 }, 1, 2),
    priced_at(0),
    :fork(Cut { channel: 0, threshold: 5 }, 3, 4),
    priced_at(0),
    :leaf(impossible),
  ]) == 100
}

test "ranges that just fit aren't ruled out" {
  expect Prices.ruling_out(two_lumps(), [Range { low: 15, high: 15 }, Range { low: 0, high: 15 }])
    is none
}

test "a cut raises the earlier twins on its upper side, and holds the later ones down on its lower" {
  campaign = Campaign { budget: 25, channels: List.filled(3, two_lumps().channels[0]), groups: [] }
  (whole, dropped, funded) =
    (Range { low: 0, high: 25 }, Range { low: 0, high: 0 }, Range { low: 10, high: 25 })
  cut = Cut { channel: 1, threshold: 5, twins: [0, 2] }
  var lower = full_ranges(campaign), upper = full_ranges(campaign)
  cut.narrow(:below, campaign, edit lower)
  cut.narrow(:above, campaign, edit upper)
  expect lower == [whole, dropped, dropped] and upper == [funded, funded, whole]
}
