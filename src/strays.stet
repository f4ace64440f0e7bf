// Money is stray if all that a channel gets would earn more in one other channel. The tolerance
// can hide that, but the channel then seems worth funding when it isn't.
import ./amounts { max_cents }
import ./campaign { Campaign }
import ./ledger { Ledger }
import ./polyline { Point }
import ./split { Split }

// A gain of this many millionths can come from rounding the three returns that a move changes.
const rounding_gain = 2

// A split whose strays are being moved. `probes` has the last point that was worked out on each
// curve.
type Rehoming { ledger: Ledger, earnings: List<Int>, probes: List<Point> }

// Rule 11 of NOTES.md.
pub spec fn has_no_strays(campaign: Campaign, spends: [Int]) -> Bool {
  every from in 0..spends.size { stays(campaign, spends, from) }
}

spec fn stays(campaign: Campaign, spends: [Int], from: Int) -> Bool {
  every to in 0..spends.size { not is_better_home(campaign, spends, from, to) }
}

// The same money is spent either way, so the surplus changes just as the return does.
spec fn is_better_home(campaign: Campaign, spends: [Int], from: Int, to: Int) -> Bool {
  count = min(spends.size, campaign.channels.size)
  if not (0 <= from < count and 0 <= to < count and from != to) { return false }

  (giver, taker) = (campaign.channels[from].curve, campaign.channels[to].curve)
  both = spends[from] + spends[to]
  spends[from] > 0
    and spends[to] >= 0
    and both <= max_cents
    and taker.never_falls()
    and campaign.allows(spends.with_item_at(from, 0).with_item_at(to, both))
    and taker.response(both) - taker.response(spends[to]) - giver.response(spends[from]) > 2
}

// Returns the spends once each stray has moved to the channel where it earns the most, or none if
// there are no strays. A move can make new ones.
pub fn rehomed(campaign: Campaign, split: Split) -> List<Int>? {
  proved require split.is_valid_for(campaign)
  claim if result is none { has_no_strays(campaign, split.spends) }

  var rehoming = Rehoming {
    ledger: Ledger.of(campaign, split.spends),
    earnings: split.responses(campaign),
    probes: campaign.channels.map(_ => Point { spend: 0, height: 0 }),
  }

  // The largest spends go first, so that their probes serve for the smaller ones.
  order = List.filled_by(split.spends.size, i => Size(i)).sorted_by(i => -split.spends[i])
  var has_moved = false
  for k, from in order {
    invariant has_moved or (rehoming.ledger.spends == split.spends and rehoming.is_sound())
    invariant has_moved or every j in 0..k { stays(campaign, split.spends, order[j]) }

    if rehoming.better_home(from) is some(to) {
      rehoming.move(from, to)
      has_moved = true
    }
  }

  if has_moved { rehoming.ledger.spends } else { none }
}

spec fn Rehoming.is_sound(self) -> Bool {
  @ledger.campaign.earns(@ledger.spends, @earnings)
    and @probes.size == @ledger.spends.size
    and every i, probe in @probes {
      probe.height == @ledger.campaign.channels[i].curve.response(probe.spend)
    }
}

// Returns the channel that would earn the most with all of `from`'s money, if that's more.
fn Rehoming.better_home(edit self, from: Size) -> Size? {
  claim if (old self).is_sound() { @is_sound() }
  claim if (old self).is_sound() and result is none {
    stays(@ledger.campaign, @ledger.spends, from)
  }

  amount = @ledger.spends[from]
  if amount == 0 { return none }

  var home: Size? = none, to_beat = @earnings[from] + rounding_gain
  for to, taker in @ledger.campaign.channels {
    invariant if (old self).is_sound() and home is none {
      to_beat == @earnings[from] + rounding_gain and every j in 0..to {
        not is_better_home(@ledger.campaign, @ledger.spends, from, j)
      }
    }

    // A curve never falls, so a probe further up it rules out most pairs without working it out.
    both = @ledger.spends[to] + amount
    if both <= @probes[to].spend and @probes[to].height - @earnings[to] <= to_beat { continue }
    if to == from or not (taker.min_buy <= both <= taker.max_spend) { continue }
    if not groups_allow(@ledger, from, to) { continue }

    height = taker.curve.response(both)
    @probes[to] = Point { spend: both, height }
    if height - @earnings[to] > to_beat {
      home = to
      to_beat = height - @earnings[to]
    }
  }

  home
}

// Says that `to`'s groups can take all of `from`'s money. One that has both channels needs no room.
fn groups_allow(ledger: Ledger, from: Size, to: Size) -> Bool {
  require from < ledger.spends.size and to < ledger.spends.size
  spec emptied = ledger.spends.with_item_at(from, 0)
  spec both = ledger.spends[from] + ledger.spends[to]
  claim if from != to and not result { not ledger.campaign.allows(emptied.with_item_at(to, both)) }

  (campaign, amount) = (ledger.campaign, ledger.spends[from])
  (giver, taker) = (campaign.channels[from], campaign.channels[to])
  full = taker.groups.first_where(g => ledger.room_in(g) < amount and not giver.groups.has(g))
    else return true

  // A move is two changes, and only the second counts in that group.
  proof campaign.changes_one_spend(full, ledger.spends, from, 0)
  proof campaign.changes_one_spend(full, emptied, to, both)
  false
}

fn Rehoming.move(edit self, from: Size, to: Size) {
  amount = @ledger.spends[from]
  for (i, extra) in [(from, -amount), (to, amount)] {
    @ledger.set(i, @ledger.spends[i] + extra)
    @earnings[i] = @ledger.campaign.channels[i].curve.response(@ledger.spends[i])
  }
}
