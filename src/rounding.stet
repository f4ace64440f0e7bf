// Rounds a split's spends to whole multiples of a step, so that they can be booked.
import ./amounts { Cents, max_micros }
import ./campaign { Campaign }
import ./curve { PositiveCents }
import ./split { Split, least_room, use_room }

// A split on its way to being rounded. `rooms` has what's left of each group's limit.
type Draft { campaign: read Campaign, step: PositiveCents, split: Split, rooms: List<Int> }

pub fn rounded(campaign: Campaign, split: Split, step: PositiveCents) -> Split {
  var draft = Draft { campaign, step, split, rooms: split.rooms(campaign) }
  for i, spend in split.spends { draft.set(i, rounded_down(campaign, i, spend, step)) }

  // A spend that can't go down goes up instead, if there's room.
  for i in stranded(campaign, split.spends, step) {
    above = split.spends[i].round_up(step)
    if above <= draft.most_for(i) { draft.raise(i, above) }
  }

  draft.split
}

// Returns the multiple at or below `spend`, or 0 if that's under the minimum buy or doesn't pay.
fn rounded_down(campaign: Campaign, i: Size, spend: Cents, step: PositiveCents) -> Cents {
  (channel, multiple) = (campaign.channels[i], spend / step * step)
  pays = multiple >= channel.min_buy and channel.curve.surplus(multiple, campaign.rate()) > 0
  if pays { multiple } else { 0 }
}

// Returns the channels that can't have the multiple below their spends. The one with the greatest
// surplus at the multiple above comes first.
fn stranded(campaign: Campaign, spends: [Int], step: PositiveCents) -> List<Size> {
  var ranked = List<(i128, Size)>()
  for i, spend in spends {
    above = Cents.of(spend.round_up(step)) else continue
    if spend >= step and rounded_down(campaign, i, spend, step) == 0 {
      ranked.push((-campaign.channels[i].curve.surplus(above, campaign.rate()), i))
    }
  }

  ranked.sorted().map(((_, i)) => i)
}

// Returns the most that a channel could get while the others keep their spends.
fn Draft.most_for(self, i: Size) -> Cents {
  channel = @campaign.channels[i]
  min(@split.spends[i] + min(@split.unspent, least_room(@rooms, channel.groups)), channel.max_spend)
}

// Gives a channel as much of `wish` as can be booked, if that's more than it has.
fn Draft.raise(edit self, i: Size, wish: Cents) {
  spend = rounded_down(@campaign, i, min(wish, @most_for(i)), @step)
  if spend > @split.spends[i] { @set(i, spend) }
}

fn Draft.set(edit self, i: Size, spend: Cents) {
  extra = spend - @split.spends[i]
  @split.spends[i] = spend
  @split.unspent -= extra
  use_room(edit @rooms, @campaign.channels[i].groups, extra)
}
