// Rounds a split's spends to whole multiples of a step, so that they can be booked.
import ./amounts { Cents, max_micros }
import ./campaign { Campaign }
import ./curve { PositiveCents }
import ./split { Split, least_room, use_room }

// A split on its way to being rounded. `rooms` has what's left of each group's limit.
type Draft { campaign: read Campaign, step: PositiveCents, split: Split, rooms: List<Int> }

pub fn rounded(campaign: Campaign, split: Split, step: PositiveCents) -> Split {
  var draft = Draft { campaign, step, split, rooms: split.rooms(campaign) }
  for i, spend in split.spends { draft.set(i, rounded_down(campaign, i, spend, step)) }

  // A spend that can't go down goes up instead, if there's room.
  for i in stranded(campaign, split.spends, step) {
    above = multiple_above(split.spends[i], step)
    if above <= draft.most_for(i) { draft.raise(i, above) }
  }

  loop {
    unspent = draft.split.unspent
    draft.hand_out()
    if draft.split.unspent == unspent { return draft.split }
  }
}

// Returns the multiple at or below `spend`, or 0 if that's under the minimum buy or doesn't pay.
fn rounded_down(campaign: Campaign, i: Size, spend: Cents, step: PositiveCents) -> Cents {
  (channel, multiple) = (campaign.channels[i], spend / step * step)
  pays = multiple >= channel.min_buy and channel.curve.surplus(multiple, campaign.rate()) > 0
  if pays { multiple } else { 0 }
}

fn multiple_above(spend: Cents, step: PositiveCents) -> Int { (spend / step + 1) * step }

// Returns the channels that can't have the multiple below their spends. The one with the greatest
// surplus at the multiple above comes first.
fn stranded(campaign: Campaign, spends: [Int], step: PositiveCents) -> List<Size> {
  var ranked = List<(i128, Size)>()
  for i, spend in spends {
    above = Cents.of(multiple_above(spend, step)) else continue
    if spend >= step and rounded_down(campaign, i, spend, step) == 0 {
      ranked.push((-campaign.channels[i].curve.surplus(above, campaign.rate()), i))
    }
  }

  ranked.sorted().map(((_, i)) => i)
}

// Hands out steps, each to the channel that gains the most, until one is refused by the budget or a
// group. A dropped channel can free trillions of steps, so they don't go singly. Every step that
// gains some amount is taken before any that gains less, so this bisects for the least gain at
// which all the channels' wishes fit.
fn Draft.hand_out(edit self) {
  var too_low = 0, gain = max_micros + 1
  while gain - too_low > 1 {
    middle = (too_low + gain) / 2
    if fits(@campaign, @wishes(middle)) { gain = middle } else { too_low = middle }
  }

  for i, wish in @wishes(gain) { @raise(i, wish) }

  // The steps that gain a millionth less are tied, so the channels that are listed first get them.
  if too_low > 0 {
    for i, wish in @wishes(too_low) { @raise(i, wish) }
  }
}

// Returns what each channel would reach, if it alone took steps while they gained at least `gain`.
fn Draft.wishes(self, gain: Int) -> List<Cents> {
  List.filled_by(@split.spends.size, i => {
    (channel, spend) = (@campaign.channels[i], @split.spends[i])
    if spend + @step < channel.min_buy { return 0 }
    channel.curve.step_up(spend, @most_for(i), @step, gain, @campaign.rate())
  })
}

// Says that the budget and the groups have room for all the wishes together.
fn fits(campaign: Campaign, wishes: [Cents]) -> Bool {
  var unspent = Int(campaign.budget), rooms = campaign.groups.map(group => Int(group.limit))
  for i, channel in campaign.channels {
    if wishes[i] > min(unspent, least_room(rooms, channel.groups)) { return false }
    unspent -= wishes[i]
    for g in channel.groups { rooms[g] -= wishes[i] }
  }

  true
}

// Returns the most that a channel could get while the others keep their spends.
fn Draft.most_for(self, i: Size) -> Cents {
  channel = @campaign.channels[i]
  min(@split.spends[i] + min(@split.unspent, least_room(@rooms, channel.groups)), channel.max_spend)
}

// Gives a channel as much of `wish` as can be booked, if that's more than it has.
fn Draft.raise(edit self, i: Size, wish: Cents) {
  spend = rounded_down(@campaign, i, min(wish, @most_for(i)), @step)
  if spend > @split.spends[i] { @set(i, spend) }
}

fn Draft.set(edit self, i: Size, spend: Cents) {
  extra = spend - @split.spends[i]
  @split.spends[i] = spend
  @split.unspent -= extra
  use_room(edit @rooms, @campaign.channels[i].groups, extra)
}
