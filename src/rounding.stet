// Rounds a split's spends to whole multiples of the campaign's step, so that they can be booked.
import ./amounts { Cents, max_cents, max_micros }
import ./campaign { Campaign }
import ./split { Split, least_room, use_room }

// A split on its way to being rounded. `rooms` has what's left of each group's limit.
type Draft { campaign: read Campaign, split: Split, rooms: List<Int> }

// Says that `spend` is nothing, or a multiple that covers the minimum buy and beats the hurdle.
pub spec fn is_bookable(campaign: Campaign, i: Int, spend: Int) -> Bool {
  channel = campaign.channels.get(i) else return false
  spend == 0
    or (campaign.is_on_step(spend)
      and channel.min_buy <= spend <= max_cents
      and channel.curve.response(spend) > campaign.rate() * spend)
}

// `split` keeps all of the campaign's rules but its step.
pub fn rounded(campaign: Campaign, split: Split) -> Split {
  proved require split.is_valid_for(campaign.unrounded())
  claim result.is_valid_for(campaign)
  claim every i in 0..campaign.channels.size { is_bookable(campaign, i, result.spends[i]) }

  // No channel loses a whole step, unless the multiple below its spend would break a rule.
  claim every i, spend in split.spends {
    if is_bookable(campaign, i, spend / campaign.step * campaign.step) {
      result.spends[i] > spend - campaign.step
    }
  }

  var draft = Draft { campaign, split, rooms: split.rooms(campaign) }
  for i, spend in split.spends { draft.set(i, rounded_down(campaign, i, spend)) }

  spec floors = draft.split.spends

  // A spend that can't go down goes up instead, if there's room.
  for i in stranded(campaign, split.spends) {
    above = multiple_above(campaign, split.spends[i])
    if above <= draft.most_for(i) { draft.raise(i, above) }
  }

  loop {
    invariant draft.is_sound() and draft.has_grown_from(floors)

    unspent = draft.split.unspent
    draft.hand_out()
    if draft.split.unspent == unspent { return draft.split }
  }
}

spec fn Draft.is_sound(self) -> Bool {
  @split.is_valid_for(@campaign)
    and @rooms.size == @campaign.groups.size
    and every g in 0..@rooms.size {
      @campaign.group_spend(g, @split.spends) + @rooms[g] == @campaign.groups[g].limit
    }
}

// Says that each spend is as it was, or has risen to one that can be booked.
spec fn Draft.has_grown_from(self, before: [Int]) -> Bool {
  before.size == @split.spends.size and every i, spend in @split.spends {
    spend == before[i] or (spend > before[i] and is_bookable(@campaign, i, spend))
  }
}

// Returns the multiple at or below `spend`, or 0 if that's under the minimum buy or doesn't pay.
fn rounded_down(campaign: Campaign, i: Size, spend: Cents) -> Cents {
  claim is_bookable(campaign, i, result) and result <= spend
  claim if is_bookable(campaign, i, spend / campaign.step * campaign.step) {
    result > spend - campaign.step
  }

  (channel, multiple) = (campaign.channels[i], campaign.usable(spend))
  pays = multiple >= channel.min_buy and channel.curve.surplus(multiple, campaign.rate()) > 0
  if pays { multiple } else { 0 }
}

fn multiple_above(campaign: Campaign, spend: Cents) -> Int {
  campaign.usable(spend) + campaign.step
}

// Returns the channels that can't have the multiple below their spends. The one with the greatest
// surplus at the multiple above comes first.
fn stranded(campaign: Campaign, spends: [Int]) -> List<Size> {
  var ranked = List<(i128, Size)>()
  for i, spend in spends {
    above = Cents.of(multiple_above(campaign, spend)) else continue
    if spend >= campaign.step and rounded_down(campaign, i, spend) == 0 {
      ranked.push((-campaign.channels[i].curve.surplus(above, campaign.rate()), i))
    }
  }

  ranked.sorted().map(((_, i)) => i)
}

// Hands out steps, each to the channel that gains the most, until one is refused by the budget or a
// group. A dropped channel can free trillions of steps, so they don't go singly. Every step that
// gains some amount is taken before any that gains less, so this bisects for the least gain at
// which all the channels' wishes fit.
fn Draft.hand_out(edit self) {
  proved require @is_sound()
  claim @is_sound() and @has_grown_from(old @split.spends)

  var too_low = 0, gain = max_micros + 1
  while gain - too_low > 1 {
    middle = (too_low + gain) / 2
    if fits(@campaign, @wishes(middle)) { gain = middle } else { too_low = middle }
  }

  for i, wish in @wishes(gain) { @raise(i, wish) }

  // The steps that gain a millionth less are tied, so the channels that are listed first get them.
  if too_low > 0 {
    for i, wish in @wishes(too_low) { @raise(i, wish) }
  }
}

// Returns what each channel would reach, if it alone took steps while they gained at least `gain`.
fn Draft.wishes(self, gain: Int) -> List<Cents> {
  List.filled_by(@split.spends.size, i => {
    (channel, spend) = (@campaign.channels[i], @split.spends[i])
    if spend + @campaign.step < channel.min_buy { return 0 }
    channel.curve.step_up(spend, @most_for(i), @campaign.step, gain, @campaign.rate())
  })
}

// Says that the budget and the groups have room for all the wishes together.
fn fits(campaign: Campaign, wishes: [Cents]) -> Bool {
  var unspent = Int(campaign.budget), rooms = campaign.groups.map(group => Int(group.limit))
  for i, channel in campaign.channels {
    if wishes[i] > min(unspent, least_room(rooms, channel.groups)) { return false }
    unspent -= wishes[i]
    for g in channel.groups { rooms[g] -= wishes[i] }
  }

  true
}

// Returns the most that a channel could get while the others keep their spends.
fn Draft.most_for(self, i: Size) -> Cents {
  channel = @campaign.channels[i]
  min(@split.spends[i] + min(@split.unspent, least_room(@rooms, channel.groups)), channel.max_spend)
}

// Gives a channel as much of `wish` as can be booked, if that's more than it has.
fn Draft.raise(edit self, i: Size, wish: Cents) {
  proved require @is_sound()
  claim @is_sound() and @has_grown_from(old @split.spends)

  spend = rounded_down(@campaign, i, min(wish, @most_for(i)))
  if spend > @split.spends[i] { @set(i, spend) }
}

fn Draft.set(edit self, i: Size, spend: Cents) {
  proved require @is_sound() and i < @split.spends.size
  proved require @campaign.channels[i].allows(spend) and spend - @split.spends[i] <= @split.unspent
  proved require every g, room in @rooms {
    if @campaign.is_in_group(i, g) { spend - @split.spends[i] <= room }
  }

  claim @is_sound() and @split.spends == (old @split.spends).with_item_at(i, spend)

  extra = spend - @split.spends[i]
  @split.spends[i] = spend
  @split.unspent -= extra
  use_room(edit @rooms, @campaign.channels[i].groups, extra)
}
