// Spends money that's left over. A search that stops within its tolerance can leave enough to fund
// a dropped channel, and so can trimming the spends that add nothing to the surplus.
import ./amounts { Cents, max_cents }
import ./campaign { Campaign, Channel }
import ./split { Split, least_room, use_room }

// Says that every funded channel beats the hurdle, and that no channel, funded or dropped, could
// raise its surplus while the others keep their spends.
pub spec fn is_well_spent(campaign: Campaign, spends: [Int]) -> Bool {
  spends.size == campaign.channels.size
    and every i in 0..spends.size { is_settled(campaign, spends, i) }
}

spec fn is_settled(campaign: Campaign, spends: [Int], i: Int) -> Bool {
  if not (0 <= i < min(spends.size, campaign.channels.size) and 0 <= spends[i] <= max_cents) {
    return false
  }

  (curve, rate) = (campaign.channels[i].curve, campaign.rate())
  (spends[i] == 0 or curve.response(spends[i]) > rate * spends[i]) and every spend: Cents {
    if curve.has_exact_peak(rate) and campaign.allows(spends.with_item_at(i, spend)) {
      curve.response(spend) - rate * spend <= curve.response(spends[i]) - rate * spends[i]
    }
  }
}

// Returns the spends once each channel has been offered the unspent money, starting with the one
// that would gain the most. One that does better with less gives money back. Returns none if no
// channel has a reason to move.
pub fn topped_up(campaign: Campaign, split: Split) -> List<Int>? {
  proved require split.is_valid_for(campaign)
  claim if result is none { is_well_spent(campaign, split.spends) }

  var rooms = split.rooms(campaign)
  gains = List.filled_by(split.spends.size, i => possible_gain(campaign, split, rooms, i))
  if gains.all(gain => gain is none) { return none }

  var spends = copy split.spends, unspent = Int(split.unspent)
  movers = List.filled_by(gains.size, i => i).filter_map(i => (-(try gains[i]), i))
  for (_, i) in movers.sorted() {
    channel = campaign.channels[i]
    most = raised(channel, spends[i], min(unspent, least_room(rooms, channel.groups)))
    if gain_from_moving(campaign, channel, spends[i], most) is none { continue }

    extra = channel.best_spend(most, campaign.rate(), campaign.step) - spends[i]
    spends[i] += extra
    unspent -= extra
    use_room(edit rooms, channel.groups, extra)
  }

  spends
}

// Returns what a channel would gain if it could take any unspent money that its limits allow.
fn possible_gain(campaign: Campaign, split: Split, rooms: [Int], i: Size) -> i128? {
  proved require split.is_valid_for(campaign) and rooms.size == campaign.groups.size
  proved require every g in 0..rooms.size {
    campaign.group_spend(g, split.spends) + rooms[g] == campaign.groups[g].limit
  }

  claim if result is none { is_settled(campaign, split.spends, i) }

  (channel, spend) = (campaign.channels[i], split.spends[i])
  most = raised(channel, spend, min(split.unspent, least_room(rooms, channel.groups)))

  // No allowed spend is higher, so none beats the peak.
  prove every other: Cents {
    if campaign.allows(split.spends.with_item_at(i, other)) { other <= most }
  }

  gain_from_moving(campaign, channel, spend, most)
}

// Returns none if the channel should stay at `spend`. One that only breaks even gains 0 by moving.
fn gain_from_moving(campaign: Campaign, channel: Channel, spend: Cents, most: Cents) -> i128? {
  rate = campaign.rate()
  surplus = channel.curve.surplus(spend, rate)
  gain = channel.curve.surplus(channel.peak(most, rate, campaign.step), rate) - surplus
  if gain > 0 or (spend > 0 and surplus <= 0) { gain } else { none }
}

// Returns the most that a channel can get by adding up to `spare` to its spend.
fn raised(channel: Channel, spend: Cents, spare: Int) -> Cents {
  most = min(spend + spare, channel.max_spend)
  if most >= channel.min_buy { most } else { spend }
}
