// Spends money that's left over. A search that stops within its tolerance can leave enough to fund
// a dropped channel, and so can trimming the spends that earn nothing.
import ./amounts { Cents, max_cents }
import ./campaign { Campaign, Channel }
import ./split { Split, least_room, use_room }

// Says that no channel, funded or dropped, could earn more while the others keep their spends.
pub spec fn is_well_spent(campaign: Campaign, spends: [Int]) -> Bool {
  spends.size == campaign.channels.size
    and every i in 0..spends.size { cannot_gain(campaign, spends, i) }
}

spec fn cannot_gain(campaign: Campaign, spends: [Int], i: Int) -> Bool {
  if not (0 <= i < min(spends.size, campaign.channels.size) and 0 <= spends[i] <= max_cents) {
    return false
  }

  curve = campaign.channels[i].curve
  every spend: Cents {
    if curve.never_falls() and campaign.allows(spends.with_item_at(i, spend)) {
      curve.response(spend) <= curve.response(spends[i])
    }
  }
}

// Returns the spends once each channel has been offered the unspent money, starting with the one
// that would gain the most. Returns none if no channel would gain anything.
pub fn topped_up(campaign: Campaign, split: Split) -> List<Int>? {
  proved require split.is_valid_for(campaign)
  claim if result is none { is_well_spent(campaign, split.spends) }

  var rooms = split.rooms(campaign)
  gains = List.filled_by(split.spends.size, i => possible_gain(campaign, split, rooms, i))
  if gains.all(gain => gain <= 0) { return none }

  var spends = copy split.spends, unspent = Int(split.unspent)
  for i in List.filled_by(gains.size, i => i).filter(i => gains[i] > 0).sorted_by(i => -gains[i]) {
    channel = campaign.channels[i]
    most = raised(channel, spends[i], min(unspent, least_room(rooms, channel.groups)))
    target = channel.curve.response(most)
    if target <= channel.curve.response(spends[i]) { continue }

    extra = channel.least_spend_for(target, most, rate: 0) - spends[i]
    spends[i] += extra
    unspent -= extra
    use_room(edit rooms, channel.groups, extra)
  }

  spends
}

// Returns how much more a channel would earn with all the unspent money that its limits allow.
fn possible_gain(campaign: Campaign, split: Split, rooms: [Int], i: Size) -> Int {
  proved require split.is_valid_for(campaign) and rooms.size == campaign.groups.size
  proved require every g in 0..rooms.size {
    campaign.group_spend(g, split.spends) + rooms[g] == campaign.groups[g].limit
  }

  claim if result <= 0 { cannot_gain(campaign, split.spends, i) }

  (channel, spend) = (campaign.channels[i], split.spends[i])
  most = raised(channel, spend, min(split.unspent, least_room(rooms, channel.groups)))

  // No allowed spend is higher, so none earns more on a curve that never falls.
  prove every other: Cents {
    if campaign.allows(split.spends.with_item_at(i, other)) { other <= most }
  }

  channel.curve.response(most) - channel.curve.response(spend)
}

// Returns the most that a channel can get by adding up to `spare` to its spend.
fn raised(channel: Channel, spend: Cents, spare: Int) -> Cents {
  most = min(spend + spare, channel.max_spend)
  if most >= channel.min_buy { most } else { spend }
}
