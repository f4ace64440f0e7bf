// Spends money that's left over. A search that stops within its tolerance can leave enough to fund
// a dropped channel, and so can trimming the spends that earn nothing.
import ./amounts { Cents }
import ./campaign { Campaign, Channel }
import ./split { Split, least_room, use_room }

// Returns the spends once each channel has been offered the unspent money, starting with the one
// that would gain the most. Returns none if no channel would gain anything.
pub fn topped_up(campaign: Campaign, split: Split) -> List<Int>? {
  var spends = copy split.spends, unspent = Int(split.unspent), rooms = split.rooms(campaign)
  gains = List.filled_by(spends.size, i => {
    channel = campaign.channels[i]
    most = raised(channel, spends[i], min(unspent, least_room(rooms, channel.groups)))
    channel.curve.response(most) - channel.curve.response(spends[i])
  })

  if gains.all(gain => gain <= 0) { return none }

  for i in List.filled_by(gains.size, i => i).filter(i => gains[i] > 0).sorted_by(i => -gains[i]) {
    channel = campaign.channels[i]
    most = raised(channel, spends[i], min(unspent, least_room(rooms, channel.groups)))
    target = channel.curve.response(most)
    if target <= channel.curve.response(spends[i]) { continue }

    extra = channel.least_spend_for(target, most) - spends[i]
    spends[i] += extra
    unspent -= extra
    use_room(edit rooms, channel.groups, extra)
  }

  spends
}

// Returns the most that a channel can get by adding up to `spare` to its spend.
fn raised(channel: Channel, spend: Cents, spare: Int) -> Cents {
  most = min(spend + spare, channel.max_spend)
  if most >= channel.min_buy { most } else { spend }
}
