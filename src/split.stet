// Splits of a budget. Whatever the search proposes, only `fit` turns it into a split.
import ./amounts { Cents }
import ./campaign { Campaign }

pub data Split { spends: List<Int>, unspent: Cents }

// Rules 1 to 3 and 8 of NOTES.md.
pub spec fn Split.is_valid_for(self, campaign: Campaign) -> Bool {
  @spends.sum() + @unspent == campaign.budget and campaign.allows(@spends)
}

// Gives each channel in turn as much of its wish as the rules allow.
pub fn Split.fit(campaign: Campaign, wishes: [Int]) -> Split {
  require wishes.size == campaign.channels.size
  claim result.is_valid_for(campaign)

  var spends = List<Int>(), unspent = campaign.budget
  var rooms = campaign.groups.map(group => Int(group.limit))
  for i, channel in campaign.channels {
    invariant spends.size == i and spends.sum() + unspent == campaign.budget
    invariant every j in 0..i {
      campaign.channels[j].allows(spends[j]) and campaign.is_on_step(spends[j])
    }

    invariant every g in 0..rooms.size {
      rooms[g] >= 0 and campaign.group_spend(g, spends) + rooms[g] == campaign.groups[g].limit
    }

    affordable =
      min(min(wishes[i], channel.max_spend), min(unspent, least_room(rooms, channel.groups)))
    multiple = if affordable > 0 { campaign.usable(affordable) } else { 0 }
    spend = if multiple >= channel.min_buy { multiple } else { 0 }
    use_room(edit rooms, channel.groups, spend)
    unspent -= spend
    spends.push(spend)
  }

  Split { spends, unspent }
}

pub fn least_room(rooms: [Int], groups: [Size]) -> Int {
  claim every g in groups { result <= rooms[g] }
  claim result == Int.max_value() or any g in groups { result == rooms[g] }

  var least = Int.max_value()
  for g in groups { least = min(least, rooms[g]) }
  least
}

pub fn use_room(edit rooms: List<Int>, groups: [Size], spend: Int) {
  claim rooms.size == (old rooms).size
  claim every g in 0..rooms.size {
    rooms[g] == (old rooms)[g] - if groups.has(g) { spend } else { 0 }
  }

  for g in 0..rooms.size {
    if groups.has(g) { rooms[g] -= spend }
  }
}

// Returns what's left of each group's limit.
pub fn Split.rooms(self, campaign: Campaign) -> List<Int> {
  claim result.size == campaign.groups.size
  claim every g in 0..result.size {
    campaign.group_spend(g, @spends) + result[g] == campaign.groups[g].limit
  }

  var rooms = campaign.groups.map(group => Int(group.limit))
  for i, spend in @spends {
    invariant rooms.size == campaign.groups.size
    invariant every g in 0..rooms.size {
      campaign.group_spend(g, @spends[..i]) + rooms[g] == campaign.groups[g].limit
    }

    use_room(edit rooms, campaign.channels[i].groups, spend)
  }

  rooms
}

// Returns what each channel earns.
pub fn Split.responses(self, campaign: Campaign) -> List<Int> {
  List.filled_by(@spends.size, i => campaign.channels[i].curve.response(@spends[i]))
}

// Returns what each channel earns beyond the hurdle.
pub fn Split.surpluses(self, campaign: Campaign) -> List<i128> {
  List.filled_by(@spends.size, i => campaign.channels[i].curve.surplus(@spends[i], campaign.rate()))
}

pub fn Split.group_spends(self, campaign: Campaign) -> List<Int> {
  var totals = List.filled(campaign.groups.size, 0)
  for i, channel in campaign.channels {
    for g in channel.groups { totals[g] += @spends[i] }
  }

  totals
}
