// The problem to solve, and what it means for a split to keep to its rules.
import ./amounts { Cents }
import ./curve { Curve, PositiveCents }

pub data Channel {
  name: Text,
  curve: Curve,
  min_buy: PositiveCents,  // A channel with no minimum has one of a cent.
  max_spend: Cents,
  groups: List<Size>,  // positions in the campaign's groups
}

pub data Group { name: Text, limit: Cents }

pub data Campaign { budget: Cents, channels: List<Channel>, groups: List<Group> }

pub spec fn Channel.allows(self, spend: Int) -> Bool {
  spend == 0 or @min_buy <= spend <= @max_spend
}

pub spec fn Campaign.is_in_group(self, channel: Int, group: Int) -> Bool {
  0 <= channel < @channels.size
    and any member_of in @channels[channel].groups { member_of == group }
}

// What a group gets from `spends`, which are in the order of the channels.
pub spec fn Campaign.group_spend(self, group: Int, spends: [Int]) -> Int {
  range_list(0, spends.size).sum(i => if @is_in_group(i, group) { spends[i] } else { 0 })
}

pub spec fn Campaign.allows(self, spends: [Int]) -> Bool {
  spends.size == @channels.size
    and spends.sum() <= @budget
    and every i in 0..spends.size { @channels[i].allows(spends[i]) }
    and every g in 0..@groups.size { @group_spend(g, spends) <= @groups[g].limit }
}

// Returns the most that a channel could get if it were the only one funded.
pub fn Campaign.reach(self, channel: Channel) -> Cents {
  var most = min(@budget, channel.max_spend)
  for g in channel.groups { most = min(most, @groups[g].limit) }
  if most >= channel.min_buy { most } else { 0 }
}
