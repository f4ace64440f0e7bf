// The problem to solve, and what it means for a split to keep to its rules.
import ./amounts { Cents }
import ./curve { Curve, PositiveCents }

pub data Channel {
  name: Text,
  curve: Curve,
  min_buy: PositiveCents,  // A channel with no minimum has one of a cent.
  max_spend: Cents,
  groups: List<Size>,  // positions in the campaign's groups
}

pub data Group { name: Text, limit: Cents }

pub data Campaign { budget: Cents, channels: List<Channel>, groups: List<Group> }
