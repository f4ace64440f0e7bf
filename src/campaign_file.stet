// Reads a campaign from JSON, and says what's wrong with one that makes no sense.
import json { Json }
import unicode
import ./amounts { Hurdle, Money, Return, max_cents, max_micros }
import ./campaign { Campaign, Channel, Group }
import ./curve { Curve, Formula, Steepness }
import ./polyline { Point, Polyline }

pub data Invalid { message: Text }

type Name = Text where not it.is_blank(), "can't be blank"
type PositiveMoney = Money where it > 0, "must be more than 0"

data CampaignEntry {
  budget: Money,
  channels: List<ChannelEntry>,
  groups: List<GroupEntry> = [],
  hurdle: Hurdle?,
}

data ChannelEntry { name: Name, curve: CurveEntry, min_buy: Money = 0, max_spend: Money? }
data GroupEntry { name: Name, limit: Money, channels: List<Text> }

type CurveEntry = hill(HillEntry) | logistic(LogisticEntry) | points(PointsEntry)
data HillEntry { saturation: Return, half_spend: PositiveMoney, steepness: Steepness }
data LogisticEntry { saturation: Return, midpoint: Money, width: PositiveMoney }
data PointsEntry { points: List<(Money, Return)> }

CampaignEntry is Json { null_is_none = false }
CurveEntry is Json { tag = :member("type") }

pub fn parse(source: [u8]) -> Campaign {
  entry = json.decode_strict<CampaignEntry>(source) catch e { fail Invalid { message: "{e}" } }
  channel_positions = positions_by_name(entry.channels.map(channel => channel.name), "channels")
  _ = positions_by_name(entry.groups.map(group => group.name), "groups")

  var channels = entry.channels.map(read_channel)
  var memberships = channels.map(_ => List<Size>())
  for position, group in entry.groups {
    for name in group.channels {
      member = channel_positions.get(unicode.name_key(name))
        else fail invalid("group", group.name, "there's no channel named {json.quote(name)}")
      memberships[member].push_unique(position)
    }
  }

  for i, groups in take memberships { channels[i].groups = groups }

  if channels.sum(channel => i128(channel.curve.response(max_cents))) > max_micros {
    fail Invalid { message: "the channels could return more than a trillion, so use a larger unit" }
  }

  Campaign {
    budget: entry.budget.units,
    channels,
    groups: entry.groups.map(group => Group { name: group.name, limit: group.limit.units }),
    hurdle: entry.hurdle,
  }
}

fn invalid(kind: Str, name: Str, problem: Str) -> Invalid {
  Invalid { message: "{kind} {json.quote(name)}: {problem}" }
}

fn positions_by_name(names: [Text], plural: Str) -> Map<Text, Size> {
  var positions = Map<Text, Size>()
  for position, name in names {
    key = unicode.name_key(name)
    if positions.has(key) {
      fail Invalid { message: "two {plural} are named {json.quote(name)}" }
    }

    positions[key] = position
  }

  positions
}

fn read_channel(entry: ChannelEntry) -> Channel {
  max_spend = entry.max_spend.map(money => money.units) else max_cents
  if max_spend < entry.min_buy.units {
    fail invalid("channel", entry.name, "its min_buy is above its max_spend")
  }

  curve: Curve = match entry.curve {
    :hill(hill) => :smooth(Formula {
      saturation: hill.saturation.units,
      shape: :hill(hill.half_spend.units, hill.steepness),
    })
    :logistic(logistic) => :smooth(Formula {
      saturation: logistic.saturation.units,
      shape: :logistic(logistic.midpoint.units, logistic.width.units),
    })
    :points(listed) => :points(read_points(entry.name, listed.points))
  }

  Channel { name: entry.name, curve, min_buy: max(entry.min_buy.units, 1), max_spend, groups: [] }
}

fn read_points(channel: Str, pairs: [(Money, Return)]) -> Polyline {
  if pairs.is_empty() { fail invalid("channel", channel, "its curve has no points") }

  var points: List<Point> = [Point { spend: 0, height: 0 }]
  for index, (spend, earned) in pairs {
    if index == 0 and spend == 0 {
      if earned > 0 {
        fail invalid("channel", channel, "a spend of 0 has to return 0")
      }

      continue
    }

    previous = points[points.size - 1]
    if spend.units <= previous.spend {
      fail invalid("channel", channel, "its spends have to rise, and {spend} doesn't")
    }

    if earned.units < previous.height {
      fail invalid("channel", channel, "its return falls at a spend of {spend}")
    }

    points.push(Point { spend: spend.units, height: earned.units })
  }

  Polyline.through(points)
}
