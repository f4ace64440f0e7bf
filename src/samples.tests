// Small campaigns for tests, and a slow model of the spec that tries every split of one.
import json
import random
import ./amounts { Hurdle, Money, Rate, Return, max_cents, max_micros }
import ./campaign { Campaign, Channel, Group }
import ./curve { Curve, Formula }
import ./polyline { Point, Polyline }
import ./search { Effort, Tolerance }

pub fn hill(saturation: Int, half_spend: Int, steepness: F64) -> Curve {
  :smooth(Formula { saturation, shape: :hill(half_spend, steepness) })
}

pub fn points(pairs: [(Int, Int)]) -> Curve {
  :points(
    Polyline.through(
      [Point { spend: 0, height: 0 }] + pairs.map(((spend, height)) => Point { spend, height })
    )
  )
}

pub fn channel(curve: Curve, min_buy: Int = 1, groups: [Size] = []) -> Channel {
  Channel { name: "channel", curve, min_buy, max_spend: max_cents, groups: copy groups }
}

// Returns a channel that earns all it can at its minimum buy.
pub fn lump(cost: Int, earned: Int, groups: [Size] = []) -> Channel {
  channel(points([(cost, earned)]), cost, groups)
}

pub fn group(limit: Int) -> Group { Group { name: "group", limit } }

// Returns up to four channels, in groups that may overlap, with a budget of a few cents.
pub fn small_campaign(seed: u64, has_formulas: Bool) -> Campaign {
  var rng = random.new(seed), channels = List<Channel>()
  groups = List.filled_by(rng.below(4), _ => group(rng.below(16)))
  for _ in 0..rng.below(5) {
    if channels.last() is some(previous) and rng.below(4) == 0 {
      channels.push(copy previous)
      continue
    }

    var next =
      channel(small_curve(edit rng, has_formulas), min_buy: 1 + rng.below(2) * rng.below(8))
    if rng.below(3) == 0 { next.max_spend = rng.below(12) }
    for g in 0..groups.size {
      if rng.below(2) == 0 { next.groups.push(g) }
    }

    channels.push(next)
  }

  Campaign { budget: rng.below(21), channels, groups }
}

fn small_curve(edit rng: random.Rng, has_formulas: Bool) -> Curve {
  saturation = 1_000_000_000 + rng.below(1_000_000_000)
  match if has_formulas { rng.below(3) } else { 2 } {
    0 => hill(saturation, 1 + rng.below(10), 0.5 + 5.0 * rng.float())
    1 => :smooth(Formula { saturation, shape: :logistic(rng.below(12), 1 + rng.below(3)) })
    else => {
      var pairs = List<(Int, Int)>(), spend = 0, height = 0
      for _ in 0..=rng.below(4) {
        spend += 1 + rng.below(6)
        height += rng.below(3) * rng.below(saturation / 4)
        pairs.push((spend, height))
      }

      points(pairs)
    }
  }
}

// Returns a number from 1 to `most`, with each number of digits about as likely.
pub fn of_any_size(edit rng: random.Rng, most: Int) -> Int {
  F64(most).pow(rng.float()).to_int_clamped(1, most)
}

// Returns a campaign whose amounts range from a cent to the largest allowed, side by side.
pub fn lopsided_campaign(seed: u64) -> Campaign {
  var rng = random.new(seed)
  groups = List.filled_by(rng.below(5), _ => group(of_any_size(edit rng, max_cents)))
  channels = List.filled_by(1 + rng.below(8), _ => {
    (spend, saturation) =
      (of_any_size(edit rng, max_cents / 2), of_any_size(edit rng, max_micros / 8))
    curve = match rng.below(3) {
      0 => hill(saturation, spend, 0.5 + 5.0 * rng.float())
      1 => :smooth(Formula { saturation, shape: :logistic(spend, of_any_size(edit rng, spend)) })
      else => points([(spend, of_any_size(edit rng, saturation)), (2 * spend, saturation)])
    }

    var next = channel(curve, min_buy: of_any_size(edit rng, 2 * spend))
    for g in 0..groups.size {
      if rng.below(2) == 0 { next.groups.push(g) }
    }

    next
  })

  Campaign { budget: of_any_size(edit rng, max_cents), channels, groups }
}

// Returns up to five channels of every kind, with minimum buys, maximums, twins and groups that may
// overlap. Its amounts of money are up to about `scale` cents, and its returns are of any size.
pub fn varied_campaign(seed: u64, scale: Int) -> Campaign {
  var rng = random.new(seed), channels = List<Channel>()
  groups = List.filled_by(rng.below(4), _ => group(rng.below(scale + 1)))
  highest_return = of_any_size(edit rng, max_micros / 8)
  for _ in 0..2 + rng.below(4) {
    if channels.last() is some(previous) and rng.below(5) == 0 {
      channels.push(copy previous)
      continue
    }

    typical_spend = 1 + rng.below(max(scale / 2, 1))
    saturation = max(highest_return / of_any_size(edit rng, 100), 1)
    var next = channel(varied_curve(edit rng, typical_spend, saturation))
    next.min_buy = [1, typical_spend, 1 + rng.below(typical_spend)][rng.below(3)]
    if rng.below(2) == 0 { next.max_spend = next.min_buy + rng.below(typical_spend) }
    for g in 0..groups.size {
      if rng.below(2) == 0 { next.groups.push(g) }
    }

    channels.push(next)
  }

  Campaign { budget: rng.below(scale + 1), channels, groups }
}

pub fn varied_curve(edit rng: random.Rng, spend: Int, saturation: Int) -> Curve {
  match rng.below(7) {
    0 | 1 => hill(saturation, spend, 0.5 + 5.0 * rng.float())
    2 => hill(saturation, spend, 0.001 * F64(1e6).pow(rng.float()))
    3 | 4 => :smooth(Formula { saturation, shape: :logistic(spend, of_any_size(edit rng, spend)) })
    5 => points([(spend, saturation)])
    else => points([(spend, rng.below(saturation)), (2 * spend, saturation)])
  }
}

// Returns a hurdle's rate that matters to `curve`: near its average return at some spend, and often
// as near as it can be.
pub fn rate_near(edit rng: random.Rng, curve: Curve, most: Int) -> Rate {
  spend = 1 + rng.below(max(most, 1))
  average = curve.response(spend) / spend
  rate = [average, average + 1, rng.below(average + 2), average - average / 50][rng.below(4)]
  min(rate, 10_000_000_000)
}

// Gives a campaign a hurdle that matters to one of its channels.
pub fn with_hurdle(take campaign: Campaign, seed: u64) -> Campaign {
  var rng = random.new(~seed)
  if rng.choice(campaign.channels) is some(chosen) {
    campaign.hurdle = Hurdle.units(rate_near(edit rng, chosen.curve, campaign.reach(chosen)))
  }

  campaign
}

// A test that calls this runs once each way.
pub fn with_and_without_hurdle(campaign: Campaign, seed: u64) -> Campaign {
  if each(false, true) { with_hurdle(campaign, seed) } else { campaign }
}

// Returns a varied campaign at any scale. A test that calls this runs with and without a hurdle.
pub fn any_campaign(edit rng: random.Rng, seed: u64) -> Campaign {
  with_and_without_hurdle(varied_campaign(seed, of_any_size(edit rng, max_cents)), seed)
}

// Has a campaign's spends rounded, to anything from a thousandth of its budget to all of it.
pub fn with_step(campaign: Campaign, seed: u64) -> Campaign {
  var rng = random.new(seed ^ 1)
  campaign.rounded_to(max(campaign.budget / of_any_size(edit rng, 1_000), 1))
}

// A test that calls this runs unrounded, and with spends in multiples of two cents and of three.
pub fn with_and_without_step(campaign: Campaign) -> Campaign {
  each(campaign, campaign.rounded_to(2), campaign.rounded_to(3))
}

// Names the channels c0, c1 and so on, and the groups g0, g1 and so on.
pub fn named(take campaign: Campaign) -> Campaign {
  for i, edit each_channel in campaign.channels { each_channel.name = "c{i}" }
  for g, edit each_group in campaign.groups { each_group.name = "g{g}" }
  campaign
}

// Writes a campaign as a user would. Its names have to be unique.
pub fn file_for(campaign: Campaign) -> Text {
  channels = campaign.channels.map(channel_entry).join(", ")
  groups = List.filled_by(campaign.groups.size, g => group_entry(campaign, g)).join(", ")
  var fields: List<(Text, Text)> = [
    ("budget", "{Money.units(campaign.budget)}"),
    ("channels", "[{channels}]"),
    ("groups", "[{groups}]"),
  ]
  if campaign.hurdle is some(hurdle) { fields.push(("hurdle", "{hurdle}")) }
  object(fields)
}

fn channel_entry(entry: Channel) -> Text {
  var fields: List<(Text, Text)> = [
    ("name", json.quote(entry.name)),
    ("curve", curve_entry(entry.curve)),
  ]
  if entry.min_buy > 1 { fields.push(("min_buy", "{Money.units(entry.min_buy)}")) }
  if entry.max_spend < max_cents { fields.push(("max_spend", "{Money.units(entry.max_spend)}")) }
  object(fields)
}

fn curve_entry(curve: Curve) -> Text {
  match curve {
    :points(line) => {
      pairs = line.points.map(at => "[{Money.units(at.spend)}, {Return.units(at.height)}]")
      object([("type", `"points"`), ("points", "[{pairs.join(", ")}]")])
    }
    :smooth(Formula { saturation, shape: :hill(half_spend, steepness) }) => object([
      ("type", `"hill"`),
      ("saturation", "{Return.units(saturation)}"),
      ("half_spend", "{Money.units(half_spend)}"),
      ("steepness", "{steepness}"),
    ])
    :smooth(Formula { saturation, shape: :logistic(midpoint, width) }) => object([
      ("type", `"logistic"`),
      ("saturation", "{Return.units(saturation)}"),
      ("midpoint", "{Money.units(midpoint)}"),
      ("width", "{Money.units(width)}"),
    ])
  }
}

fn group_entry(campaign: Campaign, g: Size) -> Text {
  members = campaign.channels.filter(member => member.groups.has(g))
  object([
    ("name", json.quote(campaign.groups[g].name)),
    ("limit", "{Money.units(campaign.groups[g].limit)}"),
    ("channels", "[{members.map(member => json.quote(member.name)).join(", ")}]"),
  ])
}

fn object(fields: [(Text, Text)]) -> Text {
  "\{" + fields.map(((name, value)) => "{json.quote(name)}: {value}").join(", ") + "}"
}

const tolerances: List<Tolerance> = [0, 0.0001, 0.01, 0.5, 3, 20, 100]

// Returns options that a user might give, including ones that cut the search short.
pub fn varied_effort(edit rng: random.Rng) -> Effort {
  Effort {
    tolerance: tolerances[rng.below(tolerances.size)],
    max_nodes: [1, 5, 25, 500][rng.below(4)],
  }
}

// Returns the most that a channel can get, if it's to keep the rules while the others keep their
// `spends`. That's 0 if there's no room for its minimum buy.
pub fn most_for(campaign: Campaign, spends: [Int], index: Size) -> Int {
  var trial = copy spends
  var low = campaign.channels[index].min_buy - 1, high = campaign.budget + 1, most = 0
  while high - low > 1 {
    middle = (low + high) / 2
    trial[index] = middle
    if keeps_the_rules(campaign, trial) {
      low = middle
      most = middle
    } else {
      high = middle
    }
  }

  most
}

pub fn keeps_the_rules(campaign: Campaign, spends: [Int]) -> Bool {
  var group_totals = List.filled(campaign.groups.size, 0)
  for i, spend in spends {
    each_channel = campaign.channels[i]
    if spend != 0 and not (each_channel.min_buy <= spend <= each_channel.max_spend) { return false }
    if spend % campaign.step != 0 { return false }
    for g in each_channel.groups { group_totals[g] += spend }
  }

  for g, total in group_totals {
    if total > campaign.groups[g].limit { return false }
  }

  spends.sum() <= campaign.budget
}

// Return minus hurdle times spend, worked out from the amounts as users write them.
pub fn surplus_of(campaign: Campaign, index: Size, spend: Int) -> i128 {
  hurdle = campaign.hurdle else 0
  cost = i128(hurdle.units) * spend * 1_000_000 / (10_000 * 100)
  campaign.channels[index].curve.response(spend) - cost
}

// Returns the highest total surplus of any split, by trying them all.
pub fn best_by_brute_force(campaign: Campaign) -> Int { best_after(campaign, []) }

fn best_after(campaign: Campaign, spends: [Int]) -> Int {
  if spends.size == campaign.channels.size { return 0 }

  var best = 0
  step = campaign.step
  for count in 0..=(campaign.budget - spends.sum()) / step {
    spend = count * step
    longer = copy spends + [spend]
    if keeps_the_rules(campaign, longer) {
      best = Int(max(best, surplus_of(campaign, spends.size, spend) + best_after(campaign, longer)))
    }
  }

  best
}
