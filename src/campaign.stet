// The problem to solve, and what it means for a split to keep to its rules.
import ./amounts { Cents, Hurdle, PositiveCents, Rate, max_cents, multiples_within }
import ./curve { Curve }

// Positions in the campaign's groups. They rise, so no spend is counted twice in a group.
pub type GroupPositions = List<Size> where every k in 1..it.size { it[k - 1] < it[k] }

pub data Channel {
  name: Text,
  curve: Curve,
  min_buy: PositiveCents,  // A channel with no minimum has one of a cent.
  max_spend: Cents,
  groups: GroupPositions,
}

pub data Group { name: Text, limit: Cents }

// Every spend has to be a multiple of `step`, which is the amount of `--round`, or else a cent. A
// user may also round to a cent, so only `is_rounded` says whether that option was given.
pub data Campaign {
  budget: Cents,
  channels: List<Channel>,
  groups: List<Group>,
  hurdle: Hurdle? = none,
  step: PositiveCents = 1,
  is_rounded: Bool = false,
} where is_rounded or step == 1

// Only the reports tell a hurdle of 0 from none.
pub fn Campaign.rate(self) -> Rate {
  if @hurdle is some(hurdle) { hurdle.units } else { 0 }
}

// Returns as much of a limit as spends can add up to.
pub fn Campaign.usable(self, limit: Cents) -> Cents { limit / @step * @step }

pub fn Campaign.rounded_to(take self, step: PositiveCents) -> Campaign {
  Campaign { ..self, step, is_rounded: true }
}

pub fn Campaign.unrounded(self) -> Campaign { Campaign { ..self, step: 1, is_rounded: false } }

// Says that two channels differ only in name.
pub fn Channel.is_identical_to(self, other: Channel) -> Bool {
  @min_buy == other.min_buy
    and @max_spend == other.max_spend
    and @curve == other.curve
    and @groups == other.groups
}

// Returns a multiple of `step` up to `most` with the greatest surplus. That's 0 if none has a
// positive one.
pub fn Channel.peak(self, most: Cents, rate: Rate, step: PositiveCents) -> Cents {
  claim result == 0 or (@min_buy <= result <= most and @curve.surplus(result, rate) > 0)
  claim result % step == 0
  claim every spend: Cents {
    if @curve.has_exact_peak(rate)
        and (spend == 0 or @min_buy <= spend <= most)
        and spend % step == 0 {
      @curve.surplus(spend, rate) <= @curve.surplus(result, rate)
    }
  }

  (first, last) = multiples_within(@min_buy, most, step) else return 0
  peak = @curve.peak(first, last, rate, step)
  if @curve.surplus(peak, rate) > 0 { peak } else { 0 }
}

// Says that there's a hurdle, and that it can be funded with `most` but can't beat the hurdle.
pub fn Channel.falls_short(self, most: Cents, rate: Rate) -> Bool {
  claim every spend: Cents {
    if result and @curve is :points(_) and (spend == 0 or @min_buy <= spend <= most) {
      @curve.response(spend) <= rate * spend
    }
  }

  most >= @min_buy and @curve.falls_short(@min_buy, most, rate)
}

// Returns the least multiple of `step` up to `most` with the greatest surplus, so that money which
// only breaks even is kept.
pub fn Channel.best_spend(self, most: Cents, rate: Rate, step: PositiveCents) -> Cents {
  peak = @peak(most, rate, step)
  @least_spend_for(Int(@curve.surplus(peak, rate)), peak, rate, step)
}

// Returns the least multiple of `step` that can be spent for a surplus of `target`. `enough` is a
// multiple that's known to give that, and not to be past the peak.
pub fn Channel.least_spend_for(
  self,
  target: Int,
  enough: Cents,
  rate: Rate,
  step: PositiveCents,
) -> Cents {
  require enough % step == 0
  claim result <= enough
  claim if @curve.surplus(enough, rate) >= target { @curve.surplus(result, rate) >= target }
  claim result - step < @min_buy or @curve.surplus(result - step, rate) < target

  if target <= 0 { return 0 }

  var low = (@min_buy - 1) / step, high = enough / step
  while high - low > 1 {
    middle = (low + high) / 2
    if @curve.surplus(middle * step, rate) >= target { high = middle } else { low = middle }
  }

  high * step
}

pub spec fn Channel.allows(self, spend: Int) -> Bool {
  spend == 0 or @min_buy <= spend <= @max_spend
}

pub spec fn Campaign.is_in_group(self, channel: Int, group: Int) -> Bool {
  0 <= channel < @channels.size
    and any member_of in @channels[channel].groups { member_of == group }
}

// What a group gets from `spends`, which are in the order of the channels.
pub spec fn Campaign.group_spend(self, group: Int, spends: [Int]) -> Int {
  range_list(0, spends.size).sum(i => if @is_in_group(i, group) { spends[i] } else { 0 })
}

pub spec fn Campaign.allows(self, spends: [Int]) -> Bool {
  spends.size == @channels.size
    and spends.sum() <= @budget
    and every i in 0..spends.size { @channels[i].allows(spends[i]) and @is_on_step(spends[i]) }
    and every g in 0..@groups.size { @group_spend(g, spends) <= @groups[g].limit }
}

pub spec fn Campaign.is_on_step(self, spend: Int) -> Bool { spend % @step == 0 }

// Says that `earnings` is what the channels' own curves return for `spends`.
pub spec fn Campaign.earns(self, spends: [Int], earnings: [Int]) -> Bool {
  spends.size == @channels.size and earnings.size == spends.size and every i in 0..spends.size {
    0 <= spends[i] <= max_cents and earnings[i] == @channels[i].curve.response(spends[i])
  }
}

pub spec fn Campaign.surplus(self, spends: [Int], earnings: [Int]) -> Int {
  earnings.sum() - @rate() * spends.sum()
}

// Returns the most that a channel could get if it were the only one funded.
pub fn Campaign.reach(self, channel: Channel) -> Cents {
  claim every spend: Int {
    if @could_afford(channel, spend) { spend <= result }
  }

  claim @could_afford(channel, result)

  var most = min(@budget, channel.max_spend)
  for g in channel.groups { most = min(most, @groups[g].limit) }
  if most >= channel.min_buy { most } else { 0 }
}

pub spec fn Campaign.could_afford(self, channel: Channel, spend: Int) -> Bool {
  channel.allows(spend)
    and spend <= @budget
    and every g in channel.groups { g >= @groups.size or spend <= @groups[g].limit }
}

// No spend is negative, so a split that keeps to a limit has each of its spends within that limit.
pub proof fn Campaign.is_within_reach(self, spends: [Int], i: Int) {
  require @allows(spends) and 0 <= i < spends.size
  claim spends[i] >= 0 and @could_afford(@channels[i], spends[i])

  prove every j in 0..spends.size { spends[j] >= 0 }
}

pub proof fn Campaign.changes_one_spend(self, group: Int, spends: [Int], i: Int, spend: Int) {
  require 0 <= i < spends.size
  claim @group_spend(group, spends.with_item_at(i, spend))
    == @group_spend(group, spends) + if @is_in_group(i, group) { spend - spends[i] } else { 0 }
}

// Multiples add up to a multiple, so no split can use the odd end of a limit.
pub proof fn Campaign.uses_whole_steps(self, spends: [Int]) {
  require @allows(spends)
  claim spends.sum() <= @usable(@budget)
  claim every g in 0..@groups.size { @group_spend(g, spends) <= @usable(@groups[g].limit) }

  @adds_up_on_step(spends, 0, spends.size)
  prove every g in 0..@groups.size { @is_on_step(@group_spend(g, spends)) } by {
    @adds_up_on_step(spends, g, spends.size)
  }
}

proof fn Campaign.adds_up_on_step(self, spends: [Int], group: Int, size: Int) {
  require 0 <= size <= spends.size and every spend in spends { @is_on_step(spend) }
  claim @is_on_step(spends[..size].sum()) and @is_on_step(@group_spend(group, spends[..size]))

  if size > 0 { @adds_up_on_step(spends, group, size - 1) }
}
