// Bounds from prices. Put any price on the budget and on each group's limit, and let each channel
// buy what pays best at those prices, on top of the hurdle. No split has a surplus above what the
// channels then keep, plus the value of the limits. Poor prices give a loose bound, but never a
// wrong one.
import ./amounts { Cents, PositiveCents }
import ./campaign { Campaign, Channel }
import ./polyline { Charge, Polyline }

// What a channel may spend in one part of the search. Its minimum buy applies as well.
pub data Range { low: Cents, high: Cents }

pub const max_price = 1 << 60
pub const max_scale = 1 << 50
pub type Price = Int where 0 <= it <= max_price
pub type Scale = Int where 1 <= it <= max_scale

// Each cent of a limit is worth `price / scale` millionths of return.
pub data Prices { scale: Scale, budget: Price, groups: List<Price> }

// Says that `spends` keeps the rules, and that no channel's return is above its outline.
pub spec fn is_possible(
  campaign: Campaign,
  outlines: [Polyline],
  spends: [Int],
  earnings: [Int],
) -> Bool {
  campaign.allows(spends)
    and outlines.size == spends.size
    and earnings.size == spends.size
    and every i in 0..spends.size { outlines[i].covers(spends[i], earnings[i]) }
}

pub spec fn is_within(ranges: [Range], spends: [Int]) -> Bool {
  ranges.size == spends.size
    and every i in 0..spends.size { ranges[i].low <= spends[i] <= ranges[i].high }
}

// Returns a limit on the surplus of every split within `ranges`.
pub fn Prices.bound(self, campaign: Campaign, outlines: [Polyline], ranges: [Range]) -> Int {
  require outlines.size == campaign.channels.size and ranges.size == campaign.channels.size
  require @groups.size == campaign.groups.size
  claim every spends: List<Int> {
    every earnings: List<Int> {
      if is_possible(campaign, outlines, spends, earnings) and is_within(ranges, spends) {
        campaign.surplus(spends, earnings) <= result
      }
    }
  }

  var peaks = List<i128>()
  for i, channel in campaign.channels {
    // Each channel so far can keep no more than its peak, whatever it spends.
    invariant every j in 0..i { is_peak(peaks[j], campaign, j, outlines[j], ranges[j], self) }

    charge = Charge { price: @price_for(campaign, i), scale: @scale }
    peaks.push(channel_peak(channel, outlines[i], ranges[i], charge, campaign.step))
  }

  scaled_bound = peaks.sum() + @value_of_limits(campaign)
  prove every spends: List<Int> {
    every earnings: List<Int> {
      if is_possible(campaign, outlines, spends, earnings) and is_within(ranges, spends) {
        @scale * campaign.surplus(spends, earnings) <= scaled_bound
      }
    }
  } by {
    weak_duality(campaign, outlines, ranges, self, peaks, spends, earnings)
  }

  Int(max(scaled_bound, 0) / @scale)
}

// If the low ends of the ranges already break a limit, returns prices that show it: they make that
// limit so dear that the bound is 0.
pub fn Prices.ruling_out(campaign: Campaign, ranges: [Range]) -> Prices? {
  var total: i128 = 0, by_group = campaign.groups.map(_ => i128(0))
  for i, range in ranges {
    total += range.low
    for g in campaign.channels[i].groups { by_group[g] += range.low }
  }

  budget = price_if_broken(total, campaign.budget)
  groups =
    List.filled_by(by_group.size, g => price_if_broken(by_group[g], campaign.groups[g].limit))
  if budget > 0 or groups.any(price => price > 0) {
    Prices { scale: 1, budget, groups }
  } else {
    none
  }
}

fn price_if_broken(spend: i128, limit: Cents) -> Price {
  if spend > limit { max_price } else { 0 }
}

spec fn Prices.group_price(self, campaign: Campaign, channel: Int, group: Int) -> Int {
  if campaign.is_in_group(channel, group) and 0 <= group < @groups.size {
    @groups[group]
  } else {
    0
  }
}

// A channel pays the hurdle, the price of the budget, and that of each of the first `count` groups
// that it's in.
spec fn Prices.channel_price(self, campaign: Campaign, channel: Int, count: Int) -> Int {
  if count <= 0 { return @scale * campaign.rate() + @budget }
  @channel_price(campaign, channel, count - 1) + @group_price(campaign, channel, count - 1)
}

spec fn Prices.limits_value(self, campaign: Campaign, count: Int) -> Int {
  if count <= 0 or count > @groups.size or count > campaign.groups.size {
    return @budget * campaign.usable(campaign.budget)
  }

  @limits_value(campaign, count - 1)
    + @groups[count - 1] * campaign.usable(campaign.groups[count - 1].limit)
}

fn Prices.price_for(self, campaign: Campaign, channel: Size) -> i128 {
  claim result == @channel_price(campaign, channel, @groups.size)

  member_of = campaign.channels[channel].groups
  var total = i128(@scale) * campaign.rate() + @budget
  for g, price in @groups {
    if member_of.has(g) { total += price }
  }

  total
}

fn Prices.value_of_limits(self, campaign: Campaign) -> i128 {
  require @groups.size == campaign.groups.size
  claim result == @limits_value(campaign, @groups.size)

  var total = i128(@budget) * campaign.usable(campaign.budget)
  for g, price in @groups {
    total += i128(price) * campaign.usable(campaign.groups[g].limit)
  }

  total
}

// Returns a limit on the surplus of any multiple of `step` in `range` that the channel allows.
fn channel_peak(
  channel: Channel,
  outline: Polyline,
  range: Range,
  charge: Charge,
  step: PositiveCents,
) -> i128 {
  claim every spend: Int {
    every height: Int {
      if range.low <= spend <= range.high
          and channel.allows(spend)
          and spend % step == 0
          and outline.covers(spend, height) {
        charge.surplus(spend, height) <= result
      }
    }
  }

  funded = outline.peak_surplus(max(range.low, channel.min_buy), range.high, charge, step)
  peak = funded else return 0  // The channel can only be dropped.
  if range.low == 0 { max(peak, 0) } else { peak }
}

spec fn is_peak(
  peak: Int,
  campaign: Campaign,
  i: Int,
  outline: Polyline,
  range: Range,
  prices: Prices,
) -> Bool {
  0 <= i < campaign.channels.size and every spend: Int {
    every height: Int {
      if range.low <= spend <= range.high
          and campaign.channels[i].allows(spend)
          and campaign.is_on_step(spend)
          and outline.covers(spend, height) {
        prices.scale * height - prices.channel_price(campaign, i, prices.groups.size) * spend
          <= peak
      }
    }
  }
}

// What the first `size` channels pay for `spends`, counting the first `count` groups.
spec fn Prices.charged(self, campaign: Campaign, spends: [Int], size: Int, count: Int) -> Int {
  if size <= 0 or size > spends.size { return 0 }
  @charged(campaign, spends, size - 1, count)
    + @channel_price(campaign, size - 1, count) * spends[size - 1]
}

proof fn weak_duality(
  campaign: Campaign,
  outlines: [Polyline],
  ranges: [Range],
  prices: Prices,
  peaks: [i128],
  spends: [Int],
  earnings: [Int],
) {
  require is_possible(campaign, outlines, spends, earnings) and is_within(ranges, spends)
  require peaks.size == spends.size and prices.groups.size == campaign.groups.size
  require every i in 0..peaks.size {
    is_peak(peaks[i], campaign, i, outlines[i], ranges[i], prices)
  }

  claim prices.scale * campaign.surplus(spends, earnings)
    <= peaks.sum() + prices.limits_value(campaign, prices.groups.size)

  surpluses_add_up(campaign, prices, peaks, spends, earnings, spends.size)
  charges_are_covered(campaign, prices, spends, prices.groups.size)
}

proof fn surpluses_add_up(
  campaign: Campaign,
  prices: Prices,
  peaks: [i128],
  spends: [Int],
  earnings: [Int],
  size: Int,
) {
  require 0 <= size <= spends.size and earnings.size == spends.size and peaks.size == spends.size
  require every i in 0..spends.size {
    prices.scale * earnings[i] - prices.channel_price(campaign, i, prices.groups.size) * spends[i]
      <= peaks[i]
  }

  claim prices.scale * earnings[..size].sum()
    <= peaks[..size].sum() + prices.charged(campaign, spends, size, prices.groups.size)

  if size > 0 {
    surpluses_add_up(campaign, prices, peaks, spends, earnings, size - 1)
  }
}

// A split that keeps to the limits is charged no more than they're worth, plus the hurdle.
proof fn charges_are_covered(campaign: Campaign, prices: Prices, spends: [Int], count: Int) {
  require campaign.allows(spends)
    and 0 <= count <= prices.groups.size
    and prices.groups.size == campaign.groups.size
  claim prices.charged(campaign, spends, spends.size, count)
    <= prices.limits_value(campaign, count) + prices.scale * campaign.rate() * spends.sum()

  campaign.uses_whole_steps(spends)
  if count == 0 {
    budget_charge(campaign, prices, spends, spends.size)
  } else {
    charges_are_covered(campaign, prices, spends, count - 1)
    group_charge(campaign, prices, spends, spends.size, count - 1)
  }
}

proof fn budget_charge(campaign: Campaign, prices: Prices, spends: [Int], size: Int) {
  require 0 <= size <= spends.size
  claim prices.charged(campaign, spends, size, 0)
    == (prices.scale * campaign.rate() + prices.budget) * spends[..size].sum()

  if size > 0 { budget_charge(campaign, prices, spends, size - 1) }
}

proof fn group_charge(campaign: Campaign, prices: Prices, spends: [Int], size: Int, group: Int) {
  require 0 <= size <= spends.size and 0 <= group < prices.groups.size
  claim prices.charged(campaign, spends, size, group + 1)
    == prices.charged(campaign, spends, size, group)
      + prices.groups[group] * campaign.group_spend(group, spends[..size])

  if size > 0 { group_charge(campaign, prices, spends, size - 1, group) }
}
