// Rounds a split's spends to whole multiples of the campaign's step, so that they can be booked.
import ./amounts { Cents, max_cents, max_micros }
import ./campaign { Campaign }
import ./ledger { Ledger }
import ./split { Split }

// Says that `spend` is nothing, or a multiple that covers the minimum buy and beats the hurdle.
pub spec fn is_bookable(campaign: Campaign, i: Int, spend: Int) -> Bool {
  channel = campaign.channels.get(i) else return false
  spend == 0
    or (campaign.is_on_step(spend)
      and channel.min_buy <= spend <= max_cents
      and channel.curve.response(spend) > campaign.rate() * spend)
}

// `split` keeps all of the campaign's rules but its step.
pub fn rounded(campaign: Campaign, split: Split) -> Split {
  proved require split.is_valid_for(campaign.unrounded())
  claim result.is_valid_for(campaign)
  claim every i in 0..campaign.channels.size { is_bookable(campaign, i, result.spends[i]) }

  // No channel loses a whole step, unless the multiple below its spend would break a rule.
  claim every i, spend in split.spends {
    if is_bookable(campaign, i, spend / campaign.step * campaign.step) {
      result.spends[i] > spend - campaign.step
    }
  }

  floors = List.filled_by(split.spends.size, i => Int(rounded_down(campaign, i, split.spends[i])))
  var ledger = Ledger.of(campaign, floors)

  // A spend that can't go down goes up instead, if there's room.
  for i in stranded(campaign, split.spends) {
    invariant ledger.keeps_the_rules() and has_grown(ledger, floors)

    above = multiple_above(campaign, split.spends[i])
    if above <= ledger.most_for(i) { raise(edit ledger, i, above) }
  }

  loop {
    invariant ledger.keeps_the_rules() and has_grown(ledger, floors)

    unspent = ledger.unspent
    hand_out(edit ledger)
    if ledger.unspent == unspent { return Split.from_ledger(ledger) }
  }
}

// Says that each spend is as it was, or has risen to one that can be booked.
spec fn has_grown(ledger: Ledger, before: [Int]) -> Bool {
  before.size == ledger.spends.size and every i, spend in ledger.spends {
    spend == before[i] or (spend > before[i] and is_bookable(ledger.campaign, i, spend))
  }
}

// Returns the multiple at or below `spend`, or 0 if that's under the minimum buy or doesn't pay.
fn rounded_down(campaign: Campaign, i: Size, spend: Cents) -> Cents {
  claim is_bookable(campaign, i, result) and result <= spend
  claim if is_bookable(campaign, i, spend / campaign.step * campaign.step) {
    result > spend - campaign.step
  }

  (channel, multiple) = (campaign.channels[i], campaign.usable(spend))
  pays = multiple >= channel.min_buy and channel.curve.surplus(multiple, campaign.rate()) > 0
  if pays { multiple } else { 0 }
}

fn multiple_above(campaign: Campaign, spend: Cents) -> Int {
  campaign.usable(spend) + campaign.step
}

// Returns the channels that can't have the multiple below their spends. The one with the greatest
// surplus at the multiple above comes first.
fn stranded(campaign: Campaign, spends: [Int]) -> List<Size> {
  var ranked = List<(i128, Size)>()
  for i, spend in spends {
    above = Cents.of(multiple_above(campaign, spend)) else continue
    if spend >= campaign.step and rounded_down(campaign, i, spend) == 0 {
      ranked.push((-campaign.channels[i].curve.surplus(above, campaign.rate()), i))
    }
  }

  ranked.sorted().map(((_, i)) => i)
}

// Hands out steps, each to the channel that gains the most, until one is refused by the budget or a
// group. A dropped channel can free trillions of steps, so they don't go singly. Every step that
// gains some amount is taken before any that gains less, so this bisects for the least gain at
// which all the channels' wishes fit.
fn hand_out(edit ledger: Ledger) {
  proved require ledger.keeps_the_rules()
  claim ledger.keeps_the_rules() and has_grown(ledger, old ledger.spends)

  var too_low = 0, gain = max_micros + 1
  while gain - too_low > 1 {
    middle = (too_low + gain) / 2
    if fits(ledger.campaign, wishes_at(ledger, middle)) { gain = middle } else { too_low = middle }
  }

  for i, wish in wishes_at(ledger, gain) { raise(edit ledger, i, wish) }

  // The steps that gain a millionth less are tied, so the channels that are listed first get them.
  if too_low > 0 {
    for i, wish in wishes_at(ledger, too_low) { raise(edit ledger, i, wish) }
  }
}

// Returns what each channel would reach, if it alone took steps while they gained at least `gain`.
fn wishes_at(ledger: Ledger, gain: Int) -> List<Cents> {
  campaign = ledger.campaign
  List.filled_by(ledger.spends.size, i => {
    (channel, spend) = (campaign.channels[i], ledger.spends[i])
    if spend + campaign.step < channel.min_buy { return 0 }
    channel.curve.step_up(spend, ledger.most_for(i), campaign.step, gain, campaign.rate())
  })
}

// Says that the budget and the groups have room for all the wishes together.
fn fits(campaign: Campaign, wishes: [Cents]) -> Bool {
  var ledger = Ledger.new(campaign)
  for i, wish in wishes {
    if wish > ledger.most_for(i) { return false }
    ledger.set(i, wish)
  }

  true
}

// Gives a channel as much of `wish` as can be booked, if that's more than it has.
fn raise(edit ledger: Ledger, i: Size, wish: Cents) {
  proved require ledger.keeps_the_rules()
  claim ledger.keeps_the_rules() and has_grown(ledger, old ledger.spends)

  spend = rounded_down(ledger.campaign, i, min(wish, ledger.most_for(i)))
  if spend > ledger.spends[i] { ledger.set(i, spend) }
}
