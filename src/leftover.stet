// Spends money that's left over, and takes money back from a channel that does better with less or
// only breaks even. A search that stops within its tolerance can leave enough to fund a dropped
// channel, and so can trimming the spends that add nothing to the surplus.
import ./amounts { Cents, max_cents }
import ./campaign { Campaign }
import ./ledger { Ledger }
import ./split { Split }

// Says that every funded channel beats the hurdle, and that no channel, funded or dropped, could
// raise its surplus while the others keep their spends.
pub spec fn is_well_spent(campaign: Campaign, spends: [Int]) -> Bool {
  spends.size == campaign.channels.size
    and every i in 0..spends.size { is_at_its_best(campaign, spends, i) }
}

spec fn is_at_its_best(campaign: Campaign, spends: [Int], i: Int) -> Bool {
  if not (0 <= i < min(spends.size, campaign.channels.size) and 0 <= spends[i] <= max_cents) {
    return false
  }

  (curve, rate) = (campaign.channels[i].curve, campaign.rate())
  (spends[i] == 0 or curve.response(spends[i]) > rate * spends[i]) and every spend: Cents {
    if curve.has_exact_peak(rate) and campaign.allows(spends.with_item_at(i, spend)) {
      curve.response(spend) - rate * spend <= curve.response(spends[i]) - rate * spends[i]
    }
  }
}

// Returns the spends once each channel has been offered the unspent money, starting with the one
// that would gain the most. One that does better with less gives money back. Returns none if no
// channel has a reason to move.
pub fn topped_up(campaign: Campaign, split: Split) -> List<Int>? {
  proved require split.is_valid_for(campaign)
  claim if result is none { is_well_spent(campaign, split.spends) }

  var ledger = Ledger.of(campaign, split.spends)
  gains = List.filled_by(split.spends.size, i => possible_gain(ledger, i))
  if gains.all(gain => gain is none) { return none }

  movers = List.filled_by(gains.size, i => i).filter_map(i => (-(try gains[i]), i))
  for (_, i) in movers.sorted() {
    if possible_gain(ledger, i) is none { continue }  // An earlier one took the money.
    best = campaign.channels[i].best_spend(ledger.most_for(i), campaign.rate(), campaign.step)
    ledger.set(i, best)
  }

  ledger.spends
}

// Returns what a channel would gain at its best spend while the others keep theirs, or none if it
// should stay as it is. One that only breaks even gains 0 by giving its money back.
fn possible_gain(ledger: Ledger, i: Size) -> i128? {
  claim if result is none { is_at_its_best(ledger.campaign, ledger.spends, i) }

  (campaign, spend) = (ledger.campaign, ledger.spends[i])
  (channel, rate) = (campaign.channels[i], campaign.rate())
  peak = channel.peak(ledger.most_for(i), rate, campaign.step)
  surplus = channel.curve.surplus(spend, rate)
  gain = channel.curve.surplus(peak, rate) - surplus
  if gain > 0 or (spend > 0 and surplus <= 0) { gain } else { none }
}
