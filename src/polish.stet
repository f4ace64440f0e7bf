// The search leaves spends at the corners of the outlines, and stops once it's within tolerance.
// This module moves them to where the real curves do best nearby. The surplus never falls.
import ./amounts { Cents }
import ./campaign { Campaign, Channel }
import ./envelope { Envelope }
import ./leftover { is_well_spent, topped_up }
import ./polyline { Point }
import ./relaxation { Relaxation }
import ./split { Split }
import ./strays { has_no_strays, rehomed }

// `spends` has to keep the campaign's rules.
pub fn polished(campaign: Campaign, spends: [Int]) -> Split {
  claim result.is_valid_for(campaign) and is_well_spent(campaign, result.spends)
  claim has_no_strays(campaign, result.spends)

  settled(campaign, climb(campaign, spends))
}

// Moves money until none is idle, left over or stray. `spends` has to keep the campaign's rules.
pub fn settled(campaign: Campaign, spends: [Int]) -> Split {
  claim result.is_valid_for(campaign) and is_well_spent(campaign, result.spends)
  claim has_no_strays(campaign, result.spends)

  // The second round seldom finds anything to move.
  var wishes = trimmed(campaign, spends), previous_surplus: i128 = -1
  loop {
    favor_earlier_twins(campaign.channels, edit wishes)
    split = Split.fit(campaign, wishes)
    surplus = split.surpluses(campaign).sum()
    if surplus <= previous_surplus { panic("moving money didn't raise the surplus") }
    previous_surplus = surplus
    wishes =
      topped_up(campaign, split) else trimmed(campaign, rehomed(campaign, split) else return split)
  }
}

// Gives back the money that adds nothing to the surplus.
fn trimmed(campaign: Campaign, spends: [Int]) -> List<Int> {
  rate = campaign.rate()
  List.filled_by(spends.size, i => {
    channel = campaign.channels[i]
    best = channel.best_spend(spends[i], rate, campaign.step)

    // Floating-point errors in a huge return can put a formula's peak below the spend's own
    // surplus.
    if channel.curve.surplus(best, rate) < channel.curve.surplus(spends[i], rate) {
      spends[i]
    } else {
      Int(best)
    }
  })
}

// Among identical channels, those listed first get the most. If that were left to chance, one would
// seem to become worthwhile just by trading places with another.
fn favor_earlier_twins(channels: [Channel], edit spends: List<Int>) {
  for i, channel in channels {
    for j in i + 1..channels.size {
      if spends[j] > spends[i] and channel.is_identical_to(channels[j]) { spends.swap(i, j) }
    }
  }
}

// Lets every channel move up or down by a stride at once, with ever smaller strides.
fn climb(campaign: Campaign, spends: [Int]) -> List<Int> {
  var best = Split.fit(campaign, spends), relaxation = Relaxation.new(campaign)
  var best_surplus = best.surpluses(campaign).sum(), stride = campaign.usable(campaign.budget)
  while stride > 0 {
    for i, channel in campaign.channels {
      relaxation.set_envelope(i, envelope_near(campaign, channel, best.spends[i], stride))
    }

    candidate = Split.fit(campaign, relaxation.solve().whole_spends())
    surplus = candidate.surpluses(campaign).sum()
    if surplus > best_surplus {
      best = candidate
      best_surplus = surplus
    }

    stride = campaign.usable(stride / 2)
  }

  best.spends
}

// A funded channel stays at or above its minimum buy, and a dropped one stays dropped unless one
// stride covers that.
fn envelope_near(campaign: Campaign, channel: Channel, spend: Cents, stride: Cents) -> Envelope {
  down = if spend == 0 { 0 } else { max(spend - stride, channel.min_buy).round_up(campaign.step) }

  highest = campaign.usable(min(spend + stride, campaign.reach(channel)))
  up = if highest < channel.min_buy { spend } else { highest }
  Envelope.over(
    [down, spend, up].map(x => Point { spend: x, height: channel.curve.response(x) }),
    campaign.rate(),
  )
}
