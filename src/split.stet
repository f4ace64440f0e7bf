// Splits of a budget. Whatever the search proposes, only `fit` turns it into a split.
import ./amounts { Cents }
import ./campaign { Campaign }
import ./ledger { Ledger }

pub data Split { spends: List<Int>, unspent: Cents }

// Rules 1 to 3 and 8 of NOTES.md.
pub spec fn Split.is_valid_for(self, campaign: Campaign) -> Bool {
  @spends.sum() + @unspent == campaign.budget and campaign.allows(@spends)
}

// Gives each channel in turn as much of its wish as the rules allow.
pub fn Split.fit(campaign: Campaign, wishes: [Int]) -> Split {
  require wishes.size == campaign.channels.size
  claim result.is_valid_for(campaign)

  var ledger = Ledger.new(campaign)
  for i, channel in campaign.channels {
    invariant ledger.keeps_the_rules()

    affordable = min(wishes[i], ledger.most_for(i))
    multiple = if affordable > 0 { campaign.usable(affordable) } else { 0 }
    if multiple >= channel.min_buy { ledger.set(i, multiple) }
  }

  Split.from_ledger(ledger)
}

pub fn Split.from_ledger(take ledger: Ledger) -> Split {
  Split { spends: ledger.spends, unspent: ledger.unspent }
}

// Returns what each channel earns.
pub fn Split.responses(self, campaign: Campaign) -> List<Int> {
  List.filled_by(@spends.size, i => campaign.channels[i].curve.response(@spends[i]))
}

// Returns what each channel earns beyond the hurdle.
pub fn Split.surpluses(self, campaign: Campaign) -> List<i128> {
  List.filled_by(@spends.size, i => campaign.channels[i].curve.surplus(@spends[i], campaign.rate()))
}
