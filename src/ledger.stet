// Keeps track of what's left of the budget and of each group's limit, as spends change.
import ./amounts { Cents }
import ./campaign { Campaign, GroupPositions }

// `rooms` has what's left of each group's limit.
pub type Ledger {
  pub readonly campaign: read Campaign,
  pub readonly spends: List<Int>,
  pub readonly unspent: Int,
  rooms: List<Int>,
}
  claim @spends.size == @campaign.channels.size and @spends.sum() + @unspent == @campaign.budget
  claim @rooms.size == @campaign.groups.size and every g in 0..@rooms.size {
    @campaign.group_spend(g, @spends) + @rooms[g] == @campaign.groups[g].limit
  }

// Starts with nothing spent.
pub fn Ledger.new(campaign: Campaign) -> Ledger {
  claim identical(result.campaign, campaign) and result.keeps_the_rules()

  Ledger {
    campaign,
    spends: List.filled(campaign.channels.size, 0),
    unspent: campaign.budget,
    rooms: campaign.groups.map(group => Int(group.limit)),
  }
}

pub fn Ledger.of(campaign: Campaign, spends: [Int]) -> Ledger {
  require spends.size == campaign.channels.size
  claim identical(result.campaign, campaign) and result.spends == spends

  var ledger = Ledger.new(campaign)
  for i, spend in spends { ledger.set(i, spend) }

  ledger
}

pub spec fn Ledger.keeps_the_rules(self) -> Bool { @campaign.allows(@spends) }

pub fn Ledger.set(edit self, i: Size, spend: Cents) {
  require i < @spends.size
  claim @spends == (old @spends).with_item_at(i, spend)
  claim if (old self).keeps_the_rules()
      and @campaign.channels[i].allows(spend)
      and @campaign.is_on_step(spend)
      and spend <= (old self).most_for(i) {
    @keeps_the_rules()
  }

  extra = spend - @spends[i]
  @spends[i] = spend
  @unspent -= extra
  use_room(edit @rooms, @campaign.channels[i].groups, extra)
}

fn use_room(edit rooms: List<Int>, groups: GroupPositions, amount: Int) {
  claim rooms.size == (old rooms).size
  claim every g in 0..rooms.size {
    rooms[g] == (old rooms)[g] - if groups.has(g) { amount } else { 0 }
  }

  for g in groups { rooms[g] -= amount }
}

// Returns the most that a channel could get while the others keep their spends. That may be less
// than its minimum buy.
pub fn Ledger.most_for(self, i: Size) -> Int {
  require i < @spends.size
  claim result - @spends[i] <= @unspent and every g, room in @rooms {
    if @campaign.is_in_group(i, g) { result - @spends[i] <= room }
  }

  claim every spend: Cents {
    if @campaign.allows(@spends.with_item_at(i, spend)) { spend <= result }
  }

  channel = @campaign.channels[i]
  var spare = @unspent
  for g in channel.groups { spare = min(spare, @rooms[g]) }
  min(@spends[i] + spare, channel.max_spend)
}

pub fn Ledger.room_in(self, group: Size) -> Int { @rooms[group] }

pub fn Ledger.spent_in(self, group: Size) -> Int { @campaign.groups[group].limit - @rooms[group] }
