// Branch and bound over ranges of spend, always working on the node that promises the most.
import ./amounts { Cents, PositiveCents }
import ./campaign { Campaign }
import ./certificate { Certificate, Cut, Node, Side, are_twins, full_ranges }
import ./envelope { Envelope }
import ./leftover { is_well_spent }
import ./outline
import ./polish { polished }
import ./polyline { Point, Polyline }
import ./pricing { Prices, Range }
import ./relaxation { Position, Relaxation }
import ./split { Split }
import ./strays { has_no_strays }

// The tolerance is a percentage of the return that was found.
pub type Tolerance = Decimal(4) where 0 <= it <= 100
pub type NodeCount = Int where it >= 1
pub data Effort { tolerance: Tolerance, max_nodes: NodeCount }

// `hit_node_limit` says that the search stopped at `max_nodes`, with work left to do.
pub data Findings {
  split: Split,
  certificate: Certificate,
  outlines: List<Polyline>,  // those that the certificate was made for
  hit_node_limit: Bool,
}

// Returns a bound on every split of the campaign that was searched. That visits every node again.
pub fn Findings.bound(self, campaign: Campaign) -> Int { @certificate.bound(campaign, @outlines) }

// A leaf that may hold a better split, the relaxation's estimate of its surplus, and where to cut
// it. It has no cut if the envelopes already meet the outlines at the relaxation's split.
data Lead { estimate: Int, node: Size, cut: Cut? }

// How a node other than the root was reached.
data Origin { parent: Size, side: Side }

type Search {
  campaign: read Campaign,
  outlines: [Polyline],
  ignored_shortfall: F64,  // in millionths
  relaxation: Relaxation,
  enveloped: List<Range?>,  // the range that each of the relaxation's envelopes was made for
  nodes: List<Node> = [],
  origins: List<Origin?> = [],
  leads: Heap<Lead> = Heap(),
  best_spends: List<Int>,
  best_return: Int = 0,
  best_surplus: Int = 0,
}

pub fn is_close_enough(gap: Int, total_return: Int, tolerance: Tolerance) -> Bool {
  i128(gap) * 1_000_000 <= i128(total_return) * tolerance.units
}

// If there's a split to `start` from, it's only replaced by a better one.
pub fn run(
  campaign: Campaign,
  take outlines: List<Polyline>,
  effort: Effort,
  start: Split? = none,
) -> Findings {
  claim result.split.is_valid_for(campaign) and is_well_spent(campaign, result.split.spends)
  claim has_no_strays(campaign, result.split.spends)
  claim identical(result.outlines, outlines)

  var search = Search {
    campaign,
    outlines,
    ignored_shortfall: ignored_shortfall(campaign, outlines, effort.tolerance),
    relaxation: Relaxation.new(campaign),
    enveloped: List.filled(outlines.size, none),
    best_spends: List.filled(outlines.size, 0),
  }

  if start is some(split) { search.adopt(split) }

  root_ranges = full_ranges(campaign)
  search.add_leaf(root_ranges, none)
  var hit_node_limit = false
  while search.leads.pop(is_more_promising) is some(lead) {
    if search.is_close_to(lead, effort.tolerance) {
      // Polishing can give back money, and with it some of the return that the tolerance is a share
      // of. The search then has to go on.
      split = polished(campaign, search.best_spends)
      search.adopt(split)
      if search.is_close_to(lead, effort.tolerance) {
        certificate = Certificate { nodes: search.nodes }
        return Findings { split, certificate, outlines, hit_node_limit }
      }
    }

    cut = lead.cut else break  // The outlines allow no lower bound than this one.
    hit_node_limit = search.nodes.size + 2 > effort.max_nodes
    if hit_node_limit { break }

    search.branch(lead.node, cut, root_ranges)
  }

  split = polished(campaign, search.best_spends)
  Findings { split, certificate: Certificate { nodes: search.nodes }, outlines, hit_node_limit }
}

fn Search.is_close_to(self, lead: Lead, tolerance: Tolerance) -> Bool {
  is_close_enough(lead.estimate - @best_surplus, @best_return, tolerance)
}

// Makes a split the best so far, without any channels that fall short of the hurdle in it.
fn Search.adopt(edit self, split: Split) {
  surpluses = split.surpluses(@campaign)
  @best_spends =
    List.filled_by(surpluses.size, i => if surpluses[i] < 0 { 0 } else { split.spends[i] })
  @best_surplus = Int(surpluses.sum(surplus => max(surplus, 0)))
  @best_return = @best_surplus + @campaign.rate() * @best_spends.sum()
}

// Rounding to millionths can by itself leave a shortfall of up to 2. Closing that means trying
// spends one by one, which is only worth it if the outlines are exact, and either an exact answer
// is wanted or the spends are rounded.
fn ignored_shortfall(campaign: Campaign, outlines: [Polyline], tolerance: Tolerance) -> F64 {
  is_exact = (tolerance == 0 or campaign.is_rounded)
    and every i, channel in campaign.channels { outline.is_exact(outlines[i], campaign, channel) }
  if is_exact { 0.001 } else { 2.0 }
}

// In a tie, the newer lead is deeper in the tree, and so nearer to a real split.
fn is_more_promising(a: Lead, b: Lead) -> Bool { (a.estimate, a.node) > (b.estimate, b.node) }

fn Search.branch(edit self, node: Size, take cut: Cut, root_ranges: [Range]) {
  ranges = @ranges_of(node, root_ranges)
  for other in 0..ranges.size {
    if other != cut.channel and are_twins(@campaign, @outlines, ranges, cut.channel, other) {
      cut.twins.push(other)
    }
  }

  @nodes[node] = :fork(cut, @nodes.size, @nodes.size + 1)
  for side in [Side.below, :above] {
    var narrowed = copy ranges
    cut.narrow(side, @campaign, edit narrowed)
    @add_leaf(narrowed, Origin { parent: node, side })
  }
}

// Replays the cuts on the way to a node, which takes far less memory than keeping its ranges.
fn Search.ranges_of(self, node: Size, root_ranges: [Range]) -> List<Range> {
  var path = List<Origin>(), current = node
  while @origins[current] is some(origin) {
    path.push(origin)
    current = origin.parent
  }

  var ranges = copy root_ranges
  for origin in reverse path {
    :fork(cut, _, _) = @nodes[origin.parent] else panic("a parent is a fork")
    cut.narrow(origin.side, @campaign, edit ranges)
  }

  ranges
}

fn Search.add_leaf(edit self, ranges: [Range], origin: Origin?) {
  node = @nodes.size
  @origins.push(origin)
  if Prices.ruling_out(@campaign, ranges) is some(prices) {
    @nodes.push(:leaf(prices))
    return
  }

  @update_envelopes(ranges)
  solution = @relaxation.solve()
  @nodes.push(:leaf(solution.prices))

  split = Split.fit(@campaign, solution.whole_spends())
  if split.surpluses(@campaign).sum(surplus => max(surplus, 0)) > @best_surplus { @adopt(split) }

  estimate = solution.total_surplus() else return
  if estimate > @best_surplus {
    cut = @choose_cut(ranges, solution.positions, split.spends)
    @leads.push(Lead { estimate, node, cut }, is_more_promising)
  }
}

fn Search.update_envelopes(edit self, ranges: [Range]) {
  for i, range in ranges {
    if @enveloped[i] == range { continue }
    @enveloped[i] = range
    @relaxation.set_envelope(
      i,
      Envelope.of_outline(
        @outlines[i],
        @campaign.channels[i].min_buy,
        range,
        @campaign.rate(),
        @campaign.step,
      ),
    )
  }
}

// Cuts the channel whose envelope promised the most that its real spend didn't deliver.
fn Search.choose_cut(self, ranges: [Range], positions: [Position], spends: [Int]) -> Cut? {
  var chosen: Size? = none, largest_shortfall = @ignored_shortfall
  for channel, range in ranges {
    if range.low == range.high { continue }
    delivered = Point { spend: spends[channel], height: @outlines[channel].at(spends[channel]) }
    shortfall = positions[channel].surplus - delivered.rough_surplus(@campaign.rate())
    if shortfall > largest_shortfall {
      largest_shortfall = shortfall
      chosen = channel
    }
  }

  worst = try chosen
  threshold = threshold_near(positions[worst].whole_spend(), ranges[worst], @campaign.step)

  // Among its twins, the cut falls on the first after as many as are already above the threshold.
  alike = List
    .filled_by(ranges.size, i => Size(i))
    .filter(i => i == worst or are_twins(@campaign, @outlines, ranges, worst, i))
  rank = alike.count(i => i != worst and positions[i].whole_spend() > threshold)
  Cut { channel: alike[rank], threshold }
}

// Stays away from the ends of the range. Cuts that shaved off a cent at a time would make the tree
// too deep to walk.
fn threshold_near(spend: Int, range: Range, step: PositiveCents) -> Cents {
  require range.low < range.high and range.low % step == 0
  claim range.low <= result < range.high

  margin = (range.high - range.low) / 32
  spend.clamp(range.low + margin, range.high - 1 - margin) / step * step
}
