// Tells which nodes can't want to move, without a look at their edges. Once the groups have nearly
// settled, that's most of the nodes that are due.
//
// A node's *lead* is how much more weight it has to its own group than to any other, beyond what
// the groups' strengths could make up for. A neighbor's move takes at most twice their link's
// weight off it, and while it's above 0 the node stays.
//
// A *hub* has so many neighbors that its lead would never last. So its weight to every group is
// kept up to date instead.
import parallel
import ./network { Network }
import ./partition { Move, Partition }

const max_hubs = 256
const max_groups_per_hub_edge = 4

// Bounds the weight that one group can make up for, by having less strength than another.
pub type Slack {
  strength_limit: Int,  // It holds while no group is stronger than this.
  share: Int,           // The limit's share of the total strength, times 2^62, rounded up.
}

pub fn Slack.new(strength_limit: Int, total_strength: Int) -> Slack {
  Slack { strength_limit, share: Int((i128(strength_limit) << 62) / max(total_strength, 1)) + 1 }
}

// For a node with this strength, rounded down.
pub inline fn Slack.of(self, strength: Int) -> Int { Int((i128(strength) * @share) >> 62) }

pub type Leads {
  // At most the node's lead, or 0 if it isn't known to have one. For a hub, it's -1 less its
  // position in `hub_weights`.
  marks: List<i16>,
  hub_weights: List<List<Int>>,
  hub_edges: Int,             // No hub has fewer.
  pub readonly slack: Slack,  // The leads have this taken off.
}

// No node has a lead yet.
pub fn Leads.new(network: Network, partition: Partition, min_hub_edges: Int) -> Leads {
  group_count = partition.group_strengths.size
  hub_edges = max(min_hub_edges, group_count / max_groups_per_hub_edge)
  hubs = network.nodes_with_edges(hub_edges).sorted_by(node => -network.edges(node).count())
  var marks = List<i16>.filled(network.node_count(), 0)
  for i, hub in hubs.first_items(max_hubs) { marks[hub] = i16(-1 - i) }
  hub_weights = parallel.map(hubs.first_items(max_hubs), hub => {
    var weights = List.filled(group_count, 0)
    network.edges(hub)
      .each_group(partition.group_of, (_, group, weight) => { weights[group] += weight })
    weights
  })

  Leads { marks, hub_weights, hub_edges, slack: roomy_slack(network, partition) }
}

fn roomy_slack(network: Network, partition: Partition) -> Slack {
  headroom = min(partition.strongest / 4, network.total_strength - partition.strongest)
  Slack.new(partition.strongest + headroom, network.total_strength)
}

// If a group has grown too strong for the slack, takes a larger one out of every lead.
pub fn Leads.allow_for_strengths(edit self, network: Network, partition: Partition) {
  if partition.strongest <= @slack.strength_limit { return }
  before = replace(edit @slack, roomy_slack(network, partition))
  after = @slack
  @marks.parallel_chunks(1 << 15, (first, edit part) => {
    for i, edit mark in part {
      strength = network.strengths[first + i]
      if mark > 0 {
        mark = i16(max(mark - (after.of(strength) - before.of(strength)), 0))
      }
    }
  })
}

pub inline fn Leads.is_sure_to_stay(self, node: Int) -> Bool { @marks[node] > 0 }

// A hub's weight to each group.
//
// The edges are counted first, since a thread that reads `marks` slows the one that writes them.
pub inline fn Leads.weights_of_hub(self, node: Int, edge_count: Int) -> [Int]? {
  if edge_count >= @hub_edges and @marks[node] < 0 {
    @hub_weights[-1 - Int(@marks[node])][..]
  } else {
    none
  }
}

// The node isn't a hub. A lead that's too large to keep is understated, which is safe.
pub inline fn Leads.record(edit self, node: u32, lead: Int) {
  require lead > 0

  @marks[node] = i16(min(lead, Int(i16.max_value())))
}

pub simd fn Leads.allow_for(edit self, network: Network, moves: [Move]) {
  edit marks = @marks[..]
  movers = moves.map(move => move.node)
  var at_hubs = List<(Int, u32, u32, Int)>()
  for i, move in moves {
    network.prefetch_ahead(movers, i)
    if movers.get(i + 1) is some(next) {
      network.edges(next).each((target, _) => marks.prefetch(target))
    }

    network.edges(move.node).each((target, weight) => {
      mark = Int(marks[target])
      if mark >= 0 {
        marks[target] = i16(max(mark - 2 * weight, 0))
      } else {
        at_hubs.push((-1 - mark, move.from, move.to, weight))
      }
    })
  }

  for (hub, from, to, _) in at_hubs {
    @hub_weights[hub].prefetch(from)
    @hub_weights[hub].prefetch(to)
  }

  for (hub, from, to, weight) in at_hubs {
    @hub_weights[hub][from] -= weight
    @hub_weights[hub][to] += weight
  }
}
