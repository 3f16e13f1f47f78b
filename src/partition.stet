// Decides which batches of moves are kept. It takes nothing on trust from whatever proposed them.
//
// With T for the network's total strength, modularity is
//
//     inside / T - (the sum of each group's strength squared) / T^2
//
// where `inside` is the weight of the edges that stay in their group. A *score* is modularity times
// T^2, which is a whole number. T fits in an Int, so a score fits in an i128.
import parallel
import ./network { Network }
import ./tally { Tally }

const weighing_parts = 32

pub type Partition {
  pub readonly group_of: List<u32>,
  pub readonly group_strengths: List<Int>,
  pub readonly score: i128,
}

// Puts each node in a group of its own.
pub fn Partition.new(network: Network) -> Partition {
  var score: i128 = 0
  for strength in network.strengths { score -= i128(strength) * strength }
  score += i128(network.total_strength) * loop_weight(network)

  group_of = List.filled_by(network.node_count(), node => u32(node))
  Partition { group_of, group_strengths: network.strengths, score }
}

// Moves each node `first + i` to the group `destinations[i]`, all at once, if that raises the
// score. Returns the nodes that changed groups, or none if the batch is refused.
pub fn Partition.commit(
  edit self,
  network: Network,
  first: Size,
  destinations: [u32],
) -> List<u32>? {
  claim if result is none { identical(self, old self) } else { @score > old @score }

  var movers = List<u32>()
  for i, group in destinations {
    if group != @group_of[first + i] { movers.push(u32(first + i)) }
  }

  gain = @gain(network, first, destinations, movers)
  if gain <= 0 { return none }

  for node in movers {
    @group_strengths[@group_of[node]] -= network.strengths[node]
    @group_of[node] = destinations[node - first]
    @group_strengths[@group_of[node]] += network.strengths[node]
  }

  @score += gain
  movers
}

// The batch's exact effect on the score. That isn't the sum of what each move would gain alone,
// since two neighbors may trade places, or many nodes may crowd into one group.
fn Partition.gain(self, network: Network, first: Size, destinations: [u32], movers: [u32]) -> i128 {
  added_inside = parallel.fold(
    movers.size,
    weighing_parts,
    0,
    (edit sum, i) => {
      sum += @added_inside(network, first, destinations, movers[i])
    },
    (edit sum, take later) => { sum += later },
  )

  var changes = Tally.new()
  changes.reset(2 * movers.size)
  for node in movers {
    changes.add(@group_of[node], -network.strengths[node])
    changes.add(destinations[node - first], network.strengths[node])
  }

  var added_squares: i128 = 0
  for change in changes.sums {
    before = i128(@group_strengths[change.target])
    after = before + change.weight
    added_squares += after * after - before * before
  }

  i128(network.total_strength) * added_inside - added_squares
}

// How much one mover's links add to `inside`. A link counts at both ends, so if its other end stays
// put, it's counted twice here.
fn Partition.added_inside(
  self,
  network: Network,
  first: Size,
  destinations: [u32],
  node: u32,
) -> Int {
  from = @group_of[node]
  to = destinations[node - first]
  var added = 0
  network.edges(node).each((target, weight) => {
    other_from = @group_of[target]
    other_to = destinations.get(target - first) else other_from
    ends = if other_to == other_from { 2 } else { 1 }
    added += ends * (Int(to == other_to) - Int(from == other_from)) * weight
  })

  added
}

// The weight of the edges that lead from a node to itself.
fn loop_weight(network: Network) -> Int {
  parallel.fold(
    network.node_count(),
    weighing_parts,
    0,
    (edit sum, node) => {
      network.edges(node).each((target, weight) => {
        if target == node { sum += weight }
      })
    },
    (edit sum, take later) => { sum += later },
  )
}
