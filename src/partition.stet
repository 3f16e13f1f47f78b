// Decides which batches of moves are kept.
//
// A *score* is modularity times the square of the network's total strength (modularity.stet). That
// total fits in an Int, so a score fits in an i128.
import ./grouping { apart, have_same_groups }
import ./links { Link }
import ./modularity { score_of }
import ./network { Network, links_back }

// `added` is the node's weight to the group that it joins, less that to the one that it leaves.
pub data Move { node: u32, from: u32, to: u32, added: Int }

pub spec fn Move.is_right(self, network: Network, group_of: [u32]) -> Bool {
  group_of.get(@node) == @from
    and @to != @from
    and @added
      == network.weight_to_group(@node, group_of, @to)
        - network.weight_to_group(@node, group_of, @from)
}

// One thread's share of a batch.
pub type Proposal {
  pub readonly moves: List<Move> = [],
  pub readonly edge_count: Int = 0,  // Of the movers.
  pub leads: List<(u32, Int)> = [],  // The nodes that stay with a lead (leads.stet), and its size.
  nearby: List<Link> = [],  // The movers' links to earlier nodes of the batch, which may move too.
}

pub spec fn Proposal.is_right(self, network: Network, group_of: [u32], first: Int) -> Bool {
  opaque
  (every move in @moves { move.is_right(network, group_of) })
    and @nearby == nearby_links(network, @moves, first)
}

spec fn nearby_links(network: Network, moves: [Move], first: Int) -> List<Link> {
  moves.flat_map(move => links_back(network.list(move.node), move.node, first))
}

pub fn Proposal.new() -> Proposal { Proposal {} }

// `first` is the first node of the batch.
pub inline fn Proposal.add(
  edit self,
  move: Move,
  network: Network,
  group_of: ProofOnly<List<u32>>,
  first: Size,
) {
  proved require @is_right(network, group_of, first), move.is_right(network, group_of)
  claim @is_right(network, group_of, first)

  edges = network.edges(move.node)
  @moves.push(move)
  @edge_count += edges.count()
  edges.add_links_back(move.node, first, edit @nearby)
}

pub type Partition {
  pub readonly group_of: List<u32>,
  pub readonly group_strengths: List<Int>,
  pub readonly score: i128,
  pub readonly strongest: Int,  // No group has more strength than this.
}
  claim every group in @group_of { group < @group_strengths.size }

// Puts each node in a group of its own.
pub fn Partition.new(network: Network) -> Partition {
  group_of = List.filled_by(network.node_count(), node => u32(node))
  Partition {
    group_of,
    group_strengths: network.strengths,
    score: score_apart(network),
    strongest: network.strengths.max() else 0,
  }
}

// The score with each node in a group of its own.
pub fn score_apart(network: Network) -> i128 {
  require network.node_count() < 1 << 32
  claim result == score_of(network, apart(network.node_count()))

  proof modularity.nodes_apart(network, apart(network.node_count()))
  squares = network.strengths.sum(strength => i128(strength) * strength)
  i128(network.total_strength) * network.strength_inside - squares
}

// Makes the moves of the batch first..end all at once, if that raises the score. Returns whether it
// did.
pub fn Partition.commit(
  edit self,
  network: Network,
  first: Size,
  end: Size,
  proposals: [Proposal],
) -> Bool {
  proved require every proposal in proposals { proposal.is_right(network, @group_of, first) }
  claim if result { @score > old @score } else { identical(self, old self) }

  // The batch's effect isn't the sum of what each move would gain alone, since many nodes may crowd
  // into one group, or two neighbors may trade places.
  var destinations = copy @group_of[first..end], added_inside: i128 = 0, added_squares: i128 = 0
  var strongest = @strongest
  for at, proposal in proposals {
    invariant are_shifted(
      @group_strengths,
      old @group_strengths,
      network,
      moves_in(proposals[..at]),
    )

    for i, move in proposal.moves {
      invariant are_shifted(
        @group_strengths,
        old @group_strengths,
        network,
        moves_in(proposals[..at]) + proposal.moves[..i],
      )

      if proposal.moves.get(i + 12) is some(later) {
        @group_strengths.prefetch(later.from)
        @group_strengths.prefetch(later.to)
      }

      destinations[move.node - first] = move.to
      added_inside += move.added
      strength = network.strengths[move.node]
      added_squares += shift(edit @group_strengths, move.from, move.to, strength)
      strongest = max(strongest, @group_strengths[move.to])
    }
  }

  for proposal in proposals {
    for link in proposal.nearby {
      (a_from, a_to) = (@group_of[link.a], destinations[link.a - first])
      (b_from, b_to) = (@group_of[link.b], destinations[link.b - first])
      missed = Int(a_to == b_to) + Int(a_from == b_from) - Int(a_to == b_from) - Int(b_to == a_from)
      added_inside += missed * link.weight
    }
  }

  // Both sums are halves, since a link counts at both of its ends.
  half_gain = added_inside * network.total_strength - added_squares
  if half_gain <= 0 {
    shift_back(edit @group_strengths, network, proposals)
    return false
  }

  @group_of[first..end].copy_from(destinations)
  @score += 2 * half_gain
  @strongest = strongest
  true
}

spec fn moves_in(proposals: [Proposal]) -> List<Move> {
  proposals.flat_map(proposal => proposal.moves)
}

spec fn are_shifted(after: [Int], before: [Int], network: Network, moves: [Move]) -> Bool {
  after.size == before.size and every group in 0..after.size {
    after[group] == before[group] + moves.sum(move => move.strength_for(network, group))
  }
}

spec fn Move.strength_for(self, network: Network, group: Int) -> Int {
  strength = network.strength(@node)
  (if @to == group { strength } else { 0 }) - (if @from == group { strength } else { 0 })
}

fn shift_back(edit strengths: [Int], network: Network, proposals: [Proposal]) {
  claim are_shifted(old strengths, strengths, network, moves_in(proposals))

  for at, proposal in proposals {
    invariant are_shifted(old strengths, strengths, network, moves_in(proposals[..at]))

    for i, move in proposal.moves {
      invariant are_shifted(
        old strengths,
        strengths,
        network,
        moves_in(proposals[..at]) + proposal.moves[..i],
      )

      _ = shift(edit strengths, move.to, move.from, network.strengths[move.node])
    }
  }
}

// Moves strength between two groups. Returns half of what that adds to the sum of their squares.
inline fn shift(edit strengths: [Int], from: u32, to: u32, strength: Int) -> i128 {
  strengths[from] -= strength
  difference = strengths[to] - strengths[from]
  strengths[to] += strength
  i128(strength) * difference
}

// Closes the gaps that empty groups have left, so that the tables that are indexed by group fit in
// a faster cache. The groups stay in order, and only that breaks ties.
pub fn Partition.drop_empty_groups(edit self) {
  claim have_same_groups(@group_of, old @group_of)

  spec before = @group_of
  var is_used = List.filled(@group_strengths.size, false)
  for at, group in @group_of {
    invariant every each, used in is_used {
      used == any node in 0..at { before[node] == each }
    }

    is_used[group] = true
  }

  numbers = close_gaps(edit @group_strengths, is_used)
  @strongest = @group_strengths.max() else 0
  edit group_of = @group_of[..]
  group_of.parallel_chunks(1 << 15, (first, edit part) => {
    invariant every node, group in group_of {
      group == if node < first { numbers[before[node]] } else { before[node] }
    }

    for edit group in part { group = numbers[group] }
  })
}

// Keeps just the strengths that are used, and returns where each of those now is.
fn close_gaps(edit strengths: List<Int>, is_used: [Bool]) -> List<u32> {
  require is_used.size == strengths.size
  claim result.size == is_used.size
    and are_kept(strengths, old strengths, is_used, result, is_used.size)

  var numbers = List<u32>.filled(strengths.size, 0), count: u32 = 0
  for group, used in is_used {
    invariant count <= group and strengths.size == is_used.size and numbers.size == is_used.size
    invariant every later in group..is_used.size { strengths[later] == (old strengths)[later] }
    invariant are_kept(strengths[..count], old strengths, is_used, numbers, group)

    (strengths[count], numbers[group]) = (strengths[group], count)
    count += u32(Int(used))
  }

  strengths.truncate(count)
  numbers
}

// The used groups before `end` have just the places in `kept`, in order, with their strengths.
spec fn are_kept(kept: [Int], strengths: [Int], is_used: [Bool], numbers: [u32], end: Int) -> Bool {
  end <= strengths.size
    and end <= is_used.size
    and end <= numbers.size
    and (every place in 0..kept.size {
      any group in 0..end { is_used[group] and numbers[group] == place }
    })
    and every group in 0..end {
      if is_used[group] {
        kept.get(numbers[group]) == strengths[group] and every earlier in 0..group {
          not is_used[earlier] or numbers[earlier] < numbers[group]
        }
      }
    }
}
