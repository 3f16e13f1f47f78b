// Decides which batches of moves are kept.
//
// A *score* is modularity times the square of the network's total strength (modularity.stet). That
// total fits in an Int, so a score fits in an i128.
part proofs/partition

import ./batch { Batch }
import ./grouping { apart, have_same_groups, is_in }
import ./links { Link }
import ./modularity { missed_by, score_of, share_of, weight_inside }
import ./network { Network, links_back, sum_with_factors }

// `added` is the node's weight to the group that it joins, less that to the one that it leaves.
pub data Move { node: u32, from: u32, to: u32, added: Int }

pub spec fn Move.is_right(self, network: Network, group_of: [u32]) -> Bool {
  group_of.get(@node) == @from
    and @to != @from
    and @added
      == network.weight_to_group(@node, group_of, @to)
        - network.weight_to_group(@node, group_of, @from)
}

// One thread's share of a batch.
pub type Proposal {
  pub readonly moves: List<Move> = [],
  pub readonly edge_count: Int = 0,  // Of the movers.
  pub leads: List<(u32, Int)> = [],  // The nodes that stay with a lead (leads.stet), and its size.
  nearby: List<Link> = [],  // The movers' links to earlier nodes of the batch, which may move too.
}

pub spec fn Proposal.is_right(self, network: Network, group_of: [u32], batch: Batch) -> Bool {
  opaque
  (every move in @moves { move.is_right(network, group_of) })
    and @nearby == nearby_links(network, @moves, batch.first)
}

spec fn nearby_links(network: Network, moves: [Move], first: Int) -> List<Link> {
  moves.flat_map(move => links_back(network.list(move.node), move.node, first))
}

pub fn Proposal.new() -> Proposal { Proposal {} }

pub inline fn Proposal.add(
  edit self,
  move: Move,
  network: Network,
  group_of: ProofOnly<List<u32>>,
  batch: Batch,
) {
  proved require @is_right(network, group_of, batch), move.is_right(network, group_of)
  claim @is_right(network, group_of, batch)

  edges = network.edges(move.node)
  @moves.push(move)
  @edge_count += edges.count()
  edges.add_links_back(move.node, batch.first, edit @nearby)
}

pub type Partition {
  pub readonly group_of: List<u32>,
  pub readonly group_strengths: List<Int>,
  pub readonly score: i128,
  pub readonly strongest: Int,  // No group has more strength than this.
  pub readonly network: ProofOnly<Network>,
}
  // The running score is always the modularity of the groups.
  claim @group_of.size == @network.node_count() and @score == score_of(@network, @group_of)
  claim every group in @group_of { group < @group_strengths.size }
  claim are_strengths(@group_strengths, @network, @group_of)
  // Nothing changes who is with whom without raising the score.
  claim every method {
    @score > old @score or have_same_groups(@group_of, old @group_of)
  }

// Puts each node in a group of its own.
pub fn Partition.new(network: Network) -> Partition {
  claim identical(result.network, network)

  group_of = grouping.nodes_below(network.node_count())
  proof modularity.nodes_apart(network, group_of)
  Partition {
    group_of,
    group_strengths: network.strengths,
    score: score_apart(network),
    strongest: network.strengths.max() else 0,
    network: proof_only(network),
  }
}

// The score with each node in a group of its own.
pub fn score_apart(network: Network) -> i128 {
  require network.node_count() < 1 << 32
  claim result == score_of(network, apart(network.node_count()))

  proof modularity.nodes_apart(network, apart(network.node_count()))
  squares = network.strengths.sum(strength => i128(strength) * strength)
  i128(network.total_strength) * network.strength_inside - squares
}

spec fn moves_in(proposals: [Proposal]) -> List<Move> {
  proposals.flat_map(proposal => proposal.moves)
}

// Each node's group, once the moves are made.
spec fn moved(group_of: [u32], moves: [Move]) -> List<u32> {
  claim result.size == group_of.size

  last = moves.last() else return group_of
  earlier = moved(group_of, moves[..moves.size - 1])
  if last.node < earlier.size { earlier.with_item_at(last.node, last.to) } else { earlier }
}

// Makes the batch's moves all at once, if that raises the score. Returns whether it did.
pub fn Partition.commit(edit self, network: Network, batch: Batch, proposals: [Proposal]) -> Bool {
  spec before = old @group_of
  spec after = moved(before, moves_in(proposals))
  proved require identical(network, @network)
  proved require every proposal in proposals { proposal.is_right(network, before, batch) }

  // A batch is kept just if it raises modularity, and a refused one changes nothing.
  claim result == (score_of(network, after) > score_of(network, before))
  claim if result { @group_of == after and @score > old @score } else { identical(self, old self) }
  claim identical(@network, network)

  proof proposals_add_up(network, before, batch, proposals)
  var destinations = copy @group_of[batch.first..batch.end]
  effect = shift_all(
    edit @group_strengths,
    edit destinations,
    network,
    proof_only(before),
    batch,
    proposals,
  )

  // The batch's effect isn't the sum of what each move would gain alone, since many nodes may crowd
  // into one group, or two neighbors may trade places.
  added_inside = effect.added_inside
    + weight_missed(@group_of, destinations, proof_only(after), batch, proposals)

  // Both sums are halves, since a link counts at both of its ends.
  half_gain = added_inside * network.total_strength - effect.added_squares
  proof a_batch_adds(
    network,
    before,
    moves_in(proposals),
    batch.first,
    batch.end,
    old @group_strengths,
    @group_strengths,
    added_inside,
  )

  // So the test below is on modularity itself.
  prove score_of(network, after) == @score + 2 * half_gain
  if half_gain <= 0 {
    shift_back(edit @group_strengths, network, proposals)
    return false
  }

  @group_of[batch.first..batch.end].copy_from(destinations)
  proof only_movers_move(before, moves_in(proposals), batch.first, batch.end)
  @score += 2 * half_gain
  @strongest = max(@strongest, effect.strongest)
  true
}

// `added_inside` takes each move as if it were the only one.
data Effect { added_inside: i128 = 0, added_squares: i128 = 0, strongest: Int = 0 }

// Moves each mover's strength, and notes where it goes. `destinations` covers the batch's range.
inline fn shift_all(
  edit strengths: [Int],
  edit destinations: [u32],
  network: Network,
  before: ProofOnly<List<u32>>,
  batch: Batch,
  proposals: [Proposal],
) -> Effect {
  spec first = batch.first
  spec end = batch.end
  proved require first <= end <= before.size, destinations == before[first..end]
  proved require every proposal in proposals {
    every move in proposal.moves { move.is_right(network, before) }
  }

  claim are_destinations(destinations, before, moves_in(proposals), first, end)
  claim result.is_of(moves_in(proposals), network, old strengths, strengths)

  var effect = Effect {}
  for at, proposal in proposals {
    invariant are_destinations(destinations, before, moves_in(proposals[..at]), first, end)
    invariant effect.is_of(moves_in(proposals[..at]), network, old strengths, strengths)

    for i, move in proposal.moves {
      spec done = moves_in(proposals[..at]) + proposal.moves[..i]

      invariant are_destinations(destinations, before, done, first, end)
      invariant effect.is_of(done, network, old strengths, strengths)

      if proposal.moves.get(i + 12) is some(later) {
        strengths.prefetch(later.from)
        strengths.prefetch(later.to)
      }

      if destinations[move.node - batch.first] != move.from {
        panic("a node moves at most once in a batch")
      }

      prove done + [move] == moves_in(proposals[..at]) + proposal.moves[..i + 1]
      proof one_more_destination(destinations, before, done, move, first, end)
      destinations[move.node - batch.first] = move.to
      effect.added_inside += move.added
      effect.added_squares += shift(
        edit strengths,
        move.from,
        move.to,
        network.strengths[move.node],
      )
      effect.strongest = max(effect.strongest, strengths[move.to])
    }

    prove moves_in(proposals[..at + 1]) == moves_in(proposals[..at]) + proposal.moves
  }

  effect
}

// What the moves' own numbers miss, where both ends of a link move.
inline fn weight_missed(
  before: [u32],
  destinations: [u32],
  after: ProofOnly<List<u32>>,
  batch: Batch,
  proposals: [Proposal],
) -> i128 {
  proved require batch.first <= batch.end <= after.size,
    destinations == after[batch.first..batch.end]
  claim result == missed_in(nearby_in(proposals), before, after)

  var sum: i128 = 0
  for at, proposal in proposals {
    spec earlier = missed_in(nearby_in(proposals[..at]), before, after)

    invariant sum == earlier

    for i, link in proposal.nearby {
      invariant sum == earlier + missed_in(proposal.nearby[..i], before, after)

      (a_from, a_to) = (before[link.a], destinations[link.a - batch.first])
      (b_from, b_to) = (before[link.b], destinations[link.b - batch.first])
      missed = Int(a_to == b_to) + Int(a_from == b_from) - Int(a_to == b_from) - Int(b_to == a_from)
      prove missed == missed_by(before, after, link.a, link.b)
      sum += link.weight * missed
    }
  }

  sum
}

fn shift_back(edit strengths: [Int], network: Network, proposals: [Proposal]) {
  claim are_shifted(old strengths, strengths, network, moves_in(proposals))

  for at, proposal in proposals {
    invariant are_shifted(old strengths, strengths, network, moves_in(proposals[..at]))

    for i, move in proposal.moves {
      invariant are_shifted(
        old strengths,
        strengths,
        network,
        moves_in(proposals[..at]) + proposal.moves[..i],
      )

      _ = shift(edit strengths, move.to, move.from, network.strengths[move.node])
    }
  }
}

// Moves strength between two groups. Returns half of what that adds to the sum of their squares.
inline fn shift(edit strengths: [Int], from: u32, to: u32, strength: Int) -> i128 {
  claim squares(strengths) == squares(old strengths) + 2 * result

  strengths[from] -= strength
  difference = strengths[to] - strengths[from]
  strengths[to] += strength
  i128(strength) * difference
}

// Closes the gaps that empty groups have left, so that the tables that are indexed by group fit in
// a faster cache. The groups stay in order, and only that breaks ties.
pub fn Partition.drop_empty_groups(edit self) {
  claim have_same_groups(@group_of, old @group_of) and identical(@network, old @network)

  spec before = @group_of
  var is_used = List.filled(@group_strengths.size, false)
  for at, group in @group_of {
    invariant every each, used in is_used {
      used == any node in 0..at { before[node] == each }
    }

    is_used[group] = true
  }

  numbers = close_gaps(edit @group_strengths, is_used)
  @strongest = @group_strengths.max() else 0
  edit group_of = @group_of[..]
  group_of.parallel_chunks(1 << 15, (first, edit part) => {
    invariant every node, group in group_of {
      group == if node < first { numbers[before[node]] } else { before[node] }
    }

    for edit group in part { group = numbers[group] }
  })

  proof modularity.renaming_keeps_the_score(@network, before, @group_of)
  proof renumbering_keeps_strengths(
    @network,
    before,
    @group_of,
    old @group_strengths,
    @group_strengths,
    is_used,
    numbers,
  )
}

// Keeps just the strengths that are used, and returns where each of those now is.
fn close_gaps(edit strengths: List<Int>, is_used: [Bool]) -> List<u32> {
  require is_used.size == strengths.size
  claim result.size == is_used.size
    and are_kept(strengths, old strengths, is_used, result, is_used.size)

  var numbers = List<u32>.filled(strengths.size, 0), count: u32 = 0
  for group, used in is_used {
    (strengths[count], numbers[group]) = (strengths[group], count)
    count += u32(Int(used))
  }

  strengths.truncate(count)
  numbers
}
