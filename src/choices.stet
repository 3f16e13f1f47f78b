// Chooses where each node would best move, if no other node did.
//
// With T for the network's total strength, a group's *pull* on a node is T times their weight, less
// the product of their strengths. The node goes to the neighboring group with the most pull. In a
// tie it stays where it is, or else takes the lowest number.
import ./due { Due }
import ./leads { Leads, Slack }
import ./network { Network, edges_have_weight }
import ./partition { Move, Partition, Proposal }
import ./scales { Scales }

// A node that may move. Its rivals are those before `rivals_end`, back to the last contest's.
data Contest { node: u32, own_weight: Int, rivals_end: Int }

// `first` is the first node of the batch.
//
// Most groups lose on weight alone. The others' strengths may be in another core's cache, so
// they're prefetched as they're found, and only compared at the end.
pub simd fn propose(
  network: Network,
  partition: Partition,
  leads: Leads?,
  due: Due,
  first: Size,
  nodes: [u32],
) -> Proposal {
  group_of = partition.group_of[..]
  group_strengths = partition.group_strengths[..]
  total = i128(network.total_strength)
  bound = leads?.slack else Slack.new(partition.strongest, network.total_strength)
  var scales = Scales.new(group_strengths.size), proposal = Proposal.new()
  var contests = List<Contest>(), rivals = List<(u32, Int)>()
  for i, node in nodes {
    invariant scales.group_count == group_strengths.size

    network.prefetch_ahead(nodes, i)
    (own, strength) = (group_of[node], network.strengths[node])
    edges = network.edges(node)
    if leads is some(known) and known.weights_of_hub(node, edges.count()) is some(weights) {
      own_pull = total * weights[own] - i128(strength) * (group_strengths[own] - strength)
      add_rivals(edit rivals, weights, own, max(Int(own_pull / total), 0) + 1)
      contests.push(Contest { node, own_weight: weights[own], rivals_end: rivals.size })
      continue
    }

    slack = bound.of(strength)
    proof edges_have_weight(network, node)
    weights = scales.weigh(edges, strength, group_of, own)
    lead = weights.own - weights.rival - slack
    if lead > 0 {
      if leads is not none { proposal.leads.push((node, lead)) }
      continue
    }

    group_strengths.prefetch(own)
    rivals_start = rivals.size
    scales.add_rivals(max(weights.rival - slack, 1), edit rivals)
    for (group, _) in rivals[rivals_start..] { group_strengths.prefetch(group) }

    contests.push(Contest { node, own_weight: weights.own, rivals_end: rivals.size })
  }

  var start = 0
  for contest in contests {
    if decide(network, partition, contest, rivals[start..contest.rivals_end]) is some(move) {
      edges = network.edges(move.node)
      if due.confirms(edges, move.from) { proposal.add(move, edges, first) }
    }

    start = contest.rivals_end
  }

  proposal
}

// `weights` has one for every group.
inline fn add_rivals(edit rivals: List<(u32, Int)>, weights: [Int], own: u32, least: Int) {
  for group, weight in weights {
    if weight >= least and group != own { rivals.push((u32(group), weight)) }
  }
}

inline fn decide(
  network: Network,
  partition: Partition,
  contest: Contest,
  rivals: [(u32, Int)],
) -> Move? {
  Contest { node, own_weight, .. } = contest
  total = i128(network.total_strength)
  (own, strength) = (partition.group_of[node], network.strengths[node])
  var best = own, best_weight = own_weight
  var best_pull = total * own_weight - i128(strength) * (partition.group_strengths[own] - strength)
  for (group, weight) in rivals {
    pull = total * weight - i128(strength) * partition.group_strengths[group]
    if pull > best_pull or (pull == best_pull and best != own and group < best) {
      (best, best_weight, best_pull) = (group, weight, pull)
    }
  }

  if best == own {
    none
  } else {
    Move { node, from: own, to: best, added: best_weight - own_weight }
  }
}
