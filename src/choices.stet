// Chooses where each node would best move, if no other node did.
//
// With T for the network's total strength, a group's *pull* on a node is T times their weight, less
// the product of their strengths. The node goes to the neighboring group with the most pull. In a
// tie it stays where it is, or else takes the lowest number.
import ./batch { Batch }
import ./due { Due }
import ./leads { Leads, Slack }
import ./network { Edges, Network, edges_give_the_weights, weight_into }
import ./partition { Move, Partition, Proposal }
import ./scales { Scales, are_rivals, the_heaviest_are_rivals }

// A node that may move, and where its rivals are in the list of all of them.
data Contest { node: u32, is_hub: Bool, own_weight: Int, start: Size, end: Size }

// A hub's weights were kept up to date, and not worked out, so nothing is claimed of those.
spec fn Contest.is_weighed(self, network: Network, group_of: [u32], rivals: [(u32, Int)]) -> Bool {
  edges = network.list(@node)
  @start <= @end <= rivals.size
    and group_of.get(@node) is some(own)
    and (@is_hub
      or (@own_weight == weight_into(edges, group_of, own)
        and are_rivals(rivals[@start..@end], edges, group_of, own)))
}

// Proposes moves for `nodes`, which are one thread's share of the batch.
//
// Most groups lose on weight alone. The others' strengths may be in another core's cache, so
// they're prefetched as they're found, and only compared at the end.
pub simd fn propose(
  network: Network,
  partition: Partition,
  leads: Leads?,
  due: Due,
  batch: Batch,
  nodes: [u32],
) -> Proposal {
  claim result.is_right(network, partition.group_of, batch)

  if network.total_strength <= 0 { return Proposal.new() }
  group_of = partition.group_of[..]
  group_strengths = partition.group_strengths[..]
  total = i128(network.total_strength)
  bound = leads?.slack else Slack.new(partition.strongest, network.total_strength)
  var scales = Scales.new(group_strengths.size), proposal = Proposal.new()
  var contests = List<Contest>(), rivals = List<(u32, Int)>()
  for i, node in nodes {
    invariant every contest in contests { contest.is_weighed(network, group_of, rivals) }

    start = rivals.size
    network.prefetch_ahead(nodes, i)
    (own, strength) = (group_of[node], network.strengths[node])
    edges = network.edges(node)
    if leads is some(known) and known.weights_of_hub(node, edges.count()) is some(weights) {
      own_pull = total * weights[own] - i128(strength) * (group_strengths[own] - strength)
      add_rivals(edit rivals, weights, own, max(Int(own_pull / total), 0) + 1)

      contests.push(Contest {
        node,
        is_hub: true,
        own_weight: weights[own],
        start,
        end: rivals.size,
      })

      continue
    }

    slack = bound.of(strength)
    weights = scales.weigh(edges, strength, group_of, own)
    lead = weights.own - weights.rival - slack
    if lead > 0 {
      if leads is not none { proposal.leads.push((node, lead)) }
      continue
    }

    group_strengths.prefetch(own)
    least = max(weights.rival - slack, 1)
    scales.add_rivals(least, edit rivals)
    for (group, _) in rivals[start..] { group_strengths.prefetch(group) }

    proof the_heaviest_are_rivals(scales.readings(), least, edges.list(), group_of, own)

    contests.push(Contest { node, is_hub: false, own_weight: weights.own, start, end: rivals.size })
  }

  for contest in contests {
    move = decide(network, partition, contest, rivals) else continue
    if due.confirms(network.edges(move.node), move.from) {
      proposal.add(move, network, proof_only(group_of), batch)
    }
  }

  proposal
}

// `weights` has one for every group.
inline fn add_rivals(edit rivals: List<(u32, Int)>, weights: [Int], own: u32, least: Int) {
  claim (old rivals).is_prefix_of(rivals)

  for group, weight in weights {
    if weight >= least and group != own { rivals.push((u32(group), weight)) }
  }
}

inline fn decide(
  network: Network,
  partition: Partition,
  contest: Contest,
  rivals: [(u32, Int)],
) -> Move? {
  proved require network.total_strength > 0, contest.is_weighed(network, partition.group_of, rivals)
  claim if result is some(move) { move.is_right(network, partition.group_of) }

  Contest { node, is_hub, own_weight, start, end } = contest
  total = i128(network.total_strength)
  (own, strength) = (partition.group_of[node], network.strengths[node])
  var best = own, best_weight = own_weight
  var best_pull = total * own_weight - i128(strength) * (partition.group_strengths[own] - strength)
  own_rivals = rivals[start..end]
  for at, (group, weight) in own_rivals {
    // Of a group's readings, the heaviest pulls most.
    invariant best == own or own_rivals[..at].has((best, best_weight))
    invariant best == own or best_pull == pull_of(network, partition, node, (best, best_weight))
    invariant every rival in own_rivals[..at] {
      pull_of(network, partition, node, rival) <= best_pull
    }

    pull = total * weight - i128(strength) * partition.group_strengths[group]
    if pull > best_pull or (pull == best_pull and best != own and group < best) {
      (best, best_weight, best_pull) = (group, weight, pull)
    }
  }

  if best == own { return none }
  prove every rival in own_rivals { rival.0 != best or rival.1 <= best_weight }
  proof edges_give_the_weights(network, node, partition.group_of)
  added = if is_hub {
    weigh_move(network.edges(node), partition.group_of, own, best)
  } else {
    best_weight - own_weight
  }

  Move { node, from: own, to: best, added }
}

spec fn pull_of(network: Network, partition: Partition, node: u32, rival: (u32, Int)) -> Int {
  network.total_strength * rival.1
    - network.strength(node) * (partition.group_strengths.get(rival.0) else 0)
}

// A hub seldom moves, so what it adds is worked out afresh. A slip in its kept weights then can't
// make the score wrong.
fn weigh_move(edges: Edges, group_of: [u32], from: u32, to: u32) -> Int {
  spec list = edges.list()
  claim result == weight_into(list, group_of, to) - weight_into(list, group_of, from)

  var added = 0
  edges.each_group(group_of, (i, group, weight) => {
    invariant added == weight_into(list[..i], group_of, to) - weight_into(list[..i], group_of, from)

    added += weight * (Int(group == to) - Int(group == from))
  })

  added
}
