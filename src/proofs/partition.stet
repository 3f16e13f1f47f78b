// Why the sums that `commit` keeps are exactly what a batch does to modularity.
part of partition

spec fn are_strengths(strengths: [Int], network: Network, group_of: [u32]) -> Bool {
  opaque
  every group, strength in strengths { strength == network.group_strength(group_of, group) }
}

spec fn squares(strengths: [Int]) -> Int { strengths.sum(strength => strength * strength) }

spec fn are_shifted(after: [Int], before: [Int], network: Network, moves: [Move]) -> Bool {
  after.size == before.size and every group in 0..after.size {
    after[group] == before[group] + moves.sum(move => move.strength_for(network, group))
  }
}

spec fn Move.strength_for(self, network: Network, group: Int) -> Int {
  strength = network.strength(@node)
  (if @to == group { strength } else { 0 }) - (if @from == group { strength } else { 0 })
}

spec fn Effect.is_of(self, moves: [Move], network: Network, before: [Int], after: [Int]) -> Bool {
  are_shifted(after, before, network, moves)
    and moves.all(move => move.to < before.size)
    and @added_inside == moves.sum(move => move.added)
    and squares(after) == squares(before) + 2 * @added_squares
}

spec fn nearby_in(proposals: [Proposal]) -> List<Link> {
  proposals.flat_map(proposal => proposal.nearby)
}

spec fn missed_in(links: [Link], before: [u32], after: [u32]) -> Int {
  links.sum(link => link.weight * missed_by(before, after, link.a, link.b))
}

// The movers are different nodes of first..end.
spec fn is_batch(moves: [Move], first: Int, end: Int) -> Bool {
  moves.all_distinct(move => move.node) and every move in moves { first <= move.node < end }
}

spec fn are_destinations(
  destinations: [u32],
  before: [u32],
  moves: [Move],
  first: Int,
  end: Int,
) -> Bool {
  opaque
  0 <= first <= end <= before.size
    and is_batch(moves, first, end)
    and destinations == moved(before, moves)[first..end]
}

proof fn proposals_add_up(network: Network, group_of: [u32], batch: Batch, proposals: [Proposal]) {
  require every proposal in proposals { proposal.is_right(network, group_of, batch) }
  claim every proposal in proposals {
    every move in proposal.moves { move.is_right(network, group_of) }
  }

  claim every move in moves_in(proposals) { move.is_right(network, group_of) }
  claim nearby_in(proposals) == nearby_links(network, moves_in(proposals), batch.first)

  if proposals.size > 0 {
    proposals_add_up(network, group_of, batch, proposals[..proposals.size - 1])
  }
}

proof fn only_movers_move(before: [u32], moves: [Move], first: Int, end: Int) {
  require is_batch(moves, first, end), end <= before.size
  claim every move in moves { moved(before, moves)[move.node] == move.to }
  claim every node, group in before {
    moved(before, moves)[node] == group or any move in moves { move.node == node }
  }

  if moves.size > 0 {
    only_movers_move(before, moves[..moves.size - 1], first, end)
  }
}

proof fn one_more_destination(
  destinations: [u32],
  before: [u32],
  done: [Move],
  move: Move,
  first: Int,
  end: Int,
) {
  require are_destinations(destinations, before, done, first, end)
  require destinations.get(move.node - first) == move.from, before.get(move.node) == move.from
  require every earlier in done { before.get(earlier.node) != earlier.to }
  claim are_destinations(
    destinations.with_item_at(move.node - first, move.to),
    before,
    done + [move],
    first,
    end,
  )
}

proof fn strengths_follow_the_movers(
  network: Network,
  before: [u32],
  moves: [Move],
  first: Int,
  end: Int,
  group: Int,
) {
  require is_batch(moves, first, end),
    end <= before.size,
    every move in moves { before[move.node] == move.from }
  claim network.group_strength(moved(before, moves), group)
    == network.group_strength(before, group) + moves.sum(move => move.strength_for(network, group))

  if moves.last() is some(last) {
    earlier = moves[..moves.size - 1]
    strengths_follow_the_movers(network, before, earlier, first, end, group)
    only_movers_move(before, earlier, first, end)
    sum_differs_at(
      range_list(0, before.size),
      last.node,
      node => if is_in(moved(before, earlier), node, group) { network.strength(node) } else { 0 },
      node => if is_in(moved(before, moves), node, group) { network.strength(node) } else { 0 },
    )
  }
}

// A sum over the nodes is a sum over the movers, if the others add nothing.
proof fn sum_of_movers(moves: [Move], count: Int, value: fn(Int) -> Int) {
  require is_batch(moves, 0, count)
  claim moves.sum(move => value(move.node))
    == range_list(0, count).sum(node => if has_mover(moves, node) { value(node) } else { 0 })

  if moves.last() is some(last) {
    earlier = moves[..moves.size - 1]
    sum_of_movers(earlier, count, value)
    sum_differs_at(
      range_list(0, count),
      last.node,
      node => if has_mover(earlier, node) { value(node) } else { 0 },
      node => if has_mover(moves, node) { value(node) } else { 0 },
    )
  }
}

spec fn has_mover(moves: [Move], node: Int) -> Bool {
  any move in moves { move.node == node }
}

proof fn a_mover_adds_its_share(
  network: Network,
  before: [u32],
  after: [u32],
  move: Move,
  first: Int,
) {
  require move.is_right(network, before), after.get(move.node) == move.to
  require every node in 0..first { after.get(node) == before.get(node) }
  claim share_of(network, before, after, move.node)
    == move.added + missed_in(links_back(network.list(move.node), move.node, first), before, after)

  edges = network.list(move.node)
  sum_with_factors(edges, move.node, b => missed_by(before, after, move.node, b))
  prove every b in 0..first { missed_by(before, after, move.node, b) == 0 }
  filter_sum(
    edges,
    edge => first <= edge.target < move.node,
    edge => edge.weight * missed_by(before, after, move.node, edge.target),
  )
}

proof fn a_batch_adds_inside(network: Network, before: [u32], moves: [Move], first: Int, end: Int) {
  spec after = moved(before, moves)

  require before.size == network.node_count(), is_batch(moves, first, end), end <= before.size
  require every move in moves { move.is_right(network, before) }

  claim weight_inside(network, after) - weight_inside(network, before)
    == 2 * (
      moves.sum(move => move.added) + missed_in(nearby_links(network, moves, first), before, after)
    )

  only_movers_move(before, moves, first, end)
  prove every node in 0..first { after.get(node) == before.get(node) }
  prove every n in 0..moves.size + 1 {
    moves[..n].sum(move => share_of(network, before, after, move.node))
      == moves[..n].sum(move => move.added)
        + missed_in(nearby_links(network, moves[..n], first), before, after)
  } by {
    if n > 0 {
      a_mover_adds_its_share(network, before, after, moves[n - 1], first)
    }
  }

  prove every node in 0..before.size {
    has_mover(moves, node) or share_of(network, before, after, node) == 0
  }

  sum_of_movers(moves, before.size, node => share_of(network, before, after, node))
  modularity.shares_add_up(network, before, after)
}

proof fn a_batch_adds(
  network: Network,
  before: [u32],
  moves: [Move],
  first: Int,
  end: Int,
  strengths: [Int],
  shifted: [Int],
  added_inside: Int,
) {
  spec after = moved(before, moves)

  require before.size == network.node_count(), is_batch(moves, first, end), end <= before.size
  require every move in moves { move.is_right(network, before) and move.to < strengths.size }
  require every group in before { group < strengths.size }
  require are_strengths(strengths, network, before), are_shifted(shifted, strengths, network, moves)
  require added_inside
    == moves.sum(move => move.added) + missed_in(nearby_links(network, moves, first), before, after)

  claim are_strengths(shifted, network, after) and every group in after { group < shifted.size }
  claim score_of(network, after) - score_of(network, before)
    == 2 * added_inside * network.total_strength - (squares(shifted) - squares(strengths))

  prove every group in after { group < shifted.size } by {
    only_movers_move(before, moves, first, end)
  }

  prove every group, strength in shifted { strength == network.group_strength(after, group) } by {
    strengths_follow_the_movers(network, before, moves, first, end, group)
  }

  modularity.products_are_squares(network, before, strengths)
  modularity.products_are_squares(network, after, shifted)
  a_batch_adds_inside(network, before, moves, first, end)
}

// The used groups before `end` have just the places in `kept`, in order, with their strengths.
spec fn are_kept(kept: [Int], strengths: [Int], is_used: [Bool], numbers: [u32], end: Int) -> Bool {
  end <= strengths.size
    and end <= is_used.size
    and end <= numbers.size
    and (every place in 0..kept.size {
      any group in 0..end { is_used[group] and numbers[group] == place }
    })
    and every group in 0..end {
      if is_used[group] {
        kept.get(numbers[group]) == strengths[group] and every earlier in 0..group {
          not is_used[earlier] or numbers[earlier] < numbers[group]
        }
      }
    }
}

proof fn renumbering_keeps_strengths(
  network: Network,
  before: [u32],
  after: [u32],
  strengths: [Int],
  kept: [Int],
  is_used: [Bool],
  numbers: [u32],
) {
  require are_strengths(strengths, network, before), have_same_groups(after, before)
  require are_kept(kept, strengths, is_used, numbers, is_used.size)
  require every group, used in is_used {
    used == any node in 0..before.size { before[node] == group }
  }

  require every node, group in before { numbers.get(group) == after[node] }
  claim are_strengths(kept, network, after)

  prove every node, group in after {
    network.group_strength(after, group) == network.group_strength(before, before[node])
  }
}
