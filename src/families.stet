// Builds the levels of families: move nodes, split what's not connected, collapse, and repeat.
part proofs/families

import parallel
import ./connected { are_connected, carries_connections }
import ./grouping {
  Grouping, have_same_groups, is_numbering, lists_each_once, merge, merged, nests_in, nodes_below,
}
import ./modularity { carries_scores, score_of }
import ./moves
import ./network { Network }
import ./partition

pub data Level {
  families: Grouping,  // Its nodes are the titles, and its members are in alphabetical order.
  score: i128,         // Modularity, times the square of the network's total strength.
}

// Returns the levels, broadest first. Each level's families are numbered in order of their parents,
// then from largest to smallest, and then by which has the first title in `alphabetical`.
pub fn discover(network: Network, alphabetical: [u32], threads: Int) -> List<Level> {
  proved require lists_each_once(alphabetical, network.node_count())

  // Every title has one family at each level.
  claim result.size > 0
  claim every level in result { level.families.group_of.size == network.node_count() }

  // Titles that share a family also share every broader one.
  claim every depth, level in result {
    every broader in 0..depth {
      nests_in(level.families.group_of, result[broader].families.group_of)
    }
  }

  // Every family is connected.
  claim every level in result { are_connected(network, level.families.group_of) }

  // A level's score is the modularity of its families.
  claim every level in result { level.score == score_of(network, level.families.group_of) }

  narrowest = connected_groups(network, threads)
  rounds = cluster(network, narrowest, threads)
  numberings = number_families(narrowest, rounds, alphabetical)
  levels = parallel.filled_by(rounds.size, depth => {
    at = rounds.size - 1 - depth
    families = narrowest.regrouped(numberings[at], rounds[at].count, alphabetical)
    Level { families, score: rounds[at].score }
  })

  proof numbering_keeps_the_rules(network, narrowest.group_of, rounds, numberings, levels)
  levels
}

// The family one level broader that each family at this depth is in.
pub fn parents(levels: [Level], depth: Int) -> List<u32> {
  require 0 < depth < levels.size
  spec narrow = levels[depth].families.group_of
  spec broad = levels[depth - 1].families.group_of
  claim if nests_in(narrow, broad) { merged(narrow, result) == broad }

  families = levels[depth].families
  List.filled_by(
    families.count,
    family => levels[depth - 1].families.group_of[families.members(family)[0]],
  )
}

// A level before it's numbered. `group_of` has the group that each of the narrowest is in.
type Round { group_of: List<u32>, count: Size, score: i128 }
  claim is_numbering(@group_of, @count)

// The first round has just the narrowest groups, and each later one merges some of the last one's.
fn cluster(network: Network, narrowest: Grouping, threads: Int) -> List<Round> {
  spec first = narrowest.group_of
  proved require first.size == network.node_count(), are_connected(network, first)
  claim result.size > 0 and are_nested(result)
  claim every round in result {
    round.group_of.size == narrowest.count and round.is_right(network, first)
  }

  var collapsed = network.collapse(narrowest), rounds = List<Round>()
  var group_of = nodes_below(narrowest.count)
  proof collapsing_once(collapsed, network, narrowest)
  loop {
    invariant group_of.size == narrowest.count and is_numbering(group_of, collapsed.node_count())
    invariant stands_for(collapsed, network, merged(first, group_of)) and are_nested(rounds)
    invariant every round in rounds {
      nests_in(round.group_of, group_of) and round.is_right(network, first)
    }

    count = collapsed.node_count()
    prove merged(merged(first, group_of), grouping.apart(count)) == merged(first, group_of)
    rounds.push(Round { group_of, count, score: partition.score_apart(collapsed) })
    groups = connected_groups(collapsed, threads)
    if groups.count == count { return rounds }

    smaller = collapsed.collapse(groups)
    proof collapsing_again(smaller, collapsed, network, first, group_of, groups)
    (group_of, collapsed) = (merge(group_of, groups.group_of), smaller)
  }
}

// A connected group of connected families is connected too, so this serves at every level.
fn connected_groups(network: Network, threads: Int) -> Grouping {
  claim result.group_of.size == network.node_count() and are_connected(network, result.group_of)

  connected.split_into_pieces(network, Grouping.of_labels(moves.find_groups(network, threads)))
}

// For each round, returns the family number of each of the narrowest groups.
fn number_families(narrowest: Grouping, rounds: [Round], alphabetical: [u32]) -> List<List<u32>> {
  proved require lists_each_once(alphabetical, narrowest.group_of.size)
  proved require every round in rounds { round.group_of.size == narrowest.count }
  claim result.size == rounds.size and every i, round in rounds { renumbers(result[i], round) }

  in_order = first_appearances(alphabetical, narrowest.group_of, narrowest.count)
  no_parents = List<u32>.filled(narrowest.count, 0)
  var numberings = List.filled(rounds.size, List<u32>())
  for i in reverse 0..rounds.size {
    parent_of = if i + 1 < rounds.size { numberings[i + 1][..] } else { no_parents[..] }
    numberings[i] = number_round(rounds[i], narrowest, in_order, parent_of)
  }

  numberings
}

fn number_round(round: Round, narrowest: Grouping, in_order: [u32], parent_of: [u32]) -> List<u32> {
  proved require lists_each_once(in_order, round.group_of.size)
  claim renumbers(result, round)

  var sizes = List.filled(round.count, 0), above = List<u32>.filled(round.count, 0)
  for small, group in round.group_of {
    sizes[group] += narrowest.members(small).size
    above[group] = parent_of[small]
  }

  var order = first_appearances(in_order, round.group_of, round.count)
  order.sort_by_int(group => -sizes[group])
  order.sort_by_int(group => above[group])
  merge(round.group_of, grouping.positions(order, round.count))
}

// The groups, in the order that their first nodes come in `nodes`.
fn first_appearances(nodes: [u32], group_of: [u32], count: Size) -> List<u32> {
  proved require lists_each_once(nodes, group_of.size), is_numbering(group_of, count)
  claim lists_each_once(result, count)

  var is_found = List.filled(count, false), found = List<u32>()
  for at, node in nodes {
    invariant every group in 0..count { found.count(each => each == group) == Int(is_found[group]) }
    invariant every done in 0..at { is_found[group_of[nodes[done]]] }

    if not replace(edit is_found[group_of[node]], true) { found.push(group_of[node]) }
  }

  found
}
