// Builds the levels of families: move nodes, split what's not connected, collapse, and repeat.
import parallel
import ./connected
import ./grouping { Grouping }
import ./moves
import ./network { Network }
import ./partition

pub data Level {
  families: Grouping,  // Its nodes are the titles, and its members are in alphabetical order.
  score: i128,         // Modularity, times the square of the network's total strength.
}

// Returns the levels, broadest first. Each level's families are numbered in order of their parents,
// then from largest to smallest, and then by which has the first title in `alphabetical`.
pub fn discover(network: Network, alphabetical: [u32], threads: Int) -> List<Level> {
  // Every title has one family at each level.
  claim result.size > 0
  claim every level in result { level.families.group_of.size == network.node_count() }

  rounds = cluster(network, threads)
  numberings = number_families(rounds, alphabetical)
  parallel.filled_by(rounds.size, depth => {
    at = rounds.size - 1 - depth
    numbers = numberings[at]
    families = rounds[0].groups.regrouped(numbers, rounds[at].groups.count, alphabetical)
    Level { families, score: rounds[at].score }
  })
}

// The family one level broader that each family at this depth is in.
pub fn parents(levels: [Level], depth: Int) -> List<u32> {
  families = levels[depth].families
  List.filled_by(
    families.count,
    family => levels[depth - 1].families.group_of[families.members(family)[0]],
  )
}

// The first round groups titles, and each later one the groups of the round before.
data Round { groups: Grouping, score: i128 }

// Without links, there's one round, where each title is alone.
fn cluster(network: Network, threads: Int) -> List<Round> {
  claim result.size > 0 and result[0].groups.group_of.size == network.node_count()

  var groups = connected_groups(network, threads)
  var collapsed = network.collapse(groups), rounds = List<Round>()
  loop {
    rounds.push(Round { groups, score: partition.score_apart(collapsed) })
    groups = connected_groups(collapsed, threads)
    if groups.count == collapsed.node_count() { return rounds }
    collapsed = collapsed.collapse(groups)
  }
}

// A connected group of connected families is connected too, so this serves at every level.
fn connected_groups(network: Network, threads: Int) -> Grouping {
  connected.split_into_pieces(network, Grouping.of_labels(moves.find_groups(network, threads)))
}

// For each round, returns the family number of each of the first round's groups.
fn number_families(rounds: [Round], alphabetical: [u32]) -> List<List<u32>> {
  narrowest = rounds[0].groups
  in_order = first_appearances(alphabetical, narrowest.group_of, narrowest.count)

  // For each round, the group that each of the narrowest is in.
  var within = List<List<u32>>(), inside = List.filled_by(narrowest.count, group => u32(group))
  for i, round in rounds {
    if i > 0 { inside = inside.map(group => round.groups.group_of[group]) }
    within.push(inside)
  }

  var parent_of = List<u32>.filled(narrowest.count, 0)
  for i in reverse 0..rounds.size {
    count = rounds[i].groups.count
    var sizes = List.filled(count, 0), above = List<u32>.filled(count, 0)
    for small, group in within[i] {
      sizes[group] += narrowest.members(small).size
      above[group] = parent_of[small]
    }

    var order = first_appearances(in_order, within[i], count), numbers = List<u32>.filled(count, 0)
    order.sort_by_int(group => -sizes[group])
    order.sort_by_int(group => above[group])
    for number, group in order { numbers[group] = u32(number) }
    parent_of = within[i].map(group => numbers[group])
    within[i] = parent_of
  }

  within
}

// The groups, in the order that their first nodes come in `nodes`.
fn first_appearances(nodes: [u32], group_of: [u32], count: Size) -> List<u32> {
  var is_found = List.filled(count, false), found = List<u32>()
  for node in nodes {
    if not replace(edit is_found[group_of[node]], true) { found.push(group_of[node]) }
  }

  found
}
