// Builds the levels of families: move nodes, split what's not connected, collapse, and repeat.
import ./connected
import ./grouping { Grouping }
import ./moves
import ./network { Network }
import ./partition

pub data Level {
  families: Grouping,  // Its nodes are the titles.
  score: i128,         // Modularity, times the square of the network's total strength.
}

// Returns the levels, broadest first. Each level's families are numbered in order of their parents,
// then from largest to smallest, and then by which has the first title in `alphabetical`.
pub fn discover(network: Network, alphabetical: [u32], threads: Int) -> List<Level> {
  // Every title has one family at each level.
  claim result.size > 0
  claim every level in result { level.families.group_of.size == network.node_count() }

  var levels = cluster(network, threads)
  levels.reverse()

  var parent_of = List<u32>.filled(network.node_count(), 0)
  for edit level in levels {
    level.families = numbered(level.families, parent_of, alphabetical)
    parent_of = level.families.group_of
  }

  levels
}

// Returns the levels, narrowest first. Without links, there's one, where each title is alone.
fn cluster(network: Network, threads: Int) -> List<Level> {
  claim result.size > 0
  claim every level in result { level.families.group_of.size == network.node_count() }

  var families = connected_groups(network, threads)
  var collapsed = network.collapse(families), levels = List<Level>()
  loop {
    levels.push(Level { families, score: partition.score_apart(collapsed) })
    groups = connected_groups(collapsed, threads)
    if groups.count == families.count { return levels }
    families = families.merged_by(groups)
    collapsed = collapsed.collapse(groups)
  }
}

// A connected group of connected families is connected too, so this serves at every level.
fn connected_groups(network: Network, threads: Int) -> Grouping {
  connected.split_into_pieces(network, Grouping.of_labels(moves.find_groups(network, threads)))
}

fn numbered(families: Grouping, parent_of: [u32], alphabetical: [u32]) -> Grouping {
  var first_ranks = List.filled(families.count, 0)
  for rank, title in reverse alphabetical { first_ranks[families.group_of[title]] = rank }

  keys = List.filled_by(families.count, family => {
    members = families.members(family)
    (parent_of[members[0]], -members.size, first_ranks[family])
  })

  families.renumbered_by(keys)
}
