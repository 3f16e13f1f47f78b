// Louvain's moves can leave a group in pieces, when the node that held it together moves away.
part proofs/connected

import parallel
import ./counting { run_of }
import ./grouping { Grouping, have_same_groups, is_numbering, merged, nests_in, positions }
import ./network { Network, edges_have_weight, weights_go_both_ways }

// Every group is connected: however the nodes are put on two sides, a group that's on both has a
// link of its own that crosses.
pub spec fn are_connected(network: Network, group_of: [u32]) -> Bool {
  opaque
  every side: List<Bool> {
    splits_no_group(side, group_of) or not cuts_no_link(side, network, group_of)
  }
}

spec fn splits_no_group(side: [Bool], group_of: [u32]) -> Bool {
  every a in 0..group_of.size {
    every b in 0..group_of.size {
      if group_of[a] == group_of[b] { is_on(side, a) == is_on(side, b) }
    }
  }
}

spec fn cuts_no_link(side: [Bool], network: Network, group_of: [u32]) -> Bool {
  every a in 0..group_of.size {
    every b in 0..group_of.size {
      if group_of[a] == group_of[b] and network.weight(a, b) > 0 {
        is_on(side, a) == is_on(side, b)
      }
    }
  }
}

spec fn is_on(side: [Bool], node: Int) -> Bool { 0 <= node < side.size and side[node] }

// So nobody is in a group with others, yet linked to none of them.
pub proof fn nobody_is_a_stranger(network: Network, group_of: [u32], node: u32, other: u32) {
  require are_connected(network, group_of), group_of.size == network.node_count()
  require node != other, max(node, other) < group_of.size, group_of[node] == group_of[other]
  claim any b in 0..group_of.size {
    group_of[b] == group_of[node] and network.weight(node, b) > 0
  }

  alone = range_list(0, group_of.size).map(each => each == node)
  prove is_on(alone, node) and not is_on(alone, other)
}

// Each node of `collapsed` is a group of the network's, and any connected group of those is
// connected in the network too.
pub spec fn carries_connections(collapsed: Network, network: Network, group_of: [u32]) -> Bool {
  opaque
  every outer: List<u32> {
    if outer.size == collapsed.node_count() and are_connected(collapsed, outer) {
      are_connected(network, merged(group_of, outer))
    }
  }
}

// Splits each group into its connected pieces. That can only raise modularity, since no link is
// cut.
pub fn split_into_pieces(network: Network, groups: Grouping) -> Grouping {
  require groups.group_of.size == network.node_count()
  claim are_connected(network, result.group_of) and nests_in(result.group_of, groups.group_of)
  claim keeps_links(network, groups.group_of, result.group_of)

  // A node's *place* is its position in `groups.nodes`, where each group has a run of them.
  proof grouping.each_node_is_listed_once(groups)
  places = positions(groups.nodes, network.node_count())
  var roots = List<u32>.filled(groups.nodes.size, 0)
  parallel.parts(edit roots, groups.starts, (group, edit own) => {
    // Each group so far has been split into its connected pieces.
    invariant every done in 0..group { is_split(network, groups, roots, done) }

    spec before = roots
    find_roots(network, groups.nodes, places, groups.starts[group], edit own)
    proof splitting_the_next(network, groups, before, group, own)
  })

  labels = places.map(place => roots[place])
  pieces = Grouping.of_labels(labels)
  proof every_group_is_split(network, groups, places, roots, labels)
  pieces
}

// Linked nodes that shared a group still share a piece.
spec fn keeps_links(network: Network, group_of: [u32], piece_of: [u32]) -> Bool {
  piece_of.size == group_of.size and every a in 0..group_of.size {
    every b in 0..group_of.size {
      if group_of[a] == group_of[b] and network.weight(a, b) > 0 { piece_of[a] == piece_of[b] }
    }
  }
}

// Gives each place of one group, from `start` on, the first place of its piece.
//
// Most of a group is joined up by just one link from each member. After that, any link between two
// pieces has an end outside the largest, so only those members' other links are looked at.
simd fn find_roots(network: Network, nodes: [u32], places: [u32], start: Size, edit roots: [u32]) {
  require roots.size > 0, start + roots.size <= nodes.size
  spec members = nodes[start..start + old roots.size]
  proved require are_places(places, nodes), places.size == network.node_count()
  claim are_pieces(network, members, roots, start)

  size = roots.size
  for at in 0..size { roots[at] = u32(at) }
  var labels: ProofOnly<List<u32>> = proof_only(roots)
  for at in 0..size {
    network.prefetch_ahead(nodes, start + at)
    found = network.edges(nodes[start + at]).find(target => u32.wrap(places[target] - start) < size)
    if found is some(target) {
      other = places[target] - start
      proof edges_have_weight(network, members[at])
      proof joining_along_a_link(network, members, labels, at, other)
      join(edit roots, edit labels, at, other)
    }
  }

  var sizes = List<u32>.filled(size, 0)
  for at in 0..size { sizes[root_of(edit roots, labels, at)] += 1 }

  largest = sizes.find_max_by(count => count) else never
  for at in 0..size {
    invariant is_forest(roots, labels) and are_joined(network, members, labels)
    invariant are_finished(network, members, labels, largest, at)

    if root_of(edit roots, labels, at) == root_of(edit roots, labels, largest) { continue }
    join_neighbors(
      network,
      proof_only(members),
      nodes[start + at],
      places,
      start,
      edit roots,
      edit labels,
    )
  }

  // Each points to an earlier one, which by now has its root.
  spec parents = roots
  for at in 0..size {
    invariant every i in 0..size {
      roots[i] == if i < at { start + labels[i] } else { parents[i] }
    }

    roots[at] = if roots[at] == at { u32(start + at) } else { roots[roots[at]] }
  }

  proof all_are_finished(network, members, labels, largest, roots, start)
}

inline fn join_neighbors(
  network: Network,
  members: ProofOnly<List<u32>>,
  node: u32,
  places: [u32],
  start: Size,
  edit parents: [u32],
  edit labels: ProofOnly<List<u32>>,
) {
  proved require node < places.size,
    places.size == network.node_count(),
    members.get(places[node] - start) == node
  proved require are_places_from(start, places, members)
  proved require is_forest(parents, labels),
    are_joined(network, members, labels),
    members.size == labels.size
  claim is_forest(parents, labels) and are_joined(network, members, labels)
  claim nests_in(old labels, labels)
    and has_its_neighbors(network, members, labels, places[node] - start)

  at = places[node] - start
  edges = network.edges(node)
  proof edges_have_weight(network, node)
  edges.each_numbered((i, target, _) => {
    invariant is_forest(parents, labels)
      and are_joined(network, members, labels)
      and nests_in(old labels, labels)
    invariant every other in 0..members.size {
      every done in 0..i {
        if edges.list()[done].target == members[other] { labels[other] == labels[at] }
      }
    }

    other = places[target] - start
    prove target == edges.list()[i].target and network.weight(node, target) > 0
    proof joining_along_a_link(network, members, labels, at, other)
    if 0 <= other < parents.size { join(edit parents, edit labels, at, other) }
  })
}

// `labels` has each member's root.
inline fn join(edit parents: [u32], edit labels: ProofOnly<List<u32>>, a: Int, b: Int) {
  proved require is_forest(parents, labels)
  claim 0 <= a < parents.size and 0 <= b < parents.size
  claim is_forest(parents, labels) and labels == joined(old labels, a, b)

  (first, second) = (root_of(edit parents, labels, a), root_of(edit parents, labels, b))
  parents[max(first, second)] = u32(min(first, second))
  labels = proof_only(joined(labels, a, b))
}

inline fn root_of(edit parents: [u32], labels: ProofOnly<List<u32>>, member: Int) -> Int {
  proved require is_forest(parents, labels)
  claim is_forest(parents, labels) and 0 <= member < parents.size and result == labels[member]

  var at = member
  while parents[at] != at {
    invariant is_forest(parents, labels) and labels.get(at) == labels.get(member)

    parents[at] = parents[parents[at]]
    at = parents[at]
  }

  at
}
