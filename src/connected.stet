// Louvain's moves can leave a group in pieces, when the node that held it together moves away.
import parallel
import ./grouping { Grouping }
import ./network { Network }

const groups_per_share = 64

// Splits each group into its connected pieces. That can only raise modularity, since no link is
// cut.
pub fn split_into_pieces(network: Network, groups: Grouping) -> Grouping {
  claim result.group_of.size == network.node_count()

  // A node's *place* is its position in `groups.nodes`, where each group has a run of them.
  var places = List<u32>.filled(network.node_count(), 0)
  for place, node in groups.nodes { places[node] = u32(place) }

  var roots = List<u32>.filled(network.node_count(), 0)
  bounds = List.filled_by(groups.count.ceil_div(groups_per_share) + 1, share => {
    groups.starts[min(share * groups_per_share, groups.count)]
  })

  parallel.parts(edit roots, bounds, (share, edit own) => {
    first = share * groups_per_share
    for group in first..min(first + groups_per_share, groups.count) {
      (start, end) = (groups.starts[group], groups.starts[group + 1])
      find_roots(
        network,
        groups.nodes,
        places,
        start,
        edit own[start - bounds[share]..end - bounds[share]],
      )
    }
  })

  Grouping.of_labels(places.map(place => roots[place]))
}

// Gives each place of one group, from `start` on, the first place of its piece.
//
// Most of a group is joined up by just one link from each member. After that, any link between two
// pieces has an end outside the largest, so only those members' other links are looked at.
simd fn find_roots(network: Network, nodes: [u32], places: [u32], start: Int, edit roots: [u32]) {
  size = roots.size
  for at in 0..size { roots[at] = u32(at) }
  for at in 0..size {
    network.prefetch_ahead(nodes, start + at)
    found = network.edges(nodes[start + at]).find(target => u32.wrap(places[target] - start) < size)
    if found is some(target) { join(edit roots, at, places[target] - start) }
  }

  var sizes = List<u32>.filled(size, 0)
  for at in 0..size { sizes[root_of(edit roots, at)] += 1 }
  largest = sizes.find_max_by(count => count) else return

  for at in 0..size {
    if root_of(edit roots, at) == root_of(edit roots, largest) { continue }
    network.edges(nodes[start + at]).each((target, _) => {
      other = places[target] - start
      if 0 <= other < size { join(edit roots, at, other) }
    })
  }

  // Each points to an earlier one, which by now has its root.
  for at in 0..size {
    roots[at] = if roots[at] == at { u32(start + at) } else { roots[roots[at]] }
  }
}

inline fn join(edit parents: [u32], a: Int, b: Int) {
  (first, second) = (root_of(edit parents, a), root_of(edit parents, b))
  parents[max(first, second)] = u32(min(first, second))
}

inline fn root_of(edit parents: [u32], member: Int) -> Int {
  var at = member
  while parents[at] != at {
    parents[at] = parents[parents[at]]
    at = parents[at]
  }

  at
}
