// Louvain's moves can leave a group in pieces, when the node that held it together moves away.
import parallel
import ./grouping { Grouping }
import ./network { Network }

const unreached = u32.max_value()

// Splits each group into its connected pieces. That can only raise modularity, since no link is
// cut.
pub fn split_into_pieces(network: Network, groups: Grouping) -> Grouping {
  claim result.group_of.size == network.node_count()

  var places = List<u32>.filled(network.node_count(), 0)
  for place, node in groups.nodes { places[node] = u32(place) }

  // This is in the order of `groups.nodes`, so that each thread has a slice to itself.
  var roots = List.filled(network.node_count(), unreached)
  parallel.parts(edit roots, groups.starts, (group, edit own) => {
    find_roots(network, groups, places, group, edit own)
  })

  Grouping.of_labels(places.map(place => roots[place]))
}

// Gives each member of a group the first node of its piece, by a breadth-first search.
fn find_roots(network: Network, groups: Grouping, places: [u32], group: Int, edit roots: [u32]) {
  var reached = List<u32>(), searched = 0
  for at, root in groups.members(group) {
    if roots[at] != unreached { continue }
    roots[at] = root
    reached.push(root)

    // In a dense group, a few members' edges reach all the rest, and the search stops there.
    while searched < reached.size < roots.size {
      network.edges(reached[searched]).each((target, _) => {
        if groups.group_of[target] != group { return }
        edit found = roots[places[target] - groups.starts[group]]
        if found == unreached {
          found = root
          reached.push(target)
        }
      })

      searched += 1
    }
  }
}
