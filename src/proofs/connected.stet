// Why the pieces are connected, and why a connected group of connected families is too.
part of connected

spec fn are_places(places: [u32], nodes: [u32]) -> Bool {
  (every node, place in places { place < nodes.size and nodes[place] == node })
    and every place, node in nodes { node < places.size and places[node] == place }
}

spec fn are_places_from(start: Int, places: [u32], members: [u32]) -> Bool {
  (every node, place in places {
    if 0 <= place - start < members.size { members[place - start] == node }
  }) and every at, node in members { node < places.size and places[node] == start + at }
}

// Each member's parent comes no later, and its label is the root that its parents lead to.
spec fn is_forest(parents: [u32], labels: [u32]) -> Bool {
  labels.size == parents.size and every at in 0..parents.size {
    labels[at] <= parents[at] <= at
      and labels[parents[at]] == labels[at]
      and parents[labels[at]] == labels[at]
      and (parents[at] != at or labels[at] == at)
  }
}

spec fn joined(labels: [u32], a: Int, b: Int) -> List<u32> {
  (first, second) = (labels.get(a) else 0, labels.get(b) else 0)
  labels.map(label => if label == max(first, second) { min(first, second) } else { label })
}

// This is `are_connected` for one group's members, which have a label each.
spec fn are_joined(network: Network, members: [u32], labels: [u32]) -> Bool {
  opaque
  labels.size == members.size and every side: List<Bool> {
    splits_no_piece(side, members, labels) or not cuts_no_piece(side, network, members, labels)
  }
}

spec fn splits_no_piece(side: [Bool], members: [u32], labels: [u32]) -> Bool {
  require labels.size == members.size

  every a in 0..labels.size {
    every b in 0..labels.size {
      if labels[a] == labels[b] { is_on(side, members[a]) == is_on(side, members[b]) }
    }
  }
}

spec fn cuts_no_piece(side: [Bool], network: Network, members: [u32], labels: [u32]) -> Bool {
  require labels.size == members.size

  every a in 0..labels.size {
    every b in 0..labels.size {
      if labels[a] == labels[b] and network.weight(members[a], members[b]) > 0 {
        is_on(side, members[a]) == is_on(side, members[b])
      }
    }
  }
}

proof fn joining_along_a_link(network: Network, members: [u32], labels: [u32], a: Int, b: Int) {
  require labels.size == members.size, are_joined(network, members, labels)
  claim if 0 <= a < labels.size
      and 0 <= b < labels.size
      and network.weight(members[a], members[b]) > 0 {
    are_joined(network, members, joined(labels, a, b))
  }
}

spec fn has_its_neighbors(network: Network, members: [u32], labels: [u32], at: Int) -> Bool {
  labels.size == members.size and 0 <= at < labels.size and every other in 0..labels.size {
    if network.weight(members[at], members[other]) > 0 { labels[other] == labels[at] }
  }
}

spec fn are_finished(
  network: Network,
  members: [u32],
  labels: [u32],
  largest: Int,
  end: Int,
) -> Bool {
  every at in 0..end {
    labels.get(at) == labels.get(largest) or has_its_neighbors(network, members, labels, at)
  }
}

// The roots are places of this group, and tell its connected pieces apart.
spec fn are_pieces(network: Network, members: [u32], roots: [u32], start: Int) -> Bool {
  opaque
  roots.size == members.size and are_joined(network, members, roots) and every at in 0..roots.size {
    start <= roots[at] < start + roots.size and has_its_neighbors(network, members, roots, at)
  }
}

proof fn all_are_finished(
  network: Network,
  members: [u32],
  labels: [u32],
  largest: Int,
  roots: [u32],
  start: Int,
) {
  require labels.size == members.size, roots.size == members.size
  require every at in 0..members.size {
    members[at] < network.node_count() and labels[at] <= at and roots[at] == start + labels[at]
  }

  require are_joined(network, members, labels),
    are_finished(network, members, labels, largest, members.size)
  claim are_pieces(network, members, roots, start)

  // A link that leaves the largest piece was looked at from its other end.
  prove every at in 0..roots.size { has_its_neighbors(network, members, roots, at) }
}

spec fn is_split(network: Network, groups: Grouping, roots: [u32], group: Int) -> Bool {
  0 <= group < groups.count
    and are_pieces(
      network,
      run_of(groups.nodes, groups.starts, group),
      run_of(roots, groups.starts, group),
      groups.starts[group],
    )
}

proof fn splitting_the_next(
  network: Network,
  groups: Grouping,
  roots: [u32],
  group: Int,
  own: [u32],
) {
  require 0 <= group < groups.count, roots.size == groups.nodes.size

  spec start = groups.starts[group]
  spec end = groups.starts[group + 1]
  spec after = roots[..start] + own + roots[end..]

  require own.size == end - start, are_pieces(network, groups.nodes[start..end], own, start)
  require every done in 0..group { is_split(network, groups, roots, done) }

  claim every done in 0..group + 1 { is_split(network, groups, after, done) }

  prove every done in 0..group + 1 { groups.starts[done] <= start }
}

// What one group's run of `roots` says of the label of one of its nodes.
proof fn a_node_is_in_its_run(
  network: Network,
  groups: Grouping,
  places: [u32],
  roots: [u32],
  node: Int,
) {
  require are_places(places, groups.nodes),
    places.size == groups.group_of.size,
    roots.size == groups.nodes.size
  require 0 <= node < places.size

  spec group = groups.group_of[node]

  require is_split(network, groups, roots, group)

  claim groups.starts[group] <= places[node] < groups.starts[group + 1]
  claim roots[places[node]] < groups.nodes.size
    and groups.group_of[groups.nodes[roots[places[node]]]] == group

  members = run_of(groups.nodes, groups.starts, group)
  prove members.count(each => each == node) == 1
}

proof fn every_group_is_split(
  network: Network,
  groups: Grouping,
  places: [u32],
  roots: [u32],
  labels: [u32],
) {
  require are_places(places, groups.nodes),
    places.size == groups.group_of.size,
    roots.size == groups.nodes.size
  require labels.size == places.size, every node, place in places { labels[node] == roots[place] }
  require every group in 0..groups.count { is_split(network, groups, roots, group) }
  claim nests_in(labels, groups.group_of) and keeps_links(network, groups.group_of, labels)
  claim are_connected(network, labels)

  prove every node in 0..labels.size {
    groups.starts[groups.group_of[node]] <= places[node] < groups.starts[groups.group_of[node] + 1]
      and labels[node] < groups.nodes.size
      and groups.group_of[groups.nodes[labels[node]]] == groups.group_of[node]
  } by {
    a_node_is_in_its_run(network, groups, places, roots, node)
  }

  prove every a in 0..labels.size {
    every b in 0..labels.size {
      if groups.group_of[a] == groups.group_of[b] {
        (network.weight(a, b) <= 0 or labels[a] == labels[b]) and every side: List<Bool> {
          if cuts_no_link(side, network, labels) and labels[a] == labels[b] {
            is_on(side, a) == is_on(side, b)
          }
        }
      }
    }
  } by {
    group = groups.group_of[a]
    start = groups.starts[group]
    (members, own) =
      (run_of(groups.nodes, groups.starts, group), run_of(roots, groups.starts, group))
    two_members(network, members, own, start, labels, places[a] - start, places[b] - start)
  }
}

proof fn two_members(
  network: Network,
  members: [u32],
  roots: [u32],
  start: Int,
  labels: [u32],
  a: Int,
  b: Int,
) {
  require roots.size == members.size,
    0 <= a < members.size,
    0 <= b < members.size,
    are_pieces(network, members, roots, start)
  require every at, node in members { node < labels.size and labels[node] == roots[at] }
  claim if network.weight(members[a], members[b]) > 0 { roots[a] == roots[b] }
  claim every side: List<Bool> {
    if cuts_no_link(side, network, labels) and roots[a] == roots[b] {
      is_on(side, members[a]) == is_on(side, members[b])
    }
  }
}

pub proof fn renaming_keeps_connected(network: Network, labels: [u32], others: [u32]) {
  require are_connected(network, labels), have_same_groups(others, labels)
  claim are_connected(network, others)
}

proof fn a_side_of_the_groups(
  collapsed: Network,
  network: Network,
  groups: Grouping,
  outer: [u32],
  side: List<Bool>,
) {
  spec group_of = groups.group_of

  require group_of.size == network.node_count(),
    collapsed.node_count() == groups.count,
    outer.size == groups.count
  require collapsed.is_collapse_of(network, group_of),
    are_connected(network, group_of),
    are_connected(collapsed, outer)
  require cuts_no_link(side, network, merged(group_of, outer))

  claim splits_no_group(side, merged(group_of, outer))

  prove cuts_no_link(side, network, group_of)

  // So each group is wholly on one side.
  sides = range_list(0, groups.count)
    .map(group => any node in 0..group_of.size { group_of[node] == group and is_on(side, node) })
  prove every node, group in group_of { is_on(sides, group) == is_on(side, node) }
  prove every a in 0..outer.size {
    every b in 0..outer.size {
      if outer[a] == outer[b] and is_on(sides, a) != is_on(sides, b) { collapsed.weight(a, b) <= 0 }
    }
  } by {
    prove every node in 0..group_of.size {
      if group_of[node] == a { network.weight_to_group(node, group_of, b) <= 0 }
    } by {
      prove every other in 0..group_of.size {
        group_of[other] != b or network.weight(node, other) <= 0
      }
    }

    prove network.weight_between(group_of, a, b) <= 0
  }
}

pub proof fn collapsing_carries_connections(
  collapsed: Network,
  network: Network,
  groups: Grouping,
) {
  require groups.group_of.size == network.node_count(), collapsed.node_count() == groups.count
  require collapsed.is_collapse_of(network, groups.group_of),
    are_connected(network, groups.group_of)
  claim carries_connections(collapsed, network, groups.group_of)

  prove every outer: List<u32> {
    every side: List<Bool> {
      if outer.size == groups.count
          and are_connected(collapsed, outer)
          and cuts_no_link(side, network, merged(groups.group_of, outer)) {
        splits_no_group(side, merged(groups.group_of, outer))
      }
    }
  } by {
    a_side_of_the_groups(collapsed, network, groups, outer, side)
  }
}

pub proof fn connections_carry_on(
  twice: Network,
  once: Network,
  network: Network,
  inner: [u32],
  middle: [u32],
) {
  require middle.size == once.node_count(), is_numbering(inner, middle.size)
  require carries_connections(twice, once, middle), carries_connections(once, network, inner)
  claim carries_connections(twice, network, merged(inner, middle))
  claim if are_connected(once, middle) { are_connected(network, merged(inner, middle)) }

  prove every outer: List<u32> {
    if outer.size == twice.node_count() and are_connected(twice, outer) {
      are_connected(network, merged(merged(inner, middle), outer))
    }
  } by {
    prove merged(merged(inner, middle), outer) == merged(inner, merged(middle, outer))
  }
}
