// How the score changes, or doesn't, when nodes are collapsed or moved.
part of modularity

proof fn sum_of_one(count: Int, at: Int, value: fn(Int) -> Int) {
  require 0 <= at < count, every other in 0..count { other == at or value(other) == 0 }
  claim range_list(0, count).sum(value) == value(at)

  sum_differs_at(range_list(0, count), at, value, _ => 0)
}

// A sum over the nodes can be taken a group at a time, with a factor for each group.
proof fn sum_by_group(group_of: [u32], count: Int, factor: fn(Int) -> Int, value: fn(Int) -> Int) {
  require every group in group_of { group < count }
  claim range_list(0, group_of.size).sum(node => value(node) * factor(label(group_of, node)))
    == range_list(0, count).sum(group => sum_in(group_of, group, value) * factor(group))

  (nodes, groups) = (range_list(0, group_of.size), range_list(0, count))
  prove every node in 0..group_of.size {
    groups.sum(group => if is_in(group_of, node, group) { value(node) * factor(group) } else { 0 })
      == value(node) * factor(label(group_of, node))
  } by {
    sum_of_one(count, group_of[node], group => if is_in(group_of, node, group) {
      value(node) * factor(group)
    } else {
      0
    })
  }

  prove every group in 0..count {
    nodes.sum(node => if is_in(group_of, node, group) { value(node) * factor(group) } else { 0 })
      == sum_in(group_of, group, value) * factor(group)
  } by {
    sum_scaled(
      nodes,
      factor(group),
      node => if is_in(group_of, node, group) { value(node) } else { 0 },
      node => if is_in(group_of, node, group) { value(node) * factor(group) } else { 0 },
    )
  }

  sum_by_rows_or_columns(
    nodes,
    groups,
    (node, group) => if is_in(group_of, node, group) { value(node) * factor(group) } else { 0 },
    node => value(node) * factor(label(group_of, node)),
    group => sum_in(group_of, group, value) * factor(group),
  )
}

proof fn sum_in_merged(group_of: [u32], outer: [u32], family: Int, value: fn(Int) -> Int) {
  require every group in group_of { group < outer.size }
  claim sum_in(merged(group_of, outer), family, value)
    == sum_in(outer, family, group => sum_in(group_of, group, value))

  sum_by_group(group_of, outer.size, group => Int(is_in(outer, group, family)), value)
}

pub proof fn products_are_squares(network: Network, group_of: [u32], strengths: [Int]) {
  require every group in group_of { group < strengths.size }
  require every group, strength in strengths { strength == network.group_strength(group_of, group) }
  claim strength_products(network, group_of) == strengths.sum(strength => strength * strength)

  sum_by_group(
    group_of,
    strengths.size,
    group => network.group_strength(group_of, group),
    node => network.strength(node),
  )
  prove strengths
    == range_list(0, strengths.size).map(group => network.group_strength(group_of, group))
}

pub proof fn nodes_apart(network: Network, group_of: [u32]) {
  require group_of.size == network.node_count(), every node, group in group_of { group == node }
  claim every node, strength in network.strengths {
    strength == network.group_strength(group_of, node)
  }

  claim score_of(network, group_of)
    == network.total_strength * network.strength_inside
      - network.strengths.sum(strength => strength * strength)

  prove every a in 0..group_of.size {
    network.weight_to_group(a, group_of, label(group_of, a)) == 0
  }

  prove weight_inside(network, group_of) == 0

  products_are_squares(network, group_of, network.strengths)
}

proof fn collapsing_keeps_strengths(
  collapsed: Network,
  network: Network,
  group_of: [u32],
  outer: [u32],
) {
  spec family_of = merged(group_of, outer)

  require group_of.size == network.node_count(),
    outer.size == collapsed.node_count(),
    is_numbering(group_of, outer.size)
  require every group in 0..outer.size {
    collapsed.strength(group) == network.group_strength(group_of, group)
  }

  claim collapsed.total_strength == network.total_strength
  claim strength_products(collapsed, outer) == strength_products(network, family_of)

  prove collapsed.total_strength == network.total_strength by {
    sum_by_group(group_of, outer.size, _ => 1, node => network.strength(node))
    prove network.strengths == range_list(0, group_of.size).map(node => network.strength(node))
    prove collapsed.strengths
      == range_list(0, outer.size).map(group => network.group_strength(group_of, group))
  }

  prove every family: Int {
    collapsed.group_strength(outer, family) == network.group_strength(family_of, family)
  } by {
    sum_in_merged(group_of, outer, family, node => network.strength(node))
  }

  sum_by_group(
    group_of,
    outer.size,
    group => collapsed.group_strength(outer, label(outer, group)),
    node => network.strength(node),
  )
  prove strength_products(network, family_of) == range_list(0, group_of.size).sum(
    node => network.strength(node)
      * collapsed.group_strength(outer, label(outer, label(group_of, node)))
  )

  sum_same(
    range_list(0, outer.size),
    group => collapsed.strength(group) * collapsed.group_strength(outer, label(outer, group)),
    group => sum_in(group_of, group, node => network.strength(node))
      * collapsed.group_strength(outer, label(outer, group)),
  )
  unfold strength_products(collapsed, outer)
}

// What one group's nodes have inside their family is what the group has, and what's inside it.
proof fn a_group_in_its_family(
  collapsed: Network,
  network: Network,
  group_of: [u32],
  outer: [u32],
  group: Int,
) {
  spec family_of = merged(group_of, outer)
  spec family = label(outer, group)

  require outer.size == collapsed.node_count(),
    is_numbering(group_of, outer.size),
    0 <= group < outer.size
  require collapsed.is_collapse_of(network, group_of)

  claim sum_in(group_of, group, a => network.weight_to_group(a, family_of, label(family_of, a)))
    == collapsed.weight_to_group(group, outer, family)
      + network.weight_between(group_of, group, group)

  (nodes, groups) = (range_list(0, group_of.size), range_list(0, outer.size))
  prove every a in 0..group_of.size {
    groups.sum(other => if is_in(group_of, a, group) and is_in(outer, other, family) {
      network.weight_to_group(a, group_of, other)
    } else {
      0
    })
      == if is_in(group_of, a, group) {
        network.weight_to_group(a, family_of, label(family_of, a))
      } else {
        0
      }
  } by {
    sum_in_merged(group_of, outer, family, b => network.weight(a, b))
  }

  sum_by_rows_or_columns(
    nodes,
    groups,
    (a, other) => if is_in(group_of, a, group) and is_in(outer, other, family) {
      network.weight_to_group(a, group_of, other)
    } else {
      0
    },
    a => if is_in(group_of, a, group) {
      network.weight_to_group(a, family_of, label(family_of, a))
    } else {
      0
    },
    other => if is_in(outer, other, family) {
      network.weight_between(group_of, group, other)
    } else {
      0
    },
  )
  sum_differs_at(
    groups,
    group,
    other => if is_in(outer, other, family) {
      network.weight_between(group_of, group, other)
    } else {
      0
    },
    other => if is_in(outer, other, family) { collapsed.weight(group, other) } else { 0 },
  )
}

proof fn collapsing_keeps_the_score(
  collapsed: Network,
  network: Network,
  group_of: [u32],
  outer: [u32],
) {
  spec family_of = merged(group_of, outer)

  require group_of.size == network.node_count(),
    outer.size == collapsed.node_count(),
    is_numbering(group_of, outer.size)
  require collapsed.is_collapse_of(network, group_of)

  claim score_of(collapsed, outer) == score_of(network, family_of)

  collapsing_keeps_strengths(collapsed, network, group_of, outer)
  prove collapsed.strength_inside + weight_inside(collapsed, outer)
      == network.strength_inside + weight_inside(network, family_of) by {
    sum_by_group(
      group_of,
      outer.size,
      _ => 1,
      a => network.weight_to_group(a, family_of, label(family_of, a)),
    )
    prove every group in 0..outer.size {
      sum_in(group_of, group, a => network.weight_to_group(a, family_of, label(family_of, a)))
        == collapsed.weight_to_group(group, outer, label(outer, group))
          + network.weight_between(group_of, group, group)
    } by {
      a_group_in_its_family(collapsed, network, group_of, outer, group)
    }
  }
}

pub proof fn collapsing_carries_scores(collapsed: Network, network: Network, group_of: [u32]) {
  require group_of.size == network.node_count(), is_numbering(group_of, collapsed.node_count())
  require collapsed.is_collapse_of(network, group_of)
  claim carries_scores(collapsed, network, group_of)

  prove every outer: List<u32> {
    if outer.size == collapsed.node_count() {
      score_of(collapsed, outer) == score_of(network, merged(group_of, outer))
    }
  } by {
    collapsing_keeps_the_score(collapsed, network, group_of, outer)
  }
}

pub proof fn scores_carry_on(
  twice: Network,
  once: Network,
  network: Network,
  inner: [u32],
  middle: [u32],
) {
  require middle.size == once.node_count(), is_numbering(inner, middle.size)
  require carries_scores(twice, once, middle), carries_scores(once, network, inner)
  claim carries_scores(twice, network, merged(inner, middle))
}

pub proof fn renaming_keeps_the_score(network: Network, labels: [u32], others: [u32]) {
  require have_same_groups(others, labels)
  claim score_of(network, others) == score_of(network, labels)

  prove every a in 0..labels.size {
    network.weight_to_group(a, labels, label(labels, a))
        == network.weight_to_group(a, others, label(others, a))
      and network.group_strength(labels, label(labels, a))
        == network.group_strength(others, label(others, a))
  }

  prove weight_inside(network, labels) == weight_inside(network, others)
}

// Whether two nodes come together (1) or part (-1), less what each one's move would do alone.
pub spec fn missed_by(before: [u32], after: [u32], a: Int, b: Int) -> Int {
  opaque
  joins = Int(label(after, a) == label(after, b)) - Int(label(before, a) == label(before, b))
  joins - joins_alone(before, after, a, b) - joins_alone(before, after, b, a)
}

spec fn joins_alone(before: [u32], after: [u32], a: Int, b: Int) -> Int {
  Int(label(after, a) == label(before, b)) - Int(label(before, a) == label(before, b))
}

// A node's share of what many moves add inside groups: what its own would add alone, and what that
// misses on its links to earlier nodes.
pub spec fn share_of(network: Network, before: [u32], after: [u32], a: Int) -> Int {
  opaque

  claim if label(after, a) == label(before, a) { result == 0 }

  network.weight_to_group(a, before, label(after, a))
    - network.weight_to_group(a, before, label(before, a))
    + range_list(0, a).sum(b => network.weight(a, b) * missed_by(before, after, a, b))
}

spec fn share_of_link(network: Network, before: [u32], after: [u32], a: Int, b: Int) -> Int {
  opaque
  weight = network.weight(a, b)
  (if is_in(before, b, label(after, a)) { weight } else { 0 })
    - (if is_in(before, b, label(before, a)) { weight } else { 0 })
    + (if b < a { weight * missed_by(before, after, a, b) } else { 0 })
}

pub proof fn shares_add_up(network: Network, before: [u32], after: [u32]) {
  spec nodes = range_list(0, before.size)

  require before.size == network.node_count(), after.size == before.size

  claim weight_inside(network, after) - weight_inside(network, before)
    == 2 * nodes.sum(a => share_of(network, before, after, a))

  prove every a in 0..before.size {
    share_of(network, before, after, a)
      == nodes.sum(b => share_of_link(network, before, after, a, b))
  } by {
    range_list_join(0, a, before.size)
    prove range_list(0, a).sum(b => network.weight(a, b) * missed_by(before, after, a, b))
      == nodes.sum(b => if b < a {
        network.weight(a, b) * missed_by(before, after, a, b)
      } else {
        0
      })

    unfold share_of(network, before, after, a)
  }

  // The shares at a link's two ends make up all that happens to it.
  prove every a in 0..before.size {
    network.weight_to_group(a, after, label(after, a))
        - network.weight_to_group(a, before, label(before, a))
      == nodes.sum(b => share_of_link(network, before, after, a, b))
        + nodes.sum(b => share_of_link(network, before, after, b, a))
  } by {
    weights_go_both_ways(network, a)
    prove every b in 0..before.size {
      (if is_in(after, b, label(after, a)) { network.weight(a, b) } else { 0 })
          - (if is_in(before, b, label(before, a)) { network.weight(a, b) } else { 0 })
        == share_of_link(network, before, after, a, b) + share_of_link(network, before, after, b, a)
    }
  }

  sum_by_rows_or_columns(
    nodes,
    nodes,
    (a, b) => share_of_link(network, before, after, a, b),
    a => share_of(network, before, after, a),
    b => gained_by(network, before, after, b) - share_of(network, before, after, b),
  )
  prove weight_inside(network, after) - weight_inside(network, before)
    == nodes.sum(a => gained_by(network, before, after, a))
}

spec fn gained_by(network: Network, before: [u32], after: [u32], a: Int) -> Int {
  network.weight_to_group(a, after, label(after, a))
    - network.weight_to_group(a, before, label(before, a))
}
