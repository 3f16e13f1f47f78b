// Why a network is undirected, and still is once it's collapsed.
part of network

spec fn is_undirected(blocks: [Block], bits: BlockBits, node_count: Int) -> Bool {
  opaque
  every a in 0..node_count {
    (every edge in list_in(blocks, bits, a) { edge.weight > 0 })
      and weight_to(list_in(blocks, bits, a), a) == 0
      and every b in 0..node_count {
        weight_to(list_in(blocks, bits, a), b) == weight_to(list_in(blocks, bits, b), a)
      }
  }
}

pub proof fn weights_go_both_ways(network: Network, a: Int) {
  require 0 <= a < network.node_count()
  claim network.weight(a, a) == 0
  claim every b in 0..network.node_count() { network.weight(a, b) == network.weight(b, a) }
}

pub proof fn edges_have_weight(network: Network, a: Int) {
  require 0 <= a < network.node_count()
  claim every edge in network.list(a) { edge.weight > 0 }
  claim every edge in network.list(a) { network.weight(a, edge.target) > 0 }
}

pub proof fn edges_give_the_weights(network: Network, a: Int, group_of: [u32]) {
  claim every group: Int {
    weight_into(network.list(a), group_of, group) == network.weight_to_group(a, group_of, group)
  } by {
    sum_with_factors(network.list(a), group_of.size, b => Int(is_in(group_of, b, group)))
  }
}

proof fn groups_weigh_the_same_both_ways(
  network: Network,
  group_of: [u32],
  group: Int,
  other: Int,
) {
  require group_of.size == network.node_count()
  claim network.weight_between(group_of, group, other)
    == network.weight_between(group_of, other, group)

  nodes = range_list(0, group_of.size)
  prove every b in 0..group_of.size {
    nodes.sum(a => if is_in(group_of, a, group) and is_in(group_of, b, other) {
      network.weight(a, b)
    } else {
      0
    }) == if is_in(group_of, b, other) { network.weight_to_group(b, group_of, group) } else { 0 }
  }

  sum_by_rows_or_columns(
    nodes,
    nodes,
    (a, b) => if is_in(group_of, a, group) and is_in(group_of, b, other) {
      network.weight(a, b)
    } else {
      0
    },
    a => if is_in(group_of, a, group) { network.weight_to_group(a, group_of, other) } else { 0 },
    b => if is_in(group_of, b, other) { network.weight_to_group(b, group_of, group) } else { 0 },
  )
}

spec fn inside_groups(whole: Network, group_of: [u32], first: Int, end: Int) -> Int {
  range_list(first, end).sum(group => whole.weight_between(group_of, group, group))
}

spec fn are_edges_of_group(edges: [Edge], whole: Network, group_of: [u32], group: Int) -> Bool {
  (every edge in edges { edge.weight > 0 }) and every b: u32 {
    weight_to(edges, b) == if b == group { 0 } else { whole.weight_between(group_of, group, b) }
  }
}

// Its nodes are the groups first..end of another network.
spec fn Block.has_groups(self, whole: Network, group_of: [u32], first: Int, end: Int) -> Bool {
  @strengths.size == end - first
    and @strength_inside == inside_groups(whole, group_of, first, end)
    and every i in 0..end - first {
      @strengths[i] == whole.group_strength(group_of, first + i)
        and are_edges_of_group(@list(i), whole, group_of, first + i)
    }
}

proof fn collapsed_blocks_fit_together(
  whole: Network,
  group_of: [u32],
  count: Size,
  blocks: [Block],
  bits: BlockBits,
) {
  require group_of.size == whole.node_count(),
    count < 1 << 32,
    blocks.size == count.ceil_div(1 << bits)
  require every i, block in blocks {
    block.has_groups(whole, group_of, i << bits, min((i + 1) << bits, count))
  }

  claim blocks.sum(block => block.strength_inside) == inside_groups(whole, group_of, 0, count)
  claim every a in 0..count {
    are_edges_of_group(list_in(blocks, bits, a), whole, group_of, a)
  }

  claim every a in 0..count {
    strength_in(blocks, bits, a) == whole.group_strength(group_of, a)
  }

  claim is_undirected(blocks, bits, count)

  prove every n in 0..blocks.size + 1 {
    blocks[..n].sum(block => block.strength_inside)
      == inside_groups(whole, group_of, 0, min(n << bits, count))
  }

  prove every a in 0..count {
    a >> bits < blocks.size and a == ((a >> bits) << bits) + (a & ((1 << bits) - 1))
  }

  prove every a in 0..count {
    are_edges_of_group(list_in(blocks, bits, a), whole, group_of, a)
  }

  prove every a in 0..count {
    every b in 0..count {
      whole.weight_between(group_of, a, b) == whole.weight_between(group_of, b, a)
    }
  } by {
    groups_weigh_the_same_both_ways(whole, group_of, a, b)
  }
}
