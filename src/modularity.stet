// What modularity is, for the claims. None of this runs.
//
// With T for the network's total strength, it's the sum of
//
//     weight(a, b) / T - strength(a) * strength(b) / T^2
//
// over every a and b that share a group. A *score* is modularity times T^2, which is a whole
// number.
part proofs/modularity

import ./grouping { have_same_groups, is_in, is_numbering, merged, sum_in }
import ./network { Network, weights_go_both_ways }

// A node's weight to itself isn't an edge, so those are all in `strength_inside`.
pub spec fn score_of(network: Network, group_of: [u32]) -> Int {
  opaque
  inside = network.strength_inside + weight_inside(network, group_of)
  network.total_strength * inside - strength_products(network, group_of)
}

pub spec fn weight_inside(network: Network, group_of: [u32]) -> Int {
  opaque
  range_list(0, group_of.size).sum(a => network.weight_to_group(a, group_of, label(group_of, a)))
}

pub spec fn strength_products(network: Network, group_of: [u32]) -> Int {
  opaque
  range_list(0, group_of.size)
    .sum(a => network.strength(a) * network.group_strength(group_of, label(group_of, a)))
}

pub spec fn label(group_of: [u32], node: Int) -> Int { group_of.get(node) else 0 }

// Each node of `collapsed` is a group of the network's, and any grouping of those has the score
// that it would have in the network.
pub spec fn carries_scores(collapsed: Network, network: Network, group_of: [u32]) -> Bool {
  opaque
  every outer: List<u32> {
    if outer.size == collapsed.node_count() {
      score_of(collapsed, outer) == score_of(network, merged(group_of, outer))
    }
  }
}
