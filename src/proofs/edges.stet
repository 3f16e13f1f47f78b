// How sums over a node's edges follow from its weight to each target.
part of network

// A sum over some edges can be taken a target at a time, with a factor for each target.
pub proof fn sum_with_factors(edges: [Edge], count: Int, factor: fn(Int) -> Int) {
  require count >= 0
  decreases count
  claim edges.sum(edge => if edge.target < count { edge.weight * factor(edge.target) } else { 0 })
    == range_list(0, count).sum(b => weight_to(edges, b) * factor(b))

  if count > 0 {
    last = count - 1
    sum_with_factors(edges, last, factor)
    sum_scaled(
      edges,
      factor(last),
      edge => if edge.target == last { edge.weight } else { 0 },
      edge => if edge.target == last { edge.weight * factor(edge.target) } else { 0 },
    )
  }
}

proof fn same_weights_add_up_the_same(edges: [Edge], others: [Edge]) {
  require every b: u32 { weight_to(edges, b) == weight_to(others, b) }
  claim weight_of(edges) == weight_of(others)

  sum_with_factors(edges, 1 << 32, _ => 1)
  sum_with_factors(others, 1 << 32, _ => 1)
}
