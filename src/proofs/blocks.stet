// What a block holds while it's being built.
part of network

spec fn are_counts(counts: [Int], ends: [Link]) -> Bool {
  every i, count in counts { count == ends.count(end => end.a == i) }
}

// The edges are those that the ends give the place i.
spec fn are_edges(edges: [Edge], ends: [Link], i: Int) -> Bool {
  (every edge in edges { edge.weight > 0 })
    and every b: u32 { weight_to(edges, b) == weight_from(ends, i, b) }
}

spec fn are_packed(runs: [List<u32>], ends: [Link], bits: WeightBits) -> Bool {
  opaque
  (every end in ends { end.a < runs.size }) and every i, run in runs {
    run.size == ends.count(end => end.a == i) and are_edges(unpacked(run, bits), ends, i)
  }
}

// A grid's packed weights have at most 8 bits, and it has none from 2^23 nodes on.
proof fn packed_weights_fit(node_count: Size) {
  claim if node_count < 1 << 32 {
    heaviest_word(block_bits_for(node_count)) < 1 << weight_bits_for(node_count)
  }
}
