// What a block holds while it's being built.
part of network

spec fn are_counts(counts: [Int], ends: [Link]) -> Bool {
  every i, count in counts { count == ends.count(end => end.a == i) }
}

// The edges are those that the ends give the place i.
spec fn are_edges(edges: [Edge], ends: [Link], i: Int) -> Bool {
  (every edge in edges { edge.weight > 0 })
    and every b: u32 { weight_to(edges, b) == weight_from(ends, i, b) }
}

spec fn are_packed(runs: [List<u32>], ends: [Link], bits: WeightBits) -> Bool {
  opaque
  (every end in ends { end.a < runs.size }) and every i, run in runs {
    run.size == ends.count(end => end.a == i) and are_edges(unpacked(run, bits), ends, i)
  }
}

spec fn has_bit(words: [u64], at: u32) -> Bool {
  ((words.get(at >> 6) else 0) & (u64(1) << Int(at & 63))) != 0
}

// A grid's packed weights have at most 8 bits, and it has none from 2^23 nodes on.
proof fn packed_weights_fit(node_count: Size) {
  claim if node_count < 1 << 32 {
    heaviest_word(block_bits_for(node_count)) < 1 << weight_bits_for(node_count)
  }
}

// This and the next two find a node's block and place for themselves, since they check code that
// calls `block_of` and `place_of`.
spec fn list_in(blocks: [Block], bits: BlockBits, node: Int) -> List<Edge> {
  opaque
  if 0 <= node >> bits < blocks.size {
    blocks[node >> bits].list(node & ((1 << bits) - 1))
  } else {
    []
  }
}

spec fn strength_in(blocks: [Block], bits: BlockBits, node: Int) -> Int? {
  block = try blocks.get(node >> bits)
  block.strengths.get(node & ((1 << bits) - 1))
}

spec fn have_nodes(blocks: [Block], bits: BlockBits, count: Int) -> Bool {
  count < 1 << 32 and every a in 0..count {
    blocks.get(a >> bits) is some(block) and (a & ((1 << bits) - 1)) < block.size()
  }
}

spec fn grids_between(grids: [Grid], a: u32, b: u32) -> Int {
  grids.sum(grid => grid.between(a, b))
}

// It has the edges that the grids give the block with this number, and their strengths.
spec fn Block.is_built(self, grids: [Grid], node_count: Size, number: Int) -> Bool {
  opaque
  bits = block_bits_for(node_count)
  @has_weights()
    and @size() == min(node_count - (number << bits), 1 << bits)
    and @strength_inside == 0
    and @strengths.size == @size()
    and (every i, strength in @strengths { strength == weight_of(@list(i)) })
    and (every i in 0..@size() { have_no_repeats(@list(i)) })
    and every a: u32 {
      every b: u32 {
        if block_of(a, bits) == number and place_of(a, bits) < @size() {
          weight_to(@list(place_of(a, bits)), b) == grids_between(grids, a, b)
        }
      }
    }
}

proof fn built_from_what_is_kept(
  block: Block,
  grids: [Grid],
  whole: [Grid],
  node_count: Size,
  number: Int,
  end: Int,
) {
  require grids.size == whole.size,
    every i, grid in grids {
      grid.layout.bits == block_bits_for(node_count) and grid.keeps(whole[i], end)
    }

  require number < end, block.is_built(grids, node_count, number)
  claim block.is_built(whole, node_count, number)

  bits = block_bits_for(node_count)
  prove every a: u32 {
    every b: u32 {
      if block_of(a, bits) < end { grids_between(grids, a, b) == grids_between(whole, a, b) }
    }
  }
}

proof fn grids_add_up(grids: [Grid], bundles: [List<Links>], node_of: [u32]) {
  spec pieces = bundles.flat_map(bundle => bundle)

  require grids.size == bundles.size, every i, grid in grids { grid.holds(bundles[i], node_of) }

  claim have_no_loops(pieces, node_of)
  claim every a: u32 {
    every b: u32 {
      grids_between(grids, a, b) == total_between(pieces, node_of, a, b)
    }
  }

  if grids.size > 0 {
    grids_add_up(grids[..grids.size - 1], bundles[..grids.size - 1], node_of)
    prove pieces == bundles[..grids.size - 1].flat_map(bundle => bundle) + bundles[grids.size - 1]
    prove grids[grids.size - 1].holds(bundles[grids.size - 1], node_of)
  }
}
