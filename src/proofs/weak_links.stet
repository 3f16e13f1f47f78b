// Why dropping each node's light edges drops whole links, at both of their ends.
part of network

spec fn Block.is_kept_from(self, whole: Block, least: Int) -> Bool {
  opaque
  @strength_inside == 0
    and @strengths.size == max(whole.size(), 0)
    and every i, strength in @strengths {
      @list(i) == kept_edges(whole.list(i), least) and strength == weight_of(@list(i))
    }
}

proof fn one_edge_has_all_the_weight(edges: [Edge], target: Int, least: Int) {
  require count_to(edges, target) <= 1
  claim weight_to(kept_edges(edges, least), target) == kept_weight(weight_to(edges, target), least)
  claim if count_to(edges, target) == 0 { weight_to(edges, target) == 0 }

  if edges.size > 0 {
    one_edge_has_all_the_weight(edges[..edges.size - 1], target, least)
  }
}

proof fn kept_blocks_fit_together(
  blocks: [Block],
  whole: [Block],
  bits: BlockBits,
  count: Size,
  least: Int,
) {
  require blocks.size == whole.size,
    every i, block in blocks { block.is_kept_from(whole[i], least) }
  require is_undirected(whole, bits, count), have_nodes(whole, bits, count)
  require every a in 0..count { have_no_repeats(list_in(whole, bits, a)) }
  claim every a in 0..count {
    list_in(blocks, bits, a) == kept_edges(list_in(whole, bits, a), least)
  }

  claim every a in 0..count {
    every b: u32 {
      weight_to(list_in(blocks, bits, a), b)
        == kept_weight(weight_to(list_in(whole, bits, a), b), least)
    }
  }

  claim every a in 0..count {
    strength_in(blocks, bits, a) == weight_of(list_in(blocks, bits, a))
  }

  claim blocks.sum(block => block.strength_inside) == 0
  claim is_undirected(blocks, bits, count)

  prove every a in 0..count {
    list_in(blocks, bits, a) == kept_edges(list_in(whole, bits, a), least)
  }

  prove every a in 0..count {
    every b: u32 {
      weight_to(list_in(blocks, bits, a), b)
        == kept_weight(weight_to(list_in(whole, bits, a), b), least)
    }
  } by {
    one_edge_has_all_the_weight(list_in(whole, bits, a), b, least)
  }
}
