// Drops the links that are too light to count. A link's weight is the sum of its rows, which may be
// anywhere in the file, so that can only be done once the network is built.
part of network

spec fn kept_weight(weight: Int, least: Int) -> Int {
  if weight >= least { weight } else { 0 }
}

spec fn kept_edges(edges: [Edge], least: Int) -> List<Edge> {
  edges.filter(edge => edge.weight >= least)
}

// No edge is lighter than `least`, and nothing but the edges counts toward a strength.
pub spec fn Network.has_nothing_below(self, least: Int) -> Bool {
  @strength_inside == 0 and every node, strength in @strengths {
    strength == weight_of(@list(node)) and every edge in @list(node) { edge.weight >= least }
  }
}

// Every node stays, even if it loses all of its links.
pub fn Network.without_links_below(take self, least: Int) -> Network {
  proved require @is_of_links()
  claim result.node_count() == @node_count() and result.has_nothing_below(least)

  // A link is kept with its full weight, or not at all.
  claim every a in 0..@node_count() {
    every b: u32 { result.weight(a, b) == kept_weight(@weight(a, b), least) }
  }

  claim if least <= 1 { result == self }

  if least <= 1 { return self }

  node_count = @node_count()
  var blocks = take @blocks
  spec whole = blocks
  blocks.parallel_each((_, edit block) => { block = block.without_edges_below(least) })
  proof kept_blocks_fit_together(blocks, whole, block_bits_for(node_count), node_count, least)
  Network.of_blocks(blocks, node_count, 0)
}

fn Block.without_edges_below(self, least: Int) -> Block {
  proved require least > 0
  claim result.is_kept_from(self, least)

  var block = Block { weight_bits: @weight_bits }
  block.packed.reserve_exact(@packed.size)
  for i in 0..@size() {
    invariant block.can_grow() and block.size() == i and block.strength_inside == 0

    // Each node so far has just its kept edges, and their sum for its strength.
    invariant every done in 0..i {
      block.list(done) == kept_edges(@list(done), least)
        and block.strengths[done] == weight_of(block.list(done))
    }

    block.add_node_keeping(@edges(i), least)
  }

  block.packed.shrink_to_fit()
  block
}

// Adds a node that has those of the edges that weigh at least `least`. It doesn't use `Edges.each`,
// so that a kept word is copied as it is, and not packed again.
inline fn Block.add_node_keeping(edit self, edges: Edges, least: Int) {
  spec node = old @strengths.size
  proved require @can_grow(), edges.weight_bits == @weight_bits, least > 0
  claim @can_grow() and @strength_inside == old @strength_inside
  claim @list(node) == kept_edges(edges.list(), least)
  claim @strengths == old @strengths + [weight_of(@list(node))]
  claim every i in 0..node { @list(i) == (old self).list(i) }

  bits = @weight_bits
  spec start = @packed.size
  var strength = 0
  for at, word in edges.packed {
    spec added = unpacked(@packed[start..], bits)

    invariant (old @packed).is_prefix_of(@packed)
    invariant added == kept_edges(unpacked(edges.packed[..at], bits), least)
    invariant strength == weight_of(added)

    weight = packed_weight(word, bits)
    if weight >= least {
      @packed.push(word)
      strength += weight
    }
  }

  spec packed_strength = strength
  for at, edge in edges.wide {
    invariant @wide.starts.size <= node + 2
    invariant every i in 0..node { @wide.list(i) == (old @wide).list(i) }
    invariant @wide.list(node) == kept_edges(edges.wide[..at], least)
    invariant strength == packed_strength + weight_of(@wide.list(node))

    if edge.weight >= least {
      @wide.add(@strengths.size, edge)
      strength += edge.weight
    }
  }

  @starts.push(@packed.size)
  @strengths.push(strength)
  prove run_of(@packed, @starts, node) == @packed[start..]
  prove @list(node) == kept_edges(edges.list(), least)
  prove every i in 0..node { @list(i) == (old self).list(i) }
}
