// Drops the links that are too light to count. A link's weight is the sum of its rows, which may be
// anywhere in the file, so that can only be done once the network is built.
part of network

// Every node stays, even if it loses all of its links.
pub fn Network.without_links_below(take self, least: Int) -> Network {
  node_count = @node_count()
  var blocks = take @blocks
  blocks.parallel_each((_, edit block) => { block = block.without_edges_below(least) })
  Network.of_blocks(blocks, node_count, 0)
}

fn Block.without_edges_below(self, least: Int) -> Block {
  var block = Block { weight_bits: @weight_bits }
  block.packed.reserve_exact(@packed.size)
  for i in 0..@size() { block.add_node_keeping(@edges(i), least) }
  block.packed.shrink_to_fit()
  block
}

// Adds a node that has those of the edges that weigh at least `least`.
inline fn Block.add_node_keeping(edit self, edges: Edges, least: Int) {
  mask = (u32(1) << @weight_bits) - 1
  var strength = 0
  for word in edges.packed {
    weight = Int(word & mask)
    if weight >= least {
      @packed.push(word)
      strength += weight
    }
  }

  for edge in edges.wide {
    if edge.weight >= least {
      @wide.add(@strengths.size, edge)
      strength += edge.weight
    }
  }

  @starts.push(@packed.size)
  @strengths.push(strength)
}
