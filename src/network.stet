// A weighted, undirected graph. Its nodes are titles at first, and later whole families.
//
// The nodes are divided into blocks, each of which packs its edges into one list. So threads build
// the blocks side by side, and nothing has to be joined afterward.
part blocks, edges, proofs/blocks

import parallel
import ./counting { Runs, are_starts, run_of }
import ./grid { BlockBits, Cell, Grid, Layout, block_of, ends_in, heaviest_word, place_of }
import ./grouping { Grouping, is_in }
import ./links { Link, Links, weight_from }
import ./tally { Tally }

// Each link counts at both of its ends, and that total has to fit in an Int.
pub const max_total_weight = Int.max_value() / 2

// These only decide how the work is shared out.
const block_count_bits = 7
const links_per_grid = 1 << 19
const wave_sizes = [64, 32, 16, 16]  // They add up to the most blocks that there can be.

pub type Network {
  blocks: List<Block>,
  block_bits: BlockBits,
  block_starts: List<Int>,            // The number of edges before each block.
  pub readonly strengths: List<Int>,  // The weight of each node's link ends.
  pub readonly total_strength: Int,   // Twice the weight of all links, the textbooks' 2m.
  pub readonly strength_inside: Int,  // The part of that from links that are inside a node.
}

// Each end n of a link stands for the node node_of[n]. Links between the same two nodes add up.
pub fn Network.of_links(take pieces: List<Links>, node_of: [u32]) -> Network {
  proved require every node in node_of { node < node_of.size }
  claim result.node_count() == node_of.size

  node_count = node_of.size
  layout = layout_for(node_count)

  // A thread can't write to another's block. So the links are first sorted into grids, and each
  // block then collects its own from every grid.
  var bundles = bundled(pieces), grids = List<Grid?>.filled(bundles.size, none)
  parallel.each_index(bundles.size, i => { grids[i] = Grid.of(bundles[i].take(), node_of, layout) })

  var sorted = List<Grid>()
  for grid in take grids { sorted.push(grid else panic("each bundle has a grid")) }

  // The blocks are built from the last, in waves, so that the grids can shrink as they grow.
  var blocks = List<Block>()
  for size in wave_sizes {
    end = layout.block_count - blocks.size
    first = max(end - size, 0)
    var wave = parallel.filled_by(end - first, i => {
      Block.of_grids(sorted, first + i, node_count).with_repeats_added(node_count)
    })

    wave.append(blocks.take())
    blocks = wave
    for edit grid in sorted { grid.drop_from(first) }
  }

  Network.of_blocks(blocks, node_count, 0)
}

// Puts pieces together, so that a grid has enough links to fill its cells.
fn bundled(take pieces: List<Links>) -> List<List<Links>> {
  var bundles = List<List<Links>>(), room = 0
  for piece in take pieces {
    if room <= 0 {
      bundles.push([])
      room = links_per_grid
    }

    room -= piece.count()
    bundles[bundles.size - 1].push(piece)
  }

  bundles
}

// Makes each group a single node. The links inside a group still count toward its strength, so a
// grouping of the new nodes has the modularity that it would have here.
pub fn Network.collapse(self, groups: Grouping) -> Network {
  claim result.node_count() == groups.count

  size = 1 << block_bits_for(groups.count)
  blocks = parallel.filled_by(groups.count.ceil_div(size), i => {
    @collapsed_block(groups, i * size, min((i + 1) * size, groups.count))
  })

  Network.of_blocks(blocks, groups.count, @strength_inside)
}

simd fn Network.collapsed_block(self, groups: Grouping, first: Int, end: Int) -> Block {
  var block = Block { weight_bits: weight_bits_for(groups.count) }
  var tally = Tally.new(groups.count)
  group_of = groups.group_of[..]
  for group in first..end {
    var strength = 0
    for at in groups.starts[group]..groups.starts[group + 1] {
      @prefetch_ahead(groups.nodes, at)
      node = groups.nodes[at]
      tally.add_edges(@edges(node), group_of)
      strength += @strengths[node]
    }

    block.strength_inside += tally.remove(u32(group))
    block.add_node(edit tally, strength)
  }

  block.packed.shrink_to_fit()
  block
}

// For a loop that's at nodes[at], and will go on to the edges of the nodes after it.
pub inline fn Network.prefetch_ahead(self, nodes: [u32], at: Int) {
  if nodes.get(at + 8) is some(node) {
    @blocks[node >> @block_bits].starts.prefetch(Int(node) & ((1 << @block_bits) - 1))
    @strengths.prefetch(node)
  }

  if nodes.get(at + 4) is some(node) { @edges(node).prefetch() }
}

pub inline fn Network.node_count(self) -> Size { @strengths.size }

// A link is an edge at each of its ends.
pub fn Network.edge_count(self) -> Int { @block_starts[@blocks.size] }

// How many edges the earlier nodes have. It may leave out some wide ones.
pub inline fn Network.edges_before(self, node: Int) -> Int {
  block = node >> @block_bits
  @block_starts[block] + @blocks[block].starts[node & ((1 << @block_bits) - 1)]
}

pub inline fn Network.edges(self, node: Int) -> Edges {
  @blocks[node >> @block_bits].edges(node & ((1 << @block_bits) - 1))
}

// The nodes that have at least `least` edges.
pub fn Network.nodes_with_edges(self, least: Int) -> List<u32> {
  parallel
    .filled_by(@blocks.size, number => {
      var found = List<u32>()
      block = @blocks[number]
      for i in 0..block.starts.size - 1 {
        if block.edges(i).count() >= least { found.push(u32((number << @block_bits) + i)) }
      }

      found
    })
    .flatten()
}

fn layout_for(node_count: Size) -> Layout {
  claim result.bits == block_bits_for(node_count)
  claim every node: u32 {
    if node < node_count { result.has(node) }
  }

  bits = block_bits_for(node_count)
  Layout { bits, block_count: node_count.ceil_div(1 << bits) }
}

fn block_bits_for(node_count: Size) -> BlockBits {
  max(node_count.bit_width() - block_count_bits, 1)
}

fn weight_bits_for(node_count: Size) -> WeightBits { 32 - max(node_count.bit_width(), 1) }

fn Network.of_blocks(take blocks: List<Block>, node_count: Size, inside_before: Int) -> Network {
  block_bits = block_bits_for(node_count)
  var strengths = List<Int>(), block_starts: List<Int> = [0]
  strengths.reserve_exact(node_count)
  for edit block in blocks {
    strengths.append(block.strengths.take())
    block_starts.push(
      block_starts[block_starts.size - 1] + block.packed.size + block.wide.edges.size
    )
  }

  if strengths.size != node_count { panic("each node is in one block") }
  total_strength = strengths.sum()
  strength_inside = inside_before + blocks.sum(block => block.strength_inside)
  Network { blocks, block_bits, block_starts, strengths, total_strength, strength_inside }
}
