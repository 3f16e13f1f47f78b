// A weighted, undirected graph. Its nodes are titles at first, and later whole families.
//
// The nodes are divided into blocks, each of which packs its edges into one list. So threads build
// the blocks side by side, and nothing has to be joined afterward.
part blocks, edges, weak_links, proofs/blocks, proofs/edges, proofs/network, proofs/weak_links

import parallel
import ./counting { Runs, are_starts, run_of }
import ./grid { BlockBits, Cell, Grid, Layout, block_of, ends_in, heaviest_word, place_of }
import ./grouping { Grouping, is_in, sum_in }
import ./links { Link, Links, have_no_loops, total_between, weight_from }
import ./tally { Tally }

// Each link counts at both of its ends, and that total has to fit in an Int.
pub const max_total_weight = Int.max_value() / 2

// These only decide how the work is shared out.
const block_count_bits = 7
const links_per_grid = 1 << 19
const wave_sizes = [64, 32, 16, 16]  // They add up to the most blocks that there can be.

pub type Network {
  blocks: List<Block>,
  block_bits: BlockBits,
  block_starts: List<Int>,            // The number of edges before each block.
  pub readonly strengths: List<Int>,  // The weight of each node's link ends.
  pub readonly total_strength: Int,   // Twice the weight of all links, the textbooks' 2m.
  pub readonly strength_inside: Int,  // The part of that from links that are inside a node.
}
  claim @total_strength == @strengths.sum()
  // Every edge has some weight, the same both ways, and joins two different nodes.
  claim is_undirected(@blocks, @block_bits, @strengths.size)

pub spec fn Network.list(self, node: Int) -> List<Edge> { list_in(@blocks, @block_bits, node) }

// The weight from one node to another.
pub spec fn Network.weight(self, a: Int, b: Int) -> Int { weight_to(@list(a), b) }

pub spec fn Network.strength(self, node: Int) -> Int { @strengths.get(node) else 0 }

pub spec fn Network.group_strength(self, group_of: [u32], group: Int) -> Int {
  sum_in(group_of, group, node => @strength(node))
}

pub spec fn Network.weight_to_group(self, a: Int, group_of: [u32], group: Int) -> Int {
  sum_in(group_of, group, b => @weight(a, b))
}

pub spec fn Network.weight_between(self, group_of: [u32], group: Int, other: Int) -> Int {
  sum_in(group_of, group, a => @weight_to_group(a, group_of, other))
}

// It's as `of_links` leaves it, with one edge for each neighbor and nothing inside a node.
pub spec fn Network.is_of_links(self) -> Bool {
  @block_bits == block_bits_for(@node_count())
    and have_nodes(@blocks, @block_bits, @node_count())
    and @has_nothing_below(1)
    and every node in 0..@node_count() { have_no_repeats(@list(node)) }
}

// Each end n of a link stands for the node node_of[n].
pub fn Network.of_links(take pieces: List<Links>, node_of: [u32]) -> Network {
  require node_of.size < 1 << 32
  proved require every node in node_of { node < node_of.size }
  claim result.node_count() == node_of.size and result.strength_inside == 0

  // No link is lost or miscounted: the weight between two nodes is the sum of their links.
  claim every a in 0..node_of.size {
    every b: u32 { result.weight(a, b) == total_between(pieces, node_of, a, b) }
  }

  claim every node, strength in result.strengths { strength == weight_of(result.list(node)) }
  claim result.is_of_links()

  // A thread can't write to another's block. So the links are first sorted into grids, and each
  // block then collects its own from every grid.
  layout = layout_for(node_of.size)
  blocks = blocks_of(grids_of(pieces, node_of, layout), node_of.size)
  prove every a in 0..node_of.size {
    every b: u32 {
      weight_to(list_in(blocks, layout.bits, a), b) == total_between(old pieces, node_of, a, b)
    }
  }

  prove every a: u32 {
    every b: u32 {
      total_between(old pieces, node_of, a, b) == total_between(old pieces, node_of, b, a)
    }
  } by {
    prove every piece in old pieces { piece.between(node_of, a, b) == piece.between(node_of, b, a) }
  }

  prove have_nodes(blocks, layout.bits, node_of.size)
  prove every a in 0..node_of.size { have_no_repeats(list_in(blocks, layout.bits, a)) }
  Network.of_blocks(blocks, node_of.size, 0)
}

fn grids_of(take pieces: List<Links>, node_of: [u32], layout: Layout) -> List<Grid> {
  proved require layout.has_all(node_of)
  claim result.all(grid => grid.layout == layout) and have_no_loops(pieces, node_of)
  claim every a: u32 {
    every b: u32 {
      grids_between(result, a, b) == total_between(pieces, node_of, a, b)
    }
  }

  var bundles = bundled(pieces), grids = List<Grid?>.filled(bundles.size, none)
  spec whole = bundles
  parallel.each_index(bundles.size, i => {
    invariant bundles.size == whole.size
      and every later in i..whole.size { bundles[later] == whole[later] }
    invariant every done in 0..i {
      grids[done] is some(grid) and grid.layout == layout and grid.holds(whole[done], node_of)
    }

    grids[i] = Grid.of(bundles[i].take(), node_of, layout)
  })

  var sorted = List<Grid>()
  for at, grid in take grids {
    invariant sorted.size == at
      and every i, done in sorted { done.layout == layout and done.holds(whole[i], node_of) }

    sorted.push(grid else panic("each bundle has a grid"))
  }

  proof grids_add_up(sorted, whole, node_of)
  sorted
}

// Puts pieces together, so that a grid has enough links to fill its cells.
fn bundled(take pieces: List<Links>) -> List<List<Links>> {
  claim result.flat_map(bundle => bundle) == pieces

  var bundles = List<List<Links>>(), bundle = List<Links>(), size = 0
  for at, piece in take pieces {
    invariant bundles.flat_map(full => full) + bundle == (old pieces)[..at]

    size += piece.count()
    bundle.push(piece)
    if size >= links_per_grid {
      bundles.push(bundle.take())
      size = 0
    }
  }

  if not bundle.is_empty() { bundles.push(bundle) }
  bundles
}

// The blocks are built from the last, in waves, so that the grids can shrink as they grow.
fn blocks_of(take grids: List<Grid>, node_count: Size) -> List<Block> {
  spec layout = layout_for(node_count)
  proved require node_count < 1 << 32, grids.all(grid => grid.layout == layout)
  claim result.size == layout.block_count
  claim every number, block in result { block.is_built(grids, node_count, number) }

  block_count = layout_for(node_count).block_count
  var blocks = List<Block>()
  for at, size in wave_sizes {
    spec left = block_count - blocks.size

    invariant blocks.size == min(wave_sizes[..at].sum(), block_count)
    invariant every i, block in blocks { block.is_built(old grids, node_count, left + i) }
    invariant grids.size == (old grids).size
      and every i, grid in grids { grid.keeps((old grids)[i], left) }

    end = block_count - blocks.size
    first = max(end - size, 0)
    var wave = parallel.filled_by(end - first, i => build_block(grids, first + i, node_count))
    prove every i, block in wave { block.is_built(old grids, node_count, first + i) } by {
      built_from_what_is_kept(block, grids, old grids, node_count, first + i, end)
    }

    wave.append(blocks.take())
    blocks = wave
    for i in 0..grids.size { grids[i].drop_from(first) }
  }

  blocks
}

fn build_block(grids: [Grid], number: Size, node_count: Size) -> Block {
  spec layout = layout_for(node_count)
  proved require node_count < 1 << 32, grids.all(grid => grid.layout == layout)
  claim result.is_built(grids, node_count, number)

  Block.of_grids(grids, number, node_count).with_repeats_added(node_count)
}

// Makes each group a single node. The links inside a group still count toward its strength, so a
// grouping of the new nodes has the modularity that it would have here.
pub fn Network.collapse(self, groups: Grouping) -> Network {
  require groups.group_of.size == @node_count()
  claim result.node_count() == groups.count and result.is_collapse_of(self, groups.group_of)

  bits = block_bits_for(groups.count)
  blocks = parallel.filled_by(layout_for(groups.count).block_count, i => {
    @collapsed_block(groups, i << bits, min((i + 1) << bits, groups.count))
  })

  proof collapsed_blocks_fit_together(self, groups.group_of, groups.count, blocks, bits)
  Network.of_blocks(blocks, groups.count, @strength_inside)
}

pub spec fn Network.is_collapse_of(self, whole: Network, group_of: [u32]) -> Bool {
  opaque
  groups = range_list(0, @node_count())
  @strength_inside == whole.strength_inside + groups.sum(a => whole.weight_between(group_of, a, a))
    and every a in 0..@node_count() {
      @strengths[a] == whole.group_strength(group_of, a) and every b in 0..@node_count() {
        @weight(a, b) == if a == b { 0 } else { whole.weight_between(group_of, a, b) }
      }
    }
}

simd fn Network.collapsed_block(self, groups: Grouping, first: Size, end: Size) -> Block {
  require first <= end <= groups.count, groups.group_of.size == @node_count()
  claim result.has_groups(self, groups.group_of, first, end)

  var block = Block { weight_bits: weight_bits_for(groups.count) }
  var tally = Tally.new(groups.count)
  for group in first..end {
    invariant block.has_groups(self, groups.group_of, first, group)

    strength = @add_members(groups, group, edit tally)
    inside = tally.remove(u32(group))
    block.add_node(edit tally, strength)
    block.strength_inside += inside
  }

  block.packed.shrink_to_fit()
  block
}

// Adds up a group's weight to every group, and returns its strength.
inline fn Network.add_members(self, groups: Grouping, group: Size, edit tally: Tally) -> Int {
  proved require tally.count == 0, group < groups.count, groups.group_of.size == @node_count()
  claim result == @group_strength(groups.group_of, group)
  claim every other: Int {
    tally.sum_of(other) == @weight_between(groups.group_of, group, other)
  }

  var strength = 0
  start = groups.starts[group]
  for at in start..groups.starts[group + 1] {
    spec done = groups.nodes[start..at]

    invariant strength == done.sum(node => @strength(node))
    invariant every other: Int {
      tally.sum_of(other) == done.sum(node => @weight_to_group(node, groups.group_of, other))
    }

    @prefetch_ahead(groups.nodes, at)
    node = groups.nodes[at]
    proof edges_give_the_weights(self, node, groups.group_of)
    tally.add_groups(@edges(node), groups.group_of)
    strength += @strengths[node]
  }

  spec members = run_of(groups.nodes, groups.starts, group)
  proof grouping.sum_of_members(members, groups.group_of, group, node => @strength(node))
  prove every other: Int {
    tally.sum_of(other) == @weight_between(groups.group_of, group, other)
  } by {
    grouping.sum_of_members(
      members,
      groups.group_of,
      group,
      node => @weight_to_group(node, groups.group_of, other),
    )
  }

  strength
}

// For a loop that's at nodes[at], and will go on to the edges of the nodes after it.
pub inline fn Network.prefetch_ahead(self, nodes: [u32], at: Int) {
  if nodes.get(at + 8) is some(node) {
    @blocks[block_of(node, @block_bits)].starts.prefetch(place_of(node, @block_bits))
    @strengths.prefetch(node)
  }

  if nodes.get(at + 4) is some(node) { @edges(node).prefetch() }
}

pub inline fn Network.node_count(self) -> Size { @strengths.size }

// A link is an edge at each of its ends.
pub fn Network.edge_count(self) -> Int { @block_starts[@blocks.size] }

pub fn Network.link_count(self) -> Int { @edge_count() / 2 }

// How many edges the earlier nodes have. It may leave out some wide ones.
pub inline fn Network.edges_before(self, node: Int) -> Int {
  block = block_of(node, @block_bits)
  @block_starts[block] + @blocks[block].starts[place_of(node, @block_bits)]
}

pub inline fn Network.edges(self, node: Int) -> Edges {
  claim result.list() == @list(node)

  @blocks[block_of(node, @block_bits)].edges(place_of(node, @block_bits))
}

// The nodes that have at least `least` edges.
pub fn Network.nodes_with_edges(self, least: Int) -> List<u32> {
  parallel
    .filled_by(@blocks.size, number => {
      var found = List<u32>()
      block = @blocks[number]
      for i in 0..block.starts.size - 1 {
        if block.edges(i).count() >= least { found.push(u32((number << @block_bits) + i)) }
      }

      found
    })
    .flatten()
}

fn layout_for(node_count: Size) -> Layout {
  require node_count < 1 << 32
  claim never panics
  claim result.block_count <= 1 << block_count_bits
  claim result.bits == block_bits_for(node_count)
  claim every node: u32 {
    if node < node_count { result.has(node) }
  }

  bits = block_bits_for(node_count)
  Layout { bits, block_count: node_count.ceil_div(1 << bits) }
}

fn block_bits_for(node_count: Size) -> BlockBits {
  max(node_count.bit_width() - block_count_bits, 1)
}

fn weight_bits_for(node_count: Size) -> WeightBits { 32 - max(node_count.bit_width(), 1) }

fn Network.of_blocks(take blocks: List<Block>, node_count: Size, inside_before: Int) -> Network {
  spec bits = block_bits_for(node_count)
  proved require is_undirected(blocks, bits, node_count)
  claim result.node_count() == node_count
    and every node: Int { result.list(node) == list_in(blocks, bits, node) }
  claim every node, strength in result.strengths { strength_in(blocks, bits, node) == strength }

  claim result.strength_inside == inside_before + blocks.sum(block => block.strength_inside)
  claim result.block_bits == bits
  claim if have_nodes(blocks, bits, node_count) { have_nodes(result.blocks, bits, node_count) }

  block_bits = block_bits_for(node_count)
  strengths = List.filled_by(
    node_count,
    node => blocks[block_of(node, block_bits)].strengths[place_of(node, block_bits)],
  )
  strength_inside = inside_before + blocks.sum(block => block.strength_inside)
  var block_starts: List<Int> = [0]
  for at in 0..blocks.size {
    invariant blocks.size == (old blocks).size and every i, block in blocks {
      block == Block { ..(old blocks)[i], strengths: block.strengths }
    }

    edit block = blocks[at]
    block.strengths = []
    block_starts.push(block_starts[at] + block.packed.size + block.wide.edges.size)
  }

  total_strength = strengths.sum()
  Network { blocks, block_bits, block_starts, strengths, total_strength, strength_inside }
}
