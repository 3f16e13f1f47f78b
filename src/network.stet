// A weighted, undirected graph. Its nodes are titles at first, and later whole families.
//
// The nodes are divided into blocks, each of which packs its edges into one list. So threads build
// the blocks side by side, and nothing has to be joined afterward.
//
// An edge takes four bytes if its weight fits in the bits that its target leaves free. The few
// that don't are *wide*, and have a list of their own.
import parallel
import ./grid { BlockBits, Grid, Layout }
import ./grouping { Grouping }
import ./links { Link, Links }
import ./tally { Tally }

// Each link counts at both of its ends, and that total has to fit in an Int.
pub const max_total_weight = Int.max_value() / 2

// These only decide how the work is shared out.
const block_count_bits = 7
const links_per_grid = 1 << 19
const wave_sizes = [64, 32, 16, 16]  // They add up to the most blocks that there can be.

const prefetch_distance = 64

type Edge { target: u32, weight: Int }

type WeightBits = Int where 0 <= it <= 31

// A node's edges. There's one for each neighbor. Their order follows the input's, so nothing may
// depend on it.
pub type Edges {
  packed: [u32],
  // As many edges, from a little further on in the block. They're only for prefetching.
  later: [u32],
  wide: [Edge],
  weight_bits: WeightBits,
}

pub inline fn Edges.count(self) -> Int { @packed.size + @wide.size }

pub inline fn Edges.prefetch(self) {
  for line in 0..4 { @packed.prefetch(16 * line) }
}

// Visits each edge's target and weight.
pub inline fn Edges.each(self, visit: fn(u32, Int)) {
  bits = @weight_bits
  mask = (u32(1) << bits) - 1
  for word in @packed { visit(word >> bits, Int(word & mask)) }
  for edge in @wide { visit(edge.target, edge.weight) }
}

// The same, with each edge's position first.
pub inline fn Edges.each_numbered(self, visit: fn(Int, u32, Int)) {
  bits = @weight_bits
  mask = (u32(1) << bits) - 1
  for i, word in @packed { visit(i, word >> bits, Int(word & mask)) }
  for i, edge in @wide { visit(@packed.size + i, edge.target, edge.weight) }
}

// The same, with the target's group in place of the target.
pub inline fn Edges.each_group(self, group_of: [u32], visit: fn(Int, u32, Int)) {
  bits = @weight_bits
  mask = (u32(1) << bits) - 1
  later = @later[..@packed.size]
  for i, word in @packed {
    group_of.prefetch(later[i] >> bits)
    visit(i, group_of[word >> bits], Int(word & mask))
  }

  for i, edge in @wide { visit(@packed.size + i, group_of[edge.target], edge.weight) }
}

// Returns the target of an edge that passes a test, if there is one.
pub inline fn Edges.find(self, is_wanted: fn(u32) -> Bool) -> u32? {
  for word in @packed {
    if is_wanted(word >> @weight_bits) { return word >> @weight_bits }
  }

  @wide.first_where(edge => is_wanted(edge.target))?.target
}

// Visits only the edges whose targets are in first..end.
pub inline fn Edges.each_between(self, first: Int, end: Int, visit: fn(u32, Int)) {
  bits = @weight_bits
  (low, span) = (u32(first) << bits, u32(end - first) << bits)
  for word in @packed {
    if word -% low < span { visit(word >> bits, Int(word & ((u32(1) << bits) - 1))) }
  }

  for edge in @wide {
    if first <= edge.target < end { visit(edge.target, edge.weight) }
  }
}

type Block {
  weight_bits: WeightBits,
  packed: List<u32> = [],   // Each is a target, above its weight.
  starts: List<Int> = [0],  // Node i has packed[starts[i]..starts[i + 1]].
  wide: List<Edge> = [],
  wide_starts: List<Int> = [],  // Likewise, but it stops at the last node that has any.
  strengths: List<Int> = [],
  strength_inside: Int = 0,
}

inline fn Block.edges(self, i: Int) -> Edges {
  wide = if i + 1 < @wide_starts.size {
    @wide[@wide_starts[i]..@wide_starts[i + 1]]
  } else {
    @wide[..0]
  }

  (start, end) = (@starts[i], @starts[i + 1])
  lead = min(prefetch_distance, @packed.size - end)
  Edges {
    packed: @packed[start..end],
    later: @packed[start + lead..end + lead],
    wide,
    weight_bits: @weight_bits,
  }
}

// Adds a node that has an edge for each of the tally's sums, and empties the tally.
inline fn Block.add_node(edit self, edit tally: Tally, strength: Int) {
  bits = @weight_bits
  var at = @packed.size
  @packed.grow_by(tally.count, 0)
  tally.drain((target, weight) => {
    if weight >> bits == 0 {
      @packed[at] = (target << bits) | u32(weight)
      at += Int(weight > 0)
    } else {
      @add_wide(@strengths.size, Edge { target, weight })
    }
  })

  @packed.truncate(at)
  @starts.push(at)
  @strengths.push(strength)
}

// No later node may have a wide edge yet.
fn Block.add_wide(edit self, i: Int, edge: Edge) {
  @wide_starts.grow_to(i + 2, @wide.size)
  @wide.push(edge)
  @wide_starts[i + 1] = @wide.size
}

pub type Network {
  blocks: List<Block>,
  block_bits: BlockBits,
  block_starts: List<Int>,            // The number of edges before each block.
  pub readonly strengths: List<Int>,  // The weight of each node's link ends.
  pub readonly total_strength: Int,   // Twice the weight of all links, the textbooks' 2m.
  pub readonly strength_inside: Int,  // The part of that from links that are inside a node.
}

// Each end n of a link stands for the node node_of[n]. Links between the same two nodes add up.
pub fn Network.of_links(take pieces: List<Links>, node_of: [u32]) -> Network {
  proved require every node in node_of { node < node_of.size }
  claim result.node_count() == node_of.size

  node_count = node_of.size
  layout = layout_for(node_count)

  // A thread can't write to another's block. So the links are first sorted into grids, and each
  // block then collects its own from every grid.
  var bundles = bundled(pieces), grids = List<Grid?>.filled(bundles.size, none)
  parallel.each_index(bundles.size, i => { grids[i] = Grid.of(bundles[i].take(), node_of, layout) })

  var sorted = List<Grid>()
  for grid in take grids { sorted.push(grid else panic("each bundle has a grid")) }

  // The blocks are built from the last, in waves, so that the grids can shrink as they grow.
  var blocks = List<Block>()
  for size in wave_sizes {
    end = layout.block_count - blocks.size
    first = max(end - size, 0)
    var wave = parallel.filled_by(end - first, i => {
      Block.of_grids(sorted, first + i, node_count).with_repeats_added(node_count)
    })

    wave.append(blocks.take())
    blocks = wave
    for edit grid in sorted { grid.drop_from(first) }
  }

  Network.of_blocks(blocks, node_count, 0)
}

// Puts pieces together, so that a grid has enough links to fill its cells.
fn bundled(take pieces: List<Links>) -> List<List<Links>> {
  var bundles = List<List<Links>>(), room = 0
  for piece in take pieces {
    if room <= 0 {
      bundles.push([])
      room = links_per_grid
    }

    room -= piece.count()
    bundles[bundles.size - 1].push(piece)
  }

  bundles
}

// Makes each group a single node. The links inside a group still count toward its strength, so a
// grouping of the new nodes has the modularity that it would have here.
pub fn Network.collapse(self, groups: Grouping) -> Network {
  claim result.node_count() == groups.count

  size = 1 << block_bits_for(groups.count)
  blocks = parallel.filled_by(groups.count.ceil_div(size), i => {
    @collapsed_block(groups, i * size, min((i + 1) * size, groups.count))
  })

  Network.of_blocks(blocks, groups.count, @strength_inside)
}

simd fn Network.collapsed_block(self, groups: Grouping, first: Int, end: Int) -> Block {
  var block = Block { weight_bits: weight_bits_for(groups.count) }
  var tally = Tally.new(groups.count)
  group_of = groups.group_of[..]
  for group in first..end {
    var strength = 0
    for at in groups.starts[group]..groups.starts[group + 1] {
      @prefetch_ahead(groups.nodes, at)
      node = groups.nodes[at]
      tally.add_edges(@edges(node), target => group_of[target])
      strength += @strengths[node]
    }

    block.strength_inside += tally.remove(u32(group))
    block.add_node(edit tally, strength)
  }

  block.packed.shrink_to_fit()
  block
}

// For a loop that's at nodes[at], and will go on to the edges of the nodes after it.
pub inline fn Network.prefetch_ahead(self, nodes: [u32], at: Int) {
  if nodes.get(at + 8) is some(node) {
    @blocks[node >> @block_bits].starts.prefetch(Int(node) & ((1 << @block_bits) - 1))
    @strengths.prefetch(node)
  }

  if nodes.get(at + 4) is some(node) { @edges(node).prefetch() }
}

pub inline fn Network.node_count(self) -> Size { @strengths.size }

// A link is an edge at each of its ends.
pub fn Network.edge_count(self) -> Int { @block_starts[@blocks.size] }

// How many edges the earlier nodes have. It may leave out some wide ones.
pub inline fn Network.edges_before(self, node: Int) -> Int {
  block = node >> @block_bits
  @block_starts[block] + @blocks[block].starts[node & ((1 << @block_bits) - 1)]
}

pub inline fn Network.edges(self, node: Int) -> Edges {
  @blocks[node >> @block_bits].edges(node & ((1 << @block_bits) - 1))
}

// The nodes that have at least `least` edges.
pub fn Network.nodes_with_edges(self, least: Int) -> List<u32> {
  parallel
    .filled_by(@blocks.size, number => {
      var found = List<u32>()
      block = @blocks[number]
      for i in 0..block.starts.size - 1 {
        if block.edges(i).count() >= least { found.push(u32((number << @block_bits) + i)) }
      }

      found
    })
    .flatten()
}

fn layout_for(node_count: Size) -> Layout {
  claim result.bits == block_bits_for(node_count)
  claim every node: u32 {
    if node < node_count { result.has(node) }
  }

  bits = block_bits_for(node_count)
  Layout { bits, block_count: node_count.ceil_div(1 << bits) }
}

fn block_bits_for(node_count: Size) -> BlockBits {
  max(node_count.bit_width() - block_count_bits, 1)
}

fn weight_bits_for(node_count: Size) -> WeightBits { 32 - max(node_count.bit_width(), 1) }

fn Network.of_blocks(take blocks: List<Block>, node_count: Size, inside_before: Int) -> Network {
  block_bits = block_bits_for(node_count)
  var strengths = List<Int>(), block_starts: List<Int> = [0]
  strengths.reserve_exact(node_count)
  for edit block in blocks {
    strengths.append(block.strengths.take())
    block_starts.push(block_starts[block_starts.size - 1] + block.packed.size + block.wide.size)
  }

  if strengths.size != node_count { panic("each node is in one block") }
  total_strength = strengths.sum()
  strength_inside = inside_before + blocks.sum(block => block.strength_inside)
  Network { blocks, block_bits, block_starts, strengths, total_strength, strength_inside }
}

// Collects a block's edges, with any repeats, and leaves its strengths to be worked out.
simd fn Block.of_grids(grids: [Grid], number: Int, node_count: Size) -> Block {
  block_bits = block_bits_for(node_count)
  size = min(node_count - (number << block_bits), 1 << block_bits)
  bits = weight_bits_for(node_count)
  var starts = List.filled(size + 1, 0), wide = List<Link>()
  for grid in grids {
    grid.each_packed(number, (i, _, _) => { starts[i] += 1 })
    wide.extend(grid.wide_links(number))
  }

  mask = (1 << block_bits) - 1
  for link in wide { starts[Int(link.a) & mask] += Int(link.weight >> bits == 0) }

  // Each start is the end of its node's edges at first, and moves back as they're filled in.
  for i in 0..size { starts[i + 1] += starts[i] }
  var packed = List<u32>.filled(starts[size], 0)

  // A grid's packed weights fit: they have at most 8 bits, and it has none past 2^23 nodes.
  for grid in grids {
    grid.each_packed(number, (i, target, weight) => {
      starts[i] -= 1
      packed[starts[i]] = (target << bits) | u32(weight)
    })
  }

  for link in wide {
    if link.weight >> bits != 0 { continue }
    edit start = starts[Int(link.a) & mask]
    start -= 1
    packed[start] = (link.b << bits) | u32(link.weight)
  }

  var block = Block { weight_bits: bits, packed, starts }
  wide.retain(link => link.weight >> bits != 0)
  wide.sort_by_int(link => link.a)
  for link in wide {
    block.add_wide(Int(link.a) & mask, Edge { target: link.b, weight: link.weight })
  }

  block
}

// Works out the strengths, and joins the edges of a node that have the same target.
simd fn Block.with_repeats_added(take self, node_count: Size) -> Block {
  size = @starts.size - 1
  var seen = List<u64>.filled(node_count.ceil_div(64), 0), repeats: u64 = 0
  for i in 0..size {
    edges = @edges(i)
    var strength = 0
    edges.each((target, weight) => {
      bit = u64(1) << Int(target & 63)
      edit word = seen[target >> 6]
      repeats |= word & bit
      word |= bit
      strength += weight
    })

    edges.each((target, _) => { seen[target >> 6] = 0 })
    @strengths.push(strength)
  }

  if repeats == 0 { return self }

  var block = Block { weight_bits: @weight_bits }, tally = Tally.new(node_count)
  for i in 0..size {
    tally.add_edges(@edges(i), target => target)
    block.add_node(edit tally, @strengths[i])
  }

  block.packed.shrink_to_fit()
  block
}
