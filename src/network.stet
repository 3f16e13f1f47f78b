// A weighted, undirected graph. Its nodes are titles at first, and later whole families.
//
// The nodes are divided into blocks, each of which packs its edges into one list. So threads build
// the blocks side by side, and nothing has to be joined afterward.
//
// An edge takes four bytes if its weight fits in the bits that its target leaves free. The few
// that don't are *wide*, and have a list of their own.
import parallel
import ./grouping { Grouping }
import ./links { BlockBits, Grid, Links }
import ./tally { Edge, Tally }

// Each link counts at both of its ends, and that total has to fit in an Int.
pub const max_total_weight = Int.max_value() / 2

// These only decide how the work is shared out.
const block_count_bits = 7
const links_per_grid = 1 << 19

type WeightBits = Int where 0 <= it <= 31

// A node's edges. There's one for each neighbor. Their order follows the input's, so nothing may
// depend on it.
pub type Edges { packed: [u32], wide: [Edge], weight_bits: WeightBits }

pub inline fn Edges.count(self) -> Int { @packed.size + @wide.size }

// Visits each edge's target and weight.
pub inline fn Edges.each(self, visit: fn(u32, Int)) {
  bits = @weight_bits
  mask = (u32(1) << bits) - 1
  for word in @packed { visit(word >> bits, Int(word & mask)) }
  for edge in @wide { visit(edge.target, edge.weight) }
}

type Block {
  weight_bits: WeightBits,
  packed: List<u32> = [],   // Each is a target, above its weight.
  starts: List<Int> = [0],  // Node i has packed[starts[i]..starts[i + 1]].
  wide: List<Edge> = [],
  wide_starts: List<Int> = [],  // Likewise, but it stops at the last node that has any.
  strengths: List<Int> = [],
}

inline fn Block.edges(self, i: Int) -> Edges {
  wide = if i + 1 < @wide_starts.size {
    @wide[@wide_starts[i]..@wide_starts[i + 1]]
  } else {
    @wide[..0]
  }

  Edges { packed: @packed[@starts[i]..@starts[i + 1]], wide, weight_bits: @weight_bits }
}

inline fn Block.add_node(edit self, edges: [Edge]) {
  bits = @weight_bits
  var strength = 0
  for edge in edges {
    strength += edge.weight
    if edge.weight >> bits == 0 {
      @packed.push((edge.target << bits) | u32(edge.weight))
    } else {
      @add_wide(@strengths.size, edge)
    }
  }

  @starts.push(@packed.size)
  @strengths.push(strength)
}

// No later node may have a wide edge yet.
fn Block.add_wide(edit self, i: Int, edge: Edge) {
  @wide_starts.grow_to(i + 2, @wide.size)
  @wide.push(edge)
  @wide_starts[i + 1] = @wide.size
}

pub type Network {
  blocks: List<Block>,
  block_bits: BlockBits,
  pub readonly strengths: List<Int>,  // The weight of each node's edges.
  pub readonly total_strength: Int,   // Twice the weight of all links, the textbooks' 2m.
}

// Each end n of a link stands for the node node_of[n]. Links between the same two nodes add up.
pub fn Network.of_links(take pieces: List<Links>, node_of: [u32]) -> Network {
  node_count = node_of.size
  block_bits = block_bits_for(node_count)

  // A thread can't write to another's block. So the links are first sorted into grids, and each
  // block then collects its own from every grid.
  var bundles = bundled(pieces), grids = List<Grid?>.filled(bundles.size, none)
  parallel.each_index(bundles.size, i => {
    grids[i] = Grid.of(bundles[i].take(), node_of, block_bits)
  })

  var sorted = List<Grid>()
  for grid in take grids { sorted.push(grid else panic("each bundle has a grid")) }
  Network.of_blocks(node_count, (first, end) => {
    block = Block.of_grids(sorted, first >> block_bits, end - first, node_count)
    block.with_repeats_added(node_count)
  })
}

// Puts pieces together, so that a grid has enough links to fill its cells.
fn bundled(take pieces: List<Links>) -> List<List<Links>> {
  var bundles = List<List<Links>>(), room = 0
  for piece in take pieces {
    if room <= 0 {
      bundles.push([])
      room = links_per_grid
    }

    room -= piece.count()
    bundles[bundles.size - 1].push(piece)
  }

  bundles
}

// Makes each group a single node. The links inside a group become an edge from that node to itself,
// so no strength is lost, and a grouping of the new nodes has the modularity that it would have
// here.
pub fn Network.collapse(self, groups: Grouping) -> Network {
  Network.of_blocks(groups.count, (first, end) => @collapsed_block(groups, first, end))
}

simd fn Network.collapsed_block(self, groups: Grouping, first: Int, end: Int) -> Block {
  var block = Block { weight_bits: weight_bits_for(groups.count) }, tally = Tally.new()
  for group in first..end {
    members = groups.members(group)
    tally.reset(min(members.sum(node => @edges(node).count()), groups.count))
    for node in members {
      @edges(node).each((target, weight) => tally.add(groups.group_of[target], weight))
    }

    block.add_node(tally.sums)
  }

  block.packed.shrink_to_fit()
  block
}

pub inline fn Network.node_count(self) -> Size { @strengths.size }

// A link is an edge at each of its ends.
pub fn Network.edge_count(self) -> Int { @blocks.sum(block => block.packed.size + block.wide.size) }

pub inline fn Network.edges(self, node: Int) -> Edges {
  @blocks[node >> @block_bits].edges(node & ((1 << @block_bits) - 1))
}

fn block_bits_for(node_count: Size) -> BlockBits {
  max(node_count.bit_width() - block_count_bits, 1)
}

fn weight_bits_for(node_count: Size) -> WeightBits { 32 - max(node_count.bit_width(), 1) }

// `build` makes the block for the nodes in first..end.
inline fn Network.of_blocks(node_count: Size, build: pure fn(Int, Int) -> Block) -> Network {
  block_bits = block_bits_for(node_count)
  size = 1 << block_bits
  var blocks = parallel.filled_by(node_count.ceil_div(size), i => {
    build(i * size, min((i + 1) * size, node_count))
  })

  var strengths = List<Int>()
  strengths.reserve_exact(node_count)
  for edit block in blocks { strengths.append(block.strengths.take()) }
  total_strength = strengths.sum()
  Network { blocks, block_bits, strengths, total_strength }
}

// Collects a block's edges, with any repeats, and leaves its strengths to be worked out.
simd fn Block.of_grids(grids: [Grid], number: Int, size: Size, node_count: Size) -> Block {
  bits = weight_bits_for(node_count)
  var starts = List.filled(size + 1, 0), wide = List<links.Link>()
  for grid in grids {
    grid.each_packed(number, (i, _, _) => { starts[i] += 1 })
    wide.extend(grid.wide_links(number))
  }

  mask = (1 << block_bits_for(node_count)) - 1
  for link in wide { starts[Int(link.a) & mask] += Int(link.weight >> bits == 0) }

  // Each start is the end of its node's edges at first, and moves back as they're filled in.
  for i in 0..size { starts[i + 1] += starts[i] }
  var packed = List<u32>.filled(starts[size], 0)

  // A grid's packed weights fit: they have at most 8 bits, and it has none past 2^23 nodes.
  for grid in grids {
    grid.each_packed(number, (i, target, weight) => {
      starts[i] -= 1
      packed[starts[i]] = (target << bits) | u32(weight)
    })
  }

  for link in wide {
    if link.weight >> bits != 0 { continue }
    edit start = starts[Int(link.a) & mask]
    start -= 1
    packed[start] = (link.b << bits) | u32(link.weight)
  }

  var block = Block { weight_bits: bits, packed, starts }
  wide.retain(link => link.weight >> bits != 0)
  wide.sort_by_int(link => link.a)
  for link in wide {
    block.add_wide(Int(link.a) & mask, Edge { target: link.b, weight: link.weight })
  }

  block
}

// Works out the strengths, and joins the edges of a node that have the same target.
simd fn Block.with_repeats_added(take self, node_count: Size) -> Block {
  size = @starts.size - 1
  var seen = List<u64>.filled(node_count.ceil_div(64), 0), repeats: u64 = 0
  for i in 0..size {
    edges = @edges(i)
    var strength = 0
    edges.each((target, weight) => {
      bit = u64(1) << Int(target & 63)
      edit word = seen[target >> 6]
      repeats |= word & bit
      word |= bit
      strength += weight
    })

    edges.each((target, _) => { seen[target >> 6] = 0 })
    @strengths.push(strength)
  }

  if repeats == 0 { return self }

  var block = Block { weight_bits: @weight_bits }, tally = Tally.new()
  for i in 0..size {
    tally.reset(@edges(i).count())
    @edges(i).each((target, weight) => tally.add(target, weight))
    block.add_node(tally.sums)
  }

  block.packed.shrink_to_fit()
  block
}
