// Packs the edges of one block of nodes.
part of network

const prefetch_distance = 64

type Block {
  weight_bits: WeightBits,
  packed: List<u32> = [],   // Each is a target, above its weight.
  starts: List<Int> = [0],  // Node i has packed[starts[i]..starts[i + 1]].
  wide: List<Edge> = [],
  wide_starts: List<Int> = [],  // Likewise, but it stops at the last node that has any.
  strengths: List<Int> = [],
  strength_inside: Int = 0,
}

inline fn Block.edges(self, i: Int) -> Edges {
  wide = if i + 1 < @wide_starts.size {
    @wide[@wide_starts[i]..@wide_starts[i + 1]]
  } else {
    @wide[..0]
  }

  (start, end) = (@starts[i], @starts[i + 1])
  lead = min(prefetch_distance, @packed.size - end)
  Edges {
    packed: @packed[start..end],
    later: @packed[start + lead..end + lead],
    wide,
    weight_bits: @weight_bits,
  }
}

// Adds a node that has an edge for each of the tally's sums, and empties the tally.
inline fn Block.add_node(edit self, edit tally: Tally, strength: Int) {
  bits = @weight_bits
  var at = @packed.size
  @packed.grow_by(tally.count, 0)
  tally.drain((target, weight) => {
    if weight >> bits == 0 {
      @packed[at] = (target << bits) | u32(weight)
      at += Int(weight > 0)
    } else {
      @add_wide(@strengths.size, Edge { target, weight })
    }
  })

  @packed.truncate(at)
  @starts.push(at)
  @strengths.push(strength)
}

// No later node may have a wide edge yet.
fn Block.add_wide(edit self, i: Int, edge: Edge) {
  @wide_starts.grow_to(i + 2, @wide.size)
  @wide.push(edge)
  @wide_starts[i + 1] = @wide.size
}

// Collects a block's edges, with any repeats, and leaves its strengths to be worked out.
simd fn Block.of_grids(grids: [Grid], number: Int, node_count: Size) -> Block {
  block_bits = block_bits_for(node_count)
  size = min(node_count - (number << block_bits), 1 << block_bits)
  bits = weight_bits_for(node_count)
  var starts = List.filled(size + 1, 0), wide = List<Link>()
  for grid in grids {
    grid.each_packed(number, (i, _, _) => { starts[i] += 1 })
    wide.extend(grid.wide_links(number))
  }

  mask = (1 << block_bits) - 1
  for link in wide { starts[Int(link.a) & mask] += Int(link.weight >> bits == 0) }

  // Each start is the end of its node's edges at first, and moves back as they're filled in.
  for i in 0..size { starts[i + 1] += starts[i] }
  var packed = List<u32>.filled(starts[size], 0)

  // A grid's packed weights fit: they have at most 8 bits, and it has none past 2^23 nodes.
  for grid in grids {
    grid.each_packed(number, (i, target, weight) => {
      starts[i] -= 1
      packed[starts[i]] = (target << bits) | u32(weight)
    })
  }

  for link in wide {
    if link.weight >> bits != 0 { continue }
    edit start = starts[Int(link.a) & mask]
    start -= 1
    packed[start] = (link.b << bits) | u32(link.weight)
  }

  var block = Block { weight_bits: bits, packed, starts }
  wide.retain(link => link.weight >> bits != 0)
  wide.sort_by_int(link => link.a)
  for link in wide {
    block.add_wide(Int(link.a) & mask, Edge { target: link.b, weight: link.weight })
  }

  block
}

// Works out the strengths, and joins the edges of a node that have the same target.
simd fn Block.with_repeats_added(take self, node_count: Size) -> Block {
  size = @starts.size - 1
  var seen = List<u64>.filled(node_count.ceil_div(64), 0), repeats: u64 = 0
  for i in 0..size {
    edges = @edges(i)
    var strength = 0
    edges.each((target, weight) => {
      bit = u64(1) << Int(target & 63)
      edit word = seen[target >> 6]
      repeats |= word & bit
      word |= bit
      strength += weight
    })

    edges.each((target, _) => { seen[target >> 6] = 0 })
    @strengths.push(strength)
  }

  if repeats == 0 { return self }

  var block = Block { weight_bits: @weight_bits }, tally = Tally.new(node_count)
  for i in 0..size {
    tally.add_edges(@edges(i), target => target)
    block.add_node(edit tally, @strengths[i])
  }

  block.packed.shrink_to_fit()
  block
}
