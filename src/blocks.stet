// Packs the edges of one block of nodes.
part of network

const prefetch_distance = 64

// Node i has edges[starts[i]..starts[i + 1]]. The starts stop at the last node that has any.
type WideEdges { edges: List<Edge> = [], starts: List<Int> = [0] }
  claim are_starts(@starts, @edges.size) and every edge in @edges { edge.weight > 0 }

inline fn WideEdges.of_node(self, i: Int) -> [Edge] {
  claim result == @list(i)

  if i + 1 < @starts.size { @edges[@starts[i]..@starts[i + 1]] } else { @edges[..0] }
}

spec fn WideEdges.list(self, i: Int) -> List<Edge> { run_of(@edges, @starts, i) }

fn WideEdges.add(edit self, i: Size, edge: Edge) {
  require edge.weight > 0
  proved require @starts.size <= i + 2  // No later node has a wide edge yet.
  claim @starts.size == i + 2 and @list(i) == (old self).list(i) + [edge]
  claim every other: Int { other == i or @list(other) == (old self).list(other) }

  @starts.grow_to(i + 2, @edges.size)
  @edges.push(edge)
  @starts[i + 1] = @edges.size
}

type Block {
  weight_bits: WeightBits,
  packed: List<u32> = [],   // Each is a target, above its weight.
  starts: List<Int> = [0],  // Node i has packed[starts[i]..starts[i + 1]].
  wide: WideEdges = WideEdges {},
  strengths: List<Int> = [],
  strength_inside: Int = 0,
}

inline fn Block.size(self) -> Int { @starts.size - 1 }

spec fn Block.list(self, i: Int) -> List<Edge> {
  opaque
  unpacked(run_of(@packed, @starts, i), @weight_bits) + @wide.list(i)
}

spec fn Block.has_weights(self) -> Bool {
  every i in 0..@size() {
    every edge in @list(i) { edge.weight > 0 }
  }
}

inline fn Block.edges(self, i: Int) -> Edges {
  claim result.list() == @list(i) and 0 <= i < @size()

  wide = @wide.of_node(i)
  (start, end) = (@starts[i], @starts[i + 1])
  lead = min(prefetch_distance, @packed.size - end)
  Edges {
    packed: @packed[start..end],
    later: @packed[start + lead..end + lead],
    wide,
    weight_bits: @weight_bits,
  }
}

spec fn Block.can_grow(self) -> Bool {
  are_starts(@starts, @packed.size)
    and @strengths.size == @size()
    and @wide.starts.size <= @starts.size
    and @has_weights()
}

// Adds a node that has an edge for each of the tally's sums, and empties the tally.
inline fn Block.add_node(edit self, edit tally: Tally, strength: Int) {
  spec node = old @strengths.size
  proved require @can_grow()
  claim @can_grow() and tally.count == 0
  claim @strengths == old @strengths + [strength] and @strength_inside == old @strength_inside
  claim every i in 0..node { @list(i) == (old self).list(i) }
  claim every b: u32 { weight_to(@list(node), b) == (old tally).sum_of(b) }
  claim have_no_repeats(@list(node))

  bits = @weight_bits
  spec start = @packed.size
  while tally.count > 0 {
    spec added = unpacked(@packed[start..], bits) + @wide.list(node)

    invariant (old @packed).is_prefix_of(@packed) and @wide.starts.size <= node + 2
    invariant every i in 0..node { @wide.list(i) == (old @wide).list(i) }
    invariant every edge in added { edge.weight > 0 }
    invariant every b: u32 { count_to(added, b) <= Int(tally.sum_of(b) == 0) }
    invariant every b: u32 {
      weight_to(added, b) + tally.sum_of(b) == (old tally).sum_of(b)
    }

    (target, weight) = tally.pop()
    if weight >> bits != 0 {
      @wide.add(@strengths.size, Edge { target, weight })
    } else if weight > 0 {
      @packed.push(pack_edge(target, weight, bits))
    }
  }

  @starts.push(@packed.size)
  @strengths.push(strength)
  prove run_of(@packed, @starts, node) == @packed[start..]

  prove every i in 0..node { @list(i) == (old self).list(i) }
}

// Collects a block's edges, with any repeats, and leaves its strengths to be worked out.
fn Block.of_grids(grids: [Grid], number: Size, node_count: Size) -> Block {
  spec layout = layout_for(node_count)
  proved require node_count < 1 << 32, every grid in grids { grid.layout == layout }
  claim result.size() == min(node_count - (number << layout.bits), 1 << layout.bits)
  claim result.has_weights() and result.strength_inside == 0
  claim every a: u32 {
    every b: u32 {
      if block_of(a, layout.bits) == number {
        weight_to(result.list(place_of(a, layout.bits)), b) == grids.sum(grid => grid.between(a, b))
      }
    }
  }

  var cells = List<Cell>(), wide = List<Link>()
  for at, grid in grids {
    invariant cells.all(cell => cell.bits == layout.bits) and wide.all(end => end.weight > 0)
    invariant every a: u32 {
      every b: u32 {
        if block_of(a, layout.bits) == number {
          weight_from(ends_in(cells) + wide, place_of(a, layout.bits), b)
            == grids[..at].sum(done => done.between(a, b))
        }
      }
    }

    cells.append(grid.cells(number))
    wide.append(grid.wide_ends(number))
  }

  block_bits = block_bits_for(node_count)
  size = min(node_count - (number << block_bits), 1 << block_bits)
  proof packed_weights_fit(node_count)
  Block.of_ends(cells, wide, size, weight_bits_for(node_count))
}

fn Block.of_ends(cells: [Cell], take others: List<Link>, size: Size, bits: WeightBits) -> Block {
  proved require every cell in cells { heaviest_word(cell.bits) < 1 << bits }
  proved require every end in others { end.weight > 0 }
  claim result.size() == size
  claim result.has_weights() and result.strength_inside == 0
  claim every i: Int {
    every b: u32 {
      weight_to(result.list(i), b) == weight_from(ends_in(cells) + others, i, b)
    }
  }

  light = others.filter(end => end.weight >> bits == 0)
  others.retain(end => end.weight >> bits != 0)
  prove every i: Int {
    every b: u32 {
      weight_from(light, i, b) + weight_from(others, i, b) == weight_from(old others, i, b)
    }
  }

  (packed, starts) = pack_ends(cells, light, count_ends(cells, light, size), bits)
  Block { weight_bits: bits, packed, starts, wide: WideEdges.of_ends(others) }
}

simd fn count_ends(cells: [Cell], light: [Link], size: Size) -> List<Int> {
  claim result.size == size and are_counts(result, ends_in(cells) + light)

  var counts = List.filled(size, 0)
  for at, cell in cells {
    invariant counts.size == size and are_counts(counts, ends_in(cells[..at]))

    prefetch_cell(cells, at + 4)
    for i, word in cell.words {
      invariant counts.size == size and are_counts(counts, ends_in(cells[..at]) + cell.ends()[..i])

      counts[cell.end(word).a] += 1
    }
  }

  for at, end in light {
    invariant counts.size == size and are_counts(counts, ends_in(cells) + light[..at])

    counts[end.a] += 1
  }

  counts
}

// Returns the packed edges, and where each node's start.
simd fn pack_ends(
  cells: [Cell],
  light: [Link],
  counts: [Int],
  bits: WeightBits,
) -> (List<u32>, List<Int>) {
  spec ends = ends_in(cells) + light
  proved require are_counts(counts, ends),
    every cell in cells { heaviest_word(cell.bits) < 1 << bits }
  proved require every end in light { end.weight > 0 and end.weight >> bits == 0 }
  claim result.1.size == counts.size + 1
  claim every i: Int {
    are_edges(unpacked(run_of(result.0, result.1, i), bits), ends, i)
  }

  var runs = Runs.new(counts, u32(0))
  for at, cell in cells {
    invariant runs.counts == counts and are_packed(runs.placed, ends_in(cells[..at]), bits)

    prefetch_cell(cells, at + 4)
    for i, word in cell.words {
      spec done = ends_in(cells[..at]) + cell.ends()[..i]

      invariant runs.counts == counts and are_packed(runs.placed, done, bits)

      end = cell.end(word)
      pack_end(edit runs, end, bits, proof_only(done))
    }
  }

  for at, end in light {
    spec done = ends_in(cells) + light[..at]

    invariant runs.counts == counts and are_packed(runs.placed, done, bits)

    pack_end(edit runs, end, bits, proof_only(done))
  }

  runs.finish()
}

inline fn pack_end(edit runs: Runs<u32>, end: Link, bits: WeightBits, done: ProofOnly<List<Link>>) {
  proved require are_packed(runs.placed, done, bits), end.weight > 0, end.weight >> bits == 0
  claim runs.counts == old runs.counts and are_packed(runs.placed, done + [end], bits)

  runs.place(end.a, pack_edge(end.b, end.weight, bits))
}

inline fn prefetch_cell(cells: [Cell], at: Int) {
  cell = cells.get(at) else return
  for line in 0..5 { cell.words.prefetch(16 * line) }
}

fn WideEdges.of_ends(take ends: List<Link>) -> WideEdges {
  proved require every end in ends { end.weight > 0 }
  claim every i: Int {
    every b: u32 { weight_to(result.list(i), b) == weight_from(ends, i, b) }
  }

  ends.sort_by_int(end => end.a)
  var wide = WideEdges {}
  for at, end in ends {
    invariant every i: Int {
      every b: u32 { weight_to(wide.list(i), b) == weight_from(ends[..at], i, b) }
    }

    wide.add(end.a, Edge { target: end.b, weight: end.weight })
  }

  wide
}

// Works out the strengths, and joins the edges of a node that have the same target.
simd fn Block.with_repeats_added(take self, node_count: Size) -> Block {
  proved require @has_weights(), @strength_inside == 0
  claim result.strength_inside == 0
  claim result.size() == @size() and result.has_weights() and result.strengths.size == @size()
  claim every i in 0..@size() { result.strengths[i] == weight_of(result.list(i)) }
  claim every i in 0..@size() { have_no_repeats(result.list(i)) }
  claim every i in 0..@size() {
    every b: u32 { weight_to(result.list(i), b) == weight_to(@list(i), b) }
  }

  (strengths, has_repeats) = @measure(node_count)
  if not has_repeats {
    @strengths = strengths
    return self
  }

  var block = Block { weight_bits: @weight_bits }, tally = Tally.new(node_count)
  for i in 0..@size() {
    invariant block.can_grow() and block.strengths == strengths[..i] and tally.count == 0
    invariant every done in 0..i { have_no_repeats(block.list(done)) }
    invariant every done in 0..i {
      every b: u32 { weight_to(block.list(done), b) == weight_to(@list(done), b) }
    }

    tally.add_targets(@edges(i))
    block.add_node(edit tally, strengths[i])
  }

  block.packed.shrink_to_fit()
  prove every i in 0..@size() { weight_of(block.list(i)) == weight_of(@list(i)) } by {
    same_weights_add_up_the_same(block.list(i), @list(i))
  }

  block
}

// Returns each node's strength, and whether any has two edges with the same target.
inline fn Block.measure(self, node_count: Size) -> (List<Int>, Bool) {
  require @size() >= 0
  claim result.0.size == @size()
    and every i, strength in result.0 { strength == weight_of(@list(i)) }
  claim result.1 or every i in 0..@size() { have_no_repeats(@list(i)) }

  var strengths = List<Int>(), seen = List<u64>.filled(node_count.ceil_div(64), 0), repeats: u64 = 0
  for i in 0..@size() {
    invariant repeats != 0 or every done in 0..i { have_no_repeats(@list(done)) }

    edges = @edges(i)
    var strength = 0
    edges.each_numbered((at, target, weight) => {
      invariant strength == weight_of(edges.list()[..at])
      invariant repeats != 0 or every done in 0..i { have_no_repeats(@list(done)) }
      invariant repeats != 0
        or every b: u32 { count_to(edges.list()[..at], b) <= Int(has_bit(seen, b)) }

      bit = u64(1) << Int(target & 63)
      edit word = seen[target >> 6]
      repeats |= word & bit
      word |= bit
      strength += weight
    })

    edges.each((target, _) => { seen[target >> 6] = 0 })
    strengths.push(strength)
  }

  (strengths, repeats != 0)
}
