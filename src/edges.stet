// The ways to read one node's edges.
//
// An edge takes four bytes if its weight fits in the bits that its target leaves free. The few
// that don't are *wide*, and have a list of their own.
part of network

pub data Edge { target: u32, weight: Int }

pub spec fn weight_of(edges: [Edge]) -> Int { edges.sum(edge => edge.weight) }

pub spec fn weight_to(edges: [Edge], target: Int) -> Int {
  edges.sum(edge => if edge.target == target { edge.weight } else { 0 })
}

spec fn count_to(edges: [Edge], target: Int) -> Int { edges.count(edge => edge.target == target) }

spec fn have_no_repeats(edges: [Edge]) -> Bool {
  opaque
  every target: u32 { count_to(edges, target) <= 1 }
}

pub spec fn weight_into(edges: [Edge], group_of: [u32], group: Int) -> Int {
  edges.sum(edge => if is_in(group_of, edge.target, group) { edge.weight } else { 0 })
}

type WeightBits = Int where 0 <= it <= 31

inline fn pack_edge(target: u32, weight: Int, bits: WeightBits) -> u32 {
  proved require weight >> bits == 0
  claim unpack_edge(result, bits) == Edge { target, weight }

  (target << bits) | u32(weight)
}

inline fn packed_target(word: u32, bits: WeightBits) -> u32 { word >> bits }
inline fn packed_weight(word: u32, bits: WeightBits) -> Int { Int(word & ((u32(1) << bits) - 1)) }

// The claims check the two above against this, so it mustn't call them.
spec fn unpack_edge(word: u32, bits: WeightBits) -> Edge {
  Edge { target: word >> bits, weight: Int(word & ((u32(1) << bits) - 1)) }
}

spec fn unpacked(words: [u32], bits: WeightBits) -> List<Edge> {
  words.map(word => unpack_edge(word, bits))
}

// A node's edges. There's one for each neighbor. Their order follows the input's, so nothing may
// depend on it.
pub type Edges {
  packed: [u32],
  // As many edges, from a little further on in the block. They're only for prefetching.
  later: [u32],
  wide: [Edge],
  weight_bits: WeightBits,
}

pub spec fn Edges.list(self) -> List<Edge> { unpacked(@packed, @weight_bits) + @wide }

pub inline fn Edges.count(self) -> Int { @packed.size + @wide.size }

pub inline fn Edges.prefetch(self) {
  for line in 0..4 { @packed.prefetch(16 * line) }
}

// Visits each edge's target and weight.
pub inline fn Edges.each(self, visit: fn(u32, Int)) {
  bits = @weight_bits
  for word in @packed { visit(packed_target(word, bits), packed_weight(word, bits)) }
  for edge in @wide { visit(edge.target, edge.weight) }
}

// The same, with each edge's position first.
pub inline fn Edges.each_numbered(self, visit: fn(Int, u32, Int)) {
  bits = @weight_bits
  for i, word in @packed {
    visit(i, packed_target(word, bits), packed_weight(word, bits))
  }

  for i, edge in @wide { visit(@packed.size + i, edge.target, edge.weight) }
}

// The same, with the target's group in place of the target.
pub inline fn Edges.each_group(self, group_of: [u32], visit: fn(Int, u32, Int)) {
  bits = @weight_bits
  later = @later[..@packed.size]
  for i, word in @packed {
    group_of.prefetch(packed_target(later[i], bits))
    visit(i, group_of[packed_target(word, bits)], packed_weight(word, bits))
  }

  for i, edge in @wide { visit(@packed.size + i, group_of[edge.target], edge.weight) }
}

// Returns the target of an edge that passes a test, if there is one.
pub inline fn Edges.find(self, is_wanted: fn(u32) -> Bool) -> u32? {
  claim if result is some(target) {
    any edge in @list() { edge.target == target }
  }

  for word in @packed {
    if is_wanted(packed_target(word, @weight_bits)) { return packed_target(word, @weight_bits) }
  }

  @wide.first_where(edge => is_wanted(edge.target))?.target
}

// Adds a link from `node` for each edge whose target is in first..node.
pub inline fn Edges.add_links_back(self, node: u32, first: Size, edit links: List<Link>) {
  require first <= node
  claim links == old links + links_back(@list(), node, first)

  // A target is a word's top bits, so one comparison tests its range with no unpacking.
  bits = @weight_bits
  low = u32(first) << bits
  span = (node << bits) - low
  for at, word in @packed {
    invariant links == old links + links_back(@list()[..at], node, first)

    prove (word -% low < span) == (first <= packed_target(word, bits) < node)
    if word -% low < span {
      links.push(Link { a: node, b: packed_target(word, bits), weight: packed_weight(word, bits) })
    }
  }

  for at, edge in @wide {
    invariant links == old links + links_back(@list()[..@packed.size + at], node, first)

    if first <= edge.target < node {
      links.push(Link { a: node, b: edge.target, weight: edge.weight })
    }
  }
}

pub spec fn links_back(edges: [Edge], node: u32, first: Int) -> List<Link> {
  edges
    .filter(edge => first <= edge.target < node)
    .map(edge => Link { a: node, b: edge.target, weight: edge.weight })
}
