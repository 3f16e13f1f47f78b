// Links on their way from the file to the network. They're most of what loading keeps in memory,
// so nearly all are packed: in eight bytes as they're read, and in four once they're in a Grid.

const end_bits = 28
const weight_bits = 8
pub const max_packed_weight = (1 << weight_bits) - 1

pub data Link { a: u32, b: u32, weight: Int }

// What the link adds to the weight between two nodes, in either direction.
pub spec fn Link.between(self, a: Int, b: Int) -> Int { @from_to(a, b) + @from_to(b, a) }

pub spec fn Link.from_to(self, a: Int, b: Int) -> Int {
  if @a == a and @b == b { @weight } else { 0 }
}

pub spec fn weight_from(links: [Link], a: Int, b: Int) -> Int {
  links.sum(link => link.from_to(a, b))
}

pub spec fn Link.renamed(self, node_of: [u32]) -> Link {
  Link { a: node_of.get(@a) else 0, b: node_of.get(@b) else 0, weight: @weight }
}

pub type Links { packed: List<u64> = [], wide: List<Link> = [] }
  claim every word in @packed { unpack(word).weight > 0 }
  claim every link in @wide { link.weight > 0 }

pub spec fn Links.list(self) -> List<Link> { @packed.map(word => unpack(word)) + @wide }

// What the links add up to between two nodes, where each end n stands for the node node_of[n].
pub spec fn Links.between(self, node_of: [u32], a: Int, b: Int) -> Int {
  @list().sum(link => link.renamed(node_of).between(a, b))
}

pub spec fn total_between(pieces: [Links], node_of: [u32], a: Int, b: Int) -> Int {
  pieces.sum(piece => piece.between(node_of, a, b))
}

pub spec fn have_no_loops(pieces: [Links], node_of: [u32]) -> Bool {
  every node: u32 { total_between(pieces, node_of, node, node) == 0 }
}

pub fn Links.with_room_for(count: Size) -> Links {
  claim result.list().size == 0

  var links = Links {}
  links.packed.reserve_exact(count)
  links
}

pub fn Links.shrink_to_fit(edit self) {
  claim @list() == (old self).list()

  @packed.shrink_to_fit()
}

pub fn Links.count(self) -> Int { @packed.size + @wide.size }

pub inline fn Links.add(edit self, a: u32, b: u32, weight: Int) {
  require weight > 0
  claim is_permutation(@list(), (old self).list() + [Link { a, b, weight }])

  if (a | b) < 1 << end_bits and weight < 1 << weight_bits {
    @packed.push(pack(a, b, weight))
  } else {
    @wide.push(Link { a, b, weight })
  }
}

pub inline fn Links.into_parts(take self) -> (List<u64>, List<Link>) {
  claim result.0.map(word => unpack(word)) + result.1 == @list()
  claim result.0.all(word => unpack(word).weight > 0) and result.1.all(link => link.weight > 0)

  Links { packed, wide } = take self
  (packed, wide)
}

inline fn pack(a: u32, b: u32, weight: Int) -> u64 {
  proved require (a | b) < 1 << end_bits, 0 < weight < 1 << weight_bits
  claim unpack(result) == Link { a, b, weight }

  (u64(a) << (end_bits + weight_bits)) | (u64(b) << weight_bits) | u64(weight)
}

pub inline fn unpack(word: u64) -> Link {
  Link {
    a: u32(word >> (end_bits + weight_bits)),
    b: u32((word >> weight_bits) & ((1 << end_bits) - 1)),
    weight: Int(word & ((1 << weight_bits) - 1)),
  }
}
