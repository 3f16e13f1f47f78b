// Which nodes may move in a sweep. After the first, a node is *due* if it has a neighbor that moved
// in the sweep before, and ended it in another group.
import bitset { BitSet }
import parallel
import ./batch { Batch }
import ./network { Edges, Network }

const unmoved = u32.max_value()

// After many moves, nearly every node is due, and it's quicker to check just those that want to
// move. `implied` has the group that each mover ended in, or else `unmoved`.
pub type Due = all | listed(BitSet) | implied(List<u32>)

pub fn Due.implied_by(group_of: [u32], moved: [u32]) -> Due {
  var ended_in = List.filled(group_of.size, unmoved)
  for node in moved { ended_in[node] = group_of[node] }
  :implied(ended_in)
}

pub fn Due.listed_after(network: Network, group_of: [u32], moved: [u32], threads: Int) -> Due {
  parts = parallel.map(moved.chunks(moved.size / threads + 1).list(), part => {
    neighbors_elsewhere(network, group_of, part)
  })

  var nodes = BitSet.new()
  for part in parts { nodes.add_all(part) }
  :listed(nodes)
}

// Visits the batch's nodes that may be due.
pub inline fn Due.each_candidate(self, batch: Batch, visit: fn(Int)) {
  match self {
    :listed(nodes) => nodes.each_in(batch.first, batch.end, visit)
    :all | :implied(_) => for node in batch.nodes { visit(node) }
  }
}

// Whether a candidate is due, given its edges and its group.
pub inline fn Due.confirms(self, edges: Edges, own: u32) -> Bool {
  :implied(ended_in) = self else return true
  edges.find(target => (ended_in[target] != unmoved) & (ended_in[target] != own)) is not none
}

simd fn neighbors_elsewhere(network: Network, group_of: [u32], nodes: [u32]) -> BitSet {
  var words = List<u64>.filled(group_of.size.ceil_div(64), 0)
  for i, node in nodes {
    network.prefetch_ahead(nodes, i)
    if nodes.get(i + 1) is some(next) {
      network.edges(next).each((target, _) => group_of.prefetch(target))
    }

    group = group_of[node]
    network.edges(node).each((target, _) => {
      words[target >> 6] |= u64(Int(group_of[target] != group)) << Int(target & 63)
    })
  }

  BitSet.of_words(words)
}
