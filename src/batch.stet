// The nodes whose moves are proposed together, and then kept or refused as a whole.

// `nodes` is all of the linked nodes in first..end, in order. The range lets a list be sliced and
// indexed by node, with no search. Any other node in it is a title with no link, which makes no
// difference there: it's never asked to move, and as nobody's neighbor it's never listed as due.
pub type Batch { pub readonly nodes: [u32], pub readonly first: Size, pub readonly end: Size }

// Takes a run of the network's linked nodes.
pub fn Batch.of(nodes: [u32]) -> Batch {
  last = nodes.last() else return Batch { nodes, first: 0, end: 0 }
  Batch { nodes, first: nodes[0], end: Int(last) + 1 }
}

pub fn batches_of(linked: [u32], size: Size) -> List<Batch> {
  require size > 0

  linked.chunks(size).map(nodes => Batch.of(nodes))
}

pub fn Batch.halves(self) -> (Batch, Batch) {
  middle = @nodes.size / 2
  (Batch.of(@nodes[..middle]), Batch.of(@nodes[middle..]))
}
