// Louvain's first phase, which moves nodes between groups for as long as that raises modularity.
//
// A *sweep* goes through the nodes in batches whose bounds depend only on the number of nodes.
// Threads propose a batch's moves while nothing changes, and then it's kept or refused as a whole.
// So it can't matter which thread proposed what, or when.
import bitset { BitSet }
import parallel
import ./network { Network }
import ./partition { Move, Partition, Proposal }
import ./scales { Scales }

// The nodes of a batch don't see each other's moves, so it should be a small share of them all.
// Changing either of these changes the families.
const min_batches_per_sweep = 64
const max_batch_size = 4096

// Sweeps usually settle sooner. But along a chain of ever heavier links, each move only makes way
// for the next, which would take a sweep for each node. The next level carries on from here.
const max_sweeps = 32

// These only decide how the work is shared out.
const shares_per_thread = 2
const work_per_share = 2048
const edges_per_node = 16  // A node takes about as long as this many edges.

// Returns a group for each node. Some groups may not be connected.
pub fn find_groups(network: Network, threads: Int) -> List<u32> {
  batch_size = network.node_count().ceil_div(min_batches_per_sweep).clamp(1, max_batch_size)
  run_sweeps(network, batch_size, threads)
}

type Search {
  network: read Network,
  threads: Int,
  partition: Partition,
  due: BitSet,  // The nodes that this sweep looks at.
  moved: List<u32> = [],
}

fn run_sweeps(network: Network, batch_size: Int, threads: Int) -> List<u32> {
  require batch_size > 0

  node_count = network.node_count()
  due = BitSet.new().complement(node_count)
  var search = Search { network, threads, partition: Partition.new(network), due }
  for _ in 0..max_sweeps {
    if search.due.is_empty() { break }
    for first in 0..node_count by batch_size {
      search.run_batch(first, min(first + batch_size, node_count))
    }

    strengths = search.partition.group_strengths[..]
    if 4 * strengths.count(strength => strength == 0) > strengths.size {
      search.partition.drop_empty_groups()
    }

    search.due = unsettled_by(network, search.partition.group_of, search.moved, threads)
    search.moved.clear()
  }

  search.partition.group_of
}

// Moves the nodes in first..end that are due. If their moves spoil each other, each half gets a
// turn of its own. A batch of one move is always kept, so a conflict can't stop the search early.
fn Search.run_batch(edit self, first: Size, end: Size) {
  due_count = @due.count_in(first, end)
  if due_count == 0 { return }
  work = (work_before(@network, end - 1) - work_before(@network, first)) / (end - first) * due_count
  shares = (work / work_per_share).clamp(1, shares_per_thread * @threads)
  proposals = parallel.filled_by(shares, share => {
    from = share_start(@network, first, end, share, shares)
    to = share_start(@network, first, end, share + 1, shares)
    var nodes = List<u32>()
    nodes.reserve(to - from)
    @due.each_in(from, to, node => nodes.push(u32(node)))
    propose(@network, @partition, first, nodes)
  })

  if proposals.all(proposal => proposal.moves.is_empty()) { return }
  if @partition.commit(@network, first, end, proposals) {
    for proposal in proposals {
      for move in proposal.moves { @moved.push(move.node) }
    }

    return
  }

  if end - first == 1 {
    panic("a move is only proposed if it raises modularity by itself")
  }

  middle = (first + end) / 2
  @run_batch(first, middle)
  @run_batch(middle, end)
}

// Divides first..end into shares that take about as long as each other, and returns where one
// starts.
fn share_start(network: Network, first: Size, end: Size, share: Int, shares: Int) -> Size {
  if share == 0 { return first }
  if share == shares { return end }
  wanted = (work_before(network, first) * (shares - share) + work_before(network, end - 1) * share)
    / shares
  first + (end - first).partition_point(i => work_before(network, first + i) < wanted)
}

inline fn work_before(network: Network, node: Int) -> Int {
  network.edges_before(node) + edges_per_node * node
}

// A node that may move. Its rivals are the ones before `rivals_end`, back to the last contest's.
data Contest { node: u32, own_weight: Int, rivals_end: Int }

// Proposes a move for each node to the neighboring group where it would add most to the score, if
// no other node moved. In a tie it stays where it is, or else takes the lowest number.
//
// A group's *pull* is T times the node's weight to it, less the product of their strengths. Most
// groups lose on weight alone. The others' strengths are fetched ahead, and compared afterward.
simd fn propose(network: Network, partition: Partition, first: Size, nodes: [u32]) -> Proposal {
  group_of = partition.group_of[..]
  group_strengths = partition.group_strengths[..]
  total = i128(network.total_strength)
  strongest_share = Int((i128(partition.strongest) << 62) / max(total, 1)) + 1
  var scales = Scales.new(group_strengths.size)
  var contests = List<Contest>(), rivals = List<(u32, Int)>()
  for i, node in nodes {
    network.prefetch_ahead(nodes, i)
    (own, strength) = (group_of[node], network.strengths[node])
    weights = scales.weigh(network.edges(node), strength, group_of, own)
    slack = Int((i128(strength) * strongest_share) >> 62)
    least = max(max(weights.own, weights.rival) - slack, 1)
    if weights.rival < least { continue }

    group_strengths.prefetch(own)
    scales.each_rival(least, (group, weight) => {
      group_strengths.prefetch(group)
      rivals.push((group, weight))
    })

    contests.push(Contest { node, own_weight: weights.own, rivals_end: rivals.size })
  }

  var proposal = Proposal.new(), start = 0
  for Contest { node, own_weight, rivals_end } in contests {
    (own, strength) = (group_of[node], network.strengths[node])
    var best = own, best_weight = own_weight
    var best_pull = total * own_weight - i128(strength) * (group_strengths[own] - strength)
    for (group, weight) in rivals[start..rivals_end] {
      pull = total * weight - i128(strength) * group_strengths[group]
      if pull > best_pull or (pull == best_pull and best != own and group < best) {
        (best, best_weight, best_pull) = (group, weight, pull)
      }
    }

    start = rivals_end
    if best != own {
      move = Move { node, to: best, added: best_weight - own_weight }
      proposal.add(move, network.edges(node), first)
    }
  }

  proposal
}

// The nodes that the next sweep looks at: those with a neighbor that moved, and is in another
// group.
fn unsettled_by(network: Network, group_of: [u32], moved: [u32], shares: Int) -> BitSet {
  parts = parallel.map(moved.chunks(moved.size / shares + 1).list(), part => {
    neighbors_elsewhere(network, group_of, part)
  })

  var due = BitSet.new()
  for part in parts { due.add_all(part) }
  due
}

simd fn neighbors_elsewhere(network: Network, group_of: [u32], nodes: [u32]) -> BitSet {
  var words = List<u64>.filled(group_of.size.ceil_div(64), 0)
  for i, node in nodes {
    network.prefetch_ahead(nodes, i)
    group = group_of[node]
    network.edges(node).each((target, _) => {
      words[target >> 6] |= u64(Int(group_of[target] != group)) << Int(target & 63)
    })
  }

  BitSet.of_words(words)
}
