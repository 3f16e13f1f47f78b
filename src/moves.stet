// Louvain's first phase, which moves the nodes that are due (due.stet) to raise modularity.
//
// A *sweep* goes through the linked nodes, in batches whose bounds depend only on their number.
// Threads propose a batch's moves while nothing changes, and then it's kept or refused as a whole.
// So it can't matter which thread proposed what, or when.
import parallel
import ./batch { Batch, batches_of }
import ./choices { propose }
import ./due { Due }
import ./grouping { nodes_below }
import ./leads { Leads }
import ./network { Network }
import ./partition { Partition, Proposal }

// The nodes of a batch don't see each other's moves, so it should be a small share of them all.
// Changing either of these changes the families.
const min_batches_per_sweep = 64
const max_batch_size = 4096

// Sweeps usually settle sooner. But along a chain of ever heavier links, each move only makes way
// for the next, which would take a sweep for each node. The next level carries on from here.
const max_sweeps = 32

// None of these can change the result.
data Tuning {
  threads: Int,
  work_per_share: Int = 2048,
  min_hub_edges: Int = 4096,
  // Once a sweep moves this few of the edges, it pays to keep leads, and to list who is due.
  most_moved_percent: Int = 10,
}

const shares_per_thread = 2
const edges_per_node = 16  // A node takes about as long as this many edges.

// Returns a group for each node. Some groups may not be connected.
pub fn find_groups(network: Network, threads: Int) -> List<u32> {
  linked = linked_nodes(network)
  batch_size = linked.size.ceil_div(min_batches_per_sweep).clamp(1, max_batch_size)
  run_sweeps(network, batches_of(linked, batch_size), Tuning { threads })
}

// Leaves out the titles that have no link. They can't move, and a place in a batch would let them
// change which of the others move together. A family whose links are all inside it does count.
fn linked_nodes(network: Network) -> List<u32> {
  nodes_below(network.node_count()).filter(node => network.strengths[node] > 0)
}

type Search {
  network: read Network,
  tuning: Tuning,
  partition: Partition,
  due: Due,
  moved: List<u32> = [],
  moved_edges: Int = 0,
  leads: Leads? = none,
}
  claim identical(@partition.network, @network)

fn run_sweeps(network: Network, batches: [Batch], tuning: Tuning) -> List<u32> {
  var search = Search { network, tuning, partition: Partition.new(network), due: :all }
  for _ in 0..max_sweeps {
    for batch in batches { search.run_batch(batch) }
    if search.moved.is_empty() { break }
    search.prepare_next_sweep()
  }

  search.partition.group_of
}

fn Search.prepare_next_sweep(edit self) {
  is_settling = 100 * @moved_edges <= @tuning.most_moved_percent * @network.edge_count()
  if not is_settling or @leads is none {
    strengths = @partition.group_strengths[..]
    if 4 * strengths.count(strength => strength == 0) > strengths.size {
      @partition.drop_empty_groups()
    }

    @leads = if is_settling { Leads.new(@network, @partition, @tuning.min_hub_edges) } else { none }
  }

  @due = if is_settling {
    Due.listed_after(@network, @partition.group_of, @moved, @tuning.threads)
  } else {
    Due.implied_by(@partition.group_of, @moved)
  }

  @moved.clear()
  @moved_edges = 0
}

// Moves the batch's nodes that are due. If their moves spoil each other, each half gets a turn of
// its own. A batch of one move is always kept, so a conflict can't stop the search early.
fn Search.run_batch(edit self, batch: Batch) {
  proposals = @propose_all(batch)
  if edit @leads is some(leads) {
    for proposal in proposals {
      for (node, lead) in proposal.leads { leads.record(node, lead) }
    }
  }

  if proposals.all(proposal => proposal.moves.is_empty()) { return }
  if @partition.commit(@network, batch, proposals) {
    for proposal in proposals {
      for move in proposal.moves { @moved.push(move.node) }
      @moved_edges += proposal.edge_count
      if edit @leads is some(leads) { leads.allow_for(@network, proposal.moves) }
    }

    if edit @leads is some(leads) { leads.allow_for_strengths(@network, @partition) }
    return
  }

  if batch.nodes.size == 1 {
    panic("a move is only proposed if it raises modularity by itself")
  }

  (front, back) = batch.halves()
  @run_batch(front)
  @run_batch(back)
}

fn Search.propose_all(self, batch: Batch) -> List<Proposal> {
  claim every proposal in result { proposal.is_right(@network, @partition.group_of, batch) }

  var nodes = List<u32>.filled(batch.nodes.size, 0), count = 0
  @due.each_candidate(batch, node => {
    nodes[count] = u32(node)
    count += Int(not (@leads is some(leads) and leads.is_sure_to_stay(node)))
  })

  if count == 0 { return [] }
  asked = nodes[..count]
  work = count * (@network.edge_count() / @network.node_count() + edges_per_node)
  shares = (work / @tuning.work_per_share).clamp(1, shares_per_thread * @tuning.threads)
  parallel.filled_by(shares, share => {
    from = share_start(@network, asked, share, shares)
    to = share_start(@network, asked, share + 1, shares)
    propose(@network, @partition, @leads, @due, batch, asked[from..to])
  })
}

// Divides nodes into shares that take about as long as each other, and returns where one starts.
fn share_start(network: Network, nodes: [u32], share: Int, shares: Int) -> Size {
  if share == 0 { return 0 }
  if share == shares { return nodes.size }
  (least, most) = (work_before(network, nodes[0]), work_before(network, nodes[nodes.size - 1]))
  wanted = least + (most - least) * share / shares
  nodes.partition_point(node => work_before(network, node) < wanted)
}

inline fn work_before(network: Network, node: Int) -> Int {
  network.edges_before(node) + edges_per_node * node
}
