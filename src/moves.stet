// Louvain's first phase, which moves nodes between groups for as long as that raises modularity.
//
// A *sweep* goes through the nodes in batches whose bounds depend only on the number of nodes.
// Threads propose a batch's moves while nothing changes, and then it's kept or refused as a whole.
// So it can't matter which thread proposed what, or when.
import bitset { BitSet }
import parallel
import ./network { Network }
import ./partition { Partition }
import ./tally { Tally }

// The nodes of a batch don't see each other's moves, so it should be a small share of them all.
// Changing either of these changes the families.
const min_batches_per_sweep = 64
const max_batch_size = 4096

// Sweeps usually settle sooner. But along a chain of ever heavier links, each move only makes way
// for the next, which would take a sweep for each node. The next level carries on from here.
const max_sweeps = 32

// These only decide how the work is shared out.
const parts_per_batch = 32
const marking_parts = 8

// Returns a group for each node. Some groups may not be connected.
pub fn find_groups(network: Network) -> List<u32> {
  batch_size = network.node_count().ceil_div(min_batches_per_sweep).clamp(1, max_batch_size)
  run_sweeps(network, batch_size)
}

fn run_sweeps(network: Network, batch_size: Int) -> List<u32> {
  require batch_size > 0

  node_count = network.node_count()
  var partition = Partition.new(network), due = BitSet.new().complement(node_count)
  for _ in 0..max_sweeps {
    if due.is_empty() { break }
    var moved = List<u32>()
    for first in 0..node_count by batch_size {
      run_batch(
        network,
        edit partition,
        due,
        first,
        min(first + batch_size, node_count),
        edit moved,
      )
    }

    due = unsettled_by(network, partition, moved)
  }

  partition.group_of
}

// Moves the nodes in first..end that are due. If their moves spoil each other, each half gets a
// turn of its own. A batch of one move is always kept, so a conflict can't stop the search early.
fn run_batch(
  network: Network,
  edit partition: Partition,
  due: BitSet,
  first: Size,
  end: Size,
  edit moved: List<u32>,
) {
  if due.count_in(first, end) == 0 { return }
  destinations = propose(network, partition, due, first, end)
  if destinations == partition.group_of[first..end] { return }

  if partition.commit(network, first, destinations) is some(movers) {
    moved.extend(movers)
    return
  }

  if end - first == 1 {
    panic("a move is only proposed if it raises modularity by itself")
  }

  middle = (first + end) / 2
  run_batch(network, edit partition, due, first, middle, edit moved)
  run_batch(network, edit partition, due, middle, end, edit moved)
}

fn propose(
  network: Network,
  partition: Partition,
  due: BitSet,
  first: Size,
  end: Size,
) -> List<u32> {
  var destinations = copy partition.group_of[first..end]
  destinations.parallel_chunks((end - first).ceil_div(parts_per_batch), (offset, edit part) => {
    var tally = Tally.new()
    start = first + offset
    due.each_in(start, start + part.size, node => {
      part[node - start] = best_group(network, partition, node, edit tally)
    })
  })

  destinations
}

// Returns the neighboring group where the node would add most to the score, if no other node moved.
// In a tie it stays where it is, or else takes the lowest number.
fn best_group(network: Network, partition: Partition, node: Int, edit tally: Tally) -> u32 {
  edges = network.edges(node)
  tally.reset(edges.count())
  edges.each((target, weight) => {
    if target != node { tally.add(partition.group_of[target], weight) }
  })

  own = partition.group_of[node]
  total = i128(network.total_strength)
  strength = network.strengths[node]
  var best = own
  var best_pull =
    total * tally.weight_to(own) - i128(strength) * (partition.group_strengths[own] - strength)
  for sum in tally.sums {
    // A group's strength only lowers its pull, so most groups lose before it has to be fetched.
    if sum.target == own or total * sum.weight < best_pull { continue }
    pull = total * sum.weight - i128(strength) * partition.group_strengths[sum.target]
    if pull > best_pull or (pull == best_pull and best != own and sum.target < best) {
      best = sum.target
      best_pull = pull
    }
  }

  best
}

// The nodes that the next sweep looks at: those with a neighbor that moved, and is in another
// group.
fn unsettled_by(network: Network, partition: Partition, moved: [u32]) -> BitSet {
  parallel.fold(
    moved.size,
    marking_parts,
    BitSet.new(),
    (edit due, i) => {
      group = partition.group_of[moved[i]]
      network.edges(moved[i]).each((target, _) => {
        if partition.group_of[target] != group { due.add(target) }
      })
    },
    (edit due, take more) => due.add_all(more),
  )
}
